import ./samples { solid_square, triangle, upright_copies }

test "a solid square covers everything, however small it is" {
  expect coverage(solid_square()) == 100
  expect coverage(upright_copies(0.5, [(0.0, 0.0), (0.02, 0.0), (0.0, 0.02), (0.02, 0.02)])) == 100
}

test "a line covers one cell in 96, whichever way it runs" {
  expect coverage(upright_copies(0.5, [(0.0, 0.0), each((0.0, 0.5), (0.5, 0.0), (0.5, 0.5))])) == 1
}

test "dust and specks cover nothing" {
  expect coverage(upright_copies(0.1, [(0.0, 0.0), (0.9, 0.0), (0.0, 0.9)])) == 0
  expect coverage(upright_copies(0.9, [(0.3, 0.3), (0.3, 0.3)])) == 0
}

test "Sierpinski's triangle covers a sixth" {
  // It's in 243 of the 32 by 32 blocks, and in 6 of the 9 cells of each, which is 15.8%.
  expect coverage(triangle()) == 16
}
