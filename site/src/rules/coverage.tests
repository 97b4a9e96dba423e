import ./pose { Pose }
import ./samples { filled, solid_square, triangle, upright_copies }

test "a square is solid but for its rim, however small it is" {
  // 94 by 94 cells are inside the rim, and 2.3% of those are beside one that's missed by chance,
  // which leaves 93.7%.
  expect coverage(solid_square()) == 94
  expect coverage(upright_copies(0.5, [(0.0, 0.0), (0.02, 0.0), (0.0, 0.02), (0.02, 0.02)])) == 94
}

test "a bar is solid but for its rim, standing or lying" {
  // These are 24, 8 and 4 cells wide, so 22, 6 and 2 of those are solid, for 94 cells of the 96.
  // That's 89.8%, 73.4% and 49.0%. Chance moves each by about 0.2, which tips the second one up.
  (height, percent) = each((0.4, 90), (1.2, 74), (2.4, 49))
  expect coverage(filled(Pose { width: 0.1, height, turn: each(0.0, 90.0) }.shape())) == percent
}

test "the darker parts of a stain count for more" {
  // This bar is 8 cells wide, and two hops in three go left. So 8 landings in 27 are on its left
  // rim, and 1 on its right. The rest are solid for 94 cells of the 96, which is 65.3%.
  (left, right) = ([(0.0, 0.0), (0.0, 0.6)], [(0.05, 0.0), (0.05, 0.6)])
  expect coverage(upright_copies(0.5, left[..] + left + right)) == 65
}

test "a line covers nothing, whichever way it runs" {
  expect coverage(upright_copies(0.5, [(0.0, 0.0), each((0.0, 0.5), (0.5, 0.0), (0.5, 0.5))])) == 0
}

test "dust and specks cover nothing" {
  expect coverage(upright_copies(0.1, [(0.0, 0.0), (0.9, 0.0), (0.0, 0.9)])) == 0
  expect coverage(upright_copies(0.9, [(0.3, 0.3), (0.3, 0.3)])) == 0
}

test "Sierpinski's triangle has bare stone beside every cell" { expect coverage(triangle()) == 0 }
