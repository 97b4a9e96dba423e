import ../rules/samples { triangle }

test "opening a half puts its mirror image beside it" {
  half = Bitmap { width: 3, height: 2, pixels: [1, 2, 3, 4, 5, 6] }
  expect opened(half).pixels == [1, 2, 3, 3, 2, 1, 4, 5, 6, 6, 5, 4]
}

test "the left half has the fern as it was made, and the right has it mirrored" {
  // The triangle fills 74% of a half's width, so its upright edge is 13 pixels in from the outside.
  slab = split_slab(Specimen { fern: triangle() }, 100)
  expect (slab.width, slab.height) == (200, 130)
  for x in [13, 186] { expect slab.color_at(x, 40).r < 0.4 }
  for x in [86, 113] { expect slab.color_at(x, 40).r > 0.7 }
  expect slab.color_at(0, 0).a == 0.0
}

test "the breaks never cut into a fern, even one that fills its corners" {
  seed = each(0..200)
  for x in [-0.5, 0.5] {
    for y in [-0.5, 0.5] {
      expect inset(half_size.times(vec2(F32(x), F32(y))) * 0.74, edges_for(seed), quarry_spot(seed))
        > 0.01
    }
  }
}
