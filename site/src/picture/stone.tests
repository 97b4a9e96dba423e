test "stone is opaque, and pale enough to show a stain" {
  stone = square_of_stone(24, each(0..4))
  for y in 0..24 {
    for x in 0..24 {
      expect stone.color_at(x, y).a == 1.0 and stone.color_at(x, y).r > 0.5
    }
  }
}

test "each seed cuts its own piece, and the same one each time" {
  expect square_of_stone(8, 1) == square_of_stone(8, 1)
  expect square_of_stone(8, 1) != square_of_stone(8, 2)
}

test "a canvas gets red, green, blue and opacity, in that order" {
  expect Bitmap.painted(1, 1, (_, _) => color(0x102030).opaque()).bytes() == [16, 32, 48, 255]
}
