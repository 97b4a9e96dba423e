test "a frame may keep 95% of a length, and no more" {
  expect shrinks(9500, 0, 0, 9500)
  expect shrinks(0, -9500, 9500, 0)
  expect shrinks(0, 0, 0, 0)
  expect not shrinks(9500, 0, 1, 9500)
}

test "a frame with short sides is refused if it stretches its diagonal" {
  // Each side is 0.85 long, but (1, 1) goes to (1.1, 1.1).
  expect not shrinks(8000, 3000, 3000, 8000)
  expect shrinks(8000, -3000, 3000, 8000)
}

test "a frame carries a point by its six numbers" {
  frame = Frame { a: 5000, b: 1000, c: -2000, d: 3000, e: 700, f: -900 }
  expect frame.carry(Point { x: 1_000_000, y: 2_000_000 }) == Point { x: 770_000, y: 310_000 }
}

test "only numbers that keep the rules make a frame" {
  expect Frame.exactly(9500, 0, 0, 9500, -20_000, 20_000) is not none
  expect Frame.exactly(9501, 0, 0, 0, 0, 0) is none
  expect Frame.exactly(8000, 3000, 3000, 8000, 0, 0) is none
  expect Frame.exactly(0, 0, 0, 0, 20_001, 0) is none
}
