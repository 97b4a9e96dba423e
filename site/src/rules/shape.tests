fn shape_of(a: F64, b: F64, c: F64, d: F64) -> Shape {
  Shape { root: vec2(0.0, 0.0), across: vec2(a, c), up: vec2(b, d) }
}

// Measures the copy of a line at each whole degree.
fn measured_stretch(shape: Shape) -> F64 {
  var most = 0.0
  for degrees in 0..180 {
    angle = F64(degrees).to_radians()
    most = max(most, (shape.at(angle.cos(), angle.sin()) - shape.root).length())
  }

  most
}

test "a shape that already shrinks keeps its numbers" (frame: Frame) {
  expect Shape.of(frame).nearest_frame() == frame
}

test "the stretch is that of the line that shrinks least" (frame: Frame) {
  expect Shape.of(frame).stretch().is_near(measured_stretch(Shape.of(frame)), 0.001)
}

test "any shape is squeezed to the limit and no further" (a: i16, b: i16, c: i16, d: i16) {
  wanted = shape_of(F64(a) / 100.0, F64(b) / 100.0, F64(c) / 100.0, F64(d) / 100.0)
  expected = min(measured_stretch(wanted), 0.95)
  expect measured_stretch(Shape.of(wanted.nearest_frame())).is_near(expected, 0.001)
}

test "a huge square is squeezed to a square, however slightly it's skewed" {
  (side, lean) = (each(1.0, 1e9), each(0.0, 1e-200, 3.2e-162, 1e-12, 1e-11))
  expect shape_of(side, lean, lean, side).nearest_frame().numbers() == [9498, 0, 0, 9498, 0, 0]
  expect shape_of(-side, lean, -lean, side).nearest_frame().numbers() == [-9498, 0, 0, 9498, 0, 0]
}

test "a shape that's too tall keeps its width, and its flip" {
  expect shape_of(0.3, 0.0, 0.0, 2.0).nearest_frame().numbers() == [3000, 0, 0, 9498, 0, 0]
  expect shape_of(-0.3, 0.0, 0.0, 2.0).nearest_frame().numbers() == [-3000, 0, 0, 9498, 0, 0]
}

test "a root stops two sides out" {
  frame = Shape { ..whole_picture, root: vec2(7.0, -7.0) }.nearest_frame()
  expect (frame.e, frame.f) == (20_000, -20_000)
}
