const upright = Frame { a: 2000, b: 0, c: 0, d: 4000, e: 1000, f: 0 }

test "the body moves a frame, and the top and the side each skew it" {
  (from, to) = (vec2(0.1, 0.4), vec2(0.2, 0.45))
  expect Grip.body.pull(upright, from, to) == Frame { ..upright, e: 2000, f: 500 }
  expect Grip.top.pull(upright, from, to) == Frame { ..upright, b: 1000, d: 4500 }
  expect Grip.side.pull(upright, from, to) == Frame { ..upright, a: 4000, c: 1000 }
}

test "the knob turns and resizes a frame about its root" {
  expect Grip.knob.pull(upright, vec2(0.1, 0.5), vec2(0.8, 0.0)).numbers()
    == [0, 6000, -3000, 0, 1000, 0]
}

test "the knob keeps a frame's proportions at both limits" {
  expect Grip.knob.pull(upright, vec2(0.1, 0.5), vec2(0.1, 9.0))
    == Frame { ..upright, a: 4749, d: 9498 }
  expect Grip.knob.pull(upright, vec2(0.1, 0.5), vec2(0.1, 0.01))
    == Frame { ..upright, a: 50, d: 100 }
}

test "a grip that hasn't moved changes nothing" (frame: Frame, grip: Grip) {
  expect grip.pull(frame, vec2(0.3, 0.7), vec2(0.3, 0.7)) == frame
}

test "no pull stops a frame from shrinking" (frame: Frame, grip: Grip, x: i16, y: i16) {
  pulled = grip.pull(frame, vec2(0.0, 1.0), vec2(F64(x), F64(y)) * 0.01)
  expect Shape.of(pulled).stretch() < 0.950_001
}
