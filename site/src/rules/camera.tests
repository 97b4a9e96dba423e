const tall = Bounds { low: vec2(0.0, 0.0), high: vec2(1.0, 2.0) }

test "a picture's y runs down, and a position leads back to its spot" {
  (camera, size) = (Camera.around(tall, 0.5), vec2(400.0, 400.0))
  expect camera.project(vec2(1.0, 2.0), size) == vec2(250.0, 100.0)
  expect camera.spot_at(vec2(250.0, 100.0), size) == vec2(1.0, 2.0)
}

test "a tall fern fills a tall picture" { expect Camera.around(tall, 1.0, aspect: 0.5).span == 1.0 }

test "a camera doesn't suit a fern that's cut off, or lost in the middle" {
  expect Camera.around(tall, 0.8).suits(tall)
  expect not Camera.around(tall, each(0.3, 1.1)).suits(tall)
}
