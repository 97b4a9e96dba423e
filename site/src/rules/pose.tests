test "a quarter turn points the frame to the right" {
  pose = Pose { x: 0.1, y: 0.2, width: 0.3, height: 0.5, turn: 90.0 }
  expect pose.frame().numbers() == [0, 5000, -3000, 0, 1000, 2000]
  expect Pose { ..pose, is_flipped: true }.frame().numbers() == [0, 5000, 3000, 0, 1000, 2000]
}

test "a pose is read back from its frame" {
  (turn, skew, is_flipped) =
    (each(-170.0, -45.0, 0.0, 120.0), each(-70.0, 0.0, 25.0), each(false, true))
  pose = Pose.of(Pose { width: 0.3, height: 0.5, turn, skew, is_flipped }.frame())
  expect pose.turn.is_near(turn, 0.05) and pose.skew.is_near(skew, 0.05)
  expect pose.width.is_near(0.3, 0.001) and pose.height.is_near(0.5, 0.001)
  expect pose.is_flipped == is_flipped
}

test "a new frame hides no other, even after one has been removed" {
  first = sprout([])
  second = sprout([first])
  expect second != first and sprout([second]) != second
}
