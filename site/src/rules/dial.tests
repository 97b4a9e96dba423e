test "a dial reads what it was set to, and leaves the others alone" {
  before = Pose { x: 0.1, y: 0.2, width: 0.3, height: 0.4, turn: 50.0 }
  dial = each(Dial.all)
  reading = each(dial.low, 17, dial.high)
  after = Pose.of(dial.set(before, reading).frame())
  for other in Dial.all {
    expect other.reading(after) == if other == dial { reading } else { other.reading(before) }
  }
}
