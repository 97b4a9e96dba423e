import ./starters { Starter }

test "a dial reads what it was set to, and leaves the others alone" {
  before = Pose { x: 0.1, y: 0.2, width: 0.3, height: 0.4, turn: 50.0 }
  dial = each(Dial.all)
  reading = each(dial.low, 17, dial.high)
  after = Pose.of(dial.set(before, reading).frame())
  for other in Dial.all {
    expect other.reading(after) == if other == dial { reading } else { other.reading(before) }
  }
}

test "within the limit, many moves of a dial end just where one would" (
  start: Frame,
  dial: Dial,
  spots: List<u16>,
) {
  var dialer = Dialer(dial), frame = start
  for spot in spots {
    reading = dial.low + Int(spot) % (dial.high - dial.low + 1)
    in_one_move = dial.set(Pose.of(start), reading).shape().rounded() else return
    frame = dialer.move(frame, reading)
    expect frame == in_one_move
  }
}

test "a step at a time, the skew reaches either end, even along the limit" {
  (dial, step) = (Dial.skew, each(-1, 1))
  var dialer = Dialer(dial), frame = each(each(Starter.all).fern().frames())
  for _ in 0..200 {
    frame = dialer.move(frame, (dial.reading(Pose.of(frame)) + step).clamp(dial.low, dial.high))
  }

  expect dial.reading(Pose.of(frame)) == 89 * step
}

test "a dial goes on from the frame that it's given, if something else has changed that" {
  var dialer = Dialer(:turn)
  _ = dialer.move(Pose { width: 0.1, height: 0.2 }.frame(), 10)
  expect dialer.move(Pose { y: 0.5, width: 0.3, height: 0.4 }.frame(), 90).numbers()
    == [0, 4000, -3000, 0, 0, 5000]
}
