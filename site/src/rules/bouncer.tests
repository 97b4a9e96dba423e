import ./fern { Part }
import ./pose { Pose }
import ./samples { triangle }

test "each hop goes where the frame that it names would carry the point" (fern: Fern) {
  var bouncer = Bouncer(fern)
  for _ in 0..50 {
    before = bouncer.point
    index = bouncer.hop()
    expect bouncer.point == fern.parts[index].frame.carry(before)
  }
}

test "the point never lands in the triangle's bare quarter" {
  var bouncer = Bouncer(triangle())
  for _ in 0..5000 {
    bouncer.hop()
    expect bouncer.point.x <= 0 or bouncer.point.y <= 500_000
  }
}

test "every frame has a ticket" (fern: Fern) {
  tickets = tickets_for(fern.frames())
  for index in 0..fern.parts.size { expect tickets.has(u8(index)) }
}

test "a frame with four times the area is picked about four times as often" {
  frames = [Pose { width: 0.8, height: 0.8 }.frame(), Pose { width: 0.4, height: 0.4 }.frame()]
  expect 790 <= tickets_for(frames).count(index => index == 0) <= 800
}
