// The sliders that set a frame's pose. Each reads in whole degrees, or in percent of the picture.
import ./frame { Frame }
import ./pose { Pose }

pub table Dial | label: Str | low: Int | high: Int | suffix: Str {
  turn         | "Turn"     | -179     | 180       | "°"
  skew         | "Skew"     | -89      | 89        | "°"
  height       | "Length"   | 1        | 95        | "%"
  width        | "Width"    | 1        | 95        | "%"
  x            | "Across"   | -200     | 200       | "%"
  y            | "Up"       | -200     | 200       | "%"
}

pub fn Dial.reading(self, pose: Pose) -> Int {
  exact = match self {
    :turn => pose.turn
    :skew => pose.skew
    :height => pose.height * 100.0
    :width => pose.width * 100.0
    :x => pose.x * 100.0
    :y => pose.y * 100.0
  }

  exact.round().to_int() else panic("a pose is finite")
}

pub fn Dial.set(self, pose: Pose, reading: Int) -> Pose {
  match self {
    :turn => Pose { ..pose, turn: F64(reading) }
    :skew => Pose { ..pose, skew: F64(reading) }
    :height => Pose { ..pose, height: F64(reading) / 100.0 }
    :width => Pose { ..pose, width: F64(reading) / 100.0 }
    :x => Pose { ..pose, x: F64(reading) / 100.0 }
    :y => Pose { ..pose, y: F64(reading) / 100.0 }
  }
}

// Moves one dial, as often as its slider asks. Rounding a thin frame's numbers tips it a little, so
// each move goes on from the pose that the last one asked for, as long as that's still the frame's.
pub type Dialer { dial: Dial, asked: Pose? = none }

pub fn Dialer.new(dial: Dial) -> Dialer { Dialer { dial } }

pub fn Dialer.move(edit self, frame: Frame, reading: Int) -> Frame {
  from = if @asked is some(pose) and pose.shape().rounded() == frame {
    pose
  } else {
    Pose.of(frame)
  }

  asked = @dial.set(from, reading)
  @asked = asked
  asked.frame()
}
