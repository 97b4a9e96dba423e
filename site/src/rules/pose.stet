// A shape as a person would describe it.
import vectors { vec2 }
import ./frame { Frame }
import ./shape { Shape, Vector }

// The angles are in degrees, clockwise. `turn` is where the frame points, and `skew` is how far its
// base is tipped from square with that.
pub data Pose {
  x: F64 = 0.0,
  y: F64 = 0.0,
  width: F64,
  height: F64,
  turn: F64 = 0.0,
  skew: F64 = 0.0,
  is_flipped: Bool = false,
}

// A side of no length would point nowhere, so the controls stop at this one.
pub const shortest_side = 0.01

pub fn Pose.of(frame: Frame) -> Pose {
  Shape { root, across, up } = Shape.of(frame)
  is_flipped = across.cross(up) < 0.0
  base = if is_flipped { across * -1.0 } else { across }
  Pose {
    x: root.x,
    y: root.y,
    width: across.length(),
    height: up.length(),
    turn: bearing(up),
    skew: (bearing(base) - bearing(up) + 90.0).floor_mod(360.0) - 180.0,
    is_flipped,
  }
}

pub fn Pose.shape(self) -> Shape {
  signed_width = if @is_flipped { -@width } else { @width }
  Shape {
    root: vec2(@x, @y),
    across: toward(@turn + @skew + 90.0) * signed_width,
    up: toward(@turn) * @height,
  }
}

pub fn Pose.frame(self) -> Frame { @shape().nearest_frame() }

// Degrees clockwise from straight up.
pub fn bearing(direction: Vector) -> F64 { direction.x.atan2(direction.y).to_degrees() }

fn toward(degrees: F64) -> Vector { vec2(degrees.to_radians().sin(), degrees.to_radians().cos()) }

// The same outline, with the copy inside it mirrored.
pub fn flipped(frame: Frame) -> Frame { Frame { ..frame, a: -frame.a, c: -frame.c } }

// A new frame is a small side shoot. It takes the lowest free spot on the stem, so it hides no
// other.
pub fn sprout(others: [Frame]) -> Frame {
  var spot = 4
  loop {
    turn = if spot % 2 == 0 { 75.0 } else { -75.0 }
    shoot = Pose { y: 0.1 * F64(spot), width: 0.2, height: 0.36, turn }.frame()
    if not others.has(shoot) { return shoot }
    spot += 1
  }
}
