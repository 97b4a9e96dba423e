// Hands and mutations work on a frame's shape, which can be anything at all. The only way back to
// a frame is `Shape.nearest_frame`, which holds it to the limits.
import vectors { vec2 }
import ./frame { Frame, farthest, longest, unit }

// These are measured in sides of the whole picture, with y pointing up. The picture itself is the
// square from (-0.5, 0) to (0.5, 1), so that a frond turns about the spot where it's attached.
pub type Vector = vectors.Vec2<F64>

// A parallelogram, whose `root` is the middle of its base.
pub data Shape { root: Vector, across: Vector, up: Vector }

pub const whole_picture = Shape { root: vec2(0.0, 0.0), across: vec2(1.0, 0.0), up: vec2(0.0, 1.0) }

// Rounding a frame's numbers can add one unit to its stretch, so this leaves room for that.
pub const safe_stretch = F64(longest - 2) / F64(unit)

pub fn Shape.of(frame: Frame) -> Shape {
  Shape {
    root: vector(frame.e, frame.f),
    across: vector(frame.a, frame.c),
    up: vector(frame.b, frame.d),
  }
}

fn vector(x: Int, y: Int) -> Vector { vec2(F64(x) / F64(unit), F64(y) / F64(unit)) }

// Where the whole picture's (x, y) lies in this copy of it.
pub fn Shape.at(self, x: F64, y: F64) -> Vector { @root + @across * x + @up * y }

pub fn Shape.corners(self) -> List<Vector> {
  [@at(-0.5, 0.0), @at(0.5, 0.0), @at(0.5, 1.0), @at(-0.5, 1.0)]
}

pub fn Shape.area(self) -> F64 { @across.cross(@up).abs() }

// Any shape is the sum of a turned square and a mirrored one. This gives the base of each.
fn Shape.squares(self) -> (Vector, Vector) {
  squared_up = vec2(@up.y, -@up.x)
  ((@across + squared_up) * 0.5, (@across - squared_up) * 0.5)
}

// How much of its length a line keeps, in the direction that shrinks least.
pub fn Shape.stretch(self) -> F64 {
  (turned, mirrored) = @squares()
  turned.length() + mirrored.length()
}

// Squeezes only the directions that are too long, so a handle slides along the limit.
fn Shape.squeezed(self) -> Shape {
  (turned, mirrored) = @squares()
  most = min(turned.length() + mirrored.length(), safe_stretch)
  least = (turned.length() - mirrored.length()).clamp(-safe_stretch, safe_stretch)
  new_turned = turned.normalize_or_zero() * ((most + least) / 2.0)
  new_mirrored = mirrored.normalize_or_zero() * ((most - least) / 2.0)
  Shape {
    root: @root,
    across: new_turned + new_mirrored,
    up: (new_turned - new_mirrored).perpendicular(),
  }
}

pub fn Shape.nearest_frame(self) -> Frame {
  @rounded() else @squeezed().rounded() else panic("a squeezed shape shrinks")
}

fn Shape.rounded(self) -> Frame? {
  Frame.exactly(
    units(@across.x),
    units(@up.x),
    units(@across.y),
    units(@up.y),
    units(@root.x),
    units(@root.y),
  )
}

fn units(length: F64) -> Int {
  (length * F64(unit)).round().to_int_clamped(-farthest, farthest)
}
