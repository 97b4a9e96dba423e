// Hands and mutations work on a frame's shape, which can be anything at all. The way back to a
// frame is `Shape.nearest_frame`, which holds it to the limits.
import vectors { vec2 }
import ./frame { Frame, farthest, longest, shrinks, squared_length, unit }

part proofs/shape

// These are measured in sides of the whole picture, with y pointing up. The picture itself is the
// square from (-0.5, 0) to (0.5, 1), so that a frond turns about the spot where it's attached.
pub type Vector = vectors.Vec2<F64>

// A parallelogram, whose `root` is the middle of its base.
pub data Shape { root: Vector, across: Vector, up: Vector }

pub const whole_picture = Shape { root: vec2(0.0, 0.0), across: vec2(1.0, 0.0), up: vec2(0.0, 1.0) }

// Rounding a frame's numbers can add one unit to its stretch, so this leaves room for that.
pub const safe_stretch = F64(longest - 2) / F64(unit)

pub fn Shape.of(frame: Frame) -> Shape {
  Shape {
    root: vector(frame.e, frame.f),
    across: vector(frame.a, frame.c),
    up: vector(frame.b, frame.d),
  }
}

fn vector(x: Int, y: Int) -> Vector { vec2(F64(x) / F64(unit), F64(y) / F64(unit)) }

// Where the whole picture's (x, y) lies in this copy of it.
pub fn Shape.at(self, x: F64, y: F64) -> Vector { @root + @across * x + @up * y }

pub fn Shape.corners(self) -> List<Vector> {
  [@at(-0.5, 0.0), @at(0.5, 0.0), @at(0.5, 1.0), @at(-0.5, 1.0)]
}

pub fn Shape.area(self) -> F64 { @across.cross(@up).abs() }

// Any shape is the sum of a turned square and a mirrored one. This gives the base of each.
fn Shape.squares(self) -> (Vector, Vector) {
  squared_up = vec2(@up.y, -@up.x)
  ((@across + squared_up) * 0.5, (@across - squared_up) * 0.5)
}

// How much of its length a line keeps, in the direction that shrinks least.
pub fn Shape.stretch(self) -> F64 {
  (turned, mirrored) = @squares()
  turned.length() + mirrored.length()
}

// Squeezes only the directions that are too long, so a handle slides along the limit.
fn Shape.squeezed(self) -> Shape {
  claim if @is_ordinary() { result.rounded() is not none }

  (turned, mirrored) = @squares()
  (turned_side, mirrored_side) = squeezed_sides(turned.length(), mirrored.length())
  (new_turned, new_mirrored) = (resized(turned, turned_side), resized(mirrored, mirrored_side))

  prove if @is_ordinary() {
    from_squares(@root, new_turned, new_mirrored).rounded() is not none
  } by {
    short_squares_make_a_frame(@root, new_turned, new_mirrored, turned_side, mirrored_side)
  }

  from_squares(@root, new_turned, new_mirrored)
}

fn squeezed_sides(turned: F64, mirrored: F64) -> (F64, F64) {
  claim if 0.0 <= turned <= 1e10 and 0.0 <= mirrored <= 1e10 { are_short(result.0, result.1) }

  most = min(turned + mirrored, safe_stretch)
  least = (turned - mirrored).clamp(-safe_stretch, safe_stretch)
  ((most + least) / 2.0, (most - least) / 2.0)
}

fn resized(base: Vector, length: F64) -> Vector {
  claim if is_ordinary(base) and -1e-9 <= length <= 0.95 { is_no_longer(result, length) }

  // So short a base points nowhere, and its length may be mostly rounding error.
  if base.length() < 1e-12 { return vec2(0.0, 0.0) }
  direction = base.normalize_or_zero()
  prove if is_ordinary(base) { direction.x.abs() <= 1.001 and direction.y.abs() <= 1.001 }

  proof scaled(direction.x, direction.y, length)
  direction * length
}

fn from_squares(root: Vector, turned: Vector, mirrored: Vector) -> Shape {
  Shape { root, across: turned + mirrored, up: (turned - mirrored).perpendicular() }
}

pub fn Shape.nearest_frame(self) -> Frame {
  @rounded() else @squeezed().rounded() else panic("a squeezed shape shrinks")
}

// So that panic isn't reached, however a shape is stretched and wherever its root is.
pub proof fn every_ordinary_shape_has_a_frame(shape: Shape) {
  claim if shape.is_ordinary() { shape.nearest_frame() returns _ }
}

// Its sides are numbers, and reach no more than a billion pictures along either axis.
pub spec fn Shape.is_ordinary(self) -> Bool {
  @across.x.abs() <= 1e9 and @across.y.abs() <= 1e9 and @up.x.abs() <= 1e9 and @up.y.abs() <= 1e9
}

// Returns none if the shape would have to be squeezed.
pub fn Shape.rounded(self) -> Frame? {
  Frame.exactly(
    units(@across.x),
    units(@up.x),
    units(@across.y),
    units(@up.y),
    units(@root.x),
    units(@root.y),
  )
}

fn units(length: F64) -> Int {
  claim if length.abs() <= 1.95 { (F64(result) - length * 10_000.0).abs() <= 0.500_001 }

  (length * F64(unit)).round().to_int_clamped(-farthest, farthest)
}
