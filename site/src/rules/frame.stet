// A frame says where one shrunken copy of the whole picture goes. Its numbers are integers, so
// that the test for shrinking is exact and the proofs are about the very sums that the page does.
import json { Json }

part proofs/frame

// A frame's numbers count ten-thousandths of the whole picture's side.
pub const unit = 10_000

// No line through the picture keeps more than this much of its length.
pub const longest = 9_500

// How far a frame's root may be from the picture's root, along each axis.
pub const farthest = 20_000

// A point's numbers count millionths of the picture's side, which is far finer than a pixel.
pub const point_unit = 1_000_000

// A frame can move a point by nearly 3 sides, and only from 60 sides away does shrinking by a
// twentieth make up for that.
pub const reach = 60 * point_unit

pub type Factor = Int where -longest <= it <= longest
pub type Offset = Int where -farthest <= it <= farthest
pub type Coordinate = Int where -reach <= it <= reach

// The frame takes (x, y) to (ax + by + e, cx + dy + f).
pub data Frame { a: Factor, b: Factor, c: Factor, d: Factor, e: Offset, f: Offset }
  where shrinks(a, b, c, d)

pub Frame is Json

pub type Point { pub readonly x: Coordinate, pub readonly y: Coordinate }
  // The picture can't run away.
  claim @x * @x + @y * @y <= reach * reach

pub fn Point.root() -> Point { Point { x: 0, y: 0 } }

// Returns none if the frame wouldn't shrink, or if its root is too far out.
pub fn Frame.exactly(a: Int, b: Int, c: Int, d: Int, e: Int, f: Int) -> Frame? {
  claim if result is some(frame) { frame.numbers() == [a, b, c, d, e, f] }
  claim (result is not none)
    == (shrinks_all_lines(a, b, c, d) and -20_000 <= e <= 20_000 and -20_000 <= f <= 20_000)
  claim never panics

  proof the_test_is_exact(a, b, c, d)
  if not shrinks(try Factor.of(a), try Factor.of(b), try Factor.of(c), try Factor.of(d)) {
    return none
  }

  Frame { a, b, c, d, e: try Offset.of(e), f: try Offset.of(f) }
}

pub fn Frame.numbers(self) -> [Int; 6] { [@a, @b, @c, @d, @e, @f] }

// Short sides aren't enough, since a skewed frame can still stretch its diagonal. So the room that
// the two sides have to spare must also outweigh how far they lean together.
pub fn shrinks(a: Factor, b: Factor, c: Factor, d: Factor) -> Bool {
  spare_width = longest * longest - (a * a + c * c)
  spare_height = longest * longest - (b * b + d * d)
  lean = a * b + c * d
  spare_width >= 0 and spare_height >= 0 and lean * lean <= spare_width * spare_height
}

pub spec fn squared_length(x: Int, y: Int) -> Int { x * x + y * y }

// Whether the line (x, y) keeps at most 95% of its length.
pub spec fn shrinks_line(a: Int, b: Int, c: Int, d: Int, x: Int, y: Int) -> Bool {
  squared_length(a * x + b * y, c * x + d * y) <= 9_500 * 9_500 * squared_length(x, y)
}

pub spec fn shrinks_all_lines(a: Int, b: Int, c: Int, d: Int) -> Bool {
  every x: Int {
    every y: Int { shrinks_line(a, b, c, d, x, y) }
  }
}

// Whichever way a line (x, y) points, its copy in a frame is at most 95% as long.
pub proof fn shrinks_every_line(frame: Frame, x: Int, y: Int) {
  claim shrinks_line(frame.a, frame.b, frame.c, frame.d, x, y)

  form_is_nonnegative(
    longest * longest - squared_length(frame.a, frame.c),
    longest * longest - squared_length(frame.b, frame.d),
    frame.a * frame.b + frame.c * frame.d,
    x,
    y,
  )
}

// Takes a point of the whole picture to the same spot in this frame's copy.
pub fn Frame.carry(self, point: Point) -> Point {
  // The point stays in reach by itself. It's never clamped, and nothing overflows.
  claim result.x == (@a * point.x + @b * point.y) / 10_000 + @e * 100
  claim result.y == (@c * point.x + @d * point.y) / 10_000 + @f * 100
  claim never panics

  x = @a * point.x + @b * point.y
  y = @c * point.x + @d * point.y
  (root_x, root_y) = (@e * (point_unit / unit), @f * (point_unit / unit))

  proof shrinks_every_line(self, point.x, point.y)
  proof stays_in_reach(x, y, root_x, root_y)
  Point { x: x / unit + root_x, y: y / unit + root_y }
}
