import vectors { vec2 }
import ./bounds { Bounds }
import ./shape { Vector }

// The part of the plane that a picture shows. `span` is how much of it fits across.
pub data Camera { center: Vector, span: F64 }

// Closer than this, a speck would be blown up into a picture of its rounding errors.
const narrowest_span = 0.02

// The fern takes up `share` of the picture's width or height. `aspect` is its width over its
// height.
pub fn Camera.around(bounds: Bounds, share: F64, aspect: F64 = 1.0) -> Camera {
  size = bounds.high - bounds.low
  Camera {
    center: bounds.center(),
    span: max(max(size.x, size.y * aspect) / share, narrowest_span),
  }
}

// Where a spot is in a picture of this size, from its top left corner.
pub fn Camera.project(self, spot: Vector, size: Vector) -> Vector {
  offset = (spot - @center) * (size.x / @span)
  size * 0.5 + vec2(offset.x, -offset.y)
}

// The spot that's shown at a position in a picture of this size.
pub fn Camera.spot_at(self, position: Vector, size: Vector) -> Vector {
  offset = (position - size * 0.5) * (@span / size.x)
  @center + vec2(offset.x, -offset.y)
}

// Whether a square picture holds all of these bounds, clear of its edges and at a fair size.
pub fn Camera.suits(self, bounds: Bounds) -> Bool {
  farthest =
    max((bounds.low - @center).max_abs_component(), (bounds.high - @center).max_abs_component())
  farthest <= @span * 0.445 and bounds.longer_side() >= @span * 0.72
}

pub fn Camera.mix(self, other: Camera, share: F64) -> Camera {
  Camera { center: @center.mix(other.center, share), span: @span + (other.span - @span) * share }
}
