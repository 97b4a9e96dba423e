import vectors { vec2 }
import ./bounds { Bounds }
import ./shape { Vector }

// The part of the plane that a picture shows. `span` is how much of it fits across.
pub data Camera { center: Vector, span: F64 }

// Closer than this, a speck would be blown up into a picture of its rounding errors.
const narrowest_span = 0.02

// The fern takes up `share` of the picture's width or height. `aspect` is its width over its
// height.
pub fn Camera.around(bounds: Bounds, share: F64, aspect: F64 = 1.0) -> Camera {
  size = bounds.high - bounds.low
  Camera {
    center: bounds.center(),
    span: max(max(size.x, size.y * aspect) / share, narrowest_span),
  }
}

// Where a spot is in a picture of this size, from its top left corner.
pub fn Camera.project(self, spot: Vector, size: Vector) -> Vector {
  offset = (spot - @center) * (size.x / @span)
  size * 0.5 + vec2(offset.x, -offset.y)
}
