import vectors { vec2 }
import ./frame { Point, point_unit }
import ./shape { Vector }

// The smallest upright rectangle around some spots.
pub data Bounds { low: Vector, high: Vector }

pub fn Bounds.around(spots: [Vector]) -> Bounds {
  require not spots.is_empty()

  var low = spots[0], high = spots[0]
  for spot in spots {
    low = low.min(spot)
    high = high.max(spot)
  }

  Bounds { low, high }
}

pub fn Bounds.center(self) -> Vector { @low.mix(@high, 0.5) }

pub fn Bounds.longer_side(self) -> F64 { (@high - @low).max_abs_component() }

pub fn spot_of(point: Point) -> Vector {
  vec2(F64(point.x), F64(point.y)) * (1.0 / F64(point_unit))
}
