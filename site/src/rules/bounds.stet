import vectors { vec2 }
import ./frame { Point, point_unit }
import ./shape { Vector }

// The smallest upright rectangle around some spots.
pub data Bounds { low: Vector, high: Vector }

pub fn Bounds.around(spots: [Vector]) -> Bounds {
  require not spots.is_empty()
  claim if are_in_reach(spots) { result.fits(spots) }

  var low = spots[0], high = spots[0]
  for spot in spots {
    low = low.min(spot)
    high = high.max(spot)
  }

  Bounds { low, high }
}

// Every spot is inside, and each edge touches one.
pub spec fn Bounds.fits(self, spots: [Vector]) -> Bool {
  (every spot in spots { @low.x <= spot.x <= @high.x and @low.y <= spot.y <= @high.y })
    and (any spot in spots { spot.x == @low.x })
    and (any spot in spots { spot.x == @high.x })
    and (any spot in spots { spot.y == @low.y })
    and (any spot in spots { spot.y == @high.y })
}

pub spec fn are_in_reach(spots: [Vector]) -> Bool {
  every spot in spots { is_in_reach(spot) }
}

// This is the point's reach, with room for rounding.
pub spec fn is_in_reach(spot: Vector) -> Bool { spot.x.abs() <= 61.0 and spot.y.abs() <= 61.0 }

pub fn Bounds.center(self) -> Vector { @low.mix(@high, 0.5) }

pub fn Bounds.longer_side(self) -> F64 { (@high - @low).max_abs_component() }

pub fn spot_of(point: Point) -> Vector {
  claim is_in_reach(result)

  vec2(F64(point.x), F64(point.y)) * (1.0 / F64(point_unit))
}
