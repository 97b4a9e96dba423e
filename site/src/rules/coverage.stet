// Coverage tells dust from blobs. A grid is laid over the smallest square that holds the fern, so
// that a small blob is as much a blob as a large one, and the cells where the point lands are
// counted.
import ./bouncer { Bouncer, tip_of }
import ./bounds { Bounds, spot_of }
import ./fern { Fern }
import ./shape { Vector }

const cells_across = 96

// This is enough hops to reach over 99.5% of the cells of a solid square.
const hops = 54_000

// A fern that's smaller than this is a speck, and any shape that it has is only rounding.
const smallest_side = 0.01

pub type Percent = Int where 0 <= it <= 100

// Chance seldom takes the point right to a tip, so those are added, or the square would be too
// small.
pub fn landings(fern: Fern) -> List<Vector> {
  var bouncer = Bouncer(fern)
  var spots = fern.parts.map(part => spot_of(tip_of(part.frame)))
  for _ in 0..hops {
    bouncer.hop()
    spots.push(spot_of(bouncer.point))
  }

  spots
}

// The share of the cells that are stained, to the nearest percent.
pub fn coverage(fern: Fern) -> Percent {
  spots = landings(fern)
  bounds = Bounds.around(spots)
  scale = F64(cells_across) / max(bounds.longer_side(), smallest_side)

  var is_stained = [false; cells_across * cells_across]
  for spot in spots {
    at = (spot - bounds.low) * scale
    is_stained[cell(at.y) * cells_across + cell(at.x)] = true
  }

  (is_stained.count(it => it) * 100 + is_stained.size / 2) / is_stained.size
}

fn cell(position: F64) -> Int { position.to_int_clamped(0, cells_across - 1) }
