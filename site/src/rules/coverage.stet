// Coverage tells dust from blobs by how much of a stain is solid. Dust is all edge, a fern has bare
// stone beside every leaflet, and a blob has it only around its rim. The stone that's farther off
// doesn't count, or a long or slanted blob would pass for a fern.
import ./bouncer { Bouncer, tip_of }
import ./bounds { Bounds, are_in_reach, spot_of }
import ./fern { Fern }
import ./shape { Vector }

const cells_across = 96

// This is enough hops to reach over 99.5% of the cells of a solid square.
const hops = 54_000

// A fern that's smaller than this is a speck, and any shape that it has is only rounding.
const smallest_side = 0.01

pub type Percent = Int where 0 <= it <= 100

// Chance seldom takes the point right to a tip, so those are added, or the square would be too
// small.
pub fn landings(fern: Fern) -> List<Vector> {
  claim result.size == fern.parts.size + 54_000 and are_in_reach(result)
  claim never panics

  var bouncer = Bouncer(fern)
  var spots = fern.parts.map(part => spot_of(tip_of(part.frame)))
  for _ in 0..hops {
    bouncer.hop()
    spots.push(spot_of(bouncer.point))
  }

  spots
}

// The share of the landings that are in solid cells, to the nearest percent. Counting landings, and
// not cells, keeps the faint spray around a smudge from outweighing its dark middle.
pub fn coverage(fern: Fern) -> Percent {
  spots = landings(fern)

  // The grid lies over the smallest square that holds the fern, so that a small blob is as much a
  // blob as a large one.
  bounds = Bounds.around(spots)
  scale = F64(cells_across) / max(bounds.longer_side(), smallest_side)

  var counts = [0; cells_across * cells_across]
  for spot in spots {
    at = (spot - bounds.low) * scale
    counts[cell(at.y) * cells_across + cell(at.x)] += 1
  }

  // The stone beyond the grid is bare, so no cell on its border is solid.
  var solid_landings = 0
  for y in 1..cells_across - 1 {
    for x in 1..cells_across - 1 {
      if is_solid(counts, x, y) { solid_landings += counts[y * cells_across + x] }
    }
  }

  (solid_landings * 100 + spots.size / 2) / spots.size
}

// Whether the point landed in this cell and in all eight around it.
fn is_solid(counts: [Int], x: Int, y: Int) -> Bool {
  every row in y - 1..=y + 1 {
    every column in x - 1..=x + 1 { counts[row * cells_across + column] > 0 }
  }
}

fn cell(position: F64) -> Int { position.to_int_clamped(0, cells_across - 1) }
