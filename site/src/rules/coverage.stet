// Coverage tells dust from blobs by how much of a stain is solid. Dust is all edge, a fern has bare
// stone beside every leaflet, and a blob has it only around its rim. The stone that's farther off
// doesn't count, or a long or slanted blob would pass for a fern.
import ./bouncer { Bouncer, tip_of }
import ./bounds { Bounds, are_in_reach, is_in_reach, spot_of }
import ./fern { Fern }
import ./shape { Vector }

part proofs/coverage

const cells_across = 96

// This is enough hops to reach over 99.5% of the cells of a solid square.
const hops = 54_000

// A fern that's smaller than this is a speck, and any shape that it has is only rounding.
const smallest_side = 0.01

pub type Percent = Int where 0 <= it <= 100

// A row or a column of the grid.
pub type Line = Int where 0 <= it < cells_across
pub data Cell { column: Line, row: Line }

// Chance seldom takes the point right to a tip, so those are added, or the square would be too
// small.
pub fn landings(fern: Fern) -> List<Vector> {
  claim result.size == fern.parts.size + 54_000 and are_in_reach(result)
  claim never panics

  var bouncer = Bouncer(fern)
  var spots = fern.parts.map(part => spot_of(tip_of(part.frame)))
  for _ in 0..hops {
    bouncer.hop()
    spots.push(spot_of(bouncer.point))
  }

  spots
}

// The share of the landings that are in solid cells, to the nearest percent. Counting landings, and
// not cells, keeps the faint spray around a smudge from outweighing its dark middle.
pub fn coverage(fern: Fern) -> Percent {
  claim is_solid_share(result, cells_under(landings(fern)))
  claim never panics
  claim terminates

  solid_share(cells_under(landings(fern)))
}

// `cells` has the cell of each landing.
pub spec fn is_solid_share(percent: Int, cells: [Cell]) -> Bool {
  solid = cells.count(cell => is_surrounded(cell, cells))
  (2 * percent - 1) * cells.size <= 200 * solid < (2 * percent + 1) * cells.size
}

// Whether the point landed in this cell and in all eight around it.
pub spec fn is_surrounded(cell: Cell, cells: [Cell]) -> Bool {
  every row in cell.row - 1..=cell.row + 1 {
    every column in cell.column - 1..=cell.column + 1 { is_stained(cells, column, row) }
  }
}

pub spec fn is_stained(cells: [Cell], column: Int, row: Int) -> Bool {
  any cell in cells { cell.column == column and cell.row == row }
}

// Whether a spot is in this cell, of a grid that starts at the bounds' lower left corner.
pub spec fn lies_in(spot: Vector, cell: Cell, bounds: Bounds) -> Bool {
  side = max(max(bounds.high.x - bounds.low.x, bounds.high.y - bounds.low.y), 0.01)
  is_in_line(spot.x - bounds.low.x, cell.column, side)
    and is_in_line(spot.y - bounds.low.y, cell.row, side)
}

// Rounding may put a spot that's right on a cell's edge on either side of it.
pub spec fn is_in_line(offset: F64, line: Line, side: F64) -> Bool {
  F64(line) * side / 96.0 - 1e-9 <= offset <= (F64(line) + 1.0) * side / 96.0 + 1e-9
}

// The grid lies over the smallest square that holds the fern, so that a small blob is as much a
// blob as a large one.
pub fn cells_under(spots: [Vector]) -> List<Cell> {
  require not spots.is_empty()
  claim result.size == spots.size
  claim if are_in_reach(spots) {
    every i, spot in spots { lies_in(spot, result[i], Bounds.around(spots)) }
  }

  bounds = Bounds.around(spots)
  spots.map(spot => cell_under(spot, bounds))
}

fn cell_under(spot: Vector, bounds: Bounds) -> Cell {
  claim if is_inside(spot, bounds) { lies_in(spot, result, bounds) }

  (offset, side) = (spot - bounds.low, max(bounds.longer_side(), smallest_side))
  proof is_on_the_grid(spot, bounds)
  Cell { column: line_at(offset.x, side), row: line_at(offset.y, side) }
}

fn line_at(offset: F64, side: F64) -> Line {
  claim if 0.01 <= side <= 200.0 and 0.0 <= offset <= side + 1e-12 {
    is_in_line(offset, result, side)
  }

  (offset * (F64(cells_across) / side)).to_int_clamped(0, cells_across - 1)
}

fn solid_share(cells: [Cell]) -> Percent {
  require not cells.is_empty()
  claim is_solid_share(result, cells)
  claim never panics

  (solid_landings(cells) * 100 + cells.size / 2) / cells.size
}

fn solid_landings(cells: [Cell]) -> Int {
  claim result == cells.count(cell => is_surrounded(cell, cells))
  claim never panics

  counts = counts_of(cells)
  var solid = 0
  for index, count in counts {
    invariant solid == solid_before(cells, index)

    cell = Cell { column: index % cells_across, row: index / cells_across }
    proof adds_one_cell(cells, cell)
    proof counts_show_what_is_solid(cells, counts, cell)
    if is_solid(counts, cell) { solid += count }
  }

  solid
}

fn counts_of(cells: [Cell]) -> List<Int> {
  claim are_counts_of(result, cells)
  claim never panics

  var counts = List.filled(cells_across * cells_across, 0)
  for cell in cells { counts[cell.index()] += 1 }
  counts
}

// The stone beyond the grid is bare, so no cell on its border is solid.
fn is_solid(counts: [Int], cell: Cell) -> Bool {
  0 < cell.row < cells_across - 1
    and 0 < cell.column < cells_across - 1
    and every row in cell.row - 1..=cell.row + 1 {
      every column in cell.column - 1..=cell.column + 1 { counts[row * cells_across + column] > 0 }
    }
}

fn Cell.index(self) -> Int { @row * cells_across + @column }
