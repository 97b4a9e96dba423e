// Why adding up the grid's counts, a cell at a time, counts the landings that are surrounded.
part of coverage

spec fn are_counts_of(counts: [Int], cells: [Cell]) -> Bool {
  counts.size == cells_across * cells_across
    and every index, count in counts { count == cells.count(cell => cell.index() == index) }
}

spec fn solid_before(cells: [Cell], index: Int) -> Int {
  cells.count(cell => cell.index() < index and is_surrounded(cell, cells))
}

proof fn adds_one_cell(cells: [Cell], cell: Cell) {
  claim solid_before(cells, cell.index() + 1) <= cells.size
  claim solid_before(cells, cell.index() + 1)
    == solid_before(cells, cell.index())
      + if is_surrounded(cell, cells) {
        cells.count(other => other.index() == cell.index())
      } else {
        0
      }
}

proof fn counts_show_what_is_solid(cells: [Cell], counts: [Int], cell: Cell) {
  require are_counts_of(counts, cells)
  claim is_solid(counts, cell) == is_surrounded(cell, cells)
}

spec fn is_inside(spot: Vector, bounds: Bounds) -> Bool {
  is_in_reach(bounds.low)
    and is_in_reach(bounds.high)
    and bounds.low.x <= spot.x <= bounds.high.x
    and bounds.low.y <= spot.y <= bounds.high.y
}

proof fn is_on_the_grid(spot: Vector, bounds: Bounds) {
  spec side = max(bounds.longer_side(), smallest_side)
  claim if is_inside(spot, bounds) {
    identical(side, max(max(bounds.high.x - bounds.low.x, bounds.high.y - bounds.low.y), 0.01))
  }

  claim if is_inside(spot, bounds) { 0.01 <= side <= 200.0 }
  claim if is_inside(spot, bounds) { 0.0 <= spot.x - bounds.low.x <= side + 1e-12 }
  claim if is_inside(spot, bounds) { 0.0 <= spot.y - bounds.low.y <= side + 1e-12 }
}
