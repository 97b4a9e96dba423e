// A mineral bleeds a little way into the stone around it. That's a blur of the stain, which is
// worked out on a coarse grid because it has no detail to lose.
import shading { mix }
import ./bitmap { Side }

const cells_across = 110
const blur_passes = 4

pub type Halo { cell_side: Int, columns: Int, levels: List<F32> }

pub fn Halo.new(width: Side, height: Side, depth_at: fn(Int, Int) -> F32) -> Halo {
  cell_side = width.ceil_div(cells_across)

  // There's a spare cell all round, so that every pixel lies between four cells' centers.
  columns = width.ceil_div(cell_side) + 2
  var levels = List.filled(columns * (height.ceil_div(cell_side) + 2), F32(0))
  share = 1.0 / F32(cell_side * cell_side)
  for y in 0..height {
    for x in 0..width {
      depth = depth_at(x, y)
      if depth > 0.0 {
        levels[(y / cell_side + 1) * columns + x / cell_side + 1] += depth * share
      }
    }
  }

  for _ in 0..blur_passes { levels = blurred(levels, columns) }
  Halo { cell_side, columns, levels }
}

fn blurred(levels: [F32], columns: Int) -> List<F32> {
  var spread = List.filled(levels.size, F32(0))
  for row in 1..levels.size / columns - 1 {
    for at in row * columns + 1..(row + 1) * columns - 1 {
      around = levels[at - 1] + levels[at + 1] + levels[at - columns] + levels[at + columns]
      spread[at] = (levels[at] + around) / 5.0
    }
  }

  spread
}

// This runs from 0, far from any stain, to 1 in the middle of a thick one.
pub fn Halo.level_at(self, x: Int, y: Int) -> F32 {
  (across, down) = (F32(x) / F32(@cell_side) + 0.5, F32(y) / F32(@cell_side) + 0.5)
  (column, row) = (across.to_int_clamped(), down.to_int_clamped())
  at = row * @columns + column
  upper = mix(@levels[at], @levels[at + 1], across - F32(column))
  lower = mix(@levels[at + @columns], @levels[at + @columns + 1], across - F32(column))
  mix(upper, lower, down - F32(row))
}
