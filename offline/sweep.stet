// Works out which cells one stretch of a move sweeps.
//
// Each link is looked at in a series of positions, and thickened by the farthest that it can be
// from the nearest of them. So nothing is missed between one position and the next.

import ../runtime/bits
import ../runtime/grid { Cell, Grid, Point, center_at, spans }
import ./arm { Arm }
import ./vectors { Segment, dot, length, minus, times }

// The farthest that a link moves between positions, in cells.
const max_step = 0.5

// Links are thickened by this much more, in cells, to cover rounding errors.
const rounding_margin = 0.001

// Returns every cell that the arm touches in one of a number of equal stretches of the way between
// two poses, including at both of the stretch's ends. It may also return a cell that the arm only
// comes near, but none whose center stays 1.12 cells away.
pub fn stretch_cells(
  arm: Arm,
  grid: Grid,
  from: [F64],
  to: [F64],
  stretch: Int,
  stretch_count: Int,
) -> List<Cell> {
  require 0 <= stretch < stretch_count

  // Cells are marked a row of lanes at a time, which may reach past the last one.
  var swept = bits.empty(grid.cell_count + 64)
  for link, joint in arm.joints {
    travel = arm.travel(link, from, to) / F64(stretch_count)
    steps = 1 + ((travel / (max_step * grid.cell_size)).to_int() else panic("travel is bounded"))
    reach = joint.radius + travel / F64(2 * steps) + rounding_margin * grid.cell_size
    for step in 0..=steps {
      fraction = F64(stretch * steps + step) / F64(stretch_count * steps)
      mark_cells(grid, arm.line_between(link, from, to, fraction), reach, edit swept)
    }
  }

  bits.members(swept)
}

const lanes = 8

// Adds the cells for which may_touch is true to a bit set.
//
// It estimates that test for several cells at once, in F32s that count cells from the line's start,
// and only calls may_touch where the estimate is too close to tell.
simd fn mark_cells(grid: Grid, line: Segment, reach: F64, edit swept: [u64]) {
  (low, high) = line.bounds(reach)
  [columns, rows, layers] = spans(grid, low, high)
  scale = 1.0 / grid.cell_size
  along = times(minus(line.to, line.from), scale)
  (along_x, along_y, along_z) = (F32(along.x), F32(along.y), F32(along.z))
  inverse = if length(along) < 1e-6 { F32(0) } else { F32(1.0 / dot(along, along)) }
  radius = F32(reach * scale)

  // This is at least ten times as far as rounding can shift a cell, here or in may_touch.
  slip = F32(1e-5 * (length(along) + 2.0 * reach * scale + 2.0) + 1e-14 * length(line.from) * scale)

  for column in columns.first..columns.end by lanes {
    in_box = (u64(1) << min(lanes, columns.end - column)) - 1
    origin = times(minus(center_at(grid, column, rows.first, layers.first), line.from), scale)
    var x = [F32(origin.x); lanes]
    for k in 0..lanes { x[k] += F32(k) }

    for layer in layers.first..layers.end {
      z = F32(origin.z) + F32(layer - layers.first)
      for row in rows.first..rows.end {
        y = F32(origin.y) + F32(row - rows.first)
        var excess = [F32(0); lanes], doubt = [F32(0); lanes]
        for k in 0..lanes {
          projected = (x[k] * along_x + (y * along_y + z * along_z)) * inverse
          past_start = if projected > 0.0 { projected } else { 0.0 }
          part = if past_start < 1.0 { past_start } else { 1.0 }
          (dx, dy, dz) = (x[k] - part * along_x, y - part * along_y, z - part * along_z)
          distance = (dx * dx + dy * dy + dz * dz).sqrt()
          excess[k] = (distance - radius) * distance - 0.5 * (dx.abs() + dy.abs() + dz.abs())
          doubt[k] = slip * (3.0 * distance + (radius + 2.0 + slip))
        }

        var touched = u32(0), unsure = u32(0)
        for k in 0..lanes {
          touched |= if excess[k] < -doubt[k] { u32(1) << k } else { 0 }
        }

        for k in 0..lanes {
          unsure |= if excess[k].abs() <= doubt[k] { u32(1) << k } else { 0 }
        }

        if unsure != 0 {
          touched |= exactly(grid, line, reach, column, row, layer, unsure)
        }

        first_cell = (layer * grid.rows + row) * grid.columns + column
        bits.add_window(edit swept, first_cell, touched & in_box)
      }
    }
  }
}

// Returns those of some cells for which may_touch is true. Bit k is for the cell k columns on.
fn exactly(
  grid: Grid,
  line: Segment,
  reach: F64,
  column: Int,
  row: Int,
  layer: Int,
  cells: u32,
) -> u32 {
  var touched = u32(0)
  for k in 0..lanes {
    if (cells >> k) & 1 == 0 { continue }
    center = center_at(grid, column + k, row, layer)
    touched |= u32(may_touch(line, reach, center, grid.cell_size)) << k
  }

  touched
}

// False only if there's a gap between a cell and everything within reach of a line. It looks for
// one in just one direction, from the nearest place on the line to the cell's center.
inline fn may_touch(line: Segment, reach: F64, center: Point, cell_size: F64) -> Bool {
  offset = line.offset_to(center)
  distance = length(offset)

  // The cell sticks out toward the line by this, divided by the distance.
  depth = 0.5 * cell_size * (offset.x.abs() + offset.y.abs() + offset.z.abs())
  (distance - reach) * distance <= depth
}
