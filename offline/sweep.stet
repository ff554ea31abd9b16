// Works out which cells a move sweeps.
//
// Each link is looked at in a series of positions, and thickened by the farthest that it can be
// from the nearest of them. So nothing is missed between one position and the next.

import ../runtime/bits
import ../runtime/grid { Cell, Grid, Point, each_in_box }
import ./arm { Arm }
import ./vectors { Segment, length }

// The farthest that a link moves between positions, in cells.
const max_step = 0.5

// Links are thickened by this much more, in cells, to cover rounding errors.
const rounding_margin = 0.001

// Returns every cell that the arm touches between two poses, including those poses. It may also
// return a cell that the arm only comes near, but none whose center stays 1.12 cells away.
pub fn swept_cells(arm: Arm, grid: Grid, from: [F64], to: [F64]) -> List<Cell> {
  var cells = List<Cell>(), seen = bits.empty(grid.cell_count)
  for link, joint in arm.joints {
    travel = arm.travel(link, from, to)
    steps = 1 + ((travel / (max_step * grid.cell_size)).to_int() else panic("travel is bounded"))
    reach = joint.radius + travel / F64(2 * steps) + rounding_margin * grid.cell_size
    for step in 0..=steps {
      points = arm.points_between(from, to, F64(step) / F64(steps))
      line = Segment { from: points[link], to: points[link + 1] }
      (low, high) = line.bounds(reach)
      each_in_box(grid, low, high, (cell, center) => {
        if not bits.has(seen, cell) and may_touch(line, reach, center, grid.cell_size) {
          bits.add(edit seen, cell)
          cells.push(cell)
        }
      })
    }
  }

  cells
}

// False only if there's a gap between a cell and everything within reach of a line. It looks for
// one in just one direction, from the nearest place on the line to the cell's center.
inline fn may_touch(line: Segment, reach: F64, center: Point, cell_size: F64) -> Bool {
  offset = line.offset_to(center)
  distance = length(offset)

  // The cell sticks out toward the line by this, divided by the distance.
  depth = 0.5 * cell_size * (offset.x.abs() + offset.y.abs() + offset.z.abs())
  (distance - reach) * distance <= depth
}
