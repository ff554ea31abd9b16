// Draws moves, cells and obstacles at random.

import random
import ../runtime/grid { Cell, Grid, Point }
import ../runtime/network { Move }

pub fn random_move(
  pose_count: Int,
  lowest_cost: Int,
  highest_cost: Int,
  edit rng: random.Rng,
) -> Move {
  from = rng.below(pose_count)
  to = (from + 1 + rng.below(pose_count - 1)) % pose_count
  cost = lowest_cost + rng.below(highest_cost - lowest_cost + 1)
  Move { from: u32(from), to: u32(to), cost: u32(cost) }
}

// They may repeat.
pub fn random_cells(grid: Grid, count: Int, edit rng: random.Rng) -> List<Cell> {
  List.filled_by(count, _ => u32(rng.below(grid.cell_count)))
}

// The cells of a cube whose lowest corner is the center of a cell.
pub fn cube_at(grid: Grid, cell: Cell, side: F64) -> List<Cell> {
  low = grid.center(cell)
  grid.cells_in_box(low, Point { x: low.x + side, y: low.y + side, z: low.z + side })
}

pub fn random_cube(grid: Grid, side: F64, edit rng: random.Rng) -> List<Cell> {
  cube_at(grid, u32(rng.below(grid.cell_count)), side)
}

// The next cells for one of some obstacles. They're often the caller's own, and otherwise are of a
// kind that the planner treats differently.
pub fn random_obstacle(
  grid: Grid,
  obstacles: [List<Cell>],
  take ordinary: List<Cell>,
  edit rng: random.Rng,
) -> List<Cell> {
  match rng.below(8) {
    0 => []
    // The cache is passed over for an obstacle that's given more than a quarter of the grid.
    1 => random_cells(grid, grid.cell_count / 4 + rng.below(grid.cell_count / 4), edit rng)
    // A sensor's reading of those that are there already.
    2..=4 => {
      share = [0.4, 0.5][rng.below(2)]
      obstacles.flatten().filter(_ => rng.chance(share))
    }
    else => ordinary
  }
}
