// A tabletop on which boxes are pushed around, and a depth camera that looks at it.

import armindex { Cell, Grid, Point }
import random

pub const box_count = 8

// Its place and its size are in cells.
data Carton { column: Int, row: Int, width: Int, depth: Int, height: Int, is_present: Bool = true }

pub type Scene { grid: Grid, cartons: List<Carton>, rng: random.Rng }

pub fn Scene.new(grid: Grid, seed: Int) -> Scene {
  var rng = random.new(seed)
  cartons = List.filled_by(box_count, _ => random_carton(grid, edit rng))
  Scene { grid, cartons, rng }
}

fn random_carton(grid: Grid, edit rng: random.Rng) -> Carton {
  loop {
    carton = Carton {
      column: rng.below(grid.columns),
      row: rng.below(grid.rows),
      width: 4 + rng.below(7),
      depth: 4 + rng.below(7),
      height: 5 + rng.below(12),
    }

    if 100 <= carton.width * carton.depth * carton.height <= 1_200 and carton.fits(grid) {
      return carton
    }
  }
}

// Whether it's on the table, and stands clear of the arm's base.
fn Carton.fits(self, grid: Grid) -> Bool {
  across = max(0, max(@column - grid.columns / 2, grid.columns / 2 - @column - @width))
  along = max(0, max(@row - grid.rows / 2, grid.rows / 2 - @row - @depth))
  0 <= @column <= grid.columns - @width
    and 0 <= @row <= grid.rows - @depth
    and 9 * 9 <= across * across + along * along <= 22 * 22
}

// Slides one box, or now and then takes it away or puts it somewhere new. Returns its number.
pub fn Scene.change(edit self) -> Int {
  box = @rng.below(box_count)
  carton = @cartons[box]
  luck = @rng.below(100)
  if not carton.is_present or luck < 3 {
    @cartons[box] = random_carton(@grid, edit @rng)
  } else if luck < 6 {
    @cartons[box].is_present = false
  } else {
    loop {
      (across, along) = (@rng.below(5) - 2, @rng.below(5) - 2)
      slid = Carton { ..carton, column: carton.column + across, row: carton.row + along }
      if 1 <= across.abs() + along.abs() <= 2 and slid.fits(@grid) {
        @cartons[box] = slid
        break
      }
    }
  }

  box
}

// Returns a box's low and high corners, or none if it has been taken away.
pub fn Scene.corners(self, box: Int) -> (Point, Point)? {
  Carton { column, row, width, depth, height, is_present } = @cartons[box]
  if not is_present { return none }
  low = try @grid.cell(column, row, 0)
  high = try @grid.cell(column + width - 1, row + depth - 1, height - 1)
  (@grid.center(low), @grid.center(high))
}

// The boxes' tops and sides and a reaching hand, in no order, with holes and a few stray cells.
pub fn Scene.camera_reading(edit self, frame: Int) -> List<Cell> {
  var seen = List<Cell?>()
  for box in 0..box_count {
    carton = @cartons[box]
    if not carton.is_present { continue }
    for z in 0..carton.height {
      for y in 0..carton.depth {
        for x in 0..carton.width {
          is_side = x == 0 or y == 0 or x == carton.width - 1 or y == carton.depth - 1
          if not is_side and z < carton.height - 1 { continue }

          // A surface is sometimes seen one cell away from where it is.
          (dx, dy) = if @rng.chance(0.1) { (@rng.below(3) - 1, @rng.below(3) - 1) } else { (0, 0) }
          seen.push(@grid.cell(carton.column + x + dx, carton.row + y + dy, z))
        }
      }
    }
  }

  // The hand comes in from the table's edge and goes out again, in a new place each time.
  (visit, moment) = (frame / 200, frame % 200)
  row = 8 + visit * 17 % (@grid.rows - 16)
  for x in 0..6 + min(moment, 200 - moment) / 10 {
    for y in 0..4 {
      for z in 9..12 { seen.push(@grid.cell(x, row + y, z)) }
    }
  }

  var cells = seen.filter_map(cell => if @rng.chance(0.85) { cell } else { none })
  for _ in 0..6 { cells.push(u32(@rng.below(@grid.cell_count))) }
  @rng.shuffle(edit cells)
  cells
}

// A box that stands on the table, away from the arm's base.
pub fn random_box(grid: Grid, edit rng: random.Rng) -> List<Cell> {
  (bearing, range) = ((360.0 * rng.float()).to_radians(), 220.0 + 250.0 * rng.float())
  (x, y, half) = (range * bearing.cos(), range * bearing.sin(), 30.0 + 40.0 * rng.float())
  top = Point { x: x + half, y: y + half, z: 100.0 + 250.0 * rng.float() }
  grid.cells_in_box(Point { x: x - half, y: y - half }, top)
}

// A box that's 100 mm square and up to 400 mm high. Its middle is at least some distance from the
// arm's base, and at most 200 mm more.
pub fn random_pillar(grid: Grid, nearest: F64, edit rng: random.Rng) -> List<Cell> {
  (bearing, range) = (rng.float() * 6.3, nearest + 200.0 * rng.float())
  low = Point { x: range * bearing.cos() - 50.0, y: range * bearing.sin() - 50.0 }
  grid.cells_in_box(low, Point { x: low.x + 100.0, y: low.y + 100.0, z: 400.0 * rng.float() })
}

// A box that's 200 mm each way, in front of the arm.
pub fn large_box(grid: Grid) -> List<Cell> {
  grid.cells_in_box(Point { x: 150.0, y: -100.0 }, Point { x: 350.0, y: 100.0, z: 200.0 })
}
