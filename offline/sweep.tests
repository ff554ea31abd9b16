import random
import ../runtime/grid { Point }
import ./arm { Joint }
import ../tests/arms { joint, random_arm, random_point_of, random_pose, small_grid }

// An arm's move, and which part of it is swept. By default that's all of it.
data Trial { arm: Arm, from: List<F64>, to: List<F64>, stretch: Int = 0, stretch_count: Int = 1 }

fn whole_move(take arm: Arm, edit rng: random.Rng) -> Trial {
  Trial { from: random_pose(arm, edit rng), to: random_pose(arm, edit rng), arm }
}

fn one_stretch(take arm: Arm, edit rng: random.Rng) -> Trial {
  whole = whole_move(arm, edit rng)
  stretch_count = 2 + rng.below(15)
  Trial { ..whole, stretch: rng.below(stretch_count), stretch_count }
}

fn Trial.cells(self, grid: Grid) -> List<Cell> {
  stretch_cells(@arm, grid, @from, @to, @stretch, @stretch_count)
}

// Where the arm is, some share of the way through the part that's swept.
fn Trial.points_at(self, share: F64) -> List<Point> {
  @arm.points_between(@from, @to, (F64(@stretch) + share) / F64(@stretch_count))
}

test "a needle's quarter turn sweeps a quarter of a disk" {
  grid = Grid.new(Point {}, 10.0, 7, 7, 1)
  arm = Arm.new(Point { x: 15.0, y: 15.0, z: 5.0 }, [joint(:z, Point { x: 35.0 }, 0.0)])
  cells = Trial { arm, from: [0.0], to: [90.0] }.cells(grid)
  picture = List.filled_by(7, row => {
    List
      .filled_by(7, column => Text(if cells.has(u32(7 * row + column)) { "#" } else { "." }))
      .join("")
  })

  expect picture == [".......", ".#####.", ".#####.", ".####..", ".####..", ".##....", "......."]
}

fn expect_no_cell_is_missed(trial: Trial, grid: Grid, tries: Size, edit rng: random.Rng) {
  swept = Set.of(trial.cells(grid))
  for _ in 0..tries {
    points = trial.points_at((1.2 * rng.float() - 0.1).clamp(0.0, 1.0))
    for link, each in trial.arm.joints {
      point = random_point_of(points[link], points[link + 1], each.radius, edit rng)
      expect grid.cells_in_box(point, point).all(cell => swept.has(cell))
    }
  }
}

test "no point of the arm is ever in a cell that the sweep leaves out" (seed: u32) {
  var rng = random.new(seed)
  trial = whole_move(random_arm(edit rng, max_joints: each(4, 8)), edit rng)
  expect_no_cell_is_missed(trial, small_grid(), 500, edit rng)
}

test "a stretch's sweep has every cell that the arm is in, from end to end" (seed: u32) {
  var rng = random.new(seed)
  trial = one_stretch(random_arm(edit rng, max_joints: 8), edit rng)
  grid = Grid.new(Point { x: -240.0, y: -240.0 }, 15.0, 32, 32, 18)
  expect_no_cell_is_missed(trial, grid, 300, edit rng)
}

// The tip's path is a circle that only just cuts the corner of one cell, and the move's length is
// varied so that the moment falls at every place between two of the sweep's positions.
test "a cell that's only grazed, for an instant, is swept" {
  grid = Grid.new(Point {}, 10.0, 12, 12, 2)
  arm = Arm.new(Point { z: 10.0 }, [joint(:z, Point { x: 141.43 }, 0.0)])
  corner_cell = grid.cell(10, 10, 1) else panic("it's in the grid")
  for start in 0..45 {
    expect Trial { arm, from: [F64(start)], to: [80.0] }.cells(grid).has(corner_cell)
  }
}

fn expect_no_cell_is_needless(trial: Trial, grid: Grid) {
  cells = trial.cells(grid)
  expect Set.of(cells).size == cells.size

  positions = List.filled_by(201, step => trial.points_at(F64(step) / 200.0))
  for cell in cells {
    expect positions.any(points => {
      for link, each in trial.arm.joints {
        // A link is never farther than this from the nearest of this test's own positions.
        slack = trial.arm.travel(link, trial.from, trial.to) / F64(400 * trial.stretch_count)
        gap = Segment { from: points[link], to: points[link + 1] }.distance_to(grid.center(cell))
        if gap <= each.radius + 1.12 * grid.cell_size + slack { return true }
      }

      false
    })
  }
}

test "a sweep has no cell that the arm stays well away from, and none twice" (seed: u32) {
  var rng = random.new(seed)
  arm = random_arm(edit rng)
  from = random_pose(arm, edit rng)
  to = from.map(angle => angle * 0.7)
  expect_no_cell_is_needless(Trial { arm, from, to }, small_grid())
}

test "a stretch's sweep has no cell that the arm stays well away from in that stretch" (seed: u32) {
  var rng = random.new(seed)
  expect_no_cell_is_needless(one_stretch(random_arm(edit rng), edit rng), small_grid())
}

// Asks may_touch about every cell near each position of each link.
fn plain_sweep(arm: Arm, grid: Grid, from: [F64], to: [F64]) -> List<Cell> {
  var cells = Set<Cell>()
  for link, each in arm.joints {
    travel = arm.travel(link, from, to)
    steps = 1 + ((travel / (max_step * grid.cell_size)).to_int() else panic("travel is bounded"))
    reach = each.radius + travel / F64(2 * steps) + rounding_margin * grid.cell_size
    for step in 0..=steps {
      points = arm.points_between(from, to, F64(step) / F64(steps))
      line = Segment { from: points[link], to: points[link + 1] }
      (low, high) = line.bounds(reach)
      for cell in grid.cells_in_box(low, high) {
        if may_touch(line, reach, grid.center(cell), grid.cell_size) { cells.add(cell) }
      }
    }
  }

  cells.keys().sorted()
}

test "a sweep is exactly the plain one, even for a tiny arm far from the origin" (seed: u32) {
  var rng = random.new(seed)
  (size, far) = each((1.0, 0.0), (0.0001, 999_000.0), (500.0, -300_000.0))
  joints = random_arm(edit rng).joints
    .map(each => Joint { ..each, link: times(each.link, size), radius: each.radius * size })

  arm = Arm.new(Point { x: far, y: far, z: far }, joints)
  corner = far - 100.0 * size
  grid = Grid.new(Point { x: corner, y: corner, z: corner }, 12.0 * size, 19, 17, 15)
  from = random_pose(arm, edit rng)
  to = from.map(angle => angle * 0.9)
  expect Trial { arm, from, to }.cells(grid) == plain_sweep(arm, grid, from, to)
}

test "a cell at the very edge of a link's reach is decided as may_touch decides it" {
  grid = Grid.new(Point {}, 10.0, 9, 9, 1)
  line = Segment { from: Point { x: 5.0, y: 5.0, z: 5.0 }, to: Point { x: 15.0, y: 5.0, z: 5.0 } }

  // The cell is 30 along and 40 across from the line's end, and sticks out 7 toward it.
  nudge = each(-1e-9, 1e-9)
  var swept = bits.empty(grid.cell_count + 64)
  mark_cells(grid, line, 43.0 + nudge, edit swept)
  expect bits.has(swept, 4 * 9 + 4) == (nudge > 0.0)
}
