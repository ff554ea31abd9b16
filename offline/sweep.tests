import random
import ../runtime/grid { Point }
import ../tests/arms { joint, random_arm, random_point_of, random_pose, small_grid }

test "a needle's quarter turn sweeps a quarter of a disk" {
  grid = Grid.new(Point {}, 10.0, 7, 7, 1)
  arm = Arm.new(Point { x: 15.0, y: 15.0, z: 5.0 }, [joint(:z, Point { x: 35.0 }, 0.0)])
  cells = swept_cells(arm, grid, [0.0], [90.0])
  picture = List.filled_by(7, row => {
    List
      .filled_by(7, column => Text(if cells.has(u32(7 * row + column)) { "#" } else { "." }))
      .join("")
  })

  expect picture == [".......", ".#####.", ".#####.", ".####..", ".####..", ".##....", "......."]
}

test "no point of the arm is ever in a cell that the sweep leaves out" (seed: u32) {
  var rng = random.new(seed)
  arm = random_arm(edit rng)
  grid = small_grid()
  (from, to) = (random_pose(arm, edit rng), random_pose(arm, edit rng))
  swept = Set.of(swept_cells(arm, grid, from, to))
  for _ in 0..500 {
    points = arm.points_between(from, to, (1.2 * rng.float() - 0.1).clamp(0.0, 1.0))
    for link, each in arm.joints {
      point = random_point_of(points[link], points[link + 1], each.radius, edit rng)
      expect grid.cells_in_box(point, point).all(cell => swept.has(cell))
    }
  }
}

// The tip's path is a circle that only just cuts the corner of one cell, and the move's length is
// varied so that the moment falls at every place between two of the sweep's positions.
test "a cell that's only grazed, for an instant, is swept" {
  grid = Grid.new(Point {}, 10.0, 12, 12, 2)
  arm = Arm.new(Point { z: 10.0 }, [joint(:z, Point { x: 141.43 }, 0.0)])
  corner_cell = grid.cell(10, 10, 1) else panic("it's in the grid")
  for start in 0..45 {
    expect swept_cells(arm, grid, [F64(start)], [80.0]).has(corner_cell)
  }
}

test "a sweep has no cell that the arm stays well away from, and none twice" (seed: u32) {
  var rng = random.new(seed)
  arm = random_arm(edit rng)
  grid = small_grid()
  from = random_pose(arm, edit rng)
  to = from.map(angle => angle * 0.7)
  cells = swept_cells(arm, grid, from, to)
  expect Set.of(cells).size == cells.size

  // The extra 2 mm allows for the gaps between this test's own positions.
  positions = List.filled_by(201, step => arm.points_between(from, to, F64(step) / 200.0))
  for cell in cells {
    expect positions.any(points => {
      for link, each in arm.joints {
        gap = Segment { from: points[link], to: points[link + 1] }.distance_to(grid.center(cell))
        if gap <= each.radius + 1.12 * grid.cell_size + 2.0 { return true }
      }

      false
    })
  }
}
