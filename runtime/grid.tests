import random

fn small_grid() -> Grid { Grid.new(Point { x: -20.0, y: -10.0 }, 10.0, 4, 3, 2) }

fn whole_point(edit rng: random.Rng, low: Int, high: Int) -> Point {
  at = List.filled_by(3, _ => F64(low + rng.below(high - low)))
  Point { x: at[0], y: at[1], z: at[2] }
}

test "cells are numbered along x, then y, then z" {
  grid = small_grid()
  expect grid.cell_count == 24
  expect grid.cell(1, 0, 0) == 1 and grid.cell(0, 1, 0) == 4 and grid.cell(3, 2, 1) == 23
  expect grid.cell(4, 0, 0) is none and grid.cell(0, -1, 0) is none and grid.cell(0, 0, 2) is none
  expect grid.coordinates(18) == (2, 1, 1)
  expect grid.center(18) == Point { x: 5.0, y: 5.0, z: 15.0 }
}

test "a box has every cell that it reaches into" {
  grid = small_grid()
  expect grid.cells_in_box(Point { x: -1.0, y: 1.0 }, Point { x: 1.0, y: 2.0, z: 9.0 }) == [5, 6]
  expect grid.cells_in_box(Point {}, Point {}) == [6]
}

test "a box is cut off at the edges of the grid" {
  grid = small_grid()
  far = F64.infinity()
  everywhere =
    grid.cells_in_box(Point { x: -far, y: -far, z: -far }, Point { x: far, y: far, z: far })
  expect everywhere == List.filled_by(24, i => u32(i))
  expect grid.cells_in_box(Point { x: 21.0 }, Point { x: 50.0 }) == []
  expect grid.cells_in_box(Point { z: -9.0 }, Point { z: -1.0 }) == []
}

// All the lengths are whole, so there's no rounding, and a box often ends on a cell's face.
test "in any grid, cells are where they're said to be, and a box has just those it meets" (
  seed: u32,
) {
  var rng = random.new(seed)
  (corner, size) = (whole_point(edit rng, -5, 5), F64(1 + rng.below(4)))
  grid = Grid.new(corner, size, 1 + rng.below(6), 1 + rng.below(6), 1 + rng.below(6))
  (low, sides) = (whole_point(edit rng, -8, 8), whole_point(edit rng, 0, 16))
  high = Point { x: low.x + sides.x, y: low.y + sides.y, z: low.z + sides.z }

  var met = List<Cell>(), cell = u32(0)
  for layer in 0..grid.layers {
    for row in 0..grid.rows {
      for column in 0..grid.columns {
        x = corner.x + F64(column) * size
        y = corner.y + F64(row) * size
        z = corner.z + F64(layer) * size
        expect grid.cell(column, row, layer) == cell
        expect grid.coordinates(cell) == (column, row, layer)
        expect grid.center(cell)
          == Point { x: x + size / 2.0, y: y + size / 2.0, z: z + size / 2.0 }
        is_reached = x <= high.x and y <= high.y and z <= high.z
        if is_reached and low.x < x + size and low.y < y + size and low.z < z + size {
          met.push(cell)
        }

        cell += 1
      }
    }
  }

  expect grid.cells_in_box(low, high) == met
}

test "a box that's inside out, or isn't made of numbers, is refused" {
  low = each(Point { x: 5.0 }, Point { y: 5.0 }, Point { z: 5.0 })
  expect small_grid().cells_in_box(low, Point {}) fails :bad_box
  expect small_grid().cells_in_box(Point {}, Point { z: F64.nan() }) fails :bad_box
}

test "an impossible grid is refused" {
  expect Grid.new(Point { x: F64.nan() }, 1.0, 1, 1, 1) fails :bad_corner
  expect Grid.new(
    Point {},
    each(0.0, -1.0, F64.nan(), F64.infinity()),
    1,
    1,
    1,
  ) fails :bad_cell_size
  expect Grid.new(Point {}, 1.0, 2, each(0, -1, 1 << 30, Int.max_value()), 2) fails :bad_cell_count
}
