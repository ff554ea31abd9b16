fn small_grid() -> Grid { Grid.new(Point { x: -20.0, y: -10.0 }, 10.0, 4, 3, 2) }

test "cells are numbered along x, then y, then z" {
  grid = small_grid()
  expect grid.cell_count == 24
  expect grid.cell(1, 0, 0) == 1 and grid.cell(0, 1, 0) == 4 and grid.cell(3, 2, 1) == 23
  expect grid.cell(4, 0, 0) is none and grid.cell(0, -1, 0) is none and grid.cell(0, 0, 2) is none
  expect grid.coordinates(18) == (2, 1, 1)
  expect grid.center(18) == Point { x: 5.0, y: 5.0, z: 15.0 }
}

test "a box has every cell that it reaches into" {
  grid = small_grid()
  expect grid.cells_in_box(Point { x: -1.0, y: 1.0 }, Point { x: 1.0, y: 2.0, z: 9.0 }) == [5, 6]
  expect grid.cells_in_box(Point {}, Point {}) == [6]
}

test "a box is cut off at the edges of the grid" {
  grid = small_grid()
  far = F64.infinity()
  everywhere =
    grid.cells_in_box(Point { x: -far, y: -far, z: -far }, Point { x: far, y: far, z: far })
  expect everywhere == List.filled_by(24, i => u32(i))
  expect grid.cells_in_box(Point { x: 21.0 }, Point { x: 50.0 }) == []
  expect grid.cells_in_box(Point { z: -9.0 }, Point { z: -1.0 }) == []
}

test "a box that's inside out, or isn't made of numbers, is refused" {
  expect small_grid().cells_in_box(Point { y: 5.0 }, Point {}) fails :bad_box
  expect small_grid().cells_in_box(Point {}, Point { z: F64.nan() }) fails :bad_box
}

test "an impossible grid is refused" {
  expect Grid.new(Point { x: F64.nan() }, 1.0, 1, 1, 1) fails :bad_corner
  expect Grid.new(
    Point {},
    each(0.0, -1.0, F64.nan(), F64.infinity()),
    1,
    1,
    1,
  ) fails :bad_cell_size
  expect Grid.new(Point {}, 1.0, 2, each(0, -1, 1 << 30, Int.max_value()), 2) fails :bad_cell_count
}
