// Gives each cell its inward neighbors: on each axis, the next cell toward the middle of the arm's
// work. An arm that reaches a cell has nearly always come through those, so a cell has few moves
// that they lack. Any middle would give the same answers, since no walk inward can go in a circle.

import ./bits
import ./grid { Cell, Grid }
import ./index { Index }

pub type Inward {
  strides: [Int; 3],
  // For every 64 cells and each axis, those that are before the middle and those that are after it.
  halves: List<[[u64; 2]; 3]>,
}

pub fn Inward.new(grid: Grid, index: Index) -> Inward {
  middle = middle_of(grid, index)
  var halves = List.filled(bits.words_for(grid.cell_count), [[u64(0); 2]; 3])
  each_cell(grid, (cell, coordinates) => {
    for axis in 0..3 {
      halves[cell >> 6][axis][0] |= u64(coordinates[axis] < middle[axis]) << (cell & 63)
      halves[cell >> 6][axis][1] |= u64(coordinates[axis] > middle[axis]) << (cell & 63)
    }
  })

  Inward { strides: [1, grid.columns, grid.columns * grid.rows], halves }
}

// The cells' mean coordinates, weighted by the sizes of their entries.
fn middle_of(grid: Grid, index: Index) -> [Int; 3] {
  var sums = [u64(0); 3]
  each_cell(grid, (cell, coordinates) => {
    size = u64(index.starts[cell + 1] - index.starts[cell])
    for axis in 0..3 { sums[axis] += size * u64(coordinates[axis]) }
  })

  total = u64(max(1, index.entries.size))
  [Int(sums[0] / total), Int(sums[1] / total), Int(sums[2] / total)]
}

inline fn each_cell(grid: Grid, visit: fn(Int, [Int; 3])) {
  for layer in 0..grid.layers {
    for row in 0..grid.rows {
      row_start = (layer * grid.rows + row) * grid.columns
      for column in 0..grid.columns { visit(row_start + column, [column, row, layer]) }
    }
  }
}

// A cell that's level with the middle on an axis has no neighbor on it.
pub inline fn Inward.neighbor(self, cell: Cell, axis: Int) -> Cell? {
  [before, after] = @halves[cell >> 6][axis]
  if (before >> (cell & 63)) & 1 == 1 { return u32(cell + @strides[axis]) }
  if (after >> (cell & 63)) & 1 == 1 { return u32(cell - @strides[axis]) }
  none
}

// Returns those of some cells in one word whose neighbor on an axis is outside a shape.
pub inline fn Inward.exposed(self, shape: [u64], word: u32, cells: u64, axis: Int) -> u64 {
  [before, after] = @halves[word][axis]
  var exposed = u64(0)
  if cells & before != 0 {
    exposed |= before & ~bits.window(shape, 64 * Int(word) + @strides[axis])
  }

  if cells & after != 0 {
    exposed |= after & ~bits.window(shape, 64 * Int(word) - @strides[axis])
  }

  cells & exposed
}
