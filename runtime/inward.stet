// Gives each cell its inward neighbors: on each axis, the next cell toward the middle of the arm's
// work. An arm that reaches a cell has nearly always come through those, so a cell has few
// stretches that they lack. Any middle would give the same answers, since no walk inward can go in
// a circle.

import ./bits
import ./grid { Cell, Extent, Grid }
import ./index { Index }

pub type Inward {
  strides: [Int; 3],
  // For every 64 cells and each axis, those that are before the middle and those that are after it.
  halves: List<Halves>,
  pub readonly grid: ProofOnly<Grid>,
  middle: ProofOnly<Coordinates>,
}
  claim @strides == strides_of(@grid) and is_inside(@grid, @middle)
  claim @grid.cell_count <= 64 * @halves.size
    and are_marked(@halves, @grid, @middle, @grid.cell_count)

type Halves = [[u64; 2]; 3]

// A column, a row and a layer.
type Coordinates = [Int; 3]

pub type Axis = Int where 0 <= it < 3

fn strides_of(grid: Grid) -> [Int; 3] {
  claim never panics
  claim every axis in 0..3 { 1 <= result[axis] <= grid.cell_count }

  [1, grid.columns, grid.columns * grid.rows]
}

spec fn is_inside(grid: Grid, at: Coordinates) -> Bool {
  0 <= at[0] < grid.columns and 0 <= at[1] < grid.rows and 0 <= at[2] < grid.layers
}

spec fn coordinate(grid: Grid, cell: Int, axis: Int) -> Int {
  opaque

  if axis == 0 { return cell % grid.columns }
  if axis == 1 { cell / grid.columns % grid.rows } else { cell / grid.columns / grid.rows }
}

// Whether just the first cells have been marked in the halves that they're in.
spec fn are_marked(halves: [Halves], grid: Grid, middle: Coordinates, count: Int) -> Bool {
  every cell in 0..64 * halves.size {
    every axis in 0..3 {
      has_bit(halves[cell / 64][axis][0], cell % 64)
          == (cell < count and coordinate(grid, cell, axis) < middle[axis])
        and has_bit(halves[cell / 64][axis][1], cell % 64)
          == (cell < count and coordinate(grid, cell, axis) > middle[axis])
    }
  }
}

// How many steps a cell is from the middle.
pub spec fn Inward.distance(self, cell: Int) -> Int {
  opaque

  claim result >= 0

  steps_between(coordinate(@grid, cell, 0), @middle[0])
    + steps_between(coordinate(@grid, cell, 1), @middle[1])
    + steps_between(coordinate(@grid, cell, 2), @middle[2])
}

spec fn steps_between(a: Int, b: Int) -> Int { max(a - b, b - a) }

pub fn Inward.new(grid: Grid, index: Index) -> Inward {
  proved require index.cell_count() == grid.cell_count
  claim never panics
  claim result.grid.cell_count == grid.cell_count

  middle = middle_of(grid, index)
  var halves = List.filled(bits.words_for(grid.cell_count), [[u64(0); 2]; 3]), at = [0; 3]
  for cell in 0..grid.cell_count {
    invariant is_at(grid, cell, at) and are_marked(halves, grid, middle, cell)

    proof coordinates_of(grid, cell, at[0], at[1], at[2])
    mark(edit halves[cell >> 6], cell & 63, at, middle)
    go_to_next_cell(grid, edit at, proof_only(cell))
  }

  Inward { strides: strides_of(grid), halves, grid: proof_only(grid), middle: proof_only(middle) }
}

inline fn mark(edit halves: Halves, bit: Int, at: Coordinates, middle: Coordinates) {
  require 0 <= bit < 64
  claim never panics
  claim every axis in 0..3 {
    every k in 0..64 {
      has_bit(halves[axis][0], k)
          == (has_bit((old halves)[axis][0], k) or (k == bit and at[axis] < middle[axis]))
        and has_bit(halves[axis][1], k)
          == (has_bit((old halves)[axis][1], k) or (k == bit and at[axis] > middle[axis]))
    }
  }

  for axis in 0..3 {
    halves[axis][0] |= u64(at[axis] < middle[axis]) << bit
    halves[axis][1] |= u64(at[axis] > middle[axis]) << bit
  }
}

// The cells' mean coordinates, weighted by the sizes of their entries.
fn middle_of(grid: Grid, index: Index) -> Coordinates {
  proved require index.cell_count() == grid.cell_count
  claim never panics
  claim is_inside(grid, result)

  var x = Mean.new(grid.columns), y = Mean.new(grid.rows), z = Mean.new(grid.layers), at = [0; 3]
  for cell in 0..grid.cell_count {
    invariant is_at(grid, cell, at)
    invariant x.weight == index.starts[cell] and y.weight == x.weight and z.weight == x.weight

    size = index.starts[cell + 1] - index.starts[cell]
    x.add(at[0], size)
    y.add(at[1], size)
    z.add(at[2], size)
    go_to_next_cell(grid, edit at, proof_only(cell))
  }

  [x.value(), y.value(), z.value()]
}

// A weighted mean of coordinates on one axis.
type Mean { extent: Extent, weight: u32 = 0, sum: u64 = 0 }
  claim @sum <= @weight * (@extent - 1)

fn Mean.new(extent: Extent) -> Mean { Mean { extent } }

inline fn Mean.add(edit self, value: Int, weight: u32) {
  proved require 0 <= value < @extent, @weight + weight < 1 << 32
  claim never panics
  claim @weight == old @weight + weight

  @sum += u64(weight) * u64(value)
  @weight += weight
}

fn Mean.value(self) -> Int {
  claim never panics
  claim 0 <= result < @extent

  Int(@sum / u64(max(@weight, 1)))
}

// Whether these are a cell's coordinates. Past the last cell, the layer is above the grid.
spec fn is_at(grid: Grid, cell: Int, at: Coordinates) -> Bool {
  0 <= at[0] < grid.columns
    and 0 <= at[1] < grid.rows
    and 0 <= at[2] <= cell
    and cell == (at[2] * grid.rows + at[1]) * grid.columns + at[0]
}

inline fn go_to_next_cell(grid: Grid, edit at: Coordinates, cell: ProofOnly<Int>) {
  proved require is_at(grid, cell, at), cell < grid.cell_count
  claim never panics
  claim is_at(grid, cell + 1, at)

  at[0] += 1
  if at[0] == grid.columns { (at[0], at[1]) = (0, at[1] + 1) }
  if at[1] == grid.rows { (at[1], at[2]) = (0, at[2] + 1) }
}

proof fn coordinates_of(grid: Grid, cell: Int, column: Int, row: Int, layer: Int) {
  require 0 <= column < grid.columns, 0 <= row < grid.rows, 0 <= layer
  require cell == (layer * grid.rows + row) * grid.columns + column
  claim coordinate(grid, cell, 0) == column,
    coordinate(grid, cell, 1) == row,
    coordinate(grid, cell, 2) == layer
  claim cell >= 0 and (cell < grid.cell_count) == (layer < grid.layers)
}

proof fn step_is_inward(inward: Inward, cell: Int, axis: Axis, step: Int) {
  spec next = cell + step * inward.strides[axis]
  spec offset = inward.middle[axis] - coordinate(inward.grid, cell, axis)

  require 0 <= cell < inward.grid.cell_count,
    (step == 1 and offset > 0) or (step == -1 and offset < 0)

  claim 0 <= next < inward.grid.cell_count and inward.distance(next) < inward.distance(cell)

  grid = inward.grid
  (x, y, z) =
    (cell % grid.columns, cell / grid.columns % grid.rows, cell / grid.columns / grid.rows)
  coordinates_of(grid, cell, x, y, z)
  if axis == 0 { coordinates_of(grid, next, x + step, y, z) }
  if axis == 1 { coordinates_of(grid, next, x, y + step, z) }
  if axis == 2 { coordinates_of(grid, next, x, y, z + step) }
}

// A cell that's level with the middle on an axis has no neighbor on it.
pub inline fn Inward.neighbor(self, cell: Cell, axis: Axis) -> Cell? {
  proved require cell < @grid.cell_count
  claim never panics
  claim if result is some(next) {
    next < @grid.cell_count and @distance(next) < @distance(cell)
  }

  [before, after] = @halves[cell >> 6][axis]
  if (before >> (cell & 63)) & 1 == 1 {
    proof step_is_inward(self, cell, axis, 1)
    return u32(cell + @strides[axis])
  }

  if (after >> (cell & 63)) & 1 == 1 {
    proof step_is_inward(self, cell, axis, -1)
    return u32(cell - @strides[axis])
  }

  none
}

// Whether a cell has a neighbor on an axis that's outside a shape.
pub spec fn Inward.is_exposed(self, shape: [u64], cell: Int, axis: Axis) -> Bool {
  0 <= cell < @grid.cell_count
    and @neighbor(u32(cell), axis) is some(next)
    and not bits.holds(shape, next)
}

// Returns those of some cells in one word that are exposed on an axis.
pub inline fn Inward.exposed(self, shape: [u64], word: u32, cells: u64, axis: Axis) -> u64 {
  proved require 64 * word < @grid.cell_count
  claim never panics
  claim every k in 0..64 {
    has_bit(result, k) == (has_bit(cells, k) and @is_exposed(shape, 64 * word + k, axis))
  }

  [before, after] = @halves[word][axis]
  prove every k in 0..64 {
    @is_exposed(shape, 64 * word + k, axis)
      == ((has_bit(before, k) and not bits.holds(shape, 64 * word + @strides[axis] + k))
        or (has_bit(after, k) and not bits.holds(shape, 64 * word - @strides[axis] + k)))
  } by {
    prove has_bit(before, k)
      == (64 * word + k < @grid.cell_count
        and coordinate(@grid, 64 * word + k, axis) < @middle[axis])
    prove has_bit(after, k)
      == (64 * word + k < @grid.cell_count
        and coordinate(@grid, 64 * word + k, axis) > @middle[axis])
  }

  var exposed = u64(0)
  if cells & before != 0 {
    exposed |= before & ~bits.window(shape, 64 * Int(word) + @strides[axis])
  }

  if cells & after != 0 {
    exposed |= after & ~bits.window(shape, 64 * Int(word) - @strides[axis])
  }

  cells & exposed
}
