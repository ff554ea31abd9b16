// Divides the space above the tabletop into cubes, and numbers them.

// Lengths are in millimeters. Within these limits, rounding errors stay far smaller than a cell.
pub const max_length = 1_000_000.0
const min_cell_size = 0.001

// A position or a displacement. The z axis points up.
pub data Point { x: F64 = 0.0, y: F64 = 0.0, z: F64 = 0.0 }

// Cells are numbered from 0, along x first, then y, then z.
pub type Cell = u32

pub type GridError = bad_corner | bad_cell_size | bad_cell_count | bad_box

GridError is Shown {
  fn text(self) -> Text {
    match self {
      :bad_corner => "the grid's corner has to be within a kilometer of the origin"
      :bad_cell_size => "a cell's size has to be from a micrometer to a kilometer"
      :bad_cell_count => "a grid needs at least one cell each way, and fewer than 2^32 in all"
      :bad_box => "a box's corners have to be numbers, with the low one first on every axis"
    }
  }
}

pub type Extent = Int where 1 <= it < 1 << 32

// The grid's floor is the tabletop.
pub type Grid {
  pub readonly corner: Point,  // The corner where x, y and z are lowest.
  pub readonly cell_size: F64,
  pub readonly columns: Extent,  // The number of cells along x.
  pub readonly rows: Extent,     // Along y.
  pub readonly layers: Extent,   // Along z.
  pub readonly cell_count: Extent,
}
  claim @cell_count == @columns * @rows * @layers
  claim is_in_range(@corner) and min_cell_size <= @cell_size <= max_length

pub fn Grid.new(corner: Point, cell_size: F64, columns: Int, rows: Int, layers: Int) -> Grid
    fails GridError {
  claim succeeds
    == (is_in_range(corner)
      and min_cell_size <= cell_size <= max_length
      and min(columns, min(rows, layers)) >= 1
      and columns * rows * layers < 1 << 32)

  if not is_in_range(corner) { fail GridError.bad_corner }
  if not (min_cell_size <= cell_size <= max_length) { fail GridError.bad_cell_size }
  if [columns, rows, layers].any(n => Extent.of(n) is none) { fail GridError.bad_cell_count }
  count = i128(columns) * i128(rows) * i128(layers)
  if count >= 1 << 32 { fail GridError.bad_cell_count }
  Grid { corner, cell_size, columns, rows, layers, cell_count: Int(count) }
}

pub fn is_in_range(point: Point) -> Bool {
  point.x.abs() <= max_length and point.y.abs() <= max_length and point.z.abs() <= max_length
}

// The corner where x, y and z are highest.
pub fn Grid.far_corner(self) -> Point {
  Point {
    x: @corner.x + F64(@columns) * @cell_size,
    y: @corner.y + F64(@rows) * @cell_size,
    z: @corner.z + F64(@layers) * @cell_size,
  }
}

// Returns the cell with these coordinates, or none if that's outside the grid.
pub fn Grid.cell(self, column: Int, row: Int, layer: Int) -> Cell? {
  if not (0 <= column < @columns and 0 <= row < @rows and 0 <= layer < @layers) { return none }
  u32((layer * @rows + row) * @columns + column)
}

// Returns a cell's column, row and layer.
pub fn Grid.coordinates(self, cell: Cell) -> (Int, Int, Int) {
  require cell < @cell_count

  (Int(cell) % @columns, Int(cell) / @columns % @rows, Int(cell) / @columns / @rows)
}

pub fn Grid.center(self, cell: Cell) -> Point {
  require cell < @cell_count

  (column, row, layer) = @coordinates(cell)
  center_at(self, column, row, layer)
}

pub fn center_at(grid: Grid, column: Int, row: Int, layer: Int) -> Point {
  Point {
    x: grid.corner.x + (F64(column) + 0.5) * grid.cell_size,
    y: grid.corner.y + (F64(row) + 0.5) * grid.cell_size,
    z: grid.corner.z + (F64(layer) + 0.5) * grid.cell_size,
  }
}

// Returns the cells that hold some point of a box, in order. A point on the face between two cells
// belongs to the higher one. Any part of the box that's outside the grid is left out.
pub fn Grid.cells_in_box(self, low: Point, high: Point) -> List<Cell> fails GridError {
  // An empty list for a bad reading would hide an obstacle.
  if not (low.x <= high.x and low.y <= high.y and low.z <= high.z) { fail GridError.bad_box }

  [columns, rows, layers] = spans(self, low, high)
  width = columns.end - columns.first
  var cells = List.filled(width * (rows.end - rows.first) * (layers.end - layers.first), u32(0))
  var next = 0
  for layer in layers.first..layers.end {
    for row in rows.first..rows.end {
      first = (layer * @rows + row) * @columns + columns.first
      for i, edit cell in cells[next..next + width] { cell = u32(first + i) }
      next += width
    }
  }

  cells
}

// A range of cells along one axis, which doesn't include its end.
pub data Span { first: Int, end: Int }

// Returns the columns, the rows and the layers that a box meets.
pub inline fn spans(grid: Grid, low: Point, high: Point) -> [Span; 3] {
  [
    grid.span(low.x - grid.corner.x, high.x - grid.corner.x, grid.columns),
    grid.span(low.y - grid.corner.y, high.y - grid.corner.y, grid.rows),
    grid.span(low.z - grid.corner.z, high.z - grid.corner.z, grid.layers),
  ]
}

// The interval is measured from the corner.
inline fn Grid.span(self, low: F64, high: F64, extent: Extent) -> Span {
  first = (low / @cell_size).floor()
  end = (high / @cell_size).floor() + 1.0
  Span { first: first.to_int_clamped(0, extent), end: end.to_int_clamped(0, extent) }
}
