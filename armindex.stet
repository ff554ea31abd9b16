// Plans a jointed arm's route around obstacles that keep changing, from a packed index of the moves
// that sweep each cell of its workspace.

pub module

import ./runtime/grid

pub type Point = grid.Point
pub type Cell = grid.Cell
pub type Extent = grid.Extent
pub type Grid = grid.Grid
pub type GridError = grid.GridError
