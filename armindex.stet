// Plans a jointed arm's route around obstacles that keep changing, from a packed index of the moves
// that sweep each cell of its workspace.

pub module

import ./offline/arm as arms
import ./offline/layout as layouts
import ./runtime/grid as grids
import ./runtime/network
import ./runtime/planner
import ./runtime/roadmap
import ./runtime/route
import ./runtime/stretches

pub type Point = grids.Point
pub type Cell = grids.Cell
pub type Extent = grids.Extent
pub type Grid = grids.Grid
pub type GridError = grids.GridError

pub type Axis = arms.Axis
pub type Joint = arms.Joint
pub type Arm = arms.Arm
pub type ArmError = arms.ArmError
pub type Layout = layouts.Layout
pub type LayoutError = layouts.LayoutError

pub type PoseId = network.PoseId
pub type MoveId = network.MoveId
pub type Move = network.Move
pub type StretchCount = stretches.StretchCount
pub type Roadmap = roadmap.Roadmap
pub type RecordError = roadmap.RecordError
pub type LoadError = roadmap.LoadError

pub type Planner = planner.Planner
pub type Route = route.Route
pub type WayOut = planner.WayOut
pub type PlanError = planner.PlanError

// Lays out a network of poses for an arm, and works out which cells each of its moves sweeps.
//
// Stations are the poses that you need the arm to reach. They become poses 0, 1, 2 and so on, and
// on an empty table there's a route between any two. The same arguments give the same roadmap.
pub fn lay_out(arm: Arm, grid: Grid, stations: [List<F64>], layout: Layout = Layout {}) -> Roadmap
    fails LayoutError {
  layouts.lay_out(arm, grid, stations, layout)
}
