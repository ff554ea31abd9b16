// Plans a jointed arm's route around obstacles that keep changing, from a packed index of the moves
// that sweep each cell of its workspace.

pub module

import ./offline/arm
import ./runtime/grid
import ./runtime/network
import ./runtime/planner
import ./runtime/roadmap
import ./runtime/search

pub type Point = grid.Point
pub type Cell = grid.Cell
pub type Extent = grid.Extent
pub type Grid = grid.Grid
pub type GridError = grid.GridError

pub type Axis = arm.Axis
pub type Joint = arm.Joint
pub type Arm = arm.Arm
pub type ArmError = arm.ArmError

pub type PoseId = network.PoseId
pub type MoveId = network.MoveId
pub type Move = network.Move
pub type Roadmap = roadmap.Roadmap
pub type RecordError = roadmap.RecordError

pub type Planner = planner.Planner
pub type Route = search.Route
pub type PlanError = planner.PlanError
