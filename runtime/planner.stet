// The run-time half: occupied cells go in, and routes come out.

import ./bits
import ./blocks { Blocks }
import ./grid { Cell }
import ./index { Scratch }
import ./network { MoveId, PoseId }
import ./roadmap { Roadmap }
import ./search { Route, Search }

pub type PlanError = no_such_obstacle(Int) | no_such_cell(Cell) | no_such_pose(PoseId)

PlanError is Shown {
  fn text(self) -> Text {
    match self {
      :no_such_obstacle(obstacle) => "obstacle {obstacle} is outside the planner's obstacle_count"
      :no_such_cell(cell) => "cell {cell} isn't in the grid"
      :no_such_pose(pose) => "pose {pose} isn't in the roadmap"
    }
  }
}

pub type Planner {
  pub readonly map: Roadmap,
  blocks: Blocks,
  // Working memory, which holds nothing that matters between calls.
  moves_found: List<u64>,
  scratch: Scratch,
  search: Search,
}

// Starts with an empty table, and sets aside all the memory that planning will need. The obstacles
// are numbered from 0, and each takes one bit for every move.
pub fn Planner.new(take map: Roadmap, obstacle_count: Size) -> Planner {
  Planner {
    blocks: Blocks.new(obstacle_count, map.moves().size),
    moves_found: bits.empty(map.moves().size),
    scratch: map.index.scratch(),
    search: Search.new(map.pose_count()),
    map,
  }
}

pub fn Planner.obstacle_count(self) -> Size { @blocks.by_obstacle.size }

// Says which cells an obstacle occupies now, in place of any that it occupied before. They may
// repeat, come in any order, and overlap other obstacles. If this fails, nothing has changed.
pub fn Planner.place(edit self, obstacle: Int, cells: [Cell]) fails PlanError {
  if not (0 <= obstacle < @obstacle_count()) { fail :no_such_obstacle(obstacle) }
  for cell in cells {
    if cell >= @map.grid.cell_count { fail :no_such_cell(cell) }
  }

  @moves_found.fill(0)
  @map.index.add_moves(cells, edit @moves_found, edit @scratch)
  @blocks.replace(obstacle, @moves_found)
}

// Takes an obstacle off the table, if it's there.
pub fn Planner.remove(edit self, obstacle: Int) fails PlanError { @place(obstacle, []) }

pub fn Planner.is_blocked(self, move: MoveId) -> Bool {
  require move < @map.moves().size

  bits.has(@blocks.all, move)
}

pub fn Planner.blocked_count(self) -> Int { @blocks.all.sum(word => word.count_ones()) }

// Returns the cheapest route that uses no blocked move, or none if there isn't one. The route is
// lent from the planner's own memory.
pub fn Planner.route(edit self, from: PoseId, to: PoseId) -> edit Route? fails PlanError {
  for pose in [from, to] {
    if pose >= @map.pose_count() { fail :no_such_pose(pose) }
  }

  @search.route(@map.network, @blocks.all, from, to)
}
