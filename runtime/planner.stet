// The run-time half: occupied cells go in, and routes come out.

import ./bits
import ./costs { max_cost }
import ./grid { Cell }
import ./guided { Budget }
import ./network { Move, MoveId, Network, PoseId }
import ./obstacles { Obstacles }
import ./roadmap { Roadmap }
import ./route { Route }
import ./search { Search }
import ./stretches { Blocked }
import ./ways as way_lemmas { Ways, unreached }

part planner_routes, planner_touching, planner_way_out

pub type PlanError =
  | no_such_obstacle(Int)
  | no_such_cell(Cell)
  | no_such_pose(PoseId)
  | no_such_move(MoveId)
  | no_such_place(Int)

PlanError is Shown {
  fn text(self) -> Text {
    match self {
      :no_such_obstacle(obstacle) => "obstacle {obstacle} is outside the planner's obstacle_count"
      :no_such_cell(cell) => "cell {cell} isn't in the grid"
      :no_such_pose(pose) => "pose {pose} isn't in the roadmap"
      :no_such_move(move) => "move {move} isn't in the roadmap"
      :no_such_place(place) => "a place of {place} ms isn't between 0 and the move's cost"
    }
  }
}

pub type Planner {
  pub readonly map: Roadmap,
  obstacles: Obstacles,
  search: Search,
  // The latest answer. `route` only uses the route in it.
  answer: WayOut,
}
  claim @obstacles.agree_with(@map.index) and @search.is_ready_for(@map.network)
  claim @obstacles.blocks.all.is_ready_for(@map.moves().size, @map.stretch_count)
  claim @obstacles.without_named.is_ready_for(@map.moves().size, @map.stretch_count)
  claim @obstacles.know_what_to_avoid(@map.index, none)

// Whether an obstacle is in a cell. The claims of `new`, `place` and `remove` say that these are
// just the cells that it was last placed in.
pub spec fn Planner.occupies(self, obstacle: Int, cell: Cell) -> Bool {
  @obstacles.footprints.occupies(obstacle, cell)
}

// Whether a move's recorded sweep includes a cell that an obstacle is in.
pub spec fn Planner.is_in_the_way(self, obstacle: Int, move: MoveId) -> Bool {
  any cell: Cell { @occupies(obstacle, cell) and @map.sweeps(move, cell) }
}

pub spec fn Planner.is_another_in_the_way(self, obstacle: Int, move: MoveId) -> Bool {
  any other in 0..@obstacle_count() { other != obstacle and @is_in_the_way(other, move) }
}

// Whether the recorded sweep of one of a move's stretches includes a cell of an obstacle that the
// arm may not touch.
pub spec fn Planner.is_stretch_blocked(self, move: MoveId, stretch: Int, may_touch: Int?) -> Bool {
  any obstacle in 0..@obstacle_count() {
    may_touch != obstacle and any cell: Cell {
      @occupies(obstacle, cell) and @map.stretch_sweeps(move, stretch, cell)
    }
  }
}

// Starts with an empty table, and sets aside all the memory that planning will need. The obstacles
// are numbered from 0, and each takes one bit for every stretch and two for every cell.
//
// The cells that obstacles have been in are kept unpacked, in up to cache_size bytes. Unless you
// choose, that's enough for most of the grid. A smaller cache gives the same answers, more slowly.
// A larger one takes no more than the roadmap could fill, which takes a moment to measure.
pub fn Planner.new(take map: Roadmap, obstacle_count: Size, cache_size: Size? = none) -> Planner {
  claim never panics
  claim terminates
  claim result.has_room_for_routes()
  claim identical(result.map, map) and result.obstacle_count() == obstacle_count
  claim every obstacle: Int {
    every cell: Cell { not result.occupies(obstacle, cell) }
  }

  Planner {
    obstacles: Obstacles.new(map, obstacle_count, cache_size),
    search: Search.new(map.network),
    answer: WayOut { route: route.with_room_for(map.pose_count()) },
    map,
  }
}

pub fn Planner.obstacle_count(self) -> Size { @obstacles.count() }

// Says which cells an obstacle occupies now, in place of any that it occupied before. They may
// repeat, come in any order, and overlap other obstacles. If this fails, nothing has changed.
pub fn Planner.place(edit self, obstacle: Int, cells: [Cell]) fails PlanError {
  claim never allocates
  claim never panics
  claim terminates
  claim fails
    == (not (0 <= obstacle < old @obstacle_count())
      or cells.any(cell => cell >= old @map.grid.cell_count))
  claim if fails { identical(self, old self) }
  claim identical(self, Planner { ..old self, obstacles: @obstacles })
  claim @obstacle_count() == old @obstacle_count()

  // The obstacle is in just these cells, and the others are where they were.
  claim every each: Int {
    every cell: Cell {
      @occupies(each, cell)
        == if succeeds and each == obstacle {
          cells.has(cell)
        } else {
          (old self).occupies(each, cell)
        }
    }
  }

  // What the others blocked stays blocked, and any other move is blocked just if it sweeps a cell.
  claim every move: MoveId {
    if succeeds and move < @map.moves().size {
      @is_blocked(move)
        == ((old self).is_another_in_the_way(obstacle, move)
          or any cell in cells { @map.sweeps(move, cell) })
    }
  }

  if not (0 <= obstacle < @obstacle_count()) { fail :no_such_obstacle(obstacle) }
  if first_outside(cells, @map.grid.cell_count) is some(cell) { fail :no_such_cell(cell) }

  @obstacles.place(@map.index, obstacle, cells)
  prove every cell in cells { @occupies(obstacle, cell) }
}

simd fn first_outside(cells: [Cell], cell_count: Int) -> Cell? {
  var highest = u32(0)
  for cell in cells { highest = max(highest, cell) }
  if highest < cell_count { none } else { cells.first_where(cell => cell >= cell_count) }
}

// Takes an obstacle off the table, if it's there.
pub fn Planner.remove(edit self, obstacle: Int) fails PlanError {
  claim never allocates
  claim never panics
  claim terminates
  claim succeeds == (0 <= obstacle < old @obstacle_count())
  claim if fails { identical(self, old self) }
  claim identical(self, Planner { ..old self, obstacles: @obstacles })
  claim @obstacle_count() == old @obstacle_count()

  // The obstacle is in no cell, and the others are where they were.
  claim every each: Int {
    every cell: Cell {
      @occupies(each, cell) == (each != obstacle and (old self).occupies(each, cell))
    }
  }

  // What the others blocked stays blocked, and every other move is free.
  claim every move: MoveId {
    if move < @map.moves().size {
      @is_blocked(move) == (old self).is_another_in_the_way(obstacle, move)
    }
  }

  if not (0 <= obstacle < @obstacle_count()) { fail :no_such_obstacle(obstacle) }

  @obstacles.place(@map.index, obstacle, [])
}

pub fn Planner.is_blocked(self, move: MoveId) -> Bool {
  require move < @map.moves().size
  claim never panics

  // A move is blocked exactly when its recorded sweep includes an occupied cell.
  claim result == any obstacle in 0..@obstacle_count() { @is_in_the_way(obstacle, move) }

  proof blocked_moves_are_exact(self, move, none)
  bits.has(@obstacles.blocks.all.moves(), move)
}

spec fn Planner.knows_what_to_avoid(self, may_touch: Int?) -> Bool {
  @obstacles.know_what_to_avoid(@map.index, may_touch)
}

proof fn blocked_moves_are_exact(planner: Planner, move: MoveId, may_touch: Int?) {
  spec (map, blocked) = (planner.map, planner.obstacles.to_avoid(may_touch))

  require move < map.moves().size, planner.knows_what_to_avoid(may_touch)

  claim bits.holds(blocked.moves(), move) == any obstacle in 0..planner.obstacle_count() {
    may_touch != obstacle and planner.is_in_the_way(obstacle, move)
  }

  stretches.moves_follow_their_stretches(blocked, map.moves().size, map.stretch_count, move)
  prove every stretch in 0..map.stretch_count {
    bits.holds(blocked.stretches, move * map.stretch_count + stretch)
      == planner.is_stretch_blocked(move, stretch, may_touch)
  }
}

proof fn blocked_stretches_are_exact(
  planner: Planner,
  move: MoveId,
  stretch: Int,
  may_touch: Int?,
) {
  spec number = move * planner.map.stretch_count + stretch

  require move < planner.map.moves().size, 0 <= stretch < planner.map.stretch_count
  require planner.knows_what_to_avoid(may_touch)

  claim 0 <= number < planner.map.index.stretch_total
  claim bits.holds(planner.obstacles.to_avoid(may_touch).stretches, number)
    == planner.is_stretch_blocked(move, stretch, may_touch)
}

pub fn Planner.blocked_count(self) -> Int {
  claim never panics

  @obstacles.blocks.all.moves().sum(word => word.count_ones())
}
