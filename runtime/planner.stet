// The run-time half: occupied cells go in, and routes come out.

import ./bits
import ./blocks { Blocks }
import ./cache { Cache }
import ./footprints { Footprints }
import ./grid { Cell }
import ./index { Scratch }
import ./network { MoveId, PoseId }
import ./roadmap { Roadmap }
import ./search { Route, Search }

pub type PlanError = no_such_obstacle(Int) | no_such_cell(Cell) | no_such_pose(PoseId)

PlanError is Shown {
  fn text(self) -> Text {
    match self {
      :no_such_obstacle(obstacle) => "obstacle {obstacle} is outside the planner's obstacle_count"
      :no_such_cell(cell) => "cell {cell} isn't in the grid"
      :no_such_pose(pose) => "pose {pose} isn't in the roadmap"
    }
  }
}

pub type Planner {
  pub readonly map: Roadmap,
  blocks: Blocks,
  footprints: Footprints,
  cache: Cache,
  // Working memory, which holds nothing that matters between calls. `moves_found` is empty then.
  moves_found: List<u64>,
  scratch: Scratch,
  search: Search,
}
  claim @map.moves().size <= 64 * @blocks.all.size

// Starts with an empty table, and sets aside all the memory that planning will need. The obstacles
// are numbered from 0, and each takes one bit for every move and two for every cell.
//
// The cells that obstacles have been in are kept unpacked, in up to cache_size bytes. Unless you
// choose, that's enough for most of the grid. A smaller cache gives the same answers, more slowly.
pub fn Planner.new(take map: Roadmap, obstacle_count: Size, cache_size: Size? = none) -> Planner {
  Planner {
    cache: Cache.new(map.grid, map.index, cache_size else cache.ample_size(map.index)),
    footprints: Footprints.new(obstacle_count, map.grid.cell_count),
    blocks: Blocks.new(obstacle_count, map.moves().size),
    moves_found: bits.empty(map.moves().size),
    scratch: map.index.scratch(),
    search: Search.new(map.network),
    map,
  }
}

pub fn Planner.obstacle_count(self) -> Size { @blocks.by_obstacle.size }

spec fn Planner.is_blocked_by_another(self, move: MoveId, obstacle: Int) -> Bool {
  any other, set in @blocks.by_obstacle {
    other != obstacle and move < 64 * set.size and bits.has(set, move)
  }
}

// Says which cells an obstacle occupies now, in place of any that it occupied before. They may
// repeat, come in any order, and overlap other obstacles. If this fails, nothing has changed.
pub fn Planner.place(edit self, obstacle: Int, cells: [Cell]) fails PlanError {
  claim never allocates
  claim fails
    == (not (0 <= obstacle < old @obstacle_count())
      or cells.any(cell => cell >= old @map.grid.cell_count))
  claim if fails { identical(self, old self) }

  // What the other obstacles were found to block is still blocked.
  claim @obstacle_count() == old @obstacle_count()
  claim every move: MoveId {
    if move < @map.moves().size and (old self).is_blocked_by_another(move, obstacle) {
      @is_blocked(move)
    }
  }

  if not (0 <= obstacle < @obstacle_count()) { fail :no_such_obstacle(obstacle) }
  if first_outside(cells, @map.grid.cell_count) is some(cell) { fail :no_such_cell(cell) }

  @footprints.move(obstacle, cells)
  if cells.size > @map.grid.cell_count / 4 {
    // So many cells would push everything else out of the cache.
    @map.index.add_moves(cells, edit @moves_found, edit @scratch)
  } else {
    @look_up_given_cells(obstacle)
  }

  @blocks.replace(obstacle, edit @moves_found)
  @hand_over_left_cells(obstacle)
}

// Has the other obstacles look up the cells of theirs that one has just left.
fn Planner.hand_over_left_cells(edit self, obstacle: Size) {
  require obstacle < @obstacle_count()
  claim @obstacle_count() == old @obstacle_count() and @blocks.all.size == old @blocks.all.size
  claim @blocks.by_obstacle[obstacle] == (old self).blocks.by_obstacle[obstacle]
  claim every move: MoveId {
    if move < @map.moves().size and (old self).is_blocked(move) { @is_blocked(move) }
  }

  for other in 0..@obstacle_count() {
    invariant every move: MoveId {
      if move < @map.moves().size and (old self).is_blocked(move) { bits.has(@blocks.all, move) }
    }

    if other == obstacle { continue }
    @footprints.take_over(other)
    if @footprints.given_cells().is_empty() { continue }
    @look_up_given_cells(other)
    @blocks.add(other, edit @moves_found)
  }
}

simd fn first_outside(cells: [Cell], cell_count: Int) -> Cell? {
  var highest = u32(0)
  for cell in cells { highest = max(highest, cell) }
  if highest < cell_count { none } else { cells.first_where(cell => cell >= cell_count) }
}

// A move that this leaves out sweeps another of the obstacle's cells, whose owner has found it.
fn Planner.look_up_given_cells(edit self, obstacle: Size) {
  shape = @footprints.cells_of(obstacle)
  @cache.add_moves(@map.index, shape, @footprints.given_cells(), edit @moves_found)
}

// Takes an obstacle off the table, if it's there.
pub fn Planner.remove(edit self, obstacle: Int) fails PlanError {
  claim never allocates
  claim succeeds == (0 <= obstacle < old @obstacle_count())
  claim if fails { identical(self, old self) }

  // The obstacle blocks nothing now.
  claim if succeeds { @blocks.by_obstacle[obstacle].all(word => word == 0) }

  // A move stays blocked if another obstacle was found to block it.
  claim every move: MoveId {
    if move < @map.moves().size and (old self).is_blocked_by_another(move, obstacle) {
      @is_blocked(move)
    }
  }

  if not (0 <= obstacle < @obstacle_count()) { fail :no_such_obstacle(obstacle) }

  @footprints.move(obstacle, [])
  @moves_found.fill(0)
  @blocks.replace(obstacle, edit @moves_found)
  @hand_over_left_cells(obstacle)
}

pub fn Planner.is_blocked(self, move: MoveId) -> Bool {
  require move < @map.moves().size

  bits.has(@blocks.all, move)
}

pub fn Planner.blocked_count(self) -> Int { @blocks.all.sum(word => word.count_ones()) }

// Returns the cheapest route that uses no blocked move, or none if there isn't one. The route is
// lent from the planner's own memory.
pub fn Planner.route(edit self, from: PoseId, to: PoseId) -> edit Route? fails PlanError {
  if not @find_route(from, to) { return none }
  @search.found
}

// This is apart from `route` because a function that lends a place can't have claims.
fn Planner.find_route(edit self, from: PoseId, to: PoseId) -> Bool fails PlanError {
  claim never allocates
  claim fails == (max(from, to) >= @map.pose_count())
  claim if fails { identical(self, old self) }

  // Asking leaves the roadmap, the obstacles and the blocked moves alone.
  claim identical(self, Planner { ..old self, search: @search })

  for pose in [from, to] {
    if pose >= @map.pose_count() { fail :no_such_pose(pose) }
  }

  @search.find(@map.network, @blocks.all, from, to)
}
