// The obstacles on the table, and what a request has to avoid because of them.
//
// An obstacle's set has the stretches of each cell that it owns, apart from any that also sweep one
// of its cells farther inward. Every occupied cell has an owner. So of the occupied cells that a
// stretch sweeps, the one that's nearest the middle blocks it.

import ./bits
import ./blocks { Blocks }
import ./cache { Cache, grew_within, is_covered }
import ./cache_size { capacity_for }
import ./footprints { Footprints }
import ./grid { Cell, Grid }
import ./index { Index, Scratch }
import ./roadmap { Roadmap }
import ./stretches { Blocked }
import ./words { Words }

pub type Obstacles {
  pub readonly blocks: Blocks,
  pub readonly footprints: Footprints,
  // What the others block. Each request that names an obstacle works this out again.
  pub readonly without_named: Blocked,
  cache: Cache,
  // Working memory, which holds nothing that matters between calls. The two sets are empty then.
  stretches_found: List<u64>,
  others_cells: List<u64>,
  scratch: Scratch,
  shared_cells: Words,
}

pub fn Obstacles.count(self) -> Size { @blocks.by_obstacle.size }

// What a request has to avoid. If it names an obstacle, call `leave_out` first.
pub inline fn Obstacles.to_avoid(self, may_touch: Int?) -> read Blocked {
  if may_touch is none { @blocks.all } else { @without_named }
}

// Whether `to_avoid` is up to date.
pub spec fn Obstacles.know_what_to_avoid(self, index: Index, may_touch: Int?) -> Bool {
  @to_avoid(may_touch).is_up_to_date() and every stretch: Int {
    bits.holds(@to_avoid(may_touch).stretches, stretch) == @block_without(index, may_touch, stretch)
  }
}

// What holds between calls.
pub spec fn Obstacles.agree_with(self, index: Index) -> Bool {
  @are_ready_for(index)
    and (every obstacle in 0..@count() { @has_its_stretches(index, obstacle) })
    and every obstacle in 0..@count() {
      every cell: Int {
        if @footprints.occupies(obstacle, cell) { @footprints.has_owner(cell) }
      }
    }
}

spec fn Obstacles.are_ready_for(self, index: Index) -> Bool {
  @footprints.obstacle_count() == @count()
    and @footprints.cell_count == index.cell_count()
    and @blocks.all.has_room_for(index.stretch_total)
    and @without_named.has_room_for(index.stretch_total)
    and @stretches_found.size == @blocks.all.stretches.size
    and bits.is_empty(@stretches_found)
    and index.cell_count() <= 64 * @others_cells.size
    and bits.is_empty(@others_cells)
    and @scratch.is_ready_for(index)
    and index.cell_count() <= 64 * @shared_cells.room.size
    and @cache.agrees_with(index)
}

// Whether an obstacle's set covers the cells that it owns, and has no stretch that misses it.
spec fn Obstacles.has_its_stretches(self, index: Index, obstacle: Int) -> Bool {
  require 0 <= obstacle < @count()

  (shape, stretches) = (@footprints.shape(obstacle), @blocks.by_obstacle[obstacle])
  (every stretch: Int {
    if bits.holds(stretches, stretch) { index.sweeps_any(stretch, shape) }
  })
    and every cell: Cell {
      if @footprints.owns(obstacle, cell) {
        is_covered(index, @cache.inward, shape, cell, stretches)
      }
    }
}

pub fn Obstacles.new(map: Roadmap, count: Size, cache_size: Size?) -> Obstacles {
  claim never panics
  claim result.agree_with(map.index) and result.count() == count
  claim result.know_what_to_avoid(map.index, none)
  claim every obstacle: Int {
    every cell: Cell { not result.footprints.occupies(obstacle, cell) }
  }

  (grid, index) = (map.grid, map.index)
  nothing = Blocked.new(u32(map.moves().size), map.stretch_count)
  Obstacles {
    cache: Cache.new(grid, index, capacity_for(grid, index, cache_size)),
    footprints: Footprints.new(count, grid.cell_count),
    blocks: Blocks.new(count, nothing),
    without_named: nothing,
    stretches_found: bits.empty(index.stretch_total),
    others_cells: bits.empty(grid.cell_count),
    scratch: index.scratch(),
    shared_cells: Words.new(bits.words_for(grid.cell_count)),
  }
}

// An obstacle that's given no cells is off the table.
pub fn Obstacles.place(edit self, index: Index, obstacle: Size, cells: [Cell]) {
  proved require @agree_with(index), obstacle < @count()
  proved require every cell in cells { cell < index.cell_count() }
  claim never panics
  claim @count() == old @count() and @agree_with(index)
  claim @know_what_to_avoid(index, none)
  claim every cell: Cell { @footprints.occupies(obstacle, cell) == cells.has(cell) }
  claim every other: Int {
    other == obstacle or @footprints.shape(other) == (old @footprints).shape(other)
  }

  @footprints.place(obstacle, cells)
  spec shape = @footprints.shape(obstacle)
  if @footprints.given_count() > index.cell_count() / 4 {
    // So many cells would push everything else out of the cache.
    index.add_stretches(cells, edit @stretches_found, edit @scratch)
    prove every cell in cells { @footprints.occupies(obstacle, cell) }
    prove every cell: Cell {
      if @footprints.owns(obstacle, cell) { cells.has(cell) }
    }
  } else {
    @look_up_given_cells(index, obstacle)
  }

  prove every stretch: Int {
    if bits.holds(@stretches_found, stretch) { index.sweeps_any(stretch, shape) }
  }

  @blocks.replace(obstacle, edit @stretches_found)

  @hand_over_left_cells(index, obstacle)
  @blocks.update_moves()
  prove every stretch: Int {
    bits.holds(@blocks.all.stretches, stretch) == @block_without(index, none, stretch)
  } by {
    just_occupied_cells_block(self, index, stretch)
  }
}

// Has the other obstacles look up the cells of theirs that one has just left.
fn Obstacles.hand_over_left_cells(edit self, index: Index, leaver: Size) {
  proved require @are_ready_for(index),
    every obstacle in 0..@count() { @has_its_stretches(index, obstacle) }
  proved require @are_handed_over(leaver, 0)
  claim never panics
  claim @count() == old @count() and @agree_with(index)
  claim every obstacle: Int {
    @footprints.shape(obstacle) == (old @footprints).shape(obstacle)
  }

  for other in 0..@count() {
    invariant @count() == old @count() and @are_ready_for(index) and @are_handed_over(leaver, other)

    if other != leaver { @take_over(index, other) }
  }
}

// Whether an occupied cell only lacks an owner if it was just left, and its obstacles are yet to
// have their turn.
spec fn Obstacles.are_handed_over(self, leaver: Int, turns: Int) -> Bool {
  every obstacle in 0..@count() {
    every cell: Int {
      if @footprints.occupies(obstacle, cell) and not @footprints.has_owner(cell) {
        obstacle >= turns and obstacle != leaver and @footprints.left.holds(cell)
      }
    }
  }
}

inline fn Obstacles.take_over(edit self, index: Index, heir: Size) {
  proved require heir < @count(),
    @are_ready_for(index),
    every obstacle in 0..@count() { @has_its_stretches(index, obstacle) }
  claim never panics
  claim @count() == old @count() and @are_ready_for(index)
  claim every obstacle in 0..@count() { @has_its_stretches(index, obstacle) }

  claim every obstacle: Int {
    @footprints.shape(obstacle) == (old @footprints).shape(obstacle)
  }

  claim every cell: Int {
    @footprints.has_owner(cell)
      == ((old @footprints).has_owner(cell)
        or (@footprints.occupies(heir, cell) and @footprints.left.holds(cell)))
  }

  @footprints.take_over(heir)
  if @footprints.given_cells().is_empty() { return }
  @look_up_given_cells(index, heir)
  @blocks.add(heir, edit @stretches_found)
  prove @has_its_stretches(index, heir)
}

// A stretch that this leaves out sweeps another of the obstacle's cells, whose owner has found it.
fn Obstacles.look_up_given_cells(edit self, index: Index, obstacle: Size) {
  spec shape = (old @footprints).shape(obstacle)

  proved require obstacle < @count(), @are_ready_for(index)
  proved require every cell: Int {
    if @footprints.given.holds(cell) { @footprints.owns(obstacle, cell) }
  }

  claim never panics
  claim @cache.agrees_with(index)
    and grew_within(index, shape, old @stretches_found, @stretches_found)
  claim every cell: Cell {
    if @footprints.given.holds(cell) {
      is_covered(index, @cache.inward, shape, cell, @stretches_found)
    }
  }

  given = @footprints.given_cells()

  @cache.add_stretches(index, @footprints.cells_of(obstacle), given, edit @stretches_found)
}

proof fn just_occupied_cells_block(obstacles: Obstacles, index: Index, stretch: Int) {
  require obstacles.agree_with(index)
  claim bits.holds(obstacles.blocks.all.stretches, stretch)
    == any obstacle in 0..obstacles.count() {
      any cell: Cell {
        obstacles.footprints.occupies(obstacle, cell) and index.sweeps(stretch, cell)
      }
    }

  prove every obstacle in 0..obstacles.count() {
    if bits.holds(obstacles.blocks.by_obstacle[obstacle], stretch) {
      index.sweeps_any(stretch, obstacles.footprints.shape(obstacle))
    }
  }

  prove every cell: Cell {
    if obstacles.footprints.has_owner(cell) and index.sweeps(stretch, cell) {
      bits.holds(obstacles.blocks.all.stretches, stretch)
    }
  } by {
    inner_cells_block(obstacles, index, stretch, obstacles.cache.inward.distance(cell) + 1)
  }
}

proof fn inner_cells_block(obstacles: Obstacles, index: Index, stretch: Int, distance: Int) {
  spec footprints = obstacles.footprints
  spec inward = obstacles.cache.inward

  require obstacles.agree_with(index), distance >= 0

  claim every cell: Cell {
    if inward.distance(cell) < distance
        and footprints.has_owner(cell)
        and index.sweeps(stretch, cell) {
      bits.holds(obstacles.blocks.all.stretches, stretch)
    }
  }

  if distance == 0 { return }
  inner_cells_block(obstacles, index, stretch, distance - 1)
  prove every owner in 0..obstacles.count() {
    every cell: Cell {
      if inward.distance(cell) < distance
          and footprints.owns(owner, cell)
          and index.sweeps(stretch, cell) {
        bits.holds(obstacles.blocks.all.stretches, stretch)
      }
    }
  } by {
    prove obstacles.has_its_stretches(index, owner)
  }
}

// Whether a stretch sweeps a cell of any obstacle but one that the arm may touch.
pub spec fn Obstacles.block_without(self, index: Index, may_touch: Int?, stretch: Int) -> Bool {
  any other in 0..@count() {
    may_touch != other and index.sweeps_any(stretch, @footprints.shape(other))
  }
}

// Works out what would still be blocked if one obstacle were taken away.
pub fn Obstacles.leave_out(edit self, index: Index, obstacle: Size) {
  proved require @agree_with(index), obstacle < @count()
  claim never allocates
  claim never panics
  claim @agree_with(index) and @know_what_to_avoid(index, obstacle)
  claim identical(@footprints, old @footprints) and identical(@blocks, old @blocks)

  @blocks.unite_others(obstacle, edit @without_named.stretches)

  // The others' sets aren't enough, since they haven't looked up the cells that this one owns.
  shape = @look_up_shared_cells(index, obstacle)
  spec stretches = @without_named.stretches
  prove every stretch: Int {
    if index.sweeps_any(stretch, shape) { @block_without(index, obstacle, stretch) }
  }

  prove every stretch: Int {
    every cell: Cell {
      every other in 0..@count() {
        if other != obstacle and @footprints.occupies(other, cell) and index.sweeps(stretch, cell) {
          bits.holds(stretches, stretch)
        }
      }
    }
  } by {
    others_cells_block(
      self,
      index,
      obstacle,
      shape,
      stretches,
      stretch,
      @cache.inward.distance(cell) + 1,
    )
  }

  @without_named.update_moves()
}

// Adds the stretches that the others would find if they took over an obstacle's cells. They're
// treated as one shape, so that a cell is looked up once, however many of them are in it. That
// shape is returned for the caller's proof.
fn Obstacles.look_up_shared_cells(edit self, index: Index, owner: Size) -> ProofOnly<List<u64>> {
  proved require @are_ready_for(index), owner < @count()
  claim never panics
  claim @are_ready_for(index)
  claim grew_within(index, result, old @without_named.stretches, @without_named.stretches)
  claim @are_shared_cells_covered(index, owner, result, @without_named.stretches)

  @footprints.unite_others(owner, edit @others_cells)
  @footprints.list_owned(owner, @others_cells, edit @shared_cells)
  shared = @shared_cells.room[..@shared_cells.count]
  @cache.add_stretches(index, @others_cells, shared, edit @without_named.stretches)

  spec shape = @others_cells
  (first, end) = @footprints.span(owner)
  @others_cells[first..end].fill(0)
  proof_only(shape)
}

// Whether a shape is made of the others' cells, and a set covers those of them that one owns.
spec fn Obstacles.are_shared_cells_covered(
  self,
  index: Index,
  owner: Int,
  shape: [u64],
  stretches: [u64],
) -> Bool {
  (every cell: Cell {
    if bits.holds(shape, cell) { @footprints.another_occupies(owner, cell) }
  })
    and every cell: Cell {
      if @footprints.owns(owner, cell) and @footprints.another_occupies(owner, cell) {
        is_covered(index, @cache.inward, shape, cell, stretches)
      }
    }
}

// Whether a set has the others' sets and no stretch that misses them all.
spec fn Obstacles.are_found_without(self, index: Index, obstacle: Int, stretches: [u64]) -> Bool {
  every stretch: Int {
    if bits.holds(stretches, stretch) {
      @block_without(index, obstacle, stretch)
    } else {
      not @blocks.another_has(obstacle, stretch)
    }
  }
}

// Of the others' cells that a stretch sweeps, the one that's nearest the middle puts it in the set.
proof fn others_cells_block(
  obstacles: Obstacles,
  index: Index,
  obstacle: Int,
  shape: [u64],
  stretches: [u64],
  stretch: Int,
  distance: Int,
) {
  spec footprints = obstacles.footprints
  spec inward = obstacles.cache.inward

  require obstacles.agree_with(index), distance >= 0
  require obstacles.are_found_without(index, obstacle, stretches)
  require obstacles.are_shared_cells_covered(index, obstacle, shape, stretches)

  claim bits.holds(stretches, stretch) or every other in 0..obstacles.count() {
    other == obstacle
      or not cache.sweeps_within(index, inward, footprints.shape(other), distance, stretch)
  }

  if distance == 0 or bits.holds(stretches, stretch) { return }
  others_cells_block(obstacles, index, obstacle, shape, stretches, stretch, distance - 1)
  prove not cache.sweeps_within(index, inward, shape, distance - 1, stretch)
  prove every owner in 0..obstacles.count() {
    every cell: Cell {
      if inward.distance(cell) < distance
          and footprints.owns(owner, cell)
          and index.sweeps(stretch, cell) {
        owner == obstacle
      }
    }
  }
}
