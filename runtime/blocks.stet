// Keeps track of which moves are blocked, as obstacles come and go.
//
// Each obstacle has its own bit set of the moves that it blocks. So a change to one obstacle needs
// no lookups for the others, and there are no counts that could drift.

import ./bits

pub type Blocks {
  pub readonly by_obstacle: List<List<u64>>,
  // The moves that at least one obstacle blocks.
  pub readonly all: List<u64>,
}
  claim every set in @by_obstacle { set.size == @all.size }
  claim every move: u32 {
    if move < 64 * @all.size {
      bits.has(@all, move) == any set in @by_obstacle { bits.has(set, move) }
    }
  }

pub fn Blocks.new(obstacle_count: Size, move_count: Size) -> Blocks {
  no_moves = bits.empty(move_count)
  Blocks { by_obstacle: List.filled(obstacle_count, no_moves), all: no_moves }
}

// Replaces the moves that one obstacle blocks.
pub fn Blocks.replace(edit self, obstacle: Size, moves: [u64]) {
  require obstacle < @by_obstacle.size, moves.size == @all.size
  claim @by_obstacle == (old @by_obstacle).with_item_at(obstacle, moves)

  @by_obstacle[obstacle].copy_from(moves)
  @all.fill(0)
  for set in @by_obstacle { bits.add_all(edit @all, set) }
}
