// Every move of a roadmap is divided into the same number of stretches. They're numbered move by
// move, so with 4 of them, move 1 has stretches 4 to 7.

import ./bits

pub type StretchCount = Int where 1 <= it <= 16

// Whether a set of stretches has one of a move's.
pub spec fn has_one_of(set: [u64], move: Int, count: StretchCount) -> Bool {
  any stretch in 0..count { bits.holds(set, move * count + stretch) }
}

// The moves that have a blocked stretch, as the bit set that a search needs.
pub type BlockedMoves {
  stretch_count: StretchCount,
  // If a move has just one stretch, this takes no memory, and the stretches' own set is used.
  moves: List<u64>,
}

pub fn BlockedMoves.new(move_count: Size, stretch_count: StretchCount) -> BlockedMoves {
  BlockedMoves {
    stretch_count,
    moves: if stretch_count == 1 { [] } else { bits.empty(move_count) },
  }
}

// The stretches have to be the ones that `update` was last given.
pub inline fn BlockedMoves.all(self, blocked_stretches: [u64]) -> [u64] {
  if @stretch_count == 1 { blocked_stretches } else { @moves }
}

pub fn BlockedMoves.update(edit self, blocked_stretches: [u64]) {
  for at in 0..@moves.size {
    @moves[at] = word_of_moves(blocked_stretches, at, @stretch_count)
  }
}

// Returns one word of the set of moves that have a stretch in another set.
inline fn word_of_moves(set: [u64], at: Size, count: StretchCount) -> u64 {
  var word = u64(0)
  for k in 0..64 {
    its_stretches = bits.window(set, (64 * at + k) * count) & ((u64(1) << count) - 1)
    word |= u64(its_stretches != 0) << k
  }

  word
}
