// Every move of a roadmap is divided into the same number of stretches. They're numbered move by
// move, so with 4 of them, move 1 has stretches 4 to 7.

import ./bits

pub type StretchCount = Int where 1 <= it <= 16

// Whether a set of stretches has one of a move's.
pub spec fn has_one_of(set: [u64], move: Int, count: StretchCount) -> Bool {
  any stretch in 0..count { bits.holds(set, move * count + stretch) }
}

// The moves that have a blocked stretch, as the bit set that a search needs. If a move has just one
// stretch, both lists are empty, and the stretches' own set is used.
pub type BlockedMoves {
  stretch_count: StretchCount,
  moves: List<u64> = [],
  // The blocked stretches as of the last update.
  stretches: List<u64> = [],
}

pub fn BlockedMoves.new(move_count: u32, stretch_count: StretchCount) -> BlockedMoves {
  if stretch_count == 1 { return BlockedMoves { stretch_count } }
  BlockedMoves {
    stretch_count,
    moves: bits.empty(move_count),
    stretches: bits.empty(move_count * stretch_count),
  }
}

// The stretches have to be the ones that `update` was last given.
pub inline fn BlockedMoves.all(self, blocked_stretches: [u64]) -> [u64] {
  if @stretch_count == 1 { blocked_stretches } else { @moves }
}

pub fn BlockedMoves.update(edit self, blocked_stretches: [u64]) {
  if @stretch_count == 1 { return }

  // An obstacle's stretches are close together, so most words are passed over.
  for at in 0..@moves.size {
    first = min(at * @stretch_count, @stretches.size)
    end = min(first + @stretch_count, @stretches.size)
    if blocked_stretches[first..end] != @stretches[first..end] {
      @moves[at] = word_of_moves(blocked_stretches, at, @stretch_count)
    }
  }

  @stretches.copy_from(blocked_stretches)
}

// Returns one word of the set of moves that have a stretch in another set.
inline fn word_of_moves(set: [u64], at: Size, count: StretchCount) -> u64 {
  var word = u64(0)
  for k in 0..64 {
    its_stretches = bits.window(set, (64 * at + k) * count) & ((u64(1) << count) - 1)
    word |= u64(its_stretches != 0) << k
  }

  word
}
