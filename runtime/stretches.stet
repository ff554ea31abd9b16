// Every move of a roadmap is divided into the same number of stretches. They're numbered move by
// move, so with 4 of them, move 1 has stretches 4 to 7.

import ./bits

pub type StretchCount = Int where 1 <= it <= 16

// A stretch's number in the whole roadmap.
pub type StretchId = u32

// A stretch's number is in range, and gives back its move and its position there.
pub proof fn numbers_are_distinct(move: Int, stretch: Int, move_count: Int, count: StretchCount) {
  spec number = move * count + stretch

  require 0 <= move < move_count, 0 <= stretch < count

  claim 0 <= number < move_count * count and number / count == move and number % count == stretch
}

// Whether a set of stretches has one of a move's.
pub spec fn has_one_of(set: [u64], move: Int, count: StretchCount) -> Bool {
  any stretch in 0..count { bits.holds(set, move * count + stretch) }
}

// The moves that have a blocked stretch, as the bit set that a search needs. If a move has just one
// stretch, both lists are empty, and the stretches' own set is used.
pub type BlockedMoves {
  stretch_count: StretchCount,
  moves: List<u64> = [],
  // The blocked stretches as of the last update.
  stretches: List<u64> = [],
}
  claim every move in 0..64 * @moves.size {
    bits.holds(@moves, move) == has_one_of(@stretches, move, @stretch_count)
  }

pub spec fn BlockedMoves.is_ready_for(self, move_count: Size, stretch_count: Int) -> Bool {
  @stretch_count == stretch_count
    and move_count < 1 << 32
    and (stretch_count == 1
      or (@moves.size == bits.words_for(move_count)
        and @stretches.size == bits.words_for(move_count * stretch_count)))
}

pub spec fn BlockedMoves.is_up_to_date(self, blocked_stretches: [u64]) -> Bool {
  @stretch_count == 1 or @stretches == blocked_stretches
}

pub proof fn moves_follow_their_stretches(
  blocked: BlockedMoves,
  stretches: [u64],
  move_count: Size,
  count: StretchCount,
  move: Int,
) {
  require blocked.is_ready_for(move_count, count),
    blocked.is_up_to_date(stretches),
    0 <= move < move_count
  claim bits.holds(blocked.all(stretches), move) == has_one_of(stretches, move, count)
}

pub fn BlockedMoves.new(move_count: u32, stretch_count: StretchCount) -> BlockedMoves {
  claim never panics
  claim result.is_ready_for(move_count, stretch_count)
  claim result.is_up_to_date(bits.empty(move_count * stretch_count))

  if stretch_count == 1 { return BlockedMoves { stretch_count } }
  BlockedMoves {
    stretch_count,
    moves: bits.empty(move_count),
    stretches: bits.empty(move_count * stretch_count),
  }
}

// The stretches have to be the ones that `update` was last given.
pub inline fn BlockedMoves.all(self, blocked_stretches: [u64]) -> [u64] {
  if @stretch_count == 1 { blocked_stretches } else { @moves }
}

pub fn BlockedMoves.update(edit self, blocked_stretches: [u64]) {
  require @stretch_count == 1 or blocked_stretches.size == @stretches.size
  claim never panics
  claim @is_up_to_date(blocked_stretches)

  if @stretch_count == 1 { return }

  // An obstacle's stretches are close together, so most words are passed over.
  for at in 0..@moves.size {
    invariant every move in 0..64 * @moves.size {
      bits.holds(@moves, move)
        == if move < 64 * at {
          has_one_of(blocked_stretches, move, @stretch_count)
        } else {
          has_one_of(@stretches, move, @stretch_count)
        }
    }

    first = min(at * @stretch_count, @stretches.size)
    end = min(first + @stretch_count, @stretches.size)
    if blocked_stretches[first..end] != @stretches[first..end] {
      @moves[at] = word_of_moves(blocked_stretches, at, @stretch_count)
    }
  }

  @stretches.copy_from(blocked_stretches)
}

// Returns one word of the set of moves that have a stretch in another set.
inline fn word_of_moves(set: [u64], at: Size, count: StretchCount) -> u64 {
  proved require at < 1 << 48
  claim never panics
  claim every move in 64 * at..64 * at + 64 {
    has_bit(result, move - 64 * at) == has_one_of(set, move, count)
  }

  var word = u64(0)
  for k in 0..64 {
    invariant every move in 64 * at..64 * at + 64 {
      has_bit(word, move - 64 * at) == (move < 64 * at + k and has_one_of(set, move, count))
    }

    word |= u64(has_any(set, (64 * at + k) * count, count)) << k
  }

  word
}

// Whether a set has any of a few consecutive numbers.
inline fn has_any(set: [u64], first: Int, count: StretchCount) -> Bool {
  claim result == any k in 0..count { bits.holds(set, first + k) }

  bits.window(set, first) & ((u64(1) << count) - 1) != 0
}
