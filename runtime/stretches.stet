// Every move of a roadmap is divided into the same number of stretches. They're numbered move by
// move, so with 4 of them, move 1 has stretches 4 to 7.

import ./bits

pub type StretchCount = Int where 1 <= it <= 16

// A stretch's number in the whole roadmap.
pub type StretchId = u32

// A stretch's number is in range, and gives back its move and its position there.
pub proof fn numbers_are_distinct(move: Int, stretch: Int, move_count: Int, count: StretchCount) {
  spec number = move * count + stretch

  require 0 <= move < move_count, 0 <= stretch < count

  claim 0 <= number < move_count * count and number / count == move and number % count == stretch
}

// Whether a set of stretches has one of a move's.
pub spec fn has_one_of(set: [u64], move: Int, count: StretchCount) -> Bool {
  any stretch in 0..count { bits.holds(set, move * count + stretch) }
}

// What some obstacles block, as two bit sets. A way out of a move goes by the stretches, and a
// search goes by `moves()`, which are the moves that have one of them.
pub type Blocked {
  // After changing these, call `update_moves`.
  pub stretches: List<u64>,
  stretch_count: StretchCount,
  // Both sets as of the last update. If a move has just one stretch, these are empty, since the
  // stretches' own set serves for the moves.
  last_moves: List<u64> = [],
  last_stretches: List<u64> = [],
}
  claim every move in 0..64 * @last_moves.size {
    bits.holds(@last_moves, move) == has_one_of(@last_stretches, move, @stretch_count)
  }

pub spec fn Blocked.has_room_for(self, stretch_total: Size) -> Bool {
  @stretches.size == bits.words_for(stretch_total)
    and (@stretch_count == 1 or @last_stretches.size == @stretches.size)
}

pub spec fn Blocked.is_ready_for(self, move_count: Size, stretch_count: Int) -> Bool {
  @stretch_count == stretch_count
    and move_count < 1 << 32
    and @has_room_for(move_count * stretch_count)
    and (stretch_count == 1 or @last_moves.size == bits.words_for(move_count))
}

pub spec fn Blocked.is_up_to_date(self) -> Bool {
  @stretch_count == 1 or @last_stretches == @stretches
}

pub proof fn moves_follow_their_stretches(
  blocked: Blocked,
  move_count: Size,
  count: StretchCount,
  move: Int,
) {
  require blocked.is_ready_for(move_count, count), blocked.is_up_to_date(), 0 <= move < move_count
  claim bits.holds(blocked.moves(), move) == has_one_of(blocked.stretches, move, count)
}

// Starts with nothing blocked.
pub fn Blocked.new(move_count: u32, stretch_count: StretchCount) -> Blocked {
  claim never panics
  claim result.is_ready_for(move_count, stretch_count)
  claim result.is_up_to_date() and bits.is_empty(result.stretches)

  stretches = bits.empty(move_count * stretch_count)
  if stretch_count == 1 { return Blocked { stretches, stretch_count } }
  Blocked {
    stretches,
    stretch_count,
    last_moves: bits.empty(move_count),
    last_stretches: stretches,
  }
}

pub inline fn Blocked.moves(self) -> [u64] {
  if @stretch_count == 1 { @stretches } else { @last_moves }
}

pub fn Blocked.update_moves(edit self) {
  require @stretch_count == 1 or @stretches.size == @last_stretches.size
  claim never panics
  claim @is_up_to_date()

  if @stretch_count == 1 { return }

  // An obstacle's stretches are close together, so most words are passed over.
  for at in 0..@last_moves.size {
    invariant every move in 0..64 * @last_moves.size {
      bits.holds(@last_moves, move)
        == if move < 64 * at {
          has_one_of(@stretches, move, @stretch_count)
        } else {
          has_one_of(@last_stretches, move, @stretch_count)
        }
    }

    first = min(at * @stretch_count, @last_stretches.size)
    end = min(first + @stretch_count, @last_stretches.size)
    if @stretches[first..end] != @last_stretches[first..end] {
      @last_moves[at] = word_of_moves(@stretches, at, @stretch_count)
    }
  }

  @last_stretches.copy_from(@stretches)
}

// Returns one word of the set of moves that have a stretch in another set.
inline fn word_of_moves(set: [u64], at: Size, count: StretchCount) -> u64 {
  proved require at < 1 << 48
  claim never panics
  claim every move in 64 * at..64 * at + 64 {
    has_bit(result, move - 64 * at) == has_one_of(set, move, count)
  }

  var word = u64(0)
  for k in 0..64 {
    invariant every move in 64 * at..64 * at + 64 {
      has_bit(word, move - 64 * at) == (move < 64 * at + k and has_one_of(set, move, count))
    }

    word |= u64(has_any(set, (64 * at + k) * count, count)) << k
  }

  word
}

// Whether a set has any of a few consecutive numbers.
inline fn has_any(set: [u64], first: Int, count: StretchCount) -> Bool {
  claim result == any k in 0..count { bits.holds(set, first + k) }

  bits.window(set, first) & ((u64(1) << count) - 1) != 0
}
