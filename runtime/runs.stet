// Packs a set of stretch numbers as its runs of consecutive numbers.
//
// A reader starts at number 0. Each byte tells it to pass over a gap, and then to take a run. With
// the byte's top six bits as n:
//
//   low two bits   n          gap             run
//   1, 2 or 3      any        n               1, 2 or 3
//   0              0 to 15    none            4 × (n + 1)
//   0              16 to 47   64 × (n - 15)   none
//   0              48 to 63   2^(n - 36)      none
//
// A real arm's runs are mostly short and close together, so most take one byte. No byte's run
// crosses a multiple of 64, so each byte changes one word of a bit set, with no branch.

import masks
import ./bits { Word }

part runs_writer

// The table above, as claims put it.
spec fn length_of(byte: u8) -> Int {
  claim 0 <= result <= 64

  if byte % 4 > 0 { byte % 4 } else if byte / 4 < 16 { 4 * (byte / 4 + 1) } else { 0 }
}

spec fn gap_of(byte: u8) -> Int {
  claim 0 <= result <= 1 << 27

  n = Int(byte / 4)
  if byte % 4 > 0 { return n }
  if n < 16 { 0 } else if n < 48 { 64 * (n - 15) } else { 1 << (n - 36) }
}

// Where a reader is after some of the bytes.
spec fn position_after(packed: [u8], count: Int) -> Int {
  require 0 <= count <= packed.size
  claim 0 <= result <= count << 27

  if count == 0 { return 0 }
  position_after(packed, count - 1) + gap_of(packed[count - 1]) + length_of(packed[count - 1])
}

// Where a byte's run starts.
spec fn start_of(packed: [u8], at: Int) -> Int {
  require 0 <= at < packed.size

  position_after(packed, at) + gap_of(packed[at])
}

// Whether a number is in the run of one of the first bytes.
spec fn is_among(packed: [u8], count: Int, number: Int) -> Bool {
  require 0 <= count <= packed.size
  claim if result { 0 <= number < position_after(packed, count) }

  if count == 0 { return false }
  is_among(packed, count - 1, number)
    or start_of(packed, count - 1) <= number < position_after(packed, count)
}

pub spec fn holds(packed: [u8], number: Int) -> Bool { is_among(packed, packed.size, number) }

spec fn stays_in_word(packed: [u8], at: Int) -> Bool {
  require 0 <= at < packed.size

  start_of(packed, at) % 64 + length_of(packed[at]) <= 64
}

// What `is_valid` tests.
pub spec fn is_packed(packed: [u8], limit: Int) -> Bool {
  position_after(packed, packed.size) <= limit
    and every at in 0..packed.size { start_of(packed, at) < limit and stays_in_word(packed, at) }
}

proof fn steps_follow_the_table(byte: u8) {
  claim steps[byte].length == length_of(byte)
  claim steps[byte].span == gap_of(byte) + length_of(byte)
  claim steps[byte].mask == (1 << length_of(byte)) - 1
}

// What a byte means. Its span is its gap and its run together, and the mask has a bit for each
// number in the run.
data Step { span: u32, length: u8, mask: u64 }

const steps: [Step; 256] = all_steps()

fn all_steps() -> [Step; 256] {
  var all = [Step { span: 0, length: 0, mask: 0 }; 256]
  for byte, edit step in all {
    n = byte / 4
    (gap, length) = match n {
      _ if byte % 4 > 0 => (n, byte % 4)
      0..=15 => (0, 4 * (n + 1))
      16..=47 => (64 * (n - 15), 0)
      else => (1 << (n - 36), 0)
    }

    step = Step { span: u32(gap + length), length: u8(length), mask: u64((i128(1) << length) - 1) }
  }

  all
}

// Whether bytes from outside are a packed set of numbers that are all below a limit.
pub simd fn is_valid(packed: [u8], limit: u32) -> Bool {
  require packed.size < 1 << 32
  claim never panics
  claim result == is_packed(packed, limit)

  last = packed.last() else return true

  var position = 0, at = 0
  while at + lanes <= packed.size {
    invariant position == position_after(packed, at)

    position += span_of_lanes(packed, at, u8(position & 63)) else return false
    at += lanes
  }

  for next in at..packed.size {
    invariant position == position_after(packed, next)
    invariant every i in 0..next { stays_in_word(packed, i) }

    proof steps_follow_the_table(packed[next])
    step = steps[packed[next]]
    position += step.span
    if ((position - step.length) & 63) + step.length > 64 { return false }
  }

  // Positions only rise, so the last byte is the one that could pass the limit.
  proof steps_follow_the_table(last)
  proof starts_rise(packed, packed.size - 1)
  position <= limit and position - steps[last].length < limit
}

proof fn starts_rise(packed: [u8], last: Int) {
  require 0 <= last < packed.size
  claim every at in 0..=last { start_of(packed, at) <= start_of(packed, last) }

  if last > 0 { starts_rise(packed, last - 1) }
}

const lanes = 32

// Returns the total span of the bytes from a position on, one for each lane, or none if a run
// crosses a multiple of 64. The first is read when the reader is `phase` past such a multiple.
inline fn span_of_lanes(packed: [u8], at: Size, phase: u8) -> Int? {
  require at + lanes <= packed.size
  proved require phase == position_after(packed, at) % 64
  claim never panics
  claim (result is not none) == every i in at..at + lanes { stays_in_word(packed, i) }
  claim if result is some(span) {
    span == position_after(packed, at + lanes) - position_after(packed, at)
  }

  // A gap is either under 64 or a whole number of words.
  bytes = packed[at..at + lanes]
  var lengths = [u8(0); lanes], spans = [u8(0); lanes]
  for k in 0..lanes {
    invariant every j in 0..k {
      lengths[j] == length_of(packed[at + j])
        and spans[j] == gap_of(packed[at + j]) % 64 + length_of(packed[at + j])
    }

    (n, low) = (bytes[k] >> 2, bytes[k] & 3)
    lengths[k] = if low > 0 { low } else if n < 16 { 4 * (n & 15) + 4 } else { 0 }
    spans[k] = (if low > 0 { n } else { 0 }) + lengths[k]
  }

  var words = u32(0), rest = u16(0)
  for k in 0..lanes { rest += spans[k] }

  for k in 0..lanes {
    invariant position_after(packed, at + k)
      == position_after(packed, at) + 64 * words + total_of(spans, k)

    n = if bytes[k] & 3 == 0 { u32(bytes[k] >> 2) } else { 0 }
    words += if n >= 48 { u32(1) << (n - 42) } else { max(n, 15) - 15 }
  }

  ends = running_totals(spans)
  var farthest = u8(0)
  for k in 0..lanes {
    invariant (farthest <= 64) == every i in at..at + k { stays_in_word(packed, i) }

    shift = (ends[k] +% phase -% lengths[k]) & 63
    prove position_after(packed, at + k) % 64 == (phase + total_of(spans, k)) % 64
    prove stays_in_word(packed, at + k) == (shift + lengths[k] <= 64)
    farthest = max(farthest, shift + lengths[k])
  }

  if farthest > 64 { none } else { 64 * Int(words) + rest }
}

// The sum of a row's first lanes.
spec fn total_of(row: [u8; lanes], count: Int) -> Int {
  require count <= lanes
  claim result >= 0

  if count <= 0 { 0 } else { total_of(row, count - 1) + row[count - 1] }
}

// Only each run's end within its word matters, so these sums wrap.
inline fn running_totals(row: [u8; lanes]) -> [u8; lanes] {
  claim every k in 0..lanes { result[k] == total_of(row, k + 1) % 256 }

  first: ProofOnly<[u8; lanes]> = proof_only(row)
  fours = add_earlier(add_earlier(row, 1, first), 2, first)
  add_earlier(add_earlier(add_earlier(fours, 4, first), 8, first), 16, first)
}

// Whether each lane has the sum of some number of a row's lanes, up to and including its own.
spec fn sums_up(sums: [u8; lanes], row: [u8; lanes], count: Size) -> Bool {
  every k in 0..lanes {
    sums[k] == (total_of(row, k + 1) - total_of(row, k + 1 - count)).floor_mod(256)
  }
}

inline fn add_earlier(
  row: [u8; lanes],
  distance: Size,
  first: ProofOnly<[u8; lanes]>,
) -> [u8; lanes] {
  proved require distance < lanes, sums_up(row, first, distance)
  claim sums_up(result, first, 2 * distance)

  var sums = row
  for k in 0..lanes {
    invariant every j in 0..lanes {
      sums[j]
        == if j < k {
          (total_of(first, j + 1) - total_of(first, j + 1 - 2 * distance)).floor_mod(256)
        } else {
          row[j]
        }
    }

    sums[k] +%= if k >= distance { row[k - distance] } else { 0 }
  }

  sums
}

// Adds the members of a packed set to a bit set.
pub fn add_to(packed: [u8], edit set: [u64]) {
  proved require is_packed(packed, 64 * set.size)
  claim never panics
  claim every n: Int {
    bits.holds(set, n) == (bits.holds(old set, n) or holds(packed, n))
  }

  var position = 0
  for at, byte in packed {
    invariant position == position_after(packed, at)
    invariant every n: Int {
      bits.holds(set, n) == (bits.holds(old set, n) or is_among(packed, at, n))
    }

    (word, mask) = read_byte(byte, edit position, set.size)
    bits.add_word(edit set, word, mask)
  }
}

// Flips the bits of a packed set's members.
pub fn toggle_in(packed: [u8], edit set: [u64]) {
  proved require is_packed(packed, 64 * set.size)
  claim never panics
  claim every n: Int {
    bits.holds(set, n) == (bits.holds(old set, n) != holds(packed, n))
  }

  var position = 0
  for at, byte in packed {
    invariant position == position_after(packed, at)
    invariant every n: Int {
      bits.holds(set, n) == (bits.holds(old set, n) != is_among(packed, at, n))
    }

    (word, mask) = read_byte(byte, edit position, set.size)
    bits.toggle_word(edit set, word, mask)
  }
}

// Whether each word of a set that has a member has a mark, and nothing past its end has.
pub spec fn is_marked(set: [u64], marks: [u8]) -> Bool {
  set.size <= marks.size and every i in 0..marks.size {
    if i < set.size { set[i] == 0 or marks[i] != 0 } else { marks[i] == 0 }
  }
}

// Does what `toggle_in` does, and marks each word that it changes.
pub inline fn toggle_and_mark(packed: [u8], edit set: [u64], edit marks: [u8]) {
  proved require is_packed(packed, 64 * set.size), is_marked(set, marks)
  claim never panics
  claim every n: Int {
    bits.holds(set, n) == (bits.holds(old set, n) != holds(packed, n))
  }

  claim is_marked(set, marks)

  var position = 0
  for at, byte in packed {
    invariant position == position_after(packed, at) and is_marked(set, marks)
    invariant every n: Int {
      bits.holds(set, n) == (bits.holds(old set, n) != is_among(packed, at, n))
    }

    (word, mask) = read_byte(byte, edit position, set.size)
    bits.toggle_word(edit set, word, mask)
    marks[word] = 1
  }
}

// Moves a reader past a byte. Returns the position of the word that has its run, and the run's
// bits.
inline fn read_byte(byte: u8, edit position: Int, word_count: Size) -> (Int, u64) {
  spec first = old position + gap_of(byte)

  proved require position >= 0, first % 64 + length_of(byte) <= 64, first < 64 * word_count
  claim never panics
  claim position == first + length_of(byte) and result.0 == first / 64
  claim every n: Int {
    bits.word_holds(result.0, result.1, n) == (first <= n < position)
  }

  proof steps_follow_the_table(byte)
  step = steps[byte]
  position += step.span
  start = position - step.length

  // Every caller in the package is proved not to get here, but a test's calls aren't.
  if start >> 6 >= word_count {
    panic("a packed set was made by `packed`, or passed `is_valid` when it was loaded")
  }

  proof shifted_run(step.mask, step.length, start & 63)
  (start >> 6, step.mask <<% (start & 63))
}

proof fn shifted_run(mask: u64, length: Int, shift: Int) {
  require 0 <= length <= 64, 0 <= shift < 64, mask == (1 << length) - 1
  claim every k in 0..64 { has_bit(mask <<% shift, k) == (shift <= k < shift + length) }
}
