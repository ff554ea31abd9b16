// Packs a set of move numbers as its runs of consecutive numbers.
//
// A reader starts at number 0. Each byte tells it to pass over a gap, and then to take a run. With
// the byte's top six bits as n:
//
//   low two bits   n          gap             run
//   1, 2 or 3      any        n               1, 2 or 3
//   0              0 to 15    none            4 × (n + 1)
//   0              16 to 47   64 × (n - 15)   none
//   0              48 to 63   2^(n - 36)      none
//
// A real arm's runs are mostly short and close together, so most take one byte. No byte's run
// crosses a multiple of 64, so each byte changes one word of a bit set, with no branch.

import masks
import ./bits { Word }

// What a byte means. Its span is its gap and its run together, and the mask has a bit for each
// number in the run.
data Step { span: u32, length: u8, mask: u64 }

const steps: [Step; 256] = all_steps()

fn all_steps() -> [Step; 256] {
  var all = [Step { span: 0, length: 0, mask: 0 }; 256]
  for byte, edit step in all {
    n = byte / 4
    (gap, length) = match n {
      _ if byte % 4 > 0 => (n, byte % 4)
      0..=15 => (0, 4 * (n + 1))
      16..=47 => (64 * (n - 15), 0)
      else => (1 << (n - 36), 0)
    }

    step = Step { span: u32(gap + length), length: u8(length), mask: u64((i128(1) << length) - 1) }
  }

  all
}

// A set, as those words of its bit set that have a member, in rising order.
pub type Runs { words: List<Word> = [] }

pub fn Runs.new() -> Runs { Runs {} }

// Adds a number, which can't be lower than any that's there.
pub fn Runs.push(edit self, number: u32) {
  @push_word(Word.new(number >> 6, u64(1) << (number & 63)))
}

// Adds the members of a word, which can't come before any word that's there.
pub fn Runs.push_word(edit self, word: Word) {
  if edit @words.last() is some(last) and last.at >= word.at {
    if last.at > word.at { panic("numbers are pushed in order") }
    last = Word.new(word.at, last.bits() | word.bits())
  } else {
    @words.push(word)
  }
}

pub fn Runs.is_empty(self) -> Bool { @words.is_empty() }

// Returns the numbers that are in exactly one of the two sets.
pub fn Runs.difference(self, other: Runs) -> Runs {
  var words = List<Word>(), i = 0, j = 0
  words.reserve(@words.size + other.words.size)
  while i < @words.size and j < other.words.size {
    (ours, theirs) = (@words[i], other.words[j])
    at = min(ours.at, theirs.at)
    members = (if ours.at == at { ours.bits() } else { 0 })
      ^ (if theirs.at == at { theirs.bits() } else { 0 })
    if members != 0 { words.push(Word.new(at, members)) }
    i += Int(ours.at == at)
    j += Int(theirs.at == at)
  }

  words.extend(@words[i..])
  words.extend(other.words[j..])
  Runs { words }
}

pub fn Runs.packed(self) -> List<u8> {
  var out = List<u8>()
  @each_byte(byte => out.push(byte))
  out
}

pub fn Runs.packed_size(self) -> Size {
  var size = 0
  @each_byte(_ => size += 1)
  size
}

inline fn Runs.each_byte(self, visit: fn(u8)) {
  var position = 0
  for word in @words {
    // These have a bit for each run's first number, and for its last.
    var firsts = word.bits() & ~(word.bits() <<% 1), lasts = word.bits() & ~(word.bits() >> 1)
    while firsts != 0 {
      start = 64 * Int(word.at) + firsts.trailing_zeros()
      end = 64 * Int(word.at) + lasts.trailing_zeros() + 1
      (firsts, lasts) = (masks.clear_first_set_bit(firsts), masks.clear_first_set_bit(lasts))
      while position < end {
        from = max(position, start)
        byte = u8(next_byte(from - position, end - from))
        visit(byte)
        position += steps[byte].span
      }
    }
  }
}

// Chooses a byte that covers as much as it can of a gap and the run after it.
fn next_byte(gap: Int, length: Int) -> Int {
  if gap >= 4_096 { return 4 * min(u64(gap).bit_width() + 35, 63) }
  if gap >= 64 { return 4 * (15 + min(gap / 64, 32)) }
  if gap == 0 and length >= 4 { return 4 * (length / 4 - 1) }
  4 * gap + min(length, 3)
}

// Whether bytes from outside are a packed set of numbers that are all below a limit.
pub simd fn is_valid(packed: [u8], limit: u32) -> Bool {
  last = packed.last() else return true

  var position = 0, at = 0
  while at + lanes <= packed.size {
    position += span_of_lanes(packed[at..at + lanes], u8(position & 63)) else return false
    at += lanes
  }

  for byte in packed[at..] {
    position += steps[byte].span
    if ((position - steps[byte].length) & 63) + steps[byte].length > 64 { return false }
  }

  // Positions only rise, so the last byte is the one that could pass the limit.
  position <= limit and position - steps[last].length < limit
}

const lanes = 32

// Returns the total span of some bytes, or none if a run crosses a multiple of 64. The first byte
// is read from a position that's `phase` past such a multiple.
inline fn span_of_lanes(bytes: [u8], phase: u8) -> Int? {
  require bytes.size == lanes

  // A gap is either under 64 or a whole number of words.
  var lengths = [u8(0); lanes], spans = [u8(0); lanes]
  for k in 0..lanes {
    (n, low) = (bytes[k] >> 2, bytes[k] & 3)
    lengths[k] = if low > 0 { low } else if n < 16 { 4 * (n & 15) + 4 } else { 0 }
    spans[k] = (if low > 0 { n } else { 0 }) + lengths[k]
  }

  var words = u32(0), rest = u16(0)
  for k in 0..lanes { rest += spans[k] }
  for k in 0..lanes {
    n = if bytes[k] & 3 == 0 { u32(bytes[k] >> 2) } else { 0 }
    words += if n >= 48 { u32(1) << (n - 42) } else { max(n, 15) - 15 }
  }

  // Only each run's end within its word matters, so these sums wrap.
  ends = add_earlier(add_earlier(add_earlier(add_earlier(add_earlier(spans, 1), 2), 4), 8), 16)
  var farthest = u8(0)
  for k in 0..lanes {
    farthest = max(farthest, ((ends[k] +% phase -% lengths[k]) & 63) + lengths[k])
  }

  if farthest > 64 { none } else { 64 * Int(words) + rest }
}

inline fn add_earlier(row: [u8; lanes], distance: Int) -> [u8; lanes] {
  var sums = row
  for k in 0..lanes {
    sums[k] +%= if k >= distance { row[k - distance] } else { 0 }
  }

  sums
}

// Adds the members of a packed set to a bit set.
pub fn add_to(packed: [u8], edit set: [u64]) {
  each_word(packed, set.size, (word, mask) => set[word] |= mask)
}

// Flips the bits of a packed set's members.
pub fn toggle_in(packed: [u8], edit set: [u64]) {
  each_word(packed, set.size, (word, mask) => set[word] ^= mask)
}

// Calls visit with a word's position and some members in that word, until it has had each once.
pub inline fn each_word(packed: [u8], word_count: Size, visit: fn(Int, u64)) {
  var position = 0
  for byte in packed {
    step = steps[byte]
    position += step.span
    start = position - step.length
    (word, shift) = (start >> 6, start & 63)

    // With `require is_valid(…)` in place of this, every lookup would read its bytes twice.
    if word >= word_count or shift + step.length > 64 {
      panic("a packed set was made by `packed`, or passed `is_valid` when it was loaded")
    }

    visit(word, step.mask <<% shift)
  }
}
