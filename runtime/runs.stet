// Packs a set of move numbers as its runs of consecutive numbers.
//
// A reader starts at number 0. Each byte tells it to pass over a gap, and then to take a run. With
// the byte's top six bits as n:
//
//   low two bits   n          gap             run
//   1, 2 or 3      any        n               1, 2 or 3
//   0              0 to 15    none            4 × (n + 1)
//   0              16 to 47   64 × (n - 15)   none
//   0              48 to 63   2^(n - 36)      none
//
// A real arm's runs are mostly short and close together, so most take one byte. No byte's run
// crosses a multiple of 64, so each byte changes one word of a bit set, with no branch.

// What a byte means. Its span is its gap and its run together, and the mask has a bit for each
// number in the run.
data Step { span: u32, length: u8, mask: u64 }

const steps: [Step; 256] = all_steps()

fn all_steps() -> [Step; 256] {
  var all = [Step { span: 0, length: 0, mask: 0 }; 256]
  for byte, edit step in all {
    n = byte / 4
    (gap, length) = match n {
      _ if byte % 4 > 0 => (n, byte % 4)
      0..=15 => (0, 4 * (n + 1))
      16..=47 => (64 * (n - 15), 0)
      else => (1 << (n - 36), 0)
    }

    step = Step { span: u32(gap + length), length: u8(length), mask: u64((i128(1) << length) - 1) }
  }

  all
}

// A set, as the numbers at which its runs start and end, in rising order. A run doesn't include its
// end, so [2, 5, 9, 10] is the set of 2, 3, 4 and 9.
pub type Runs { edges: List<u32> = [] }

pub fn Runs.new() -> Runs { Runs {} }

// Adds a number, which can't be lower than any that's there.
pub fn Runs.push(edit self, number: u32) {
  if edit @edges.last() is some(end) and end >= number {
    if end > number + 1 { panic("numbers are pushed in order") }
    end = number + 1
  } else {
    @edges.extend([number, number + 1])
  }
}

// Returns the numbers that are in exactly one of the two sets. Its edges are likewise those that
// just one of them has.
pub fn Runs.difference(self, other: Runs) -> Runs {
  var edges = List<u32>(), i = 0, j = 0
  while i < @edges.size and j < other.edges.size {
    (ours, theirs) = (@edges[i], other.edges[j])
    if ours != theirs { edges.push(min(ours, theirs)) }
    i += Int(ours <= theirs)
    j += Int(theirs <= ours)
  }

  edges.extend(@edges[i..])
  edges.extend(other.edges[j..])
  Runs { edges }
}

pub fn Runs.packed(self) -> List<u8> {
  var out = List<u8>(), position = 0
  for i in 0..@edges.size by 2 {
    (start, end) = (Int(@edges[i]), Int(@edges[i + 1]))
    while position < end {
      from = max(position, start)
      byte = next_byte(from - position, min(end - from, 64 - from % 64))
      out.push(u8(byte))
      position += steps[byte].span
    }
  }

  out
}

// Chooses a byte that covers as much as it can of a gap and the run after it.
fn next_byte(gap: Int, length: Int) -> Int {
  if gap >= 4_096 { return 4 * min(u64(gap).bit_width() + 35, 63) }
  if gap >= 64 { return 4 * (15 + min(gap / 64, 32)) }
  if gap == 0 and length >= 4 { return 4 * (length / 4 - 1) }
  4 * gap + min(length, 3)
}

// Whether bytes from outside are a packed set of numbers that are all below a limit.
pub simd fn is_valid(packed: [u8], limit: u32) -> Bool {
  last = packed.last() else return true

  var position = 0, at = 0
  while at + lanes <= packed.size {
    position += span_of_lanes(packed[at..at + lanes], u8(position & 63)) else return false
    at += lanes
  }

  for byte in packed[at..] {
    position += steps[byte].span
    if ((position - steps[byte].length) & 63) + steps[byte].length > 64 { return false }
  }

  // Positions only rise, so the last byte is the one that could pass the limit.
  position <= limit and position - steps[last].length < limit
}

const lanes = 32

// Returns the total span of some bytes, or none if a run crosses a multiple of 64. The first byte
// is read from a position that's `phase` past such a multiple.
inline fn span_of_lanes(bytes: [u8], phase: u8) -> Int? {
  require bytes.size == lanes

  // A gap is either under 64 or a whole number of words.
  var lengths = [u8(0); lanes], spans = [u8(0); lanes]
  for k in 0..lanes {
    (n, low) = (bytes[k] >> 2, bytes[k] & 3)
    lengths[k] = if low > 0 { low } else if n < 16 { 4 * (n & 15) + 4 } else { 0 }
    spans[k] = (if low > 0 { n } else { 0 }) + lengths[k]
  }

  var words = u32(0), rest = u16(0)
  for k in 0..lanes { rest += spans[k] }
  for k in 0..lanes {
    n = if bytes[k] & 3 == 0 { u32(bytes[k] >> 2) } else { 0 }
    words += if n >= 48 { u32(1) << (n - 42) } else { max(n, 15) - 15 }
  }

  // Only each run's end within its word matters, so these sums wrap.
  ends = add_earlier(add_earlier(add_earlier(add_earlier(add_earlier(spans, 1), 2), 4), 8), 16)
  var farthest = u8(0)
  for k in 0..lanes {
    farthest = max(farthest, ((ends[k] +% phase -% lengths[k]) & 63) + lengths[k])
  }

  if farthest > 64 { none } else { 64 * Int(words) + rest }
}

inline fn add_earlier(row: [u8; lanes], distance: Int) -> [u8; lanes] {
  var sums = row
  for k in 0..lanes {
    sums[k] +%= if k >= distance { row[k - distance] } else { 0 }
  }

  sums
}

// Adds the members of a packed set to a bit set.
pub fn add_to(packed: [u8], edit set: [u64]) {
  each_word(packed, set.size, (word, mask) => set[word] |= mask)
}

// Flips the bits of a packed set's members.
pub fn toggle_in(packed: [u8], edit set: [u64]) {
  each_word(packed, set.size, (word, mask) => set[word] ^= mask)
}

// Calls visit with a word's position and some members in that word, until it has had each once.
pub inline fn each_word(packed: [u8], word_count: Size, visit: fn(Int, u64)) {
  var position = 0
  for byte in packed {
    step = steps[byte]
    position += step.span
    start = position - step.length
    (word, shift) = (start >> 6, start & 63)

    // With `require is_valid(…)` in place of this, every lookup would read its bytes twice.
    if word >= word_count or shift + step.length > 64 {
      panic("a packed set was made by `packed`, or passed `is_valid` when it was loaded")
    }

    visit(word, step.mask <<% shift)
  }
}
