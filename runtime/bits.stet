// Sets of small numbers, kept as one bit each in memory that the caller has set aside.

import masks

// A set is a whole number of lines, and a line is as many words as are handled at once.
pub const line_size = 8

pub type Line = [u64; line_size]

// Whether a number is in a set, as claims put it. Unlike `has`, it takes any number.
pub spec fn holds(set: [u64], member: Int) -> Bool {
  0 <= member < 64 * set.size and has_bit(set[member / 64], member % 64)
}

// The same for a set of just one word, at some position.
pub spec fn word_holds(at: Int, word: u64, member: Int) -> Bool {
  member >= 0 and member / 64 == at and has_bit(word, member % 64)
}

pub spec fn is_empty(set: [u64]) -> Bool {
  every i in 0..set.size { set[i] == 0 }
}

pub fn words_for(count: Size) -> Size { count.ceil_div(64 * line_size) * line_size }

pub fn empty(count: Size) -> List<u64> { List.filled(words_for(count), u64(0)) }

pub inline fn has(set: [u64], member: u32) -> Bool {
  claim result == holds(set, member)

  (set[member >> 6] >> (member & 63)) & 1 == 1
}

pub inline fn add(edit set: [u64], member: u32) {
  claim every n: Int { holds(set, n) == (holds(old set, n) or n == member) }

  set[member >> 6] |= u64(1) << (member & 63)
}

pub inline fn add_each(edit set: [u64], members: [u32]) {
  claim every n: u32 { holds(set, n) == (holds(old set, n) or members.has(n)) }

  for done, member in members {
    invariant every n: u32 {
      holds(set, n) == (holds(old set, n) or members[..done].has(n))
    }

    add(edit set, member)
  }
}

// Empties a set, given a list of all its members.
pub inline fn clear_each(edit set: [u64], members: [u32]) {
  proved require set.size <= 1 << 26, every n: u32 { holds(set, n) == members.has(n) }
  claim never panics
  claim is_empty(set)

  for member in members {
    invariant every i in 0..set.size { set[i] == 0 or set[i] == (old set)[i] }

    set[member >> 6] = 0
  }
}

pub inline fn add_word(edit set: [u64], at: Int, word: u64) {
  claim every n: Int {
    holds(set, n) == (holds(old set, n) or word_holds(at, word, n))
  }

  set[at] |= word
}

pub inline fn toggle_word(edit set: [u64], at: Int, word: u64) {
  claim every n: Int {
    holds(set, n) == (holds(old set, n) != word_holds(at, word, n))
  }

  set[at] ^= word
}

// The 64 bits from any position on. Those that are before or after the set are 0.
pub inline fn window(set: [u64], position: Int) -> u64 {
  claim every k in 0..64 { has_bit(result, k) == holds(set, position + k) }

  (low, high) = (set.get(position >> 6) else 0, set.get((position >> 6) + 1) else 0)
  (low >> (position & 63)) | ((high <<% 1) <<% (63 - (position & 63)))
}

// Adds the members whose bits are set in a window that starts at any position.
pub inline fn add_window(edit set: [u64], position: Size, members: u64) {
  set[position >> 6] |= members <<% (position & 63)
  set[(position >> 6) + 1] |= (members >> 1) >> (63 - (position & 63))
}

pub simd fn members(set: [u64]) -> List<u32> {
  var all = List.filled(set.sum(word => word.count_ones()), u32(0)), count = 0
  for at, word in set {
    var rest = word
    while rest != 0 {
      all[count] = u32(64 * at + masks.first_set_bit(rest))
      rest = masks.clear_first_set_bit(rest)
      count += 1
    }
  }

  all
}

// One word of a set, and its position there. Its bits are kept as bytes so that it takes only 12.
pub type Word { pub readonly at: u32, bytes: [u8; 8] }

pub inline fn Word.new(at: u32, bits: u64) -> Word {
  claim result.at == at and result.bits() == bits

  Word { at, bytes: bits.le_bytes() }
}

pub inline fn Word.bits(self) -> u64 { @bytes.load_le64(0) }

pub spec fn Word.holds(self, member: Int) -> Bool { word_holds(@at, @bits(), member) }

// Whether a number is in one of a list's first words.
pub spec fn is_listed(words: [Word], count: Int, member: Int) -> Bool {
  any i in 0..min(count, words.size) { words[i].holds(member) }
}

// Whether a list's first words are in rising order.
pub spec fn is_rising(words: [Word], count: Int) -> Bool {
  every j in 0..min(count, words.size) {
    every i in 0..j { words[i].at < words[j].at }
  }
}

// Adds the members of one set to another, and empties the first.
pub simd fn drain_into(edit from: [u64], edit to: [u64]) {
  require from.size == to.size
  claim is_empty(from)
  claim every n: Int { holds(to, n) == (holds(old to, n) or holds(old from, n)) }

  for i in 0..from.size {
    to[i] |= from[i]
    from[i] = 0
  }
}

pub inline fn line_at(set: [u64], at: Size) -> Line {
  claim every k in 0..line_size { result[k] == set[at + k] }

  words = set[at..at + line_size]
  var line = [u64(0); line_size]
  for k in 0..line_size { line[k] = words[k] }
  line
}

// Whether a line that was taken from a set at some position has a member of that set.
pub spec fn line_has(line: Line, at: Size, member: Int) -> Bool {
  has_bit(line[member / 64 - at], member % 64)
}

pub inline fn store_line(edit set: [u64], at: Size, line: Line) {
  claim every i in 0..set.size {
    set[i] == if at <= i < at + line_size { line[i - at] } else { (old set)[i] }
  }

  edit words = set[at..at + line_size]
  for k in 0..line_size { words[k] = line[k] }
}

pub inline fn either(a: Line, b: Line) -> Line {
  claim every k in 0..line_size { result[k] == a[k] | b[k] }

  var line = a
  for k in 0..line_size { line[k] |= b[k] }
  line
}

pub inline fn is_same_line(a: Line, b: Line) -> Bool {
  claim if result {
    every k in 0..line_size { a[k] == b[k] }
  }

  var difference = u64(0)
  for k in 0..line_size { difference |= a[k] ^ b[k] }
  difference == 0
}
