// Builds sets of stretch numbers, and packs them.

part of runs

// A set, as those words of its bit set that have a member, in rising order.
pub type Runs { words: List<Word> = [] }
  claim bits.is_rising(@words, @words.size)

pub spec fn Runs.holds(self, number: Int) -> Bool { bits.is_listed(@words, @words.size, number) }

pub fn Runs.new() -> Runs { Runs {} }

// Adds a number, which can't be lower than any that's there.
pub fn Runs.push(edit self, number: u32) {
  @push_word(Word.new(number >> 6, u64(1) << (number & 63)))
}

// Adds the members of a word, which can't come before any word that's there.
pub fn Runs.push_word(edit self, word: Word) {
  claim every n: Int { @holds(n) == ((old self).holds(n) or word.holds(n)) }

  if edit @words.last() is some(last) and last.at >= word.at {
    if last.at > word.at { panic("numbers are pushed in order") }
    spec before = last
    last = Word.new(word.at, last.bits() | word.bits())
    prove every n: Int { last.holds(n) == (before.holds(n) or word.holds(n)) }
  } else {
    @words.push(word)
  }
}

pub fn Runs.is_empty(self) -> Bool { @words.is_empty() }

// Returns the numbers that are in exactly one of the two sets.
pub fn Runs.difference(self, other: Runs) -> Runs {
  claim every n: Int { result.holds(n) == (@holds(n) != other.holds(n)) }

  var words = List<Word>(), i = 0, j = 0
  spec var done = 0
  words.reserve(@words.size + other.words.size)
  while i < @words.size or j < other.words.size {
    invariant @is_split_at(i, done) and other.is_split_at(j, done)
    invariant every n: Int {
      bits.is_listed(words, words.size, n) == (n < 64 * done and @holds(n) != other.holds(n))
    }

    at = min(@position_of(i), other.position_of(j))
    ours = @take_word(edit i, at, proof_only(done))
    theirs = other.take_word(edit j, at, proof_only(done))
    push_unless_empty(edit words, u32(at), ours ^ theirs)
    spec done = at + 1
  }

  Runs { words }
}

// Whether just the first `count` of a set's words come before a position.
spec fn Runs.is_split_at(self, count: Int, position: Int) -> Bool {
  0 <= count <= @words.size
    and 0 <= position <= 1 << 32
    and every i, word in @words { (i < count) == (word.at < position) }
}

// Past the last word, this is higher than any word's position.
inline fn Runs.position_of(self, word: Size) -> Int {
  if word < @words.size { @words[word].at } else { 1 << 32 }
}

// Returns the set's bits at a position, and moves `next` past them.
inline fn Runs.take_word(self, edit next: Int, at: Int, done: ProofOnly<Int>) -> u64 {
  proved require @is_split_at(next, done), done <= at <= @position_of(next), at < 1 << 32
  claim @is_split_at(next, at + 1)
  claim every n: Int {
    bits.word_holds(at, result, n) == (64 * done <= n < 64 * (at + 1) and @holds(n))
  }

  if @position_of(next) > at { return 0 }
  next += 1
  @words[next - 1].bits()
}

inline fn push_unless_empty(edit words: List<Word>, at: u32, members: u64) {
  proved require bits.is_rising(words, words.size), every word in words { word.at < at }
  claim bits.is_rising(words, words.size) and every word in words { word.at <= at }
  claim every n: Int {
    bits.is_listed(words, words.size, n)
      == (bits.is_listed(old words, old words.size, n) or bits.word_holds(at, members, n))
  }

  if members != 0 { words.push(Word.new(at, members)) }
}

pub fn Runs.packed(self) -> List<u8> {
  claim is_tight(result) and every n: Int { holds(result, n) == @holds(n) }

  var out = List<u8>()
  _ = @write(edit out, is_kept: true)
  out
}

pub fn Runs.packed_size(self) -> Size {
  var unused = List<u8>()
  @write(edit unused, is_kept: false)
}

// Whether some bytes are a packed set that ends with its last member.
pub spec fn is_tight(packed: [u8]) -> Bool {
  end = position_after(packed, packed.size)
  is_packed(packed, end) and end <= 1 << 38 and (end == 0 or holds(packed, end - 1))
}

// Returns how many bytes the set takes, and puts them in a list if they're to be kept.
inline fn Runs.write(self, edit out: List<u8>, is_kept: Bool) -> Size {
  proved require out.is_empty()
  claim if is_kept {
    is_tight(out) and every n: Int { holds(out, n) == @holds(n) }
  }

  var position = 0, size = 0
  for done, word in @words {
    invariant if is_kept {
      every n: Int { holds(out, n) == bits.is_listed(@words, done, n) }
    }

    size += write_word(word.at, word.bits(), edit position, edit out, is_kept)
  }

  size
}

inline fn write_word(
  at: u32,
  members: u64,
  edit position: Int,
  edit out: List<u8>,
  is_kept: Bool,
) -> Size {
  proved require 0 <= position <= 64 * at
  proved require if is_kept { is_tight(out) and position == position_after(out, out.size) }
  claim 0 <= position <= 64 * at + 64
  claim if is_kept { is_tight(out) and position == position_after(out, out.size) }
  claim if is_kept {
    every n: Int {
      holds(out, n) == (holds(old out, n) or bits.word_holds(at, members, n))
    }
  }

  var firsts = firsts_of(members), lasts = lasts_of(members), size = 0
  spec var rest = members
  spec var done = 0
  while firsts != 0 {
    invariant firsts == firsts_of(rest) and lasts == lasts_of(rest)
    invariant 0 <= done <= 64 and 0 <= position <= 64 * at + done
    invariant every k in 0..64 { has_bit(rest, k) == (k >= done and has_bit(members, k)) }
    invariant if is_kept {
      every n: Int {
        holds(out, n)
          == (holds(old out, n) or (n < 64 * at + done and bits.word_holds(at, members, n)))
      }
    }

    proof lowest_run(rest)
    (start, end) = (firsts.trailing_zeros(), lasts.trailing_zeros() + 1)
    (firsts, lasts) = (masks.clear_first_set_bit(firsts), masks.clear_first_set_bit(lasts))
    size += write_run(64 * Int(at) + start, 64 * Int(at) + end, edit position, edit out, is_kept)
    spec rest = without_lowest_run(rest)
    spec done = end
  }

  prove rest == 0
  size
}

// These have a bit for each run's first number, and for its last.
inline fn firsts_of(word: u64) -> u64 { word & ~(word <<% 1) }

inline fn lasts_of(word: u64) -> u64 { word & ~(word >> 1) }

spec fn without_lowest_run(word: u64) -> u64 { word & ((word | (word -% 1)) +% 1) }

proof fn lowest_run(word: u64) {
  spec start = firsts_of(word).trailing_zeros()
  spec end = lasts_of(word).trailing_zeros() + 1
  spec rest = without_lowest_run(word)

  require firsts_of(word) != 0

  claim start < end <= 64
  claim every k in 0..64 { k >= end or has_bit(word, k) == (k >= start) }
  claim every k in 0..64 { has_bit(rest, k) == (k >= end and has_bit(word, k)) }
  claim firsts_of(rest) == masks.clear_first_set_bit(firsts_of(word))
  claim lasts_of(rest) == masks.clear_first_set_bit(lasts_of(word))
}

inline fn write_run(
  start: Int,
  end: Int,
  edit position: Int,
  edit out: List<u8>,
  is_kept: Bool,
) -> Size {
  proved require 0 <= position <= start < end <= 1 << 38, start / 64 == (end - 1) / 64
  proved require if is_kept { is_tight(out) and position == position_after(out, out.size) }
  claim position == end
  claim if is_kept { is_tight(out) and position == position_after(out, out.size) }
  claim if is_kept {
    every n: Int { holds(out, n) == (holds(old out, n) or start <= n < end) }
  }

  var size = 0
  while position < end {
    invariant if is_kept {
      is_packed(out, end) and position == position_after(out, out.size)
    }

    invariant if is_kept {
      every n: Int {
        holds(out, n) == (holds(old out, n) or start <= n < position)
      }
    }

    from = max(position, start)
    byte = next_byte(from - position, end - from)
    if is_kept { out.push(byte) }

    proof steps_follow_the_table(byte)
    position += steps[byte].span
    size += 1
  }

  size
}

// Chooses a byte that covers as much as it can of a gap and the run after it.
fn next_byte(gap: Int, length: Int) -> u8 {
  proved require gap >= 0, 1 <= length <= 64
  claim gap_of(result) <= gap and length_of(result) <= length
  claim length_of(result) == 0 or gap_of(result) == gap

  if gap >= 4_096 { return u8(4 * min(u64(gap).bit_width() + 35, 63)) }
  if gap >= 64 { return u8(4 * (15 + min(gap / 64, 32))) }
  if gap == 0 and length >= 4 { return u8(4 * (length / 4 - 1)) }
  u8(4 * gap + min(length, 3))
}
