// Sparse sets of stretches, as bundles of words that each fill one of the processor's cache lines.
//
// Every bundle has the same number of words, so reading one takes no branch that depends on it.

import ./bits { Word }
import ./runs { is_marked }
import ./words { Words }

pub const bundle_size = 6
pub const bundle_bytes = 64

// A word's position in the set is the base plus its offset. A spare word has no bits.
pub data Bundle {
  words: [u64; bundle_size] = [0; bundle_size],
  offsets: [u16; bundle_size] = [0; bundle_size],
  base: u32 = 0,
}

pub inline fn Bundle.position(self, k: Int) -> Int {
  require 0 <= k < bundle_size
  claim never panics

  Int(@base) + @offsets[k]
}

// Whether a stretch is in one of a bundle's first words.
pub spec fn Bundle.is_among(self, count: Int, stretch: Int) -> Bool {
  any k in 0..min(count, bundle_size) { bits.word_holds(@position(k), @words[k], stretch) }
}

pub spec fn Bundle.holds(self, stretch: Int) -> Bool { @is_among(bundle_size, stretch) }

// Whether the words that have bits are in rising order, and all come before a position.
pub spec fn Bundle.rises_to(self, end: Int) -> Bool {
  every k in 0..bundle_size {
    @position(k) < end and every j in 0..k { @words[k] == 0 or @position(j) < @position(k) }
  }
}

pub spec fn holds(list: [Bundle], stretch: Int) -> Bool {
  any bundle in list { bundle.holds(stretch) }
}

pub spec fn rises_to(list: [Bundle], end: Int) -> Bool {
  every j, bundle in list {
    bundle.rises_to(end) and every i in 0..j { list[i].rises_to(bundle.base) }
  }
}

pub inline fn Bundle.add_to(self, edit set: [u64]) {
  proved require @rises_to(set.size)
  claim never panics
  claim every n: Int { bits.holds(set, n) == (bits.holds(old set, n) or @holds(n)) }

  for k in 0..bundle_size { bits.add_word(edit set, @position(k), @words[k]) }
}

// Flips the bits of a list's stretches, and marks each word that it changes.
pub inline fn toggle_and_mark(list: [Bundle], edit set: [u64], edit marks: [u8]) {
  proved require rises_to(list, set.size), is_marked(set, marks)
  claim never panics
  claim every n: Int {
    bits.holds(set, n) == (bits.holds(old set, n) != holds(list, n))
  }

  claim is_marked(set, marks)

  for bundle in list {
    spec before = set
    for k in 0..bundle_size {
      invariant every n: Int {
        bits.holds(set, n) == (bits.holds(before, n) != bundle.is_among(k, n))
      }

      bits.toggle_word(edit set, bundle.position(k), bundle.words[k])
      marks[bundle.position(k)] = 1
    }
  }
}

// Stores some words from a position on, and returns where they end. They all come before
// `word_count`, and have to have room after them for as many as a bundle holds.
pub inline fn pack(
  edit words: Words,
  edit bundles: [Bundle],
  start: Size,
  word_count: ProofOnly<Size>,
) -> Size {
  proved require words.rises_to(word_count), words.count + bundle_size <= words.room.size
  proved require start + most_for(word_count) <= bundles.size
  claim never panics
  claim words.room.size == old words.room.size
  claim start <= result <= start + most_for(word_count)
    and bundles[..start] == (old bundles)[..start]
  claim rises_to(bundles[start..result], word_count)
  claim every n: Int { holds(bundles[start..result], n) == (old words).holds(n) }

  count = words.count
  if count == 0 { return start }
  words.room[count..count + bundle_size].fill(Word.new(words.room[count - 1].at, 0))
  padded = words.room[..]

  var next = 0, end = start
  spec var singles = 0
  while next < count {
    invariant 6 * (end - start - singles) <= next and singles <= distance_at(padded, count, next)
    invariant rises_to(
      bundles[start..end],
      if next < count { Int(padded[next].at) } else { word_count },
    )
    invariant every n: Int {
      holds(bundles[start..end], n) == bits.is_listed(padded, min(next, count), n)
    }

    taken = bundles[end].fill(padded, next, proof_only(count), word_count)
    spec singles += if taken == 1 { 1 } else { 0 }
    next += taken
    end += 1
  }

  end
}

// Whether rising words are followed by a bundle's worth of spare ones, at the last one's position.
spec fn is_padded(words: [Word], count: Int, end: Int) -> Bool {
  0 < count <= words.size - bundle_size
    and bits.is_rising(words, count)
    and (every i in 0..count { words[i].at < end })
    and every i in count..count + bundle_size {
      words[i].at == words[count - 1].at and words[i].bits() == 0
    }
}

// The multiples of 65,536 that come before each of the next five words, added up. This rises each
// time that a word needs a bundle to itself.
spec fn distance_at(words: [Word], count: Int, next: Int) -> Int {
  require 0 < count <= words.size, next >= 0

  region_of(words, count, next)
    + region_of(words, count, next + 1)
    + region_of(words, count, next + 2)
    + region_of(words, count, next + 3)
    + region_of(words, count, next + 4)
}

spec fn region_of(words: [Word], count: Int, i: Int) -> Int {
  require 0 < count <= words.size, i >= 0

  words[min(i, count - 1)].at / 65_536
}

// Takes the next six words, or just one if they're too far apart, and returns how many.
inline fn Bundle.fill(
  edit self,
  words: [Word],
  next: Size,
  count: ProofOnly<Size>,
  end: ProofOnly<Size>,
) -> Size {
  proved require is_padded(words, count, end), next < count
  claim never panics
  claim result == bundle_size or result == 1
  claim distance_at(words, count, next + result)
    >= distance_at(words, count, next) + Int(result == 1)
  claim @base == words[next].at
  claim @rises_to(if next + result < count { Int(words[next + result].at) } else { end })
  claim every n: Int {
    bits.is_listed(words, min(next + result, count), n)
      == (bits.is_listed(words, next, n) or @holds(n))
  }

  group = words[next..next + bundle_size]
  @base = group[0].at
  if group[bundle_size - 1].at - @base > u16.max_value() {
    self = Bundle { base: group[0].at }
    @words[0] = group[0].bits()
    return 1
  }

  for k in 0..bundle_size {
    (@words[k], @offsets[k]) = (group[k].bits(), u16(group[k].at - @base))
  }

  bundle_size
}

// The most bundles that one set can take. Only the last five words before each multiple of 65,536
// can be too far from those that follow them.
pub fn most_for(word_count: Size) -> Size {
  word_count.ceil_div(bundle_size) + 5 * (word_count >> 16)
}
