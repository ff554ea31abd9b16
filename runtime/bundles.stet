// Sparse sets of moves, as bundles of words that each fill one of the processor's cache lines.
//
// Every bundle has the same number of words, so reading one takes no branch that depends on it.

import ./bits { Word }

pub const bundle_size = 6
pub const bundle_bytes = 64

// A word's position in the set is the base plus its offset. A spare word has no bits.
pub data Bundle {
  words: [u64; bundle_size] = [0; bundle_size],
  offsets: [u16; bundle_size] = [0; bundle_size],
  base: u32 = 0,
}

// Calls visit with each word's position and bits.
pub inline fn Bundle.each_word(self, visit: fn(Int, u64)) {
  for k in 0..bundle_size { visit(Int(@base) + @offsets[k], @words[k]) }
}

// Stores the first `count` words, which are in order, from a position on. Returns where they end.
// The words after them are overwritten, and there have to be as many as a bundle holds.
pub inline fn pack(edit words: [Word], count: Size, edit bundles: [Bundle], start: Size) -> Size {
  if count == 0 { return start }
  words[count..count + bundle_size].fill(Word.new(words[count - 1].at, 0))

  var next = 0, end = start
  while next < count {
    group = words[next..next + bundle_size]
    edit bundle = bundles[end]
    end += 1
    bundle.base = group[0].at
    if group[bundle_size - 1].at - bundle.base <= u16.max_value() {
      for k in 0..bundle_size {
        (bundle.words[k], bundle.offsets[k]) = (group[k].bits(), u16(group[k].at - bundle.base))
      }

      next += bundle_size
    } else {
      bundle = Bundle { base: group[0].at }
      bundle.words[0] = group[0].bits()
      next += 1
    }
  }

  end
}

// The most bundles that one set can take. Only the last five words before each multiple of 65,536
// can be too far from those that follow them.
pub fn most_for(word_count: Size) -> Size {
  word_count.ceil_div(bundle_size) + 5 * (word_count >> 16)
}
