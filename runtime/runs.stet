// Packs a set of move numbers as its runs of consecutive numbers.
//
// Each run is written as a varint of twice its distance from the end of the run before, or from 0
// if it's the first. If the run has more than one number, that varint is one larger, and a second
// one follows, which is the run's length less 2.

import leb128

// A set, as the numbers at which its runs start and end, in rising order. A run doesn't include its
// end, so [2, 5, 9, 10] is the set of 2, 3, 4 and 9.
pub type Runs { edges: List<u32> = [] }

pub fn Runs.new() -> Runs { Runs {} }

// Adds a number, which can't be lower than any that's there.
pub fn Runs.push(edit self, number: u32) {
  if edit @edges.last() is some(end) and end >= number {
    if end > number + 1 { panic("numbers are pushed in order") }
    end = number + 1
  } else {
    @edges.extend([number, number + 1])
  }
}

// Returns the numbers that are in exactly one of the two sets. Its edges are likewise those that
// just one of them has.
pub fn Runs.difference(self, other: Runs) -> Runs {
  var edges = List<u32>(), i = 0, j = 0
  while i < @edges.size and j < other.edges.size {
    (ours, theirs) = (@edges[i], other.edges[j])
    if ours != theirs { edges.push(min(ours, theirs)) }
    i += Int(ours <= theirs)
    j += Int(theirs <= ours)
  }

  edges.extend(@edges[i..])
  edges.extend(other.edges[j..])
  Runs { edges }
}

pub fn Runs.packed(self) -> List<u8> {
  var out = List<u8>(), position = u32(0)
  for i in 0..@edges.size by 2 {
    (start, end) = (@edges[i], @edges[i + 1])
    leb128.put(edit out, u64(start - position) * 2 + u64(Int(end - start > 1)))
    if end - start > 1 { leb128.put(edit out, u64(end - start - 2)) }
    position = end
  }

  out
}

// Adds the members of a packed set to a bit set.
pub fn add_to(packed: [u8], edit set: [u64]) {
  each_word(packed, (word, mask) => set[word] |= mask)
}

// Flips the bits of a packed set's members.
pub fn toggle_in(packed: [u8], edit set: [u64]) {
  each_word(packed, (word, mask) => set[word] ^= mask)
}

// Calls visit with a word's position and some members in that word, until it has had each once.
inline fn each_word(packed: [u8], visit: fn(Int, u64)) {
  var at = 0, position = 0
  while at < packed.size {
    head = Int(leb128.read(packed, edit at) else panic("a packed set has whole varints"))
    position += head / 2
    var left = 1
    if head % 2 == 1 {
      left = Int(leb128.read(packed, edit at) else panic("a long run has a length")) + 2
    }

    while left > 0 {
      count = min(left, 64 - position % 64)
      visit(position / 64, (u64.max_value() >> (64 - count)) << (position % 64))
      position += count
      left -= count
    }
  }
}
