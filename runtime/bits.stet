// Sets of small numbers, kept as one bit each in memory that the caller has set aside.

pub fn words_for(count: Size) -> Size { (count + 63) / 64 }

pub fn empty(count: Size) -> List<u64> { List.filled(words_for(count), u64(0)) }

pub inline fn has(set: [u64], member: u32) -> Bool { (set[member >> 6] >> (member & 63)) & 1 == 1 }

pub inline fn add(edit set: [u64], member: u32) { set[member >> 6] |= u64(1) << (member & 63) }

// The 64 bits from any position on. Those that are before or after the set are 0.
pub inline fn window(set: [u64], position: Int) -> u64 {
  (low, high) = (set.get(position >> 6) else 0, set.get((position >> 6) + 1) else 0)
  (low >> (position & 63)) | ((high <<% 1) <<% (63 - (position & 63)))
}

// One word of a set, and its position there. Its bits are kept as bytes so that it takes only 12.
pub type Word { pub readonly at: u32, bytes: [u8; 8] }

pub inline fn Word.new(at: u32, bits: u64) -> Word { Word { at, bytes: bits.le_bytes() } }

pub inline fn Word.bits(self) -> u64 { @bytes.load_le64(0) }

// Adds the members of one set to another, and empties the first.
pub simd fn drain_into(edit from: [u64], edit to: [u64]) {
  require from.size == to.size

  for i in 0..from.size {
    to[i] |= from[i]
    from[i] = 0
  }
}

pub simd fn add_all(edit set: [u64], more: [u64]) {
  require set.size == more.size
  claim every i in 0..set.size { set[i] == (old set)[i] | more[i] }

  for i in 0..set.size { set[i] |= more[i] }
}
