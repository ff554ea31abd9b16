// A sparse set, as a list of words whose memory is set aside in advance.

import ./bits { Word }

pub data Words { room: List<Word>, count: Size = 0 }

pub fn Words.new(capacity: Size) -> Words { Words { room: List.filled(capacity, Word.new(0, 0)) } }

pub spec fn Words.holds(self, member: Int) -> Bool { bits.is_listed(@room, @count, member) }

// Whether the words are in rising order, and all come before a position.
pub spec fn Words.rises_to(self, end: Int) -> Bool {
  @count <= min(end, @room.size)
    and bits.is_rising(@room, @count)
    and every i in 0..@count { @room[i].at < end }
}

// This takes no branch, so there has to be room for the word either way.
pub inline fn Words.push_unless_empty(edit self, at: u32, members: u64) {
  proved require @count < @room.size
  claim never panics
  claim @room.size == old @room.size
  claim every n: Int {
    @holds(n) == ((old self).holds(n) or bits.word_holds(at, members, n))
  }

  claim every end: Int {
    if (old self).rises_to(end) {
      if members == 0 { @rises_to(end) } else { end > at or @rises_to(at + 1) }
    }
  }

  @room[@count] = Word.new(at, members)
  @count += Int(members != 0)
}
