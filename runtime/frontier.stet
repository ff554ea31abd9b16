// A priority queue of poses, for a search whose priorities never fall below the last one it took.
//
// It's a radix heap. Adding a pose takes no comparison, which suits a search that adds ten times as
// many as it ever takes.

import ./network { PoseId }

// The entries are numbered from 1, and a `next` of 0 ends a bucket.
data Entry { priority: u64, pose: PoseId, next: u32 }

pub type Frontier {
  entries: List<Entry>,
  added: u32 = 0,
  pub readonly size: Size = 0,
  // No entry has a lower priority than this.
  pub readonly floor: u64 = 0,
  // Bucket n has the entries whose priority differs from the floor in no more than its last n bits.
  firsts: [u32; 64] = [0; 64],
  // A bit for each bucket that has an entry.
  filled: u64 = 0,
}

// The capacity is how many poses can be added between one `clear` and the next.
pub fn Frontier.new(capacity: Size) -> Frontier {
  Frontier { entries: List.filled(capacity + 1, Entry { priority: 0, pose: 0, next: 0 }) }
}

pub fn Frontier.clear(edit self) {
  (@added, @size, @floor, @firsts, @filled) = (0, 0, 0, [0; 64], 0)
}

pub inline fn Frontier.push(edit self, priority: Int, pose: PoseId) {
  require priority >= 0

  @added += 1
  @size += 1
  @entries[@added] = Entry { priority: u64(priority), pose, next: 0 }
  @link(@added)
}

inline fn Frontier.link(edit self, entry: u32) {
  bucket = (@entries[entry].priority ^ @floor).bit_width()
  @entries[entry].next = replace(edit @firsts[bucket], entry)
  @filled |= u64(1) << bucket
}

// Raises the floor to the lowest priority, and returns a pose that has it.
pub inline fn Frontier.first(edit self) -> PoseId? {
  if @filled == 0 { return none }
  if @filled & 1 == 0 {
    bucket = @filled.trailing_zeros()
    @filled &= @filled - 1
    var entry = @firsts[bucket]
    @floor = u64.max_value()
    while entry != 0 {
      (@floor, entry) = (min(@floor, @entries[entry].priority), @entries[entry].next)
    }

    entry = replace(edit @firsts[bucket], 0)
    while entry != 0 { @link(replace(edit entry, @entries[entry].next)) }
  }

  @entries[@firsts[0]].pose
}

// Removes the pose that `first` has just returned.
pub inline fn Frontier.remove_first(edit self) {
  @size -= 1
  @firsts[0] = @entries[@firsts[0]].next
  @filled &= ~u64(@firsts[0] == 0)
}
