// A priority queue of poses. Unlike a Heap, it can lower a pose's cost in place, so it never holds
// more entries than there are poses, and never allocates.

import ./network { PoseId }

pub data Entry { cost: Int, pose: PoseId }

pub type Queue {
  // The first `size` of these are a binary heap, with the lowest cost first.
  entries: List<Entry>,
  pub readonly size: Size = 0,
  // Where each pose that's in the queue is among the entries.
  positions: List<u32>,
}

pub fn Queue.new(pose_count: u32) -> Queue {
  Queue {
    entries: List.filled(pose_count, Entry { cost: 0, pose: 0 }),
    positions: List.filled(pose_count, u32(0)),
  }
}

pub fn Queue.clear(edit self) { @size = 0 }

pub fn Queue.lowest_cost(self) -> Int {
  require @size > 0

  @entries[0].cost
}

// Adds a pose that isn't in the queue.
pub fn Queue.push(edit self, entry: Entry) {
  @size += 1
  @lift(@size - 1, entry)
}

// Lowers the cost of a pose that's in the queue.
pub fn Queue.lower(edit self, entry: Entry) { @lift(@positions[entry.pose], entry) }

pub fn Queue.pop(edit self) -> Entry {
  require @size > 0

  first = @entries[0]
  @size -= 1
  last = @entries[@size]

  // The last entry nearly always belongs near the bottom. So the gap is moved all the way down,
  // which takes no unpredictable branch, and the entry is lifted from there.
  var gap = 0
  while 2 * gap + 1 < @size {
    left = 2 * gap + 1
    child = left + Int((left + 1 < @size) & (@entries[left + 1].cost < @entries[left].cost))
    @put(gap, @entries[child])
    gap = child
  }

  @lift(gap, last)
  first
}

// Stores an entry in a gap, or as far above it as its cost calls for.
inline fn Queue.lift(edit self, start: Int, entry: Entry) {
  var gap = start
  while gap > 0 {
    parent = (gap - 1) >> 1
    if @entries[parent].cost <= entry.cost { break }
    @put(gap, @entries[parent])
    gap = parent
  }

  @put(gap, entry)
}

inline fn Queue.put(edit self, position: Int, entry: Entry) {
  @entries[position] = entry
  @positions[entry.pose] = u32(position)
}
