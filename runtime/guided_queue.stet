// The guided search's priority queue of poses. No priority may be below the last one that it took.
//
// It's a radix heap. Adding a pose takes no comparison, which suits a search that adds ten times as
// many as it ever takes.

import ./buckets { Bucket, Buckets }
import ./network { PoseId }

pub const max_priority = 3 << 61

pub type GuidedQueue {
  // Bucket n has the entries whose priority differs from the floor in no more than its last n bits.
  buckets: Buckets,
  pub readonly added: u32 = 0,
  // No entry has a lower priority than this.
  pub readonly floor: u64 = 0,
}
  claim @floor <= max_priority and @added < @buckets.entries.size
  claim every i, entry in @buckets.entries {
    if @buckets.has(i) {
      i <= @added
        and @floor <= entry.priority <= max_priority
        and @buckets.is_in(i, bucket_of(entry.priority, @floor))
    }
  }

  // No pose is there twice with the same priority.
  claim every i, one in @buckets.entries {
    every j, other in @buckets.entries {
      if i != j and @buckets.has(i) and @buckets.has(j) {
        one.priority != other.priority or one.pose != other.pose
      }
    }
  }

spec fn bucket_of(priority: u64, floor: u64) -> Int {
  opaque

  claim (result == 0) == (priority == floor)
  claim result >= 0 and (max(priority, floor) > max_priority or result < 64)

  (priority ^ floor).bit_width()
}

inline fn bucket_for(priority: u64, floor: u64) -> Bucket {
  proved require max(priority, floor) <= max_priority
  claim never panics
  claim result == bucket_of(priority, floor)

  (priority ^ floor).bit_width()
}

// When the floor rises to a priority, the rest of its bucket move down, and higher ones stay put.
proof fn floor_rises(floor: u64, lowest: u64, priority: u64) {
  spec (bucket, its) = (bucket_of(lowest, floor), bucket_of(priority, floor))

  require floor < lowest, floor < priority

  claim if its == bucket { bucket_of(priority, lowest) < bucket }
  claim if its > bucket { bucket_of(priority, lowest) == its and priority > lowest }

  if its > bucket {
    prove (lowest ^ floor) >> (its - 1) == 0 and (priority ^ floor) >> (its - 1) == 1
    prove lowest >> (its - 1) == floor >> (its - 1)
    prove (priority ^ lowest) >> (its - 1) == 1
    prove priority >> (its - 1) > floor >> (its - 1)
  }
}

pub spec fn GuidedQueue.holds(self, priority: Int, pose: PoseId) -> Bool {
  any i, entry in @buckets.entries {
    @buckets.has(i) and entry.priority == priority and entry.pose == pose
  }
}

// Whether a pose is the one that `remove_first` would remove.
pub spec fn GuidedQueue.starts_with(self, pose: PoseId) -> Bool {
  claim if result { @holds(@floor, pose) }

  @buckets.firsts[0] != 0 and @buckets.entries[@buckets.firsts[0]].pose == pose
}

// How many poses can be added between one `clear` and the next.
pub spec fn GuidedQueue.capacity(self) -> Int { @buckets.entries.size - 1 }

// The most poses that can still be removed before the next `clear`.
pub spec fn GuidedQueue.turns_left(self) -> Int { @capacity() - @added + @size() }

pub fn GuidedQueue.new(capacity: u32) -> GuidedQueue {
  claim result.capacity() == capacity

  GuidedQueue { buckets: Buckets.new(capacity) }
}

pub inline fn GuidedQueue.size(self) -> Size { @buckets.size }

pub fn GuidedQueue.clear(edit self) {
  claim @capacity() == (old self).capacity() and @added == 0 and @floor == 0
  claim every priority: Int {
    every pose: PoseId { not @holds(priority, pose) }
  }

  @buckets.clear()
  (@added, @floor) = (0, 0)
}

pub inline fn GuidedQueue.push(edit self, priority: Int, pose: PoseId) {
  proved require @floor <= priority <= max_priority,
    @added < @capacity(),
    not @holds(priority, pose)
  claim never panics
  claim @capacity() == (old self).capacity() and @added == old @added + 1
  claim priority > @floor or @starts_with(pose)
  claim @size() == old @size() + 1
  claim every its: Int {
    every each: PoseId {
      @holds(its, each) == ((old self).holds(its, each) or (its == priority and each == pose))
    }
  }

  @added += 1
  @buckets.push(bucket_for(u64(priority), @floor), @added, u64(priority), pose)
}

// Raises the floor to the lowest priority, and returns a pose that has it.
pub inline fn GuidedQueue.first(edit self) -> PoseId? {
  claim never panics
  claim @capacity() == (old self).capacity() and @size() == old @size() and @floor >= old @floor
  claim every priority: Int {
    every pose: PoseId { @holds(priority, pose) == (old self).holds(priority, pose) }
  }

  claim if result is some(first) {
    @starts_with(first)
  } else {
    every priority: Int {
      every pose: PoseId { not @holds(priority, pose) }
    }
  }

  if @buckets.filled == 0 { return none }
  if @buckets.filled & 1 == 0 { @raise_floor(@buckets.filled.trailing_zeros()) }
  @buckets.entries[@buckets.firsts[0]].pose
}

// Spreads the first bucket that has any entries over those below it.
inline fn GuidedQueue.raise_floor(edit self, bucket: Bucket) {
  proved require bucket > 0,
    has_bit(@buckets.filled, bucket),
    every lower in 0..bucket { not has_bit(@buckets.filled, lower) }
  claim never panics
  claim @capacity() == (old self).capacity()
    and @size() == old @size()
    and @floor >= old @floor
    and @buckets.firsts[0] != 0
  claim every priority: Int {
    every pose: PoseId { @holds(priority, pose) == (old self).holds(priority, pose) }
  }

  spec before = @buckets
  lowest = lowest_in(@buckets, bucket)
  prove @floor < lowest <= max_priority
  prove every i, entry in before.entries {
    if before.has(i) {
      lowest <= entry.priority
        and if before.is_in(i, bucket) {
          bucket_of(entry.priority, lowest) < bucket
        } else {
          before.is_in(i, bucket_of(entry.priority, lowest))
        }
    }
  } by {
    floor_rises(@floor, lowest, entry.priority)
  }

  @floor = lowest
  while @buckets.firsts[bucket] != 0 {
    decreases @buckets.places[@buckets.firsts[bucket]].height
    invariant every i, entry in @buckets.entries {
      entry.priority == before.entries[i].priority
        and entry.pose == before.entries[i].pose
        and @buckets.has(i) == before.has(i)
        and (not @buckets.has(i)
          or @buckets.is_in(i, bucket)
          or @buckets.is_in(i, bucket_of(entry.priority, lowest)))
    }

    moved = @buckets.pop(bucket)
    (priority, pose) = (@buckets.entries[moved].priority, @buckets.entries[moved].pose)
    @buckets.push(bucket_for(priority, lowest), moved, priority, pose)
  }
}

inline fn lowest_in(all: Buckets, bucket: Bucket) -> u64 {
  proved require all.firsts[bucket] != 0
  claim never panics
  claim any i, entry in all.entries { all.is_in(i, bucket) and entry.priority == result }
  claim every i, entry in all.entries {
    if all.is_in(i, bucket) { result <= entry.priority }
  }

  var next = all.firsts[bucket]
  var lowest = all.entries[next].priority
  while next != 0 {
    invariant next == 0 or all.is_in(next, bucket)
    decreases all.places[next].height
    invariant every i, entry in all.entries {
      if all.is_in(i, bucket) and all.places[i].height > all.places[next].height {
        lowest <= entry.priority
      }
    }

    (lowest, next) = (min(lowest, all.entries[next].priority), all.entries[next].next)
  }

  lowest
}

// Removes the pose that `first` has just returned.
pub inline fn GuidedQueue.remove_first(edit self) {
  proved require any pose: PoseId { @starts_with(pose) }
  claim never panics
  claim @capacity() == (old self).capacity() and @size() == old @size() - 1
  claim every priority: Int {
    every pose: PoseId {
      @holds(priority, pose)
        == ((old self).holds(priority, pose)
          and not (priority == @floor and (old self).starts_with(pose)))
    }
  }

  _ = @buckets.pop(0)
}
