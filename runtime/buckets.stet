// Numbered entries, each of which may be on one of 64 stacks that are linked through them.

import ./network { PoseId }

pub type Bucket = Int where 0 <= it < 64

// The entries are numbered from 1, and a `next` of 0 ends a bucket.
pub data Entry { priority: u64, pose: PoseId, next: u32 }

// Where an entry is. A bucket's last entry has height 1, and one that's in no bucket has 0.
pub spec data Place { bucket: Bucket = 0, height: Int = 0 }

pub type Buckets {
  pub readonly entries: List<Entry>,
  pub readonly size: Size = 0,
  pub readonly firsts: [u32; 64] = [0; 64],
  // A bit for each bucket that has an entry.
  pub readonly filled: u64 = 0,
  pub readonly places: ProofOnly<List<Place>>,
}
  claim 0 < @entries.size <= 1 << 32 and @places.size == @entries.size and @places[0].height == 0
  claim @size == @places.count(place => place.height > 0)
  claim every bucket in 0..64 {
    first = @firsts[bucket]
    has_bit(@filled, bucket) == (first != 0) and (first == 0 or @is_in(first, bucket))
  }

  claim every entry, place in @places {
    next = @entries[entry].next
    if place.height > 0 {
      place.height <= @places[@firsts[place.bucket]].height
        and (next == 0 or @is_in(next, place.bucket))
        and @places[next].height == place.height - 1
    }
  }

  claim every i, one in @places {
    every j, other in @places { i == j or one.height <= 0 or one != other }
  }

pub spec fn Buckets.has(self, entry: Int) -> Bool {
  0 <= entry < @places.size and @places[entry].height > 0
}

pub spec fn Buckets.is_in(self, entry: Int, bucket: Int) -> Bool {
  @has(entry) and @places[entry].bucket == bucket
}

// Whether all the entries but one are where they were, with the same priorities and poses.
pub spec fn Buckets.only_changed(self, earlier: Buckets, changed: Int) -> Bool {
  @entries.size == earlier.entries.size and every i, entry in @entries {
    i == changed
      or (@places[i] == earlier.places[i]
        and entry.priority == earlier.entries[i].priority
        and entry.pose == earlier.entries[i].pose)
  }
}

pub fn Buckets.new(capacity: u32) -> Buckets {
  Buckets {
    entries: List.filled(Int(capacity) + 1, Entry { priority: 0, pose: 0, next: 0 }),
    places: proof_only(range_list(0, capacity + 1).map(_ => Place {})),
  }
}

pub fn Buckets.clear(edit self) {
  claim every entry: Int { not @has(entry) }

  (@size, @firsts, @filled) = (0, [0; 64], 0)
  @places = proof_only(@places.map(_ => Place {}))
}

pub inline fn Buckets.push(edit self, bucket: Bucket, entry: u32, priority: u64, pose: PoseId) {
  proved require 0 < entry < @entries.size, not @has(entry)
  claim never panics
  claim @only_changed(old self, entry) and @is_in(entry, bucket) and @firsts[bucket] == entry
  claim @entries[entry].priority == priority and @entries[entry].pose == pose
  claim @size == old @size + 1

  next = replace(edit @firsts[bucket], entry)
  @entries[entry] = Entry { priority, pose, next }
  @filled |= u64(1) << bucket
  @size += 1
  @places =
    proof_only(@places.with_item_at(entry, Place { bucket, height: @places[next].height + 1 }))
}

// Takes out a bucket's first entry, and returns its number.
pub inline fn Buckets.pop(edit self, bucket: Bucket) -> u32 {
  proved require @firsts[bucket] != 0
  claim never panics
  claim result == (old @firsts)[bucket] and @only_changed(old self, result) and not @has(result)
  claim @size == old @size - 1

  entry = @firsts[bucket]
  @firsts[bucket] = @entries[entry].next
  @filled &= ~(u64(@firsts[bucket] == 0) << bucket)
  @size -= 1
  @places = proof_only(@places.with_item_at(entry, Place {}))
  entry
}
