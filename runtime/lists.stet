// The cache's memory: five numbered lists of stretches for each cell, any of which may be missing.

import ./bundles { Bundle, bundle_size }
import ./grid { Cell }
import ./inward { Axis }
import ./words { Words }

// A cell's stretches that none of its three inward neighbors has. These are all that it has to add
// if those neighbors are in the obstacle too.
pub const interior = 0

// The same, but ignoring the neighbor on one axis, for when that one is outside the obstacle.
pub const x_face = 1
pub const y_face = 2
pub const z_face = 3

// All of a cell's stretches, for when two or three of those neighbors are outside the obstacle.
pub const whole = 5

// A list's number is that of the bound where it starts. It ends at the next bound, which is 0 if
// the list is missing. The first four are stored together, so each starts where the last one ends.
// The whole list is stored at another time, so it can't start at bound 4, and there's no list 4.
pub type ListId = u8 where it <= whole and it != z_face + 1

type Bounds = [u32; whole + 2]

pub const all_lists: [ListId; 5] = [interior, x_face, y_face, z_face, whole]

// The list that ignores the neighbor on an axis.
pub inline fn face(axis: Axis) -> Int { x_face + axis }

// The most bundles that there may be, so that their positions fit easily in 32 bits.
pub const max_capacity = 1 << 31

pub type Lists {
  // How many words a set of all the stretches takes.
  pub readonly word_count: Size,
  pub readonly bounds: List<Bounds>,
  // The lists are stored one after another from position 1.
  pub readonly bundles: List<Bundle>,
  pub readonly used: Size = 1,
}
  claim 1 <= @used <= @bundles.size <= max_capacity
  claim every bounds in @bounds {
    every id: ListId {
      bounds[id + 1] == 0
        or bounds[id] <= bounds[id + 1] <= min(@used, bounds[id] + bundles.most_for(@word_count))
    }
  }

pub fn Lists.new(cell_count: Size, word_count: Size, capacity: Size) -> Lists {
  proved require 1 <= capacity <= max_capacity

  Lists {
    word_count,
    bounds: List.filled(cell_count, [u32(0); whole + 2]),
    bundles: List.filled(capacity, Bundle {}),
  }
}

pub inline fn Lists.has(self, cell: Cell, id: ListId) -> Bool { @bounds[cell][id + 1] > 0 }

pub inline fn Lists.get(self, cell: Cell, id: ListId) -> [Bundle] {
  proved require cell < @bounds.size, @has(cell, id)
  claim never panics
  claim @stored(cell, id) == some(result)

  @bundles[@bounds[cell][id]..@bounds[cell][id + 1]]
}

pub spec fn Lists.stored(self, cell: Cell, id: ListId) -> [Bundle]? {
  if cell >= @bounds.size or @bounds[cell][id + 1] == 0 { return none }
  @bundles[@bounds[cell][id]..@bounds[cell][id + 1]]
}

// How many bundles the lists that are stored for a cell take.
pub fn Lists.bundle_count(self, cell: Cell) -> Size {
  proved require cell < @bounds.size
  claim never panics

  all_lists.sum(id => if @has(cell, id) { @get(cell, id).size } else { 0 })
}

// Whether this many more lists are sure to fit.
pub inline fn Lists.has_room_for(self, count: u8) -> Bool {
  @used + count * bundles.most_for(@word_count) <= @bundles.size
}

pub fn Lists.clear(edit self) {
  claim @used == 1 and every cell: Cell {
    every id: ListId { @stored(cell, id) is none }
  }

  @bounds.fill([0; whole + 2])
  @used = 1
}

// A cell's interior and face lists share bounds, so each has to be stored straight after the last.
pub inline fn Lists.store(edit self, cell: Cell, id: ListId, edit words: Words) {
  proved require cell < @bounds.size, @has_room_for(1)
  proved require id == interior or id == whole or @bounds[cell][id] == @used
  proved require id >= z_face or @bounds[cell][id + 2] == 0
  proved require words.rises_to(@word_count), @word_count + bundle_size <= words.room.size
  claim never panics
  claim words.room.size == old words.room.size
  claim @used <= old @used + bundles.most_for(@word_count) and @bounds[cell][id + 1] == @used
  claim @stored(cell, id) is some(list)
    and bundles.rises_to(list, @word_count)
    and every stretch: Int { bundles.holds(list, stretch) == (old words).holds(stretch) }
  claim every other: Cell {
    every its: ListId {
      (other == cell and its == id) or @stored(other, its) == (old self).stored(other, its)
    }
  }

  start = @used
  @used = bundles.pack(edit words, edit @bundles, start, proof_only(@word_count))
  @bounds[cell][id] = u32(start)
  @bounds[cell][id + 1] = u32(@used)
}
