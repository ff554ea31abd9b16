// Works out the cache's lists for a cell, and stores them. lists.stet says what each holds.

import masks
import ./bits
import ./bundles { Bundle, bundle_size }
import ./grid { Cell }
import ./index { Index }
import ./inward { Axis, Inward }
import ./lists { ListId, Lists, face, interior, whole, z_face }
import ./runs { is_marked }
import ./words { Words }

pub spec fn belongs(index: Index, inward: Inward, cell: Cell, id: ListId, stretch: Int) -> Bool {
  cell < inward.grid.cell_count
    and index.sweeps(stretch, cell)
    and (id == whole or every axis in 0..3 {
      id == face(axis) or not index.sweeps_base(stretch, inward.neighbor(cell, axis))
    })
}

// Whether each list that's stored has just the stretches that belong in it.
pub spec fn are_right(lists: Lists, index: Index, inward: Inward) -> Bool {
  lists.bounds.size == index.cell_count()
    and inward.grid.cell_count == index.cell_count()
    and lists.word_count == bits.words_for(index.stretch_total)
    and every cell: Cell {
      every id: ListId {
        if lists.stored(cell, id) is some(list) {
          bundles.rises_to(list, lists.word_count) and every stretch: Int {
            bundles.holds(list, stretch) == belongs(index, inward, cell, id, stretch)
          }
        }
      }
    }
}

// Working memory.
pub type Unpacker {
  pub readonly stretches: List<u64>,
  marks: List<u8>,
  neighbors_stretches: List<[u64; 4]>,
  words: Words,
}
  claim @stretches.size <= 1 << 26 and @marks.size % 64 == 0 and @marks.size >= @stretches.size
  claim @neighbors_stretches.size == @stretches.size
    and @words.room.size == @stretches.size + bundle_size
  claim bits.is_empty(@stretches) and every mark in @marks { mark == 0 }

pub fn Unpacker.new(word_count: Size) -> Unpacker {
  proved require word_count <= 1 << 26

  Unpacker {
    stretches: List.filled(word_count, u64(0)),
    marks: List.filled(word_count.round_up(64), u8(0)),
    neighbors_stretches: List.filled(word_count, [u64(0); 4]),
    words: Words.new(word_count + bundle_size),
  }
}

pub simd fn Unpacker.unpack_whole(
  edit self,
  edit lists: Lists,
  index: Index,
  inward: ProofOnly<Inward>,
  cell: Cell,
) {
  proved require are_right(lists, index, inward), @stretches.size == lists.word_count
  proved require cell < index.cell_count(), lists.has_room_for(1)
  claim never panics
  claim are_right(lists, index, inward) and lists.stored(cell, whole) is not none
  claim lists.used <= old lists.used + bundles.most_for(lists.word_count)
  claim only_gained_wholes(old lists, lists)

  if lists.has(cell, whole) { return }

  // The chain of differences is followed until it reaches a cell that has been unpacked.
  var next: Cell? = cell
  while next is some(link) {
    decreases if next is some(earlier) { earlier + 1 } else { 0 }
    invariant every stretch: Int {
      index.sweeps(stretch, cell)
        == (bits.holds(@stretches, stretch) != index.sweeps_base(stretch, next))
    }

    if lists.has(link, whole) {
      bundles.toggle_and_mark(lists.get(link, whole), edit @stretches, edit @marks)
      next = none
    } else {
      (packed, base) = index.entry(link)
      runs.toggle_and_mark(packed, edit @stretches, edit @marks)
      next = base
    }
  }

  drain_marked(edit @stretches, edit @marks, edit @words)
  lists.store(cell, whole, edit @words)
}

pub spec fn only_gained_wholes(before: Lists, after: Lists) -> Bool {
  every cell: Cell {
    every id: ListId {
      if before.stored(cell, id) is none {
        id == whole or after.stored(cell, id) is none
      } else {
        after.stored(cell, id) is not none
      }
    }
  }
}

// Lists a set's words, and clears them and their marks.
inline fn drain_marked(edit set: [u64], edit marks: [u8], edit words: Words) {
  proved require is_marked(set, marks),
    marks.size % 64 == 0,
    set.size < words.room.size,
    set.size <= 1 << 26
  claim never panics
  claim bits.is_empty(set) and every mark in marks { mark == 0 }
  claim words.room.size == old words.room.size and words.rises_to(set.size)
  claim every n: Int { words.holds(n) == bits.holds(old set, n) }

  words.count = 0
  for group in 0..marks.size / 64 {
    invariant words.room.size == old words.room.size and words.rises_to(min(64 * group, set.size))
    invariant every i in 0..marks.size {
      marks[i] == if i < 64 * group { 0 } else { (old marks)[i] }
    }

    invariant every i in 0..set.size {
      set[i] == if i < 64 * group { 0 } else { (old set)[i] }
    }

    first = 64 * group
    edit flags = marks[first..first + 64]
    var rest = masks.bitmask_x64(k => flags[k] != 0)
    flags.fill(0)
    spec var done = first
    while rest != 0 {
      invariant first <= done <= first + 64
      invariant words.room.size == old words.room.size and words.rises_to(min(done, set.size))
      invariant every i in first..first + 64 {
        has_bit(rest, i - first) == (i >= done and (old marks)[i] != 0)
      }

      invariant every i in 0..set.size {
        set[i] == if i < done { 0 } else { (old set)[i] }
      }

      invariant every n: Int {
        (words.holds(n) or bits.holds(set, n)) == bits.holds(old set, n)
      }

      at = first + masks.first_set_bit(rest)
      prove at >= done and (old marks)[at] != 0
      rest = masks.clear_first_set_bit(rest)
      words.push_unless_empty(u32(at), replace(edit set[at], 0))
      spec done = at + 1
    }
  }
}

// Works out the interior and face lists from the whole lists of a cell and its neighbors.
pub simd fn Unpacker.unpack_differences(
  edit self,
  edit lists: Lists,
  index: Index,
  inward: Inward,
  cell: Cell,
) {
  proved require are_right(lists, index, inward),
    @stretches.size == lists.word_count,
    lists.has_room_for(7)
  proved require every id: ListId { (lists.stored(cell, id) is not none) == (id == whole) }
  claim never panics
  claim are_right(lists, index, inward) and every id: ListId { lists.stored(cell, id) is not none }
  claim every other: Cell {
    every id: ListId {
      other == cell
        or id == whole
        or (lists.stored(other, id) is none) == ((old lists).stored(other, id) is none)
    }
  }

  prove lists.stored(cell, whole) is not none
  forget_neighbors(lists.get(cell, whole), edit @neighbors_stretches)
  for axis in 0..3 {
    invariant are_right(lists, index, inward) and only_gained_wholes(old lists, lists)
    invariant @stretches.size == lists.word_count and lists.has_room_for(u8(7 - axis))
    invariant are_noted(@neighbors_stretches, index, inward, cell, axis)

    neighbor = inward.neighbor(cell, axis) else continue
    @unpack_whole(edit lists, index, proof_only(inward), neighbor)
    note_neighbor(lists.get(neighbor, whole), axis, edit @neighbors_stretches)
  }

  spec before = lists
  for id in interior..u8(z_face + 1) {
    invariant are_right(lists, index, inward) and lists.has_room_for(z_face + 1 - id)
    invariant every other: Cell {
      every its: ListId {
        (lists.stored(other, its) is none)
          == (before.stored(other, its) is none and (other != cell or its >= id))
      }
    }

    prove lists.stored(cell, whole) is not none
      and (id == z_face or lists.stored(cell, id + 1) is none)
    list_own(lists.get(cell, whole), id, @neighbors_stretches, edit @words)
    prove every stretch: Int {
      @words.holds(stretch) == belongs(index, inward, cell, id, stretch)
    }

    lists.store(cell, id, edit @words)
  }
}

spec fn is_noted(theirs: [[u64; 4]], axis: Axis, stretch: Int) -> Bool {
  0 <= stretch < 64 * theirs.size and has_bit(theirs[stretch / 64][axis], stretch % 64)
}

// Whether the notes say which of a cell's stretches its neighbors on the first axes have.
spec fn are_noted(theirs: [[u64; 4]], index: Index, inward: Inward, cell: Cell, axes: Int) -> Bool {
  require cell < inward.grid.cell_count

  every stretch: Int {
    every axis in 0..3 {
      not index.sweeps(stretch, cell)
        or is_noted(theirs, axis, stretch)
          == (axis < axes and index.sweeps_base(stretch, inward.neighbor(cell, axis)))
    }
  }
}

inline fn forget_neighbors(list: [Bundle], edit theirs: [[u64; 4]]) {
  proved require bundles.rises_to(list, theirs.size)
  claim never panics
  claim every stretch: Int {
    every axis in 0..3 {
      not (bundles.holds(list, stretch) and is_noted(theirs, axis, stretch))
    }
  }

  for done, bundle in list {
    invariant every i in 0..done {
      every j in 0..bundle_size { theirs[list[i].position(j)] == [0; 4] }
    }

    for k in 0..bundle_size { theirs[bundle.position(k)] = [0; 4] }
  }
}

inline fn note_neighbor(list: [Bundle], axis: Axis, edit theirs: [[u64; 4]]) {
  proved require bundles.rises_to(list, theirs.size)
  claim never panics
  claim every stretch: Int {
    every each in 0..3 {
      is_noted(theirs, each, stretch)
        == (is_noted(old theirs, each, stretch) or (each == axis and bundles.holds(list, stretch)))
    }
  }

  for bundle in list {
    spec before = theirs
    for k in 0..bundle_size {
      invariant every stretch: Int {
        every each in 0..3 {
          is_noted(theirs, each, stretch)
            == (is_noted(before, each, stretch) or (each == axis and bundle.is_among(k, stretch)))
        }
      }

      theirs[bundle.position(k)][axis] |= bundle.words[k]
    }
  }
}

spec fn is_own(theirs: [[u64; 4]], id: ListId, stretch: Int) -> Bool {
  every axis in 0..3 { id == face(axis) or not is_noted(theirs, axis, stretch) }
}

// Lists those stretches of a cell's whole list that belong in another of its lists.
inline fn list_own(list: [Bundle], id: ListId, theirs: [[u64; 4]], edit words: Words) {
  proved require bundles.rises_to(list, theirs.size),
    theirs.size < words.room.size,
    theirs.size <= 1 << 26
  claim never panics
  claim words.room.size == old words.room.size and words.rises_to(theirs.size)
  claim every stretch: Int {
    words.holds(stretch) == (bundles.holds(list, stretch) and is_own(theirs, id, stretch))
  }

  words.count = 0
  spec var end = 0
  for done, bundle in list {
    invariant words.room.size == old words.room.size and words.rises_to(end) and end <= theirs.size

    spec before = words
    for k in 0..bundle_size {
      invariant words.room.size == old words.room.size
        and words.rises_to(end)
        and end <= theirs.size
      invariant every i in done + 1..list.size { end <= list[i].base }
      invariant every j in k..bundle_size { bundle.words[j] == 0 or end <= bundle.position(j) }
      invariant every stretch: Int {
        words.holds(stretch)
          == (before.holds(stretch)
            or (bundle.is_among(k, stretch) and is_own(theirs, id, stretch)))
      }

      at = bundle.position(k)
      own = own_bits(bundle.words[k], id, theirs, at)
      words.push_unless_empty(u32(at), own)
      spec end = if own == 0 { end } else { at + 1 }
    }
  }
}

inline fn own_bits(ours: u64, id: ListId, theirs: [[u64; 4]], at: Int) -> u64 {
  proved require 0 <= at < theirs.size
  claim never panics
  claim ours != 0 or result == 0
  claim every stretch: Int {
    bits.word_holds(at, result, stretch)
      == (bits.word_holds(at, ours, stretch) and is_own(theirs, id, stretch))
  }

  var own = ours
  for axis in 0..3 {
    if id != face(axis) { own &= ~theirs[at][axis] }
  }

  own
}
