// Keeps the index's answers for the cells that obstacles have been in, unpacked into words.
//
// A cell of an obstacle only has to add the stretches that its inward neighbors in that obstacle
// lack, since the others are added on a neighbor's turn. So each cell has five lists (lists.stet),
// and uses the one that fits where it lies. Inside a box that's about one word, and on a face about
// five.

import masks
import ./bits { Word }
import ./bundles { Bundle, bundle_bytes }
import ./grid { Cell, Grid }
import ./index { Index }
import ./inward { Inward }
import ./lists { ListId, Lists, face, interior, whole, x_face, y_face, z_face }
import ./unpacker { Unpacker, are_right, belongs }

// The list to use, by a bit for each axis whose neighbor is outside the obstacle. The lowest is x.
const list_for: [u8; 8] = [interior, x_face, y_face, whole, z_face, whole, whole, whole]

data Lookup { cell: Cell, list: ListId }

// Lookups are made this many at a time, and then their bundles are read this many at a time, so
// that the waits for memory overlap.
const batch_size = 256
const queue_size = 1_024

// How many bundles ahead of the one that's being read are being fetched.
const lead = 24

// Unpacking a cell may store its five lists and the whole lists of three neighbors.
const lists_per_cell = 8

pub type Cache {
  pub readonly inward: Inward,
  lists: Lists,
  // The cells whose interior list is known to be empty.
  adds_nothing: List<u64>,
  // Working memory.
  batch: List<Lookup>,
  queue: List<u32>,
  unpacker: Unpacker,
}
  claim @unpacker.stretches.size == @lists.word_count and @batch.size == batch_size + 64
  claim @queue.size == queue_size + bundles.most_for(@lists.word_count) + lead + 8
  claim @lists.bundles.size > lists_per_cell * bundles.most_for(@lists.word_count)
  claim @lists.bounds.size <= 64 * @adds_nothing.size
  claim every cell: Cell {
    every id: ListId {
      id == whole or (@lists.stored(cell, id) is none) == (@lists.stored(cell, interior) is none)
    }
  }

// Whether all that the cache has kept agrees with an index.
pub spec fn Cache.agrees_with(self, index: Index) -> Bool {
  are_right(@lists, index, @inward) and every cell: Cell {
    every stretch: Int {
      not (bits.holds(@adds_nothing, cell) and belongs(index, @inward, cell, interior, stretch))
    }
  }
}

// The first bundle is never used, and there has to be room for whatever the next cell could take.
pub fn least_capacity(index: Index) -> Int {
  1 + lists_per_cell * bundles.most_for(bits.words_for(index.stretch_total))
}

// The capacity is in bundles, and cache_size.stet chooses it.
pub fn Cache.new(grid: Grid, index: Index, capacity: Size) -> Cache {
  proved require index.cell_count() == grid.cell_count
  proved require least_capacity(index) <= capacity <= lists.max_capacity
  claim never panics
  claim result.agrees_with(index)

  word_count = bits.words_for(index.stretch_total)
  Cache {
    inward: Inward.new(grid, index),
    lists: Lists.new(grid.cell_count, word_count, capacity),
    adds_nothing: bits.empty(grid.cell_count),
    batch: List.filled(batch_size + 64, Lookup { cell: 0, list: interior }),
    queue: List.filled(queue_size + bundles.most_for(word_count) + lead + 8, u32(0)),
    unpacker: Unpacker.new(word_count),
  }
}

// Whether a stretch sweeps a cell of a shape that's less than some distance from the middle.
pub spec fn sweeps_within(
  index: Index,
  inward: Inward,
  shape: [u64],
  distance: Int,
  stretch: Int,
) -> Bool {
  any cell: Cell {
    bits.holds(shape, cell) and inward.distance(cell) < distance and index.sweeps(stretch, cell)
  }
}

// Whether a set has each of a cell's stretches, apart from any that sweep a shape farther inward.
pub spec fn is_covered(
  index: Index,
  inward: Inward,
  shape: [u64],
  cell: Cell,
  stretches: [u64],
) -> Bool {
  every stretch: Int {
    if index.sweeps(stretch, cell) {
      bits.holds(stretches, stretch)
        or sweeps_within(index, inward, shape, inward.distance(cell), stretch)
    }
  }
}

// Whether a set has kept its stretches, and gained none that misses a shape.
pub spec fn grew_within(index: Index, shape: [u64], before: [u64], after: [u64]) -> Bool {
  every stretch: Int {
    if bits.holds(before, stretch) {
      bits.holds(after, stretch)
    } else {
      not bits.holds(after, stretch) or index.sweeps_any(stretch, shape)
    }
  }
}

// Adds the stretches of some of a shape's cells to a bit set. It may leave out a stretch that also
// sweeps a cell of the shape that's farther inward, and it adds none that misses the shape.
pub simd fn Cache.add_stretches(
  edit self,
  index: Index,
  shape: [u64],
  cells: [Word],
  edit stretches: [u64],
) {
  proved require @agrees_with(index), stretches.size == bits.words_for(index.stretch_total)
  proved require every word in cells { is_part_of(word, shape, index.cell_count()) }
  claim never panics
  claim @agrees_with(index) and grew_within(index, shape, old stretches, stretches)
  claim every cell: Cell {
    if bits.is_listed(cells, cells.size, cell) {
      is_covered(index, @inward, shape, cell, stretches)
    }
  }

  var count: Size = 0
  for done, word in cells {
    invariant @agrees_with(index) and grew_within(index, shape, old stretches, stretches)
    invariant count < batch_size and every i in 0..count { @batch[i].suits(@inward, shape) }
    invariant every cell: Cell {
      if bits.is_listed(cells, done, cell) {
        is_covered(index, @inward, shape, cell, stretches) or is_batched(@batch, count, cell)
      }
    }

    list_lookups(@lists, @inward, shape, word, @adds_nothing[word.at], edit @batch, edit count)
    prove every cell: Cell {
      if word.holds(cell) and not is_batched(@batch, count, cell) {
        is_covered(index, @inward, shape, cell, stretches)
      }
    } by {
      list_covers_cell(index, @inward, shape, Lookup { cell, list: interior }, stretches)
    }

    if count >= batch_size {
      @add_batch(index, proof_only(shape), count, edit stretches)
      count = 0
    }
  }

  @add_batch(index, proof_only(shape), count, edit stretches)
}

// Whether a word is within the grid, and has only cells of a shape.
pub spec fn is_part_of(word: Word, shape: [u64], cell_count: Int) -> Bool {
  64 * word.at < cell_count and every cell: Int {
    if word.holds(cell) { cell < cell_count and bits.holds(shape, cell) }
  }
}

// Whether a lookup is of a shape's cell, and counts on no neighbor that's outside the shape.
spec fn Lookup.suits(self, inward: Inward, shape: [u64]) -> Bool {
  @cell < inward.grid.cell_count
    and bits.holds(shape, @cell)
    and (@list == whole or every axis in 0..3 {
      @list == face(axis) or not inward.is_exposed(shape, @cell, axis)
    })
}

spec fn is_batched(batch: [Lookup], count: Int, cell: Cell) -> Bool {
  any i in 0..min(count, batch.size) { batch[i].cell == cell }
}

proof fn list_covers_cell(
  index: Index,
  inward: Inward,
  shape: [u64],
  lookup: Lookup,
  stretches: [u64],
) {
  require lookup.suits(inward, shape)
  require every stretch: Int {
    if belongs(index, inward, lookup.cell, lookup.list, stretch) { bits.holds(stretches, stretch) }
  }

  claim is_covered(index, inward, shape, lookup.cell, stretches)
}

// Adds a lookup for each cell of a word, unless it would be of an interior list that's known to be
// empty.
inline fn list_lookups(
  lists: Lists,
  inward: Inward,
  shape: [u64],
  word: Word,
  adds_nothing: u64,
  edit batch: [Lookup],
  edit count: Size,
) {
  proved require is_part_of(word, shape, inward.grid.cell_count), count + 64 <= batch.size
  claim never panics
  claim old count <= count <= old count + 64
  claim every i in 0..count {
    if i < old count { batch[i] == (old batch)[i] } else { batch[i].suits(inward, shape) }
  }

  claim every cell: Cell {
    if word.holds(cell) and not is_batched(batch, count, cell) {
      has_bit(adds_nothing, cell % 64) and Lookup { cell, list: interior }.suits(inward, shape)
    }
  }

  x = inward.exposed(shape, word.at, word.bits(), 0)
  y = inward.exposed(shape, word.at, word.bits(), 1)
  z = inward.exposed(shape, word.at, word.bits(), 2)
  var rest = x | y | z | (word.bits() & ~adds_nothing)
  spec wanted = rest
  spec var done = 0
  while rest != 0 {
    invariant 0 <= done <= 64 and old count <= count <= old count + done
    invariant every k in 0..64 { has_bit(rest, k) == (k >= done and has_bit(wanted, k)) }

    invariant every cell: Cell {
      if bits.word_holds(word.at, wanted, cell) and cell % 64 < done {
        is_batched(batch, count, cell)
      }
    }

    bit = masks.first_set_bit(rest)
    rest = masks.clear_first_set_bit(rest)
    next = 64 * word.at + u32(bit)
    prove word.holds(next)
    lists.bounds.prefetch(next)
    batch[count] = Lookup { cell: next, list: list_at(x, y, z, bit) }
    count += 1
    spec done = bit + 1
  }
}

inline fn list_at(x: u64, y: u64, z: u64, bit: Int) -> ListId {
  require 0 <= bit < 64
  claim never panics
  claim result == whole
    or ((result == x_face or not has_bit(x, bit))
      and (result == y_face or not has_bit(y, bit))
      and (result == z_face or not has_bit(z, bit)))

  list_for[((x >> bit) & 1) + 2 * ((y >> bit) & 1) + 4 * ((z >> bit) & 1)]
}

simd fn Cache.add_batch(
  edit self,
  index: Index,
  shape: ProofOnly<List<u64>>,
  count: Size,
  edit stretches: [u64],
) {
  proved require @agrees_with(index), stretches.size == @lists.word_count
  proved require count <= @batch.size, every i in 0..count { @batch[i].suits(@inward, shape) }
  claim never panics
  claim @agrees_with(index) and grew_within(index, shape, old stretches, stretches)
  claim every i in 0..count { is_covered(index, @inward, shape, @batch[i].cell, stretches) }

  var queued: Size = 0
  for done in 0..count {
    invariant @agrees_with(index) and is_queue_of(@lists, @queue, queued)
    invariant every stretch: Int {
      (bits.holds(stretches, stretch) or is_queued(@lists, @queue, queued, stretch))
        == (bits.holds(old stretches, stretch) or any i in 0..done {
          belongs(index, @inward, @batch[i].cell, @batch[i].list, stretch)
        })
    }

    Lookup { cell, list } = @batch[done]
    if not @lists.has(cell, list) or queued >= queue_size {
      // Unpacking may drop the lists that are in the queue.
      add_queue(@lists, @queue, replace(edit queued, 0), edit stretches)
      @unpack(index, cell, list)
    }

    enqueue(@lists, cell, list, edit @queue, edit queued)
  }

  add_queue(@lists, @queue, queued, edit stretches)
  prove every i in 0..count { is_covered(index, @inward, shape, @batch[i].cell, stretches) } by {
    list_covers_cell(index, @inward, shape, @batch[i], stretches)
  }
}

spec fn is_queue_of(lists: Lists, queue: [u32], count: Int) -> Bool {
  0 <= count <= queue.size - lead and every i in 0..count {
    queue[i] < lists.bundles.size and lists.bundles[queue[i]].rises_to(lists.word_count)
  }
}

spec fn is_queued(lists: Lists, queue: [u32], count: Int, stretch: Int) -> Bool {
  any i in 0..min(count, queue.size) {
    queue[i] < lists.bundles.size and lists.bundles[queue[i]].holds(stretch)
  }
}

// Queues the position of each of a list's bundles.
inline fn enqueue(lists: Lists, cell: Cell, id: ListId, edit queue: [u32], edit count: Size) {
  spec list = lists.stored(cell, id) else []

  proved require lists.stored(cell, id) is not none, bundles.rises_to(list, lists.word_count)
  proved require is_queue_of(lists, queue, count),
    count + bundles.most_for(lists.word_count) + lead <= queue.size
  claim never panics
  claim is_queue_of(lists, queue, count)
  claim every stretch: Int {
    is_queued(lists, queue, count, stretch)
      == (is_queued(lists, old queue, old count, stretch) or bundles.holds(list, stretch))
  }

  // Nearly every list is done in one pass, which may write past its end.
  (start, end) = (lists.bounds[cell][id], lists.bounds[cell][id + 1])
  var next = start
  loop {
    invariant every i in 0..count + next - start {
      queue[i] == if i < count { Int((old queue)[i]) } else { start + i - count }
    }

    edit slots = queue[count + (next - start)..][..8]
    for k in 0..8 { slots[k] = next + u32(k) }
    next += 8
    if next >= end { break }
  }

  prove every i in 0..list.size {
    queue[count + i] == start + i and lists.bundles[queue[count + i]] == list[i]
  }

  count += end - start
}

simd fn add_queue(lists: Lists, queue: [u32], count: Size, edit stretches: [u64]) {
  proved require is_queue_of(lists, queue, count), stretches.size == lists.word_count
  claim never panics
  claim every stretch: Int {
    bits.holds(stretches, stretch)
      == (bits.holds(old stretches, stretch) or is_queued(lists, queue, count, stretch))
  }

  ahead = queue[..count + lead]
  for i in 0..min(count, lead) { lists.bundles.prefetch(ahead[i]) }
  for i in 0..count {
    lists.bundles.prefetch(ahead[i + lead])
    lists.bundles[ahead[i]].add_to(edit stretches)
  }
}

fn Cache.unpack(edit self, index: Index, cell: Cell, list: ListId) {
  proved require @agrees_with(index), cell < index.cell_count()
  claim never panics
  claim @agrees_with(index) and @lists.stored(cell, list) is not none

  if @lists.has(cell, list) { return }
  if not @lists.has_room_for(lists_per_cell) { @lists.clear() }

  @unpacker.unpack_whole(edit @lists, index, proof_only(@inward), cell)
  if list == whole { return }

  @unpacker.unpack_differences(edit @lists, index, @inward, cell)
  if @lists.get(cell, interior).is_empty() { bits.add(edit @adds_nothing, cell) }
}

// Unpacks a cell, and returns how many bundles its lists take.
pub fn Cache.measure(edit self, index: Index, cell: Cell) -> Size {
  proved require @agrees_with(index), cell < index.cell_count()
  claim never panics
  claim @agrees_with(index)

  @unpack(index, cell, interior)
  @lists.bundle_count(cell)
}
