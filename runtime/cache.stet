// Keeps the index's answers for the cells that obstacles have been in, unpacked into words.
//
// A cell of an obstacle only has to add the moves that its inward neighbors in that obstacle lack,
// since the others are added on a neighbor's turn. So each cell has five lists, and uses the one
// that fits where it lies. Inside a box that's about one word, and on a face about five.

import masks
import ./bits { Word }
import ./bundles { Bundle, bundle_bytes, bundle_size }
import ./grid { Cell, Grid }
import ./index { Index }
import ./inward { Inward }
import ./runs
import ./words { Words }

// List 0 has a cell's moves that none of its three neighbors has. Lists 1 to 3 ignore the neighbor
// on the x, y or z axis, for when that one is outside the obstacle. This one has all of its moves.
const whole = 5

// The list to use, by a bit for each axis whose neighbor is outside the obstacle.
const list_for: [u8; 8] = [0, 1, 2, whole, 3, whole, whole, whole]

// List n runs from bound n to the next, which is 0 if the list hasn't been unpacked.
type Bounds = [u32; whole + 2]

data Lookup { cell: Cell, list: u8 }

// Lookups are made this many at a time, and then their bundles are read this many at a time, so
// that the waits for memory overlap.
const batch_size = 256
const queue_size = 1_024

// How many bundles ahead of the one that's being read are being fetched.
const lead = 24

pub type Cache {
  inward: Inward,
  bounds: List<Bounds>,
  // The lists are stored one after another from position 1, and are all dropped when this is full.
  bundles: List<Bundle>,
  used: Size = 1,
  // The cells whose list 0 is known to be empty.
  adds_nothing: List<u64>,
  // Working memory. `moves` and `is_touched` are zeros between calls.
  batch: List<Lookup>,
  queue: List<u32>,
  moves: List<u64>,
  is_touched: List<u8>,
  neighbors_moves: List<[u64; 4]>,
  words: Words,
}

// Unpacking a cell may store its five lists and the whole lists of three neighbors.
fn most_for_a_cell(word_count: Size) -> Int { 8 * bundles.most_for(word_count) }

// About how many bytes all the cells would take. Refilling the cache is slow, and memory that's
// never written costs little.
pub fn ample_size(index: Index) -> Size {
  var swept_cells = 0
  for cell in 0..index.cell_count() {
    swept_cells += Int(index.starts[cell] < index.starts[cell + 1])
  }

  3 * index.entries.size + 5 * bundle_bytes * swept_cells
}

pub fn Cache.new(grid: Grid, index: Index, move_count: Size, byte_size: Size) -> Cache {
  word_count = bits.words_for(move_count)
  capacity = max(byte_size / bundle_bytes, 1 + most_for_a_cell(word_count))
  Cache {
    inward: Inward.new(grid, index),
    bounds: List.filled(grid.cell_count, [u32(0); whole + 2]),
    bundles: List.filled(min(capacity, 1 << 31), Bundle {}),
    adds_nothing: bits.empty(grid.cell_count),
    batch: List.filled(batch_size + 64, Lookup { cell: 0, list: 0 }),
    queue: List.filled(queue_size + bundles.most_for(word_count) + lead + 8, u32(0)),
    moves: List.filled(word_count, u64(0)),
    is_touched: List.filled(word_count.round_up(64), u8(0)),
    neighbors_moves: List.filled(word_count, [u64(0); 4]),
    words: Words.new(word_count + 2 * bundle_size),
  }
}

// Adds the moves of some of a shape's cells to a bit set. It may leave out a move that also sweeps
// a cell of the shape that's farther inward, and it adds none that misses the cells.
pub simd fn Cache.add_moves(
  edit self,
  index: Index,
  shape: [u64],
  cells: [Word],
  edit moves: [u64],
) {
  var count = 0
  for word in cells {
    x = @inward.exposed(shape, word.at, word.bits(), 0)
    y = @inward.exposed(shape, word.at, word.bits(), 1)
    z = @inward.exposed(shape, word.at, word.bits(), 2)
    var rest = x | y | z | (word.bits() & ~@adds_nothing[word.at])
    while rest != 0 {
      bit = masks.first_set_bit(rest)
      rest = masks.clear_first_set_bit(rest)
      cell = 64 * word.at + u32(bit)
      list = list_for[((x >> bit) & 1) + 2 * ((y >> bit) & 1) + 4 * ((z >> bit) & 1)]
      @bounds.prefetch(cell)
      @batch[count] = Lookup { cell, list }
      count += 1
    }

    if count >= batch_size {
      @add_batch(index, count, edit moves)
      count = 0
    }
  }

  @add_batch(index, count, edit moves)
}

simd fn Cache.add_batch(edit self, index: Index, count: Size, edit moves: [u64]) {
  var queued = 0
  for i in 0..count {
    Lookup { cell, list } = @batch[i]
    if @bounds[cell][list + 1] == 0 or queued >= queue_size {
      // Unpacking may drop the lists that are in the queue.
      @add_queue(replace(edit queued, 0), edit moves)
      @unpack(index, cell, list)
    }

    // Nearly every list is done in one pass, which may write past its end.
    (start, end) = (@bounds[cell][list], @bounds[cell][list + 1])
    var next = start
    loop {
      edit slots = @queue[queued + (next - start)..][..8]
      for k in 0..8 { slots[k] = next + u32(k) }
      next += 8
      if next >= end { break }
    }

    queued += end - start
  }

  @add_queue(queued, edit moves)
}

simd fn Cache.add_queue(self, count: Size, edit moves: [u64]) {
  queue = @queue[..count + lead]
  for i in 0..min(count, lead) { @bundles.prefetch(queue[i]) }
  for i in 0..count {
    @bundles.prefetch(queue[i + lead])
    @bundles[queue[i]].add_to(edit moves)
  }
}

inline fn each_word_in(all: [Bundle], bounds: read Bounds, list: u8, visit: fn(Int, u64)) {
  for bundle in all[bounds[list]..bounds[list + 1]] {
    for k in 0..bundle_size { visit(bundle.position(k), bundle.words[k]) }
  }
}

fn Cache.unpack(edit self, index: Index, cell: Cell, list: u8) {
  if @bounds[cell][list + 1] > 0 { return }
  if @bundles.size - @used < most_for_a_cell(@moves.size) {
    @bounds.fill([0; whole + 2])
    @used = 1
  }

  @unpack_whole(index, cell)
  if list != whole { @unpack_differences(index, cell) }
}

// Stores `words` as one of a cell's lists.
inline fn Cache.store(edit self, cell: Cell, list: Int) {
  @bounds[cell][list] = u32(@used)
  @used = bundles.pack(edit @words, edit @bundles, @used, proof_only(@moves.size))
  @bounds[cell][list + 1] = u32(@used)
}

inline fn Cache.has_whole(self, cell: Cell) -> Bool { @bounds[cell][whole + 1] > 0 }

simd fn Cache.unpack_whole(edit self, index: Index, cell: Cell) {
  if @has_whole(cell) { return }

  // The chain of differences is followed until it reaches a cell that has been unpacked.
  var next: Cell? = cell
  while next is some(link) {
    if @has_whole(link) {
      each_word_in(@bundles, @bounds[link], whole, (at, mask) => {
        @moves[at] ^= mask
        @is_touched[at] = 1
      })

      break
    }

    (packed, base) = index.entry(link)
    runs.toggle_and_mark(packed, edit @moves, edit @is_touched)
    next = base
  }

  @words.count = 0
  for first in 0..@is_touched.size by 64 {
    edit flags = @is_touched[first..first + 64]
    var rest = masks.bitmask_x64(k => flags[k] != 0)
    flags.fill(0)
    while rest != 0 {
      at = first + masks.first_set_bit(rest)
      rest = masks.clear_first_set_bit(rest)
      found = replace(edit @moves[at], 0)
      @words.push_unless_empty(u32(at), found)
    }
  }

  @store(cell, whole)
}

// Works out lists 0 to 3 from the whole lists of a cell and its neighbors.
simd fn Cache.unpack_differences(edit self, index: Index, cell: Cell) {
  each_word_in(@bundles, @bounds[cell], whole, (at, _) => @neighbors_moves[at] = [0; 4])
  for axis in 0..3 {
    neighbor = @inward.neighbor(cell, axis) else continue
    @unpack_whole(index, neighbor)
    each_word_in(@bundles, @bounds[neighbor], whole, (at, theirs) => {
      @neighbors_moves[at][axis] |= theirs
    })
  }

  for list in 0..4 {
    @words.count = 0
    each_word_in(@bundles, @bounds[cell], whole, (at, ours) => {
      var own = ours
      for axis in 0..3 {
        if list != axis + 1 { own &= ~@neighbors_moves[at][axis] }
      }

      @words.push_unless_empty(u32(at), own)
    })

    @store(cell, list)
    if list == 0 and @words.count == 0 { bits.add(edit @adds_nothing, cell) }
  }
}
