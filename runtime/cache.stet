// Keeps the index's answers for the cells that obstacles have been in, unpacked into words.
//
// A cell of an obstacle only has to add the moves that its inward neighbors in that obstacle lack,
// since the others are added on a neighbor's turn. So each cell has five lists, and uses the one
// that fits where it lies. Inside a box that's about one word, and on a face about five.

import hint
import masks
import ./bits { Word }
import ./grid { Cell, Grid }
import ./index { Index }
import ./inward { Inward }
import ./runs

// List 0 has a cell's moves that none of its three neighbors has. Lists 1 to 3 ignore the neighbor
// on the x, y or z axis, for when that one is outside the obstacle. This one has all of its moves.
const whole = 5

// The list to use, by a bit for each axis whose neighbor is outside the obstacle.
const list_for: [u8; 8] = [0, 1, 2, whole, 3, whole, whole, whole]

// List n runs from bound n to the next, which is 0 if the list hasn't been unpacked.
type Bounds = [u32; whole + 2]

data Lookup { cell: Cell, list: u8 }

// Lookups are made this many at a time, so that their waits for memory overlap.
const batch_size = 256

pub type Cache {
  inward: Inward,
  bounds: List<Bounds>,
  // The lists are stored one after another from position 1, and are all dropped when this is full.
  words: List<Word>,
  used: Size = 1,
  // The cells whose list 0 is known to be empty.
  adds_nothing: List<u64>,
  // Working memory. `moves` and `is_touched` are zeros between calls.
  batch: List<Lookup>,
  moves: List<u64>,
  is_touched: List<u8>,
  neighbors_moves: List<[u64; 4]>,
}

// Unpacking a cell may store its five lists and the whole lists of three neighbors.
fn most_words_for_a_cell(word_count: Size) -> Int { 8 * word_count + 1 }

pub fn Cache.new(grid: Grid, index: Index, move_count: Size, byte_size: Size) -> Cache {
  word_count = bits.words_for(move_count)
  capacity = max(byte_size / 12, 1 + most_words_for_a_cell(word_count))
  Cache {
    inward: Inward.new(grid, index),
    bounds: List.filled(grid.cell_count, [u32(0); whole + 2]),
    words: List.filled(min(capacity, u32.max_value()), Word.new(0, 0)),
    adds_nothing: bits.empty(grid.cell_count),
    batch: List.filled(batch_size + 64, Lookup { cell: 0, list: 0 }),
    moves: List.filled(word_count, u64(0)),
    is_touched: List.filled(word_count.round_up(64), u8(0)),
    neighbors_moves: List.filled(word_count, [u64(0); 4]),
  }
}

// Adds the moves of some of a shape's cells to a bit set. It may leave out a move that also sweeps
// a cell of the shape that's farther inward, and it adds none that misses the cells.
pub simd fn Cache.add_moves(
  edit self,
  index: Index,
  shape: [u64],
  cells: [Word],
  edit moves: [u64],
) {
  var count = 0
  for word in cells {
    x = @inward.exposed(shape, word.at, word.bits(), 0)
    y = @inward.exposed(shape, word.at, word.bits(), 1)
    z = @inward.exposed(shape, word.at, word.bits(), 2)
    var rest = x | y | z | (word.bits() & ~@adds_nothing[word.at])
    while rest != 0 {
      bit = masks.first_set_bit(rest)
      rest = masks.clear_first_set_bit(rest)
      cell = 64 * word.at + u32(bit)
      list = list_for[((x >> bit) & 1) + 2 * ((y >> bit) & 1) + 4 * ((z >> bit) & 1)]
      @bounds.prefetch(cell)
      @batch[count] = Lookup { cell, list }
      count += 1
    }

    if count >= batch_size {
      @add_batch(index, count, edit moves)
      count = 0
    }
  }

  @add_batch(index, count, edit moves)
}

simd fn Cache.add_batch(edit self, index: Index, count: Size, edit moves: [u64]) {
  for lookup in @batch[..count] {
    @words.prefetch(@bounds[lookup.cell][lookup.list])
    @words.prefetch(Int(@bounds[lookup.cell][lookup.list]) + 5)
  }

  for i in 0..count {
    Lookup { cell, list } = @batch[i]
    if @bounds[cell][list + 1] == 0 { @unpack(index, cell, list) }
    for word in list_in(@words, @bounds[cell], list) { moves[word.at] |= word.bits() }
  }
}

inline fn list_in(words: [Word], bounds: read Bounds, list: u8) -> [Word] {
  words[bounds[list]..bounds[list + 1]]
}

fn Cache.unpack(edit self, index: Index, cell: Cell, list: u8) {
  hint.no_inline()
  if @words.size - @used < most_words_for_a_cell(@moves.size) {
    @bounds.fill([0; whole + 2])
    @used = 1
  }

  @unpack_whole(index, cell)
  if list != whole { @unpack_differences(index, cell) }
}

inline fn Cache.has_whole(self, cell: Cell) -> Bool { @bounds[cell][whole + 1] > 0 }

simd fn Cache.unpack_whole(edit self, index: Index, cell: Cell) {
  if @has_whole(cell) { return }

  // The chain of differences is followed until it reaches a cell that has been unpacked.
  var next: Cell? = cell
  while next is some(link) {
    if @has_whole(link) {
      for word in list_in(@words, @bounds[link], whole) {
        @moves[word.at] ^= word.bits()
        @is_touched[word.at] = 1
      }

      break
    }

    (packed, base) = index.entry(link)
    runs.each_word(packed, @moves.size, (at, mask) => {
      @moves[at] ^= mask
      @is_touched[at] = 1
    })

    next = base
  }

  var end = @used
  for first in 0..@is_touched.size by 64 {
    edit flags = @is_touched[first..first + 64]
    var rest = masks.bitmask_x64(k => flags[k] != 0)
    if rest == 0 { continue }
    flags.fill(0)
    while rest != 0 {
      at = first + masks.first_set_bit(rest)
      rest = masks.clear_first_set_bit(rest)
      found = replace(edit @moves[at], 0)
      @words[end] = Word.new(u32(at), found)
      end += Int(found != 0)
    }
  }

  @bounds[cell][whole] = u32(@used)
  @bounds[cell][whole + 1] = u32(end)
  @used = end
}

// Works out lists 0 to 3 from the whole lists of a cell and its neighbors.
simd fn Cache.unpack_differences(edit self, index: Index, cell: Cell) {
  for word in list_in(@words, @bounds[cell], whole) { @neighbors_moves[word.at] = [0; 4] }
  for axis in 0..3 {
    neighbor = @inward.neighbor(cell, axis) else continue
    @unpack_whole(index, neighbor)
    for word in list_in(@words, @bounds[neighbor], whole) {
      @neighbors_moves[word.at][axis] = word.bits()
    }
  }

  var end = @used
  @bounds[cell][0] = u32(end)
  for list in 0..4 {
    for position in @bounds[cell][whole]..@bounds[cell][whole + 1] {
      word = @words[position]
      var own = word.bits()
      for axis in 0..3 {
        if list != axis + 1 { own &= ~@neighbors_moves[word.at][axis] }
      }

      @words[end] = Word.new(word.at, own)
      end += Int(own != 0)
    }

    @bounds[cell][list + 1] = u32(end)
  }

  if list_in(@words, @bounds[cell], 0).is_empty() { bits.add(edit @adds_nothing, cell) }
  @used = end
}
