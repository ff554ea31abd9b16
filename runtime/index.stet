// The reverse index, from each cell to the moves that sweep it.
//
// A cell that no move sweeps has an empty entry. Any other entry is a byte for its Base, and then a
// packed set of moves. With no base, that's the cell's own set. Otherwise it's the moves that sweep
// exactly one of the cell and that neighbor, whose entry may be a difference too.
//
// If a roadmap's moves are divided into stretches, each stretch counts as a move of its own, both
// here and in all that builds or looks up an index. stretches.stet puts them together again.

import parallel
import ./bits
import ./grid { Cell, Grid }
import ./runs { Runs }

// The neighbors are all earlier cells, so a chain of differences always ends.
type Base = no_base | previous_column | previous_row | previous_layer

// The most that `pack` can be asked to allow. It bounds the work of looking up a cell.
const longest_chain = u8.max_value()

pub type Index {
  pub readonly move_count: u32,
  // How far back each Base's cell is, in the order of its cases.
  strides: [u32; 4],
  // A cell's entry runs from its start to the next cell's.
  pub readonly starts: List<u32>,
  pub readonly entries: List<u8>,
}
  claim 1 < @starts.size <= 1 << 32
    and @starts[0] == 0
    and @starts[@starts.size - 1] == @entries.size
  claim @strides[0] == 0 and every base in 1..4 { @strides[base] > 0 }
  claim every cell in 0..@starts.size - 1 { @starts[cell] <= @starts[cell + 1] <= @entries.size }
  claim every cell in 0..@starts.size - 1 {
    is_entry(entry_in(@entries, @starts, cell), cell, @strides, @move_count)
  }

  claim every cell in 0..@starts.size - 1 {
    chain_from(cell, @entries, @starts, @strides) <= longest_chain
  }

spec fn entry_in(entries: [u8], starts: [u32], cell: Int) -> [u8] {
  if not (0 <= cell < starts.size - 1 and starts[cell] <= starts[cell + 1] <= entries.size) {
    return []
  }

  entries[starts[cell]..starts[cell + 1]]
}

spec fn is_entry(entry: [u8], cell: Int, strides: [u32; 4], move_count: Int) -> Bool {
  entry.is_empty()
    or (entry[0] < 4 and strides[entry[0]] <= cell and runs.is_packed(entry[1..], move_count))
}

// How many differences a cell is away from one that's stored whole.
spec fn chain_from(cell: Int, entries: [u8], starts: [u32], strides: [u32; 4]) -> Int {
  decreases max(cell, 0)

  stride = stride_in(entry_in(entries, starts, cell), strides)
  if 0 < stride <= cell { 1 + chain_from(cell - stride, entries, starts, strides) } else { 0 }
}

spec fn stride_in(entry: [u8], strides: [u32; 4]) -> Int {
  if entry.is_empty() or entry[0] >= 4 { 0 } else { strides[entry[0]] }
}

// Whether the index says that a move sweeps a cell. This is what its bytes mean.
pub spec fn Index.sweeps(self, move: Int, cell: Int) -> Bool {
  decreases max(cell, 0)
  claim if result { 0 <= cell < @cell_count() and 0 <= move < @move_count }

  entry = entry_in(@entries, @starts, cell)
  if entry.is_empty() { return false }
  runs.holds(entry[1..], move) != (entry[0] != 0 and @sweeps(move, cell - @strides[entry[0]]))
}

// The entries don't fit in the 4 GiB that a start can reach.
pub data TooLarge {}

fn strides_of(grid: Grid) -> [u32; 4] {
  claim never panics
  claim result[0] == 0 and every base in 1..4 { result[base] > 0 }

  [0, 1, u32(grid.columns), u32(grid.columns * grid.rows)]
}

pub spec fn Index.is_for(self, grid: Grid) -> Bool {
  @cell_count() == grid.cell_count and @strides == strides_of(grid)
}

// Packs the moves of each cell in whichever way is shortest. No cell is more than max_chain
// differences away from one that's stored whole.
pub fn Index.pack(grid: Grid, move_count: u32, moves_of_cell: [Runs], max_chain: u8) -> Index {
  require moves_of_cell.size == grid.cell_count
  proved require are_all_below(moves_of_cell, move_count)
  claim if succeeds { result.is_for(grid) and result.move_count == move_count }

  claim if succeeds {
    every cell, moves in moves_of_cell {
      every move: Int { result.sweeps(move, cell) == moves.holds(move) }
    }
  }

  // An entry's size with each base. A neighbor that's outside the grid gets the cell's own size.
  strides = strides_of(grid)
  sizes = parallel.filled_by(grid.cell_count, cell => {
    moves = moves_of_cell[cell]
    var each = [moves.packed_size(); 4]
    if moves.is_empty() or max_chain == 0 { return each }
    (column, row, layer) = grid.coordinates(u32(cell))
    for axis, coordinate in [column, row, layer] {
      if coordinate == 0 { continue }
      each[axis + 1] = moves.difference(moves_of_cell[cell - strides[axis + 1]]).packed_size()
    }

    each
  })

  var starts: List<u32> = [0], bases = List.filled(grid.cell_count, Base.no_base)
  var chain_lengths = List.filled(grid.cell_count, u8(0))
  for cell, size in sizes {
    invariant starts.size == cell + 1 and starts[0] == 0
    invariant every done in 0..cell {
      starts[done] <= starts[done + 1] <= starts[cell]
        and (starts[done] < starts[done + 1] or moves_of_cell[done].is_empty())
    }

    invariant every each in 0..grid.cell_count {
      is_counted(each, strides[Int(bases[each])], chain_lengths)
        and (each < cell or bases[each] is :no_base)
    }

    for base in Base.all {
      neighbor = cell - strides[Int(base)]
      if size[Int(base)] >= size[Int(bases[cell])] or chain_lengths[neighbor] >= max_chain {
        continue
      }

      (bases[cell], chain_lengths[cell]) = (base, chain_lengths[neighbor] + 1)
    }

    length = if moves_of_cell[cell].is_empty() { 0 } else { 1 + size[Int(bases[cell])] }
    starts.push(u32.of(starts[cell] + length) else fail TooLarge {})
  }

  var entries = List.filled(starts[grid.cell_count], u8(0))
  write_entries(edit entries, starts, bases, strides, moves_of_cell, proof_only(move_count))
  proof chains_are_counted(entries, starts, strides, chain_lengths, grid.cell_count)
  index = Index { move_count, strides, starts, entries }
  proof differences_add_up(index, moves_of_cell, grid.cell_count)
  index
}

// Whether a cell's chain is counted as longer than its base's, if it has one.
spec fn is_counted(cell: Int, stride: Int, chain_lengths: [u8]) -> Bool {
  require 0 <= cell < chain_lengths.size

  if 0 < stride <= cell { chain_lengths[cell] > chain_lengths[cell - stride] }
}

proof fn chains_are_counted(
  entries: [u8],
  starts: [u32],
  strides: [u32; 4],
  chain_lengths: [u8],
  count: Int,
) {
  require 0 <= count <= chain_lengths.size
  require every cell in 0..count {
    is_counted(cell, stride_in(entry_in(entries, starts, cell), strides), chain_lengths)
  }

  claim every cell in 0..count {
    chain_from(cell, entries, starts, strides) <= chain_lengths[cell]
  }

  if count > 0 {
    chains_are_counted(entries, starts, strides, chain_lengths, count - 1)
  }
}

pub spec fn are_all_below(sets: [Runs], limit: Int) -> Bool {
  every set in sets {
    every move: Int {
      if set.holds(move) { move < limit }
    }
  }
}

// Whether an entry gives a cell's moves, if its base's are known.
spec fn is_entry_for(
  entry: [u8],
  cell: Int,
  strides: [u32; 4],
  moves_of_cell: [Runs],
  move_count: Int,
) -> Bool {
  opaque

  require 0 <= cell < moves_of_cell.size

  is_entry(entry, cell, strides, move_count) and every move: Int {
    moves_of_cell[cell].holds(move)
      == (entry.size > 0
        and runs.holds(entry[1..], move)
          != (entry[0] != 0 and moves_of_cell[cell - strides[entry[0]]].holds(move)))
  }
}

spec fn has_base(entry: [u8], base: Base) -> Bool { entry.is_empty() or entry[0] == Int(base) }

fn write_entries(
  edit entries: [u8],
  starts: [u32],
  bases: [Base],
  strides: [u32; 4],
  moves_of_cell: [Runs],
  move_count: ProofOnly<u32>,
) {
  proved require starts.size == moves_of_cell.size + 1,
    bases.size == moves_of_cell.size,
    strides[0] == 0,
    are_all_below(moves_of_cell, move_count)
  proved require every cell, moves in moves_of_cell {
    starts[cell] <= starts[cell + 1] <= entries.size
      and (starts[cell] < starts[cell + 1] or moves.is_empty())
  }

  claim every cell in 0..moves_of_cell.size {
    is_entry_for(entry_in(entries, starts, cell), cell, strides, moves_of_cell, move_count)
  }

  claim every cell in 0..moves_of_cell.size {
    has_base(entry_in(entries, starts, cell), bases[cell])
  }

  parallel.parts(edit entries, starts.map(start => Int(start)), (cell, edit entry) => {
    invariant every done in 0..cell { starts[done + 1] <= starts[cell] }

    write_entry(edit entry, cell, bases[cell], strides, moves_of_cell, move_count)
  })
}

fn write_entry(
  edit entry: [u8],
  cell: Size,
  base: Base,
  strides: [u32; 4],
  moves_of_cell: [Runs],
  move_count: ProofOnly<u32>,
) {
  proved require cell < moves_of_cell.size,
    strides[0] == 0,
    are_all_below(moves_of_cell, move_count)
  proved require entry.size > 0 or moves_of_cell[cell].is_empty()
  claim is_entry_for(entry, cell, strides, moves_of_cell, move_count) and has_base(entry, base)

  if entry.is_empty() { return }
  moves = moves_of_cell[cell]
  entry[0] = u8(Int(base))
  packed = if base is :no_base {
    moves.packed()
  } else {
    moves.difference(moves_of_cell[cell - strides[Int(base)]]).packed()
  }

  entry[1..].copy_from(packed)
}

proof fn differences_add_up(index: Index, moves_of_cell: [Runs], count: Int) {
  require 0 <= count <= moves_of_cell.size
  require every cell in 0..moves_of_cell.size {
    is_entry_for(
      entry_in(index.entries, index.starts, cell),
      cell,
      index.strides,
      moves_of_cell,
      index.move_count,
    )
  }

  claim every cell in 0..count {
    every move: Int { index.sweeps(move, cell) == moves_of_cell[cell].holds(move) }
  }

  if count > 0 { differences_add_up(index, moves_of_cell, count - 1) }
}

pub spec fn Index.is_made_of(
  self,
  grid: Grid,
  move_count: u32,
  starts: [u32],
  entries: [u8],
) -> Bool {
  @is_for(grid) and @move_count == move_count and @starts == starts and @entries == entries
}

// Puts a saved index back together, or returns none if a lookup in it could go out of bounds or
// follow too long a chain.
pub fn Index.restore(grid: Grid, move_count: u32, take starts: List<u32>, entries: [u8]) -> Index? {
  require starts.size == grid.cell_count + 1
  claim never panics
  claim if result is some(index) { index.is_made_of(grid, move_count, starts, entries) }

  // No real index is refused.
  claim every saved: Index {
    if saved.is_made_of(grid, move_count, starts, entries) { result == saved }
  }

  if starts[0] != 0 or not starts.is_sorted() or starts[grid.cell_count] != entries.size {
    return none
  }

  strides = strides_of(grid)
  var chain_lengths = List.filled(grid.cell_count, u8(0))
  for cell in 0..grid.cell_count {
    invariant every each, length in chain_lengths {
      length == if each < cell { chain_from(each, entries, starts, strides) } else { 0 }
    }

    entry = entries[starts[cell]..starts[cell + 1]]
    base = entry.first() else continue
    stride = try strides.get(base)
    if stride > cell or not runs.is_valid(entry[1..], move_count) { return none }
    if stride == 0 { continue }
    if chain_lengths[cell - stride] == longest_chain { return none }
    chain_lengths[cell] = chain_lengths[cell - stride] + 1
  }

  Index { move_count, strides, starts, entries: copy entries }
}

pub fn Index.cell_count(self) -> Int { @starts.size - 1 }

pub fn Index.byte_size(self) -> Int { 4 * @starts.size + @entries.size }

pub spec fn Index.sweeps_any(self, move: Int, cells: [u64]) -> Bool {
  any cell: Cell { bits.holds(cells, cell) and @sweeps(move, cell) }
}

pub spec fn Index.sweeps_base(self, move: Int, base: Cell?) -> Bool {
  base is some(cell) and @sweeps(move, cell)
}

// Returns a cell's packed set, and the cell that it's a difference from, if it has one.
pub inline fn Index.entry(self, cell: Cell) -> ([u8], Cell?) {
  proved require cell < @cell_count()
  claim never panics
  claim runs.is_packed(result.0, @move_count)
  claim if result.1 is some(base) { base < cell }
  claim every move: Int {
    @sweeps(move, cell) == (runs.holds(result.0, move) != @sweeps_base(move, result.1))
  }

  entry = @entries[@starts[cell]..@starts[cell + 1]]
  if entry.is_empty() { return (entry, none) }
  (entry[1..], if entry[0] == 0 { none } else { cell - @strides[entry[0]] })
}

// Working memory for Index.add_moves. Both sets are empty between calls.
pub type Scratch { cells: List<u64>, moves: List<u64> }

pub spec fn Scratch.is_ready_for(self, index: Index) -> Bool {
  @cells.size == bits.words_for(index.cell_count())
    and @moves.size == bits.words_for(index.move_count)
    and bits.is_empty(@cells)
    and bits.is_empty(@moves)
}

pub fn Index.scratch(self) -> Scratch {
  claim never panics
  claim result.is_ready_for(self)

  Scratch { cells: bits.empty(@cell_count()), moves: bits.empty(@move_count) }
}

// Adds every move that sweeps one of the cells to a bit set. The cells may repeat, in any order.
//
// A chain is only followed as far as the next of the given cells. That cell's moves are all added
// on its own turn, and whatever differs between the two belongs to one or the other. So most cells
// of a solid obstacle cost just one short difference.
pub fn Index.add_moves(self, cells: [Cell], edit moves: [u64], edit scratch: Scratch) {
  proved require scratch.is_ready_for(self), moves.size == bits.words_for(@move_count)
  proved require every cell in cells { cell < @cell_count() }
  claim never panics
  claim scratch.is_ready_for(self)
  claim every move: Int {
    bits.holds(moves, move)
      == (bits.holds(old moves, move) or any cell in cells { @sweeps(move, cell) })
  }

  bits.add_each(edit scratch.cells, cells)
  spec given = scratch.cells

  // Going through the grid gives each cell one turn, however often it's listed.
  for cell in 0..u32(@cell_count()) {
    invariant every move: Int {
      bits.holds(moves, move)
        == (bits.holds(old moves, move) or @sweeps_one_before(move, given, cell))
    }

    if bits.has(scratch.cells, cell) {
      @add_chain(cell, scratch.cells, edit moves, edit scratch.moves)
    }
  }

  bits.clear_each(edit scratch.cells, cells)
}

// Whether a move sweeps one of a set's cells that's below some number.
spec fn Index.sweeps_one_before(self, move: Int, cells: [u64], end: Int) -> Bool {
  any cell in 0..end { bits.holds(cells, cell) and @sweeps(move, cell) }
}

// Adds the moves that differ between a given cell and the next given one on its chain.
inline fn Index.add_chain(
  self,
  cell: Cell,
  given: [u64],
  edit moves: [u64],
  edit differing: [u64],
) {
  proved require cell < @cell_count() <= 64 * given.size, bits.holds(given, cell)
  proved require @move_count <= 64 * moves.size,
    differing.size == moves.size,
    bits.is_empty(differing)
  claim never panics
  claim bits.is_empty(differing)
  claim every move: Int {
    if bits.holds(old moves, move) { bits.holds(moves, move) }
  }

  claim every move: Int {
    @sweeps_one_before(move, given, cell)
      or bits.holds(moves, move) == (bits.holds(old moves, move) or @sweeps(move, cell))
  }

  (packed, base) = @entry(cell)
  if base is some(neighbor) and not bits.has(given, neighbor) {
    runs.toggle_in(packed, edit differing)
    var next: Cell? = neighbor
    while next is some(link) and not bits.has(given, link) {
      decreases if next is some(earlier) { earlier + 1 } else { 0 }
      invariant if next is some(earlier) { earlier < cell }
      invariant every move: Int {
        @sweeps(move, cell) == (bits.holds(differing, move) != @sweeps_base(move, next))
      }

      (difference, further) = @entry(link)
      runs.toggle_in(difference, edit differing)
      next = further
    }

    bits.drain_into(edit differing, edit moves)
  } else {
    runs.add_to(packed, edit moves)
  }
}
