// The reverse index, from each cell to the stretches that sweep it.
//
// A cell that no stretch sweeps has an empty entry. Any other entry is a byte for its Base, and
// then a packed set of stretches. With no base, that's the cell's own set. Otherwise it's the
// stretches that sweep exactly one of the cell and that neighbor, whose entry may be a difference
// too.
//
// The index knows a stretch only by its number. stretches.stet says which move that belongs to.

import parallel
import ./bits
import ./grid { Cell, Grid }
import ./runs { Runs }

// The neighbors are all earlier cells, so a chain of differences always ends.
type Base = no_base | previous_column | previous_row | previous_layer

// The most that `pack` can be asked to allow. It bounds the work of looking up a cell.
const longest_chain = u8.max_value()

pub type Index {
  // How many stretches the whole roadmap has.
  pub readonly stretch_total: u32,
  // How far back each Base's cell is, in the order of its cases.
  strides: [u32; 4],
  // A cell's entry runs from its start to the next cell's.
  pub readonly starts: List<u32>,
  pub readonly entries: List<u8>,
}
  claim 1 < @starts.size <= 1 << 32
    and @starts[0] == 0
    and @starts[@starts.size - 1] == @entries.size
  claim @strides[0] == 0 and every base in 1..4 { @strides[base] > 0 }
  claim every cell in 0..@starts.size - 1 { @starts[cell] <= @starts[cell + 1] <= @entries.size }
  claim every cell in 0..@starts.size - 1 {
    is_entry(entry_in(@entries, @starts, cell), cell, @strides, @stretch_total)
  }

  claim every cell in 0..@starts.size - 1 {
    chain_from(cell, @entries, @starts, @strides) <= longest_chain
  }

spec fn entry_in(entries: [u8], starts: [u32], cell: Int) -> [u8] {
  if not (0 <= cell < starts.size - 1 and starts[cell] <= starts[cell + 1] <= entries.size) {
    return []
  }

  entries[starts[cell]..starts[cell + 1]]
}

spec fn is_entry(entry: [u8], cell: Int, strides: [u32; 4], stretch_total: Int) -> Bool {
  entry.is_empty()
    or (entry[0] < 4 and strides[entry[0]] <= cell and runs.is_packed(entry[1..], stretch_total))
}

// How many differences a cell is away from one that's stored whole.
spec fn chain_from(cell: Int, entries: [u8], starts: [u32], strides: [u32; 4]) -> Int {
  decreases max(cell, 0)

  stride = stride_in(entry_in(entries, starts, cell), strides)
  if 0 < stride <= cell { 1 + chain_from(cell - stride, entries, starts, strides) } else { 0 }
}

spec fn stride_in(entry: [u8], strides: [u32; 4]) -> Int {
  if entry.is_empty() or entry[0] >= 4 { 0 } else { strides[entry[0]] }
}

// Whether the index says that a stretch sweeps a cell. This is what its bytes mean.
pub spec fn Index.sweeps(self, stretch: Int, cell: Int) -> Bool {
  decreases max(cell, 0)
  claim if result { 0 <= cell < @cell_count() and 0 <= stretch < @stretch_total }

  entry = entry_in(@entries, @starts, cell)
  if entry.is_empty() { return false }
  runs.holds(entry[1..], stretch) != (entry[0] != 0 and @sweeps(stretch, cell - @strides[entry[0]]))
}

// The entries don't fit in the 4 GiB that a start can reach.
pub data TooLarge {}

fn strides_of(grid: Grid) -> [u32; 4] {
  claim never panics
  claim result[0] == 0 and every base in 1..4 { result[base] > 0 }

  [0, 1, u32(grid.columns), u32(grid.columns * grid.rows)]
}

pub spec fn Index.is_for(self, grid: Grid) -> Bool {
  @cell_count() == grid.cell_count and @strides == strides_of(grid)
}

// Packs the stretches of each cell in whichever way is shortest. No cell is more than max_chain
// differences away from one that's stored whole.
pub fn Index.pack(
  grid: Grid,
  stretch_total: u32,
  stretches_of_cell: [Runs],
  max_chain: u8,
) -> Index {
  require stretches_of_cell.size == grid.cell_count
  proved require are_all_below(stretches_of_cell, stretch_total)
  claim if succeeds {
    result.is_for(grid) and result.stretch_total == stretch_total
  }

  claim if succeeds {
    every cell, stretches in stretches_of_cell {
      every stretch: Int { result.sweeps(stretch, cell) == stretches.holds(stretch) }
    }
  }

  // An entry's size with each base. A neighbor that's outside the grid gets the cell's own size.
  strides = strides_of(grid)
  sizes = parallel.filled_by(grid.cell_count, cell => {
    stretches = stretches_of_cell[cell]
    var each = [stretches.packed_size(); 4]
    if stretches.is_empty() or max_chain == 0 { return each }
    (column, row, layer) = grid.coordinates(u32(cell))
    for axis, coordinate in [column, row, layer] {
      if coordinate == 0 { continue }
      each[axis + 1] =
        stretches.difference(stretches_of_cell[cell - strides[axis + 1]]).packed_size()
    }

    each
  })

  var starts: List<u32> = [0], bases = List.filled(grid.cell_count, Base.no_base)
  var chain_lengths = List.filled(grid.cell_count, u8(0))
  for cell, size in sizes {
    invariant starts.size == cell + 1 and starts[0] == 0
    invariant every done in 0..cell {
      starts[done] <= starts[done + 1] <= starts[cell]
        and (starts[done] < starts[done + 1] or stretches_of_cell[done].is_empty())
    }

    invariant every each in 0..grid.cell_count {
      is_counted(each, strides[Int(bases[each])], chain_lengths)
        and (each < cell or bases[each] is :no_base)
    }

    for base in Base.all {
      neighbor = cell - strides[Int(base)]
      if size[Int(base)] >= size[Int(bases[cell])] or chain_lengths[neighbor] >= max_chain {
        continue
      }

      (bases[cell], chain_lengths[cell]) = (base, chain_lengths[neighbor] + 1)
    }

    length = if stretches_of_cell[cell].is_empty() { 0 } else { 1 + size[Int(bases[cell])] }
    starts.push(u32.of(starts[cell] + length) else fail TooLarge {})
  }

  var entries = List.filled(starts[grid.cell_count], u8(0))
  write_entries(edit entries, starts, bases, strides, stretches_of_cell, proof_only(stretch_total))
  proof chains_are_counted(entries, starts, strides, chain_lengths, grid.cell_count)
  index = Index { stretch_total, strides, starts, entries }
  proof differences_add_up(index, stretches_of_cell, grid.cell_count)
  index
}

// Whether a cell's chain is counted as longer than its base's, if it has one.
spec fn is_counted(cell: Int, stride: Int, chain_lengths: [u8]) -> Bool {
  require 0 <= cell < chain_lengths.size

  if 0 < stride <= cell { chain_lengths[cell] > chain_lengths[cell - stride] }
}

proof fn chains_are_counted(
  entries: [u8],
  starts: [u32],
  strides: [u32; 4],
  chain_lengths: [u8],
  count: Int,
) {
  require 0 <= count <= chain_lengths.size
  require every cell in 0..count {
    is_counted(cell, stride_in(entry_in(entries, starts, cell), strides), chain_lengths)
  }

  claim every cell in 0..count {
    chain_from(cell, entries, starts, strides) <= chain_lengths[cell]
  }

  if count > 0 {
    chains_are_counted(entries, starts, strides, chain_lengths, count - 1)
  }
}

pub spec fn are_all_below(sets: [Runs], limit: Int) -> Bool {
  every set in sets {
    every stretch: Int {
      if set.holds(stretch) { stretch < limit }
    }
  }
}

// Whether an entry gives a cell's stretches, if its base's are known.
spec fn is_entry_for(
  entry: [u8],
  cell: Int,
  strides: [u32; 4],
  stretches_of_cell: [Runs],
  stretch_total: Int,
) -> Bool {
  opaque

  require 0 <= cell < stretches_of_cell.size

  is_entry(entry, cell, strides, stretch_total) and every stretch: Int {
    stretches_of_cell[cell].holds(stretch)
      == (entry.size > 0
        and runs.holds(entry[1..], stretch)
          != (entry[0] != 0 and stretches_of_cell[cell - strides[entry[0]]].holds(stretch)))
  }
}

spec fn has_base(entry: [u8], base: Base) -> Bool { entry.is_empty() or entry[0] == Int(base) }

fn write_entries(
  edit entries: [u8],
  starts: [u32],
  bases: [Base],
  strides: [u32; 4],
  stretches_of_cell: [Runs],
  stretch_total: ProofOnly<u32>,
) {
  proved require starts.size == stretches_of_cell.size + 1,
    bases.size == stretches_of_cell.size,
    strides[0] == 0,
    are_all_below(stretches_of_cell, stretch_total)
  proved require every cell, stretches in stretches_of_cell {
    starts[cell] <= starts[cell + 1] <= entries.size
      and (starts[cell] < starts[cell + 1] or stretches.is_empty())
  }

  claim every cell in 0..stretches_of_cell.size {
    is_entry_for(entry_in(entries, starts, cell), cell, strides, stretches_of_cell, stretch_total)
  }

  claim every cell in 0..stretches_of_cell.size {
    has_base(entry_in(entries, starts, cell), bases[cell])
  }

  parallel.parts(edit entries, starts.map(start => Int(start)), (cell, edit entry) => {
    invariant every done in 0..cell { starts[done + 1] <= starts[cell] }

    write_entry(edit entry, cell, bases[cell], strides, stretches_of_cell, stretch_total)
  })
}

fn write_entry(
  edit entry: [u8],
  cell: Size,
  base: Base,
  strides: [u32; 4],
  stretches_of_cell: [Runs],
  stretch_total: ProofOnly<u32>,
) {
  proved require cell < stretches_of_cell.size,
    strides[0] == 0,
    are_all_below(stretches_of_cell, stretch_total)
  proved require entry.size > 0 or stretches_of_cell[cell].is_empty()
  claim is_entry_for(entry, cell, strides, stretches_of_cell, stretch_total)
    and has_base(entry, base)

  if entry.is_empty() { return }
  stretches = stretches_of_cell[cell]
  entry[0] = u8(Int(base))
  packed = if base is :no_base {
    stretches.packed()
  } else {
    stretches.difference(stretches_of_cell[cell - strides[Int(base)]]).packed()
  }

  entry[1..].copy_from(packed)
}

proof fn differences_add_up(index: Index, stretches_of_cell: [Runs], count: Int) {
  require 0 <= count <= stretches_of_cell.size
  require every cell in 0..stretches_of_cell.size {
    is_entry_for(
      entry_in(index.entries, index.starts, cell),
      cell,
      index.strides,
      stretches_of_cell,
      index.stretch_total,
    )
  }

  claim every cell in 0..count {
    every stretch: Int {
      index.sweeps(stretch, cell) == stretches_of_cell[cell].holds(stretch)
    }
  }

  if count > 0 { differences_add_up(index, stretches_of_cell, count - 1) }
}

pub spec fn Index.is_made_of(
  self,
  grid: Grid,
  stretch_total: u32,
  starts: [u32],
  entries: [u8],
) -> Bool {
  @is_for(grid) and @stretch_total == stretch_total and @starts == starts and @entries == entries
}

// Puts a saved index back together, or returns none if a lookup in it could go out of bounds or
// follow too long a chain.
pub fn Index.restore(
  grid: Grid,
  stretch_total: u32,
  take starts: List<u32>,
  entries: [u8],
) -> Index? {
  require starts.size == grid.cell_count + 1
  claim never panics
  claim if result is some(index) { index.is_made_of(grid, stretch_total, starts, entries) }

  // No real index is refused.
  claim every saved: Index {
    if saved.is_made_of(grid, stretch_total, starts, entries) { result == saved }
  }

  if starts[0] != 0 or not starts.is_sorted() or starts[grid.cell_count] != entries.size {
    return none
  }

  strides = strides_of(grid)
  var chain_lengths = List.filled(grid.cell_count, u8(0))
  for cell in 0..grid.cell_count {
    invariant every each, length in chain_lengths {
      length == if each < cell { chain_from(each, entries, starts, strides) } else { 0 }
    }

    entry = entries[starts[cell]..starts[cell + 1]]
    base = entry.first() else continue
    stride = try strides.get(base)
    if stride > cell or not runs.is_valid(entry[1..], stretch_total) { return none }
    if stride == 0 { continue }
    if chain_lengths[cell - stride] == longest_chain { return none }
    chain_lengths[cell] = chain_lengths[cell - stride] + 1
  }

  Index { stretch_total, strides, starts, entries: copy entries }
}

pub fn Index.cell_count(self) -> Int { @starts.size - 1 }

pub fn Index.byte_size(self) -> Int { 4 * @starts.size + @entries.size }

pub spec fn Index.sweeps_any(self, stretch: Int, cells: [u64]) -> Bool {
  any cell: Cell { bits.holds(cells, cell) and @sweeps(stretch, cell) }
}

pub spec fn Index.sweeps_base(self, stretch: Int, base: Cell?) -> Bool {
  base is some(cell) and @sweeps(stretch, cell)
}

// Returns a cell's packed set, and the cell that it's a difference from, if it has one.
pub inline fn Index.entry(self, cell: Cell) -> ([u8], Cell?) {
  proved require cell < @cell_count()
  claim never panics
  claim runs.is_packed(result.0, @stretch_total)
  claim if result.1 is some(base) { base < cell }
  claim every stretch: Int {
    @sweeps(stretch, cell) == (runs.holds(result.0, stretch) != @sweeps_base(stretch, result.1))
  }

  entry = @entries[@starts[cell]..@starts[cell + 1]]
  if entry.is_empty() { return (entry, none) }
  (entry[1..], if entry[0] == 0 { none } else { cell - @strides[entry[0]] })
}

// Working memory for Index.add_stretches. Both sets are empty between calls.
pub type Scratch { cells: List<u64>, stretches: List<u64> }

pub spec fn Scratch.is_ready_for(self, index: Index) -> Bool {
  @cells.size == bits.words_for(index.cell_count())
    and @stretches.size == bits.words_for(index.stretch_total)
    and bits.is_empty(@cells)
    and bits.is_empty(@stretches)
}

pub fn Index.scratch(self) -> Scratch {
  claim never panics
  claim result.is_ready_for(self)

  Scratch { cells: bits.empty(@cell_count()), stretches: bits.empty(@stretch_total) }
}

// Adds every stretch that sweeps one of the cells to a bit set. The cells may repeat, in any order.
//
// A chain is only followed as far as the next of the given cells. That cell's stretches are all
// added on its own turn, and whatever differs between the two belongs to one or the other. So most
// cells of a solid obstacle cost just one short difference.
pub fn Index.add_stretches(self, cells: [Cell], edit stretches: [u64], edit scratch: Scratch) {
  proved require scratch.is_ready_for(self), stretches.size == bits.words_for(@stretch_total)
  proved require every cell in cells { cell < @cell_count() }
  claim never panics
  claim scratch.is_ready_for(self)
  claim every stretch: Int {
    bits.holds(stretches, stretch)
      == (bits.holds(old stretches, stretch) or any cell in cells { @sweeps(stretch, cell) })
  }

  bits.add_each(edit scratch.cells, cells)
  spec given = scratch.cells

  // Going through the grid gives each cell one turn, however often it's listed.
  for cell in 0..u32(@cell_count()) {
    invariant every stretch: Int {
      bits.holds(stretches, stretch)
        == (bits.holds(old stretches, stretch) or @sweeps_one_before(stretch, given, cell))
    }

    if bits.has(scratch.cells, cell) {
      @add_chain(cell, scratch.cells, edit stretches, edit scratch.stretches)
    }
  }

  bits.clear_each(edit scratch.cells, cells)
}

// Whether a stretch sweeps one of a set's cells that's below some number.
spec fn Index.sweeps_one_before(self, stretch: Int, cells: [u64], end: Int) -> Bool {
  any cell in 0..end { bits.holds(cells, cell) and @sweeps(stretch, cell) }
}

// Adds the stretches that differ between a given cell and the next given one on its chain.
inline fn Index.add_chain(
  self,
  cell: Cell,
  given: [u64],
  edit stretches: [u64],
  edit differing: [u64],
) {
  proved require cell < @cell_count() <= 64 * given.size, bits.holds(given, cell)
  proved require @stretch_total <= 64 * stretches.size,
    differing.size == stretches.size,
    bits.is_empty(differing)
  claim never panics
  claim bits.is_empty(differing)
  claim every stretch: Int {
    if bits.holds(old stretches, stretch) { bits.holds(stretches, stretch) }
  }

  claim every stretch: Int {
    @sweeps_one_before(stretch, given, cell)
      or bits.holds(stretches, stretch)
        == (bits.holds(old stretches, stretch) or @sweeps(stretch, cell))
  }

  (packed, base) = @entry(cell)
  if base is some(neighbor) and not bits.has(given, neighbor) {
    runs.toggle_in(packed, edit differing)
    var next: Cell? = neighbor
    while next is some(link) and not bits.has(given, link) {
      decreases if next is some(earlier) { earlier + 1 } else { 0 }
      invariant if next is some(earlier) { earlier < cell }
      invariant every stretch: Int {
        @sweeps(stretch, cell) == (bits.holds(differing, stretch) != @sweeps_base(stretch, next))
      }

      (difference, further) = @entry(link)
      runs.toggle_in(difference, edit differing)
      next = further
    }

    bits.drain_into(edit differing, edit stretches)
  } else {
    runs.add_to(packed, edit stretches)
  }
}
