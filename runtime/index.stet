// The reverse index, from each cell to the moves that sweep it.
//
// A cell that no move sweeps has an empty entry. Any other entry is a byte for its Base, and then a
// packed set of moves. With no base, that's the cell's own set. Otherwise it's the moves that sweep
// exactly one of the cell and that neighbor, whose entry may be a difference too.

import parallel
import ./bits
import ./grid { Cell, Grid }
import ./runs { Runs }

// The neighbors are all earlier cells, so a chain of differences always ends.
type Base = no_base | previous_column | previous_row | previous_layer

pub type Index {
  move_count: u32,
  // How far back each Base's cell is, in the order of its cases.
  strides: [u32; 4],
  // A cell's entry runs from its start to the next cell's.
  pub readonly starts: List<u32>,
  pub readonly entries: List<u8>,
}

// The entries don't fit in the 4 GiB that a start can reach.
pub data TooLarge {}

fn strides_of(grid: Grid) -> [u32; 4] { [0, 1, u32(grid.columns), u32(grid.columns * grid.rows)] }

// Packs the moves of each cell in whichever way is shortest. No cell is more than max_chain
// differences away from one that's stored whole.
pub fn Index.pack(grid: Grid, move_count: u32, moves_of_cell: [Runs], max_chain: u8) -> Index {
  require moves_of_cell.size == grid.cell_count

  // An entry's size with each base. A neighbor that's outside the grid gets the cell's own size.
  strides = strides_of(grid)
  sizes = parallel.filled_by(grid.cell_count, cell => {
    moves = moves_of_cell[cell]
    var each = [moves.packed_size(); 4]
    if moves.is_empty() or max_chain == 0 { return each }
    (column, row, layer) = grid.coordinates(u32(cell))
    for axis, coordinate in [column, row, layer] {
      if coordinate == 0 { continue }
      each[axis + 1] = moves.difference(moves_of_cell[cell - strides[axis + 1]]).packed_size()
    }

    each
  })

  var starts: List<u32> = [0], bases = List.filled(grid.cell_count, Base.no_base)
  var chain_lengths = List.filled(grid.cell_count, u8(0))
  for cell, size in sizes {
    for base in Base.all {
      neighbor = cell - strides[Int(base)]
      if size[Int(base)] >= size[Int(bases[cell])] or chain_lengths[neighbor] >= max_chain {
        continue
      }

      (bases[cell], chain_lengths[cell]) = (base, chain_lengths[neighbor] + 1)
    }

    length = if moves_of_cell[cell].is_empty() { 0 } else { 1 + size[Int(bases[cell])] }
    starts.push(u32.of(starts[cell] + length) else fail TooLarge {})
  }

  var entries = List.filled(starts[grid.cell_count], u8(0))
  parallel.parts(edit entries, starts.map(start => Int(start)), (cell, edit entry) => {
    if entry.is_empty() { return }
    (moves, base) = (moves_of_cell[cell], Int(bases[cell]))
    entry[0] = u8(base)
    packed = if base == 0 {
      moves.packed()
    } else {
      moves.difference(moves_of_cell[cell - strides[base]]).packed()
    }

    entry[1..].copy_from(packed)
  })

  Index { move_count, strides, starts, entries }
}

// Puts a saved index back together, or returns none if a lookup in it could go out of bounds.
pub fn Index.restore(grid: Grid, move_count: u32, take starts: List<u32>, entries: [u8]) -> Index? {
  require starts.size == grid.cell_count + 1

  if starts[0] != 0 or not starts.is_sorted() or starts[grid.cell_count] != entries.size {
    return none
  }

  strides = strides_of(grid)
  for cell in 0..grid.cell_count {
    entry = entries[starts[cell]..starts[cell + 1]]
    base = entry.first() else continue
    stride = try strides.get(base)
    if stride > cell or not runs.is_valid(entry[1..], move_count) { return none }
  }

  Index { move_count, strides, starts, entries: copy entries }
}

pub fn Index.cell_count(self) -> Int { @starts.size - 1 }

pub fn Index.byte_size(self) -> Int { 4 * @starts.size + @entries.size }

// Returns a cell's packed set, and the cell that it's a difference from, if it has one.
pub inline fn Index.entry(self, cell: Cell) -> ([u8], Cell?) {
  entry = @entries[@starts[cell]..@starts[cell + 1]]
  if entry.is_empty() { return (entry, none) }
  (entry[1..], if entry[0] == 0 { none } else { cell - @strides[entry[0]] })
}

// Working memory for Index.add_moves. Both sets are empty between calls.
pub type Scratch { cells: List<u64>, moves: List<u64> }

pub fn Index.scratch(self) -> Scratch {
  Scratch { cells: bits.empty(@cell_count()), moves: bits.empty(@move_count) }
}

// Adds every move that sweeps one of the cells to a bit set. The cells may repeat, in any order.
//
// A chain is only followed as far as the next of the given cells. That cell's moves are all added
// on its own turn, and whatever differs between the two belongs to one or the other. So most cells
// of a solid obstacle cost just one short difference.
pub fn Index.add_moves(self, cells: [Cell], edit moves: [u64], edit scratch: Scratch) {
  for cell in cells { bits.add(edit scratch.cells, cell) }

  for cell in cells {
    (packed, base) = @entry(cell)
    if base is some(neighbor) and not bits.has(scratch.cells, neighbor) {
      runs.toggle_in(packed, edit scratch.moves)
      var next: Cell? = neighbor
      while next is some(link) and not bits.has(scratch.cells, link) {
        (difference, further) = @entry(link)
        runs.toggle_in(difference, edit scratch.moves)
        next = further
      }

      bits.drain_into(edit scratch.moves, edit moves)
    } else {
      runs.add_to(packed, edit moves)
    }
  }

  for cell in cells { scratch.cells[cell >> 6] = 0 }
}
