// Turns each move's sweep of cells into each cell's set of moves.

part of roadmap

// Sweeps are worked out this many at a time, so that few are held in memory, and each core takes a
// share of them at a time. Both are multiples of 64.
const batch_size = 8_192
const share_size = 256

fn pack_sweeps(
  grid: Grid,
  move_count: u32,
  max_chain: u8,
  sweep: pure fn(MoveId) -> List<Cell>,
) -> Index fails RecordError {
  claim if succeeds { result.is_for(grid) and result.move_count == move_count }
  claim if succeeds {
    every move: MoveId {
      every cell: Cell {
        if move < move_count { result.sweeps(move, cell) == sweep(move).has(cell) }
      }
    }
  }

  moves_of_cell = moves_by_cell(grid, move_count, sweep)
  Index.pack(grid, move_count, moves_of_cell, max_chain) catch _ { fail :too_large }
}

// Turns all the sweeps around, into the set of moves that sweep each cell.
fn moves_by_cell(grid: Grid, move_count: u32, sweep: pure fn(MoveId) -> List<Cell>) -> List<Runs>
    fails RecordError {
  claim if succeeds {
    result.size == grid.cell_count and are_recorded(result, move_count, sweep)
  }

  var moves_of_cell = List.filled(grid.cell_count, Runs.new()), first = 0
  while first < move_count {
    invariant 0 <= first <= move_count and moves_of_cell.size == grid.cell_count
    invariant are_recorded(moves_of_cell, first, sweep)

    end = min(first + batch_size, move_count)
    shares = parallel.filled_by((end - first).ceil_div(share_size), share => {
      start = first + share * share_size
      words_by_cell(grid, start, min(start + share_size, end), sweep)
    })

    for done, share in shares {
      invariant are_recorded(moves_of_cell, min(first + done * share_size, end), sweep)

      spec start = first + done * share_size
      prove share == words_by_cell(grid, start, min(start + share_size, end), sweep)
      match share {
        :words(words) => push_words(edit moves_of_cell, words)
        :bad_sweep(move) => fail :bad_sweep(move)
      }
    }

    first = end
  }

  moves_of_cell
}

// Whether a move is in a range, and its sweep has a cell.
spec fn is_swept(
  move: Int,
  cell: Cell,
  first: Int,
  end: Int,
  sweep: pure fn(MoveId) -> List<Cell>,
) -> Bool {
  max(first, 0) <= move < min(end, 1 << 32) and sweep(u32(move)).has(cell)
}

spec fn are_recorded(
  moves_of_cell: [Runs],
  end: Int,
  sweep: pure fn(MoveId) -> List<Cell>,
) -> Bool {
  every cell: Cell {
    every move: Int {
      (cell < moves_of_cell.size and moves_of_cell[cell].holds(move))
        == is_swept(move, cell, 0, end, sweep)
    }
  }
}

spec fn is_paired(words: [(Cell, Word)], count: Int, cell: Cell, move: Int) -> Bool {
  any i in 0..min(count, words.size) { words[i].0 == cell and words[i].1.holds(move) }
}

spec fn lists_sweeps(
  words: [(Cell, Word)],
  first: Int,
  end: Int,
  sweep: pure fn(MoveId) -> List<Cell>,
) -> Bool {
  every cell: Cell {
    every move: Int {
      is_paired(words, words.size, cell, move) == is_swept(move, cell, first, end, sweep)
    }
  }
}

fn push_words(edit moves_of_cell: [Runs], words: [(Cell, Word)]) {
  claim every cell: Cell {
    every move: Int {
      if cell < moves_of_cell.size {
        moves_of_cell[cell].holds(move)
          == ((old moves_of_cell)[cell].holds(move) or is_paired(words, words.size, cell, move))
      } else {
        not is_paired(words, words.size, cell, move)
      }
    }
  }

  for (swept, word) in words { moves_of_cell[swept].push_word(word) }
}

// A failure is a case here, since a proof knows little of a parallel loop that can fail.
type Share = words(List<(Cell, Word)>) | bad_sweep(Int)

// Turns the sweeps of a range of moves around. For each 64 moves in turn, it lists the cells that
// any of them sweeps, with the word that says which do.
fn words_by_cell(
  grid: Grid,
  first: Size,
  end: Size,
  sweep: pure fn(MoveId) -> List<Cell>,
) -> Share {
  proved require first <= end <= 1 << 32
  claim if result is :words(words) { lists_sweeps(words, first, end, sweep) }

  var found = List<(Cell, Word)>(), column = Column.new(grid.cell_count)
  spec var listed: Int = first
  for move in first..end {
    invariant first <= listed <= move and listed / 64 == move / 64 and (move < end or listed == end)
    invariant lists_sweeps(found, first, listed, sweep)
    invariant every cell: Cell {
      every other: Int {
        column.holds(move / 64, cell, other) == is_swept(other, cell, listed, move, sweep)
      }
    }

    if not column.add(move, sweep(u32(move))) { return :bad_sweep(move) }
    prove every cell: Cell {
      every other: Int {
        column.holds(move / 64, cell, other) == is_swept(other, cell, listed, move + 1, sweep)
      }
    }

    if move & 63 == 63 or move == end - 1 {
      column.drain_into(u32(move >> 6), edit found)
      spec listed = move + 1
      prove every cell: Cell {
        every other: Int { not column.holds((move + 1) / 64, cell, other) }
      }
    } else {
      prove (move + 1) / 64 == move / 64
    }
  }

  :words(found)
}

// One word of each cell's set of moves, and the cells whose word isn't empty.
type Column { word_of: List<u64>, swept: List<Cell> = [] }
  claim every cell: Cell {
    if cell < @word_of.size and @word_of[cell] != 0 { @swept.has(cell) }
  }

spec fn Column.holds(self, at: Int, cell: Cell, move: Int) -> Bool {
  cell < @word_of.size and bits.word_holds(at, @word_of[cell], move)
}

fn Column.new(cell_count: Size) -> Column { Column { word_of: List.filled(cell_count, u64(0)) } }

// Returns false if a cell isn't in the grid.
inline fn Column.add(edit self, move: Size, cells: [Cell]) -> Bool {
  claim if result {
    every cell: Cell {
      every other: Int {
        @holds(move / 64, cell, other)
          == ((old self).holds(move / 64, cell, other) or (other == move and cells.has(cell)))
      }
    }
  }

  for done, next in cells {
    invariant every cell: Cell {
      every other: Int {
        @holds(move / 64, cell, other)
          == ((old self).holds(move / 64, cell, other)
            or (other == move and cells[..done].has(cell)))
      }
    }

    if next >= @word_of.size { return false }
    if @word_of[next] == 0 { @swept.push(next) }
    @word_of[next] |= u64(1) << (move & 63)
  }

  true
}

inline fn Column.drain_into(edit self, at: u32, edit found: List<(Cell, Word)>) {
  claim every cell: Cell {
    if cell < @word_of.size { @word_of[cell] == 0 }
  }

  claim every cell: Cell {
    every move: Int {
      is_paired(found, found.size, cell, move)
        == (is_paired(old found, old found.size, cell, move) or (old self).holds(at, cell, move))
    }
  }

  for next in @swept {
    invariant every cell: Cell {
      every move: Int {
        (is_paired(found, found.size, cell, move) or @holds(at, cell, move))
          == (is_paired(old found, old found.size, cell, move) or (old self).holds(at, cell, move))
      }
    }

    word = Word.new(at, replace(edit @word_of[next], 0))
    found.push((next, word))
  }

  @swept.clear()
}
