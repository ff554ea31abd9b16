// Turns each stretch's sweep of cells into each cell's set of stretches.

part of roadmap

// Sweeps are worked out this many at a time, so that few are held in memory, and each core takes a
// share of them at a time. Both are multiples of 64.
const batch_size = 8_192
const share_size = 256

// Here `bad_sweep` holds a stretch's number, which the caller turns into its move's.
fn pack_sweeps(
  grid: Grid,
  stretch_total: u32,
  max_chain: u8,
  sweep: pure fn(StretchId) -> List<Cell>,
) -> Index fails RecordError {
  claim if succeeds {
    result.is_for(grid) and result.stretch_total == stretch_total
  }

  claim if succeeds {
    every stretch: StretchId {
      every cell: Cell {
        if stretch < stretch_total { result.sweeps(stretch, cell) == sweep(stretch).has(cell) }
      }
    }
  }

  stretches_of_cell = stretches_by_cell(grid, stretch_total, sweep)
  Index.pack(grid, stretch_total, stretches_of_cell, max_chain) catch _ { fail :too_large }
}

// Turns all the sweeps around, into the set of stretches that sweep each cell.
fn stretches_by_cell(
  grid: Grid,
  stretch_total: u32,
  sweep: pure fn(StretchId) -> List<Cell>,
) -> List<Runs> fails RecordError {
  claim if succeeds {
    result.size == grid.cell_count and are_recorded(result, stretch_total, sweep)
  }

  var stretches_of_cell = List.filled(grid.cell_count, Runs.new()), first = 0
  while first < stretch_total {
    invariant 0 <= first <= stretch_total and stretches_of_cell.size == grid.cell_count
    invariant are_recorded(stretches_of_cell, first, sweep)

    end = min(first + batch_size, stretch_total)
    shares = parallel.filled_by((end - first).ceil_div(share_size), share => {
      start = first + share * share_size
      words_by_cell(grid, start, min(start + share_size, end), sweep)
    })

    for done, share in shares {
      invariant are_recorded(stretches_of_cell, min(first + done * share_size, end), sweep)

      spec start = first + done * share_size
      prove share == words_by_cell(grid, start, min(start + share_size, end), sweep)
      match share {
        :words(words) => push_words(edit stretches_of_cell, words)
        :bad_sweep(stretch) => fail :bad_sweep(stretch)
      }
    }

    first = end
  }

  stretches_of_cell
}

// Whether a stretch is in a range, and its sweep has a cell.
spec fn is_swept(
  stretch: Int,
  cell: Cell,
  first: Int,
  end: Int,
  sweep: pure fn(StretchId) -> List<Cell>,
) -> Bool {
  max(first, 0) <= stretch < min(end, 1 << 32) and sweep(u32(stretch)).has(cell)
}

spec fn are_recorded(
  stretches_of_cell: [Runs],
  end: Int,
  sweep: pure fn(StretchId) -> List<Cell>,
) -> Bool {
  every cell: Cell {
    every stretch: Int {
      (cell < stretches_of_cell.size and stretches_of_cell[cell].holds(stretch))
        == is_swept(stretch, cell, 0, end, sweep)
    }
  }
}

spec fn is_paired(words: [(Cell, Word)], count: Int, cell: Cell, stretch: Int) -> Bool {
  any i in 0..min(count, words.size) { words[i].0 == cell and words[i].1.holds(stretch) }
}

spec fn lists_sweeps(
  words: [(Cell, Word)],
  first: Int,
  end: Int,
  sweep: pure fn(StretchId) -> List<Cell>,
) -> Bool {
  every cell: Cell {
    every stretch: Int {
      is_paired(words, words.size, cell, stretch) == is_swept(stretch, cell, first, end, sweep)
    }
  }
}

fn push_words(edit stretches_of_cell: [Runs], words: [(Cell, Word)]) {
  claim every cell: Cell {
    every stretch: Int {
      if cell < stretches_of_cell.size {
        stretches_of_cell[cell].holds(stretch)
          == ((old stretches_of_cell)[cell].holds(stretch)
            or is_paired(words, words.size, cell, stretch))
      } else {
        not is_paired(words, words.size, cell, stretch)
      }
    }
  }

  for (swept, word) in words { stretches_of_cell[swept].push_word(word) }
}

// A failure is a case here, since a proof knows little of a parallel loop that can fail.
type Share = words(List<(Cell, Word)>) | bad_sweep(Int)

// Turns the sweeps of a range of stretches around. For each 64 stretches in turn, it lists the
// cells that any of them sweeps, with the word that says which do.
fn words_by_cell(
  grid: Grid,
  first: Size,
  end: Size,
  sweep: pure fn(StretchId) -> List<Cell>,
) -> Share {
  proved require first <= end <= 1 << 32
  claim if result is :words(words) { lists_sweeps(words, first, end, sweep) }

  var found = List<(Cell, Word)>(), column = Column.new(grid.cell_count)
  spec var listed: Int = first
  for stretch in first..end {
    invariant first <= listed <= stretch
      and listed / 64 == stretch / 64
      and (stretch < end or listed == end)
    invariant lists_sweeps(found, first, listed, sweep)
    invariant every cell: Cell {
      every other: Int {
        column.holds(stretch / 64, cell, other) == is_swept(other, cell, listed, stretch, sweep)
      }
    }

    if not column.add(stretch, sweep(u32(stretch))) { return :bad_sweep(stretch) }
    prove every cell: Cell {
      every other: Int {
        column.holds(stretch / 64, cell, other) == is_swept(other, cell, listed, stretch + 1, sweep)
      }
    }

    if stretch & 63 == 63 or stretch == end - 1 {
      column.drain_into(u32(stretch >> 6), edit found)
      spec listed = stretch + 1
      prove every cell: Cell {
        every other: Int { not column.holds((stretch + 1) / 64, cell, other) }
      }
    } else {
      prove (stretch + 1) / 64 == stretch / 64
    }
  }

  :words(found)
}

// One word of each cell's set of stretches, and the cells whose word isn't empty.
type Column { word_of: List<u64>, swept: List<Cell> = [] }
  claim every cell: Cell {
    if cell < @word_of.size and @word_of[cell] != 0 { @swept.has(cell) }
  }

spec fn Column.holds(self, at: Int, cell: Cell, stretch: Int) -> Bool {
  cell < @word_of.size and bits.word_holds(at, @word_of[cell], stretch)
}

fn Column.new(cell_count: Size) -> Column { Column { word_of: List.filled(cell_count, u64(0)) } }

// Returns false if a cell isn't in the grid.
inline fn Column.add(edit self, stretch: Size, cells: [Cell]) -> Bool {
  claim if result {
    every cell: Cell {
      every other: Int {
        @holds(stretch / 64, cell, other)
          == ((old self).holds(stretch / 64, cell, other) or (other == stretch and cells.has(cell)))
      }
    }
  }

  for done, next in cells {
    invariant every cell: Cell {
      every other: Int {
        @holds(stretch / 64, cell, other)
          == ((old self).holds(stretch / 64, cell, other)
            or (other == stretch and cells[..done].has(cell)))
      }
    }

    if next >= @word_of.size { return false }
    if @word_of[next] == 0 { @swept.push(next) }
    @word_of[next] |= u64(1) << (stretch & 63)
  }

  true
}

inline fn Column.drain_into(edit self, at: u32, edit found: List<(Cell, Word)>) {
  claim every cell: Cell {
    if cell < @word_of.size { @word_of[cell] == 0 }
  }

  claim every cell: Cell {
    every stretch: Int {
      is_paired(found, found.size, cell, stretch)
        == (is_paired(old found, old found.size, cell, stretch)
          or (old self).holds(at, cell, stretch))
    }
  }

  for next in @swept {
    invariant every cell: Cell {
      every stretch: Int {
        (is_paired(found, found.size, cell, stretch) or @holds(at, cell, stretch))
          == (is_paired(old found, old found.size, cell, stretch)
            or (old self).holds(at, cell, stretch))
      }
    }

    word = Word.new(at, replace(edit @word_of[next], 0))
    found.push((next, word))
  }

  @swept.clear()
}
