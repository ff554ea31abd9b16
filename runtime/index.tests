import random
import ../tests/indexes { index_of }
import ./grid { Point }

const stretch_total = 150

fn test_grid() -> Grid { Grid.new(Point {}, 1.0, 5, 4, 3) }

// Each stretch sweeps a box, so neighboring cells have similar sets, as they do for a real arm.
fn random_sweeps(edit rng: random.Rng) -> List<List<Cell>> {
  List.filled_by(stretch_total, _ => {
    low = Point {
      x: 6.0 * rng.float() - 2.0,
      y: 5.0 * rng.float() - 2.0,
      z: 4.0 * rng.float() - 2.0,
    }

    test_grid().cells_in_box(low, Point { x: low.x + 3.0, y: low.y + 2.5, z: low.z + 2.0 })
  })
}

fn Index.chain_length(self, cell: Cell) -> Int {
  if @entry(cell).1 is some(base) { 1 + @chain_length(base) } else { 0 }
}

test "the format, worked by hand" {
  // Cell 1 is cell 0 with stretch 6 added. Cell 2 is swept by nothing, and cell 3 has little in
  // common with its neighbors.
  sweeps: List<List<Cell>> = [[0, 1], [3], [0, 1], [], [0, 1], [], [1]]
  index = index_of(Grid.new(Point {}, 1.0, 2, 2, 1), sweeps, 4)
  expect index.starts == [0, 4, 6, 6, 8]
  expect index.entries == [0, 1, 4 + 1, 4 + 1, 1, 6 * 4 + 1, 0, 4 + 1]
}

test "the stretches that are found are exactly those that sweep a given cell" (seed: u32) {
  var rng = random.new(seed)
  sweeps = random_sweeps(edit rng)
  index = index_of(test_grid(), sweeps, each(0, 1, 3, 255))

  // The scratch memory is reused, so anything that's left in it would show.
  var scratch = index.scratch()
  for count in [0, 1, 1, 1, 2, 2, 3, 5, 8, 20, 60] {
    cells = List.filled_by(count, _ => u32(rng.below(60)))
    var found = bits.empty(stretch_total)
    index.add_stretches(cells, edit found, edit scratch)
    for stretch, sweep in sweeps {
      expect bits.has(found, u32(stretch)) == sweep.any(cell => cells.has(cell))
    }
  }
}

test "differences save space, and no chain is longer than was asked for" {
  var rng = random.new(1)
  sweeps = random_sweeps(edit rng)
  max_chain = u8(each(1, 2, 4))
  index = index_of(test_grid(), sweeps, max_chain)
  expect index.byte_size() < index_of(test_grid(), sweeps, 0).byte_size()
  expect List.filled_by(60, cell => index.chain_length(u32(cell))).max() == Int(max_chain)
}
