import random
import ../tests/indexes { index_of }
import ../tests/random_inputs { random_cells }
import ./cache_size { capacity_for, default_size }
import ./grid { Point }

const stretch_total = 200

// Most stretches sweep a box, so that neighboring cells have similar sets, and some sweep stray
// cells.
fn random_sweep(grid: Grid, edit rng: random.Rng) -> List<Cell> {
  if rng.chance(0.2) { return random_cells(grid, 3, edit rng) }

  low = grid.center(u32(rng.below(grid.cell_count)))
  grid.cells_in_box(low, Point { x: low.x + 2.0, y: low.y + 2.0, z: low.z + 1.0 })
}

fn cache_of_size(grid: Grid, index: Index, byte_size: Size) -> Cache {
  Cache.new(grid, index, capacity_for(grid, index, byte_size))
}

fn expect_exact_lookups(grid: Grid, byte_size: Size, edit rng: random.Rng) {
  sweeps = List.filled_by(stretch_total, _ => random_sweep(grid, edit rng))
  index = index_of(grid, sweeps)
  var cache = cache_of_size(grid, index, byte_size)
  for share in [1.0, 0.7, 0.2, 1.0, 0.9, 0.0] {
    var shape = bits.empty(grid.cell_count), found = bits.empty(stretch_total)
    for cell in random_sweep(grid, edit rng) + random_sweep(grid, edit rng) {
      if rng.chance(share) { bits.add(edit shape, cell) }
    }

    cache.add_stretches(
      index,
      shape,
      List.filled_by(shape.size, at => Word.new(u32(at), shape[at])),
      edit found,
    )
    for stretch, sweep in sweeps {
      expect bits.has(found, u32(stretch)) == sweep.any(cell => bits.has(shape, cell))
    }
  }
}

test "a shape's cells find exactly the stretches that sweep it, however small the cache" (
  seed: u32,
) {
  var rng = random.new(seed)
  grid = Grid.new(Point {}, 1.0, 1 + rng.below(9), 1 + rng.below(9), 1 + rng.below(4))
  expect_exact_lookups(grid, each(0, 1_000, 100_000), edit rng)
}

test "a shape may have more cells than one batch" {
  grid = Grid.new(Point {}, 1.0, 70, 3, 3)
  index = index_of(grid, List.filled_by(630, cell => [u32(cell)].list()))

  var cache = cache_of_size(grid, index, each(0, 100_000))
  var shape = bits.empty(630), found = bits.empty(630)
  for cell in 5..u32(625) { bits.add(edit shape, cell) }
  cache.add_stretches(
    index,
    shape,
    List.filled_by(shape.size, at => Word.new(u32(at), shape[at])),
    edit found,
  )
  expect found == shape
}

// Returns whether every cell's lists fitted at once.
fn Cache.fill(edit self, index: Index) -> Bool {
  cells = List.filled_by(index.cell_count(), cell => u32(cell))
  for cell in reverse cells { @unpack(index, cell, interior) }
  cells.all(cell => @lists.has(cell, interior))
}

test "a size above the default is kept, unless less would hold every cell" (seed: u32) {
  var rng = random.new(seed)
  grid = Grid.new(Point {}, 1.0, 1 + rng.below(6), 1 + rng.below(6), 1 + rng.below(3))
  share = [0.0, 0.02, 0.2][rng.below(3)]
  sweeps = List.filled_by(rng.below(4_000), _ => {
    if rng.chance(share) { random_sweep(grid, edit rng) } else { [] }
  })

  index = index_of(grid, sweeps)
  var full = cache_of_size(grid, index, 1 << 20)
  expect full.fill(index)

  // There has to be room for one more cell, or a full cache would be emptied.
  enough = full.lists.used + lists_per_cell * bundles.most_for(full.lists.word_count)
  least = cache_of_size(grid, index, 0).lists.bundles.size
  for power in [rng.below(20), 20 + rng.below(36)] {
    size = default_size(index) + (1 << power)
    var cache = cache_of_size(grid, index, size)
    expect cache.lists.bundles.size == max(min(size / bundle_bytes, enough), least)
    expect size / bundle_bytes < enough or cache.fill(index)
  }
}
