// Builds an index without a roadmap, for the tests of the index and of the cache.

import ../runtime/grid { Cell, Grid }
import ../runtime/index { Index }
import ../runtime/runs { Runs }

pub fn index_of(grid: Grid, sweeps: [List<Cell>], max_chain: u8 = 3) -> Index {
  var stretches_of_cell = List.filled(grid.cell_count, Runs.new())
  for stretch, sweep in sweeps {
    for cell in sweep { stretches_of_cell[cell].push(u32(stretch)) }
  }

  Index.pack(grid, u32(sweeps.size), stretches_of_cell, max_chain)
}
