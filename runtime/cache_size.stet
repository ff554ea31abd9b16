// Chooses how many bundles the cache has room for.

import ./bundles { bundle_bytes }
import ./cache { Cache, least_capacity }
import ./grid { Grid }
import ./index { Index }
import ./lists { all_lists, max_capacity }

// Roughly how many times larger the index's entries are once they're unpacked. It's a low estimate,
// which gives the club's roadmap room for most of its grid, and more than a session fills.
const unpacking_growth = 3

// Turns a planner's `cache_size`, which is an upper limit in bytes, into a number of bundles.
// Measuring an index is slow, so it's only done for a size that's above the default.
pub fn capacity_for(grid: Grid, index: Index, cache_size: Size?) -> Size {
  proved require index.cell_count() == grid.cell_count
  claim never panics
  claim least_capacity(index) <= result <= max_capacity

  usual = default_size(index)
  size = cache_size else usual
  limit = size / bundle_bytes
  within_limits(index, if size > usual { bundles_needed(grid, index, limit) } else { limit })
}

// Enough bytes for most of the cells at once. Refilling the cache is slow, and memory that's
// never written costs little.
pub fn default_size(index: Index) -> Size {
  claim never panics

  var swept_cells = 0
  for cell in 0..index.cell_count() {
    swept_cells += Int(index.starts[cell] < index.starts[cell + 1])
  }

  // Even a short list takes a whole bundle, so each list of each cell is allowed one more.
  unpacking_growth * index.entries.size + all_lists.size * bundle_bytes * swept_cells
}

// How many bundles a cache needs if it's never to be emptied, up to a limit. This unpacks the cells
// to find out, since a bound from their packed sizes would be many times too large.
fn bundles_needed(grid: Grid, index: Index, limit: Size) -> Size {
  proved require index.cell_count() == grid.cell_count
  claim never panics
  claim result <= limit

  // Any size would give the same count. With this one, few cells are unpacked twice.
  var trial = Cache.new(grid, index, within_limits(index, index.entries.size / bundle_bytes))
  var needed = least_capacity(index)
  for cell in 0..u32(index.cell_count()) {
    if needed >= limit { break }
    if index.starts[cell] == index.starts[cell + 1] { continue }
    needed += trial.measure(index, cell)
  }

  min(needed, limit)
}

// Emptying the cache takes time for each cell of the grid, so it has to be able to store a byte for
// each before that happens again.
fn within_limits(index: Index, wanted: Size) -> Size {
  least = least_capacity(index) + index.cell_count() / bundle_bytes
  min(max(wanted, least), max_capacity)
}
