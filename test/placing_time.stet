// Checks that the time to place an obstacle stays in proportion to the work that it calls for. Each
// time is the best of several, and is compared with another from the same machine.

import armindex { Cell, Grid, Layout, Planner, Point, Roadmap }
import random
import ../bench/club { club_grid, five_joint_arm }
import ../bench/scene { large_box }
import ../bench/timing { best_time, compare, default_tries }

// A camera has many pixels in each cell, and all but the first should only have to be read.
fn check_repeats(edit planner: Planner, cells: [Cell], pixel_count: Size) {
  pixels = List.filled_by(pixel_count, i => cells[i % cells.size])
  var hits = List.filled(planner.map.grid.cell_count, 0)
  reading = best_time(() => {
    for cell in pixels { hits[cell] += 1 }
  })

  once = best_time(() => planner.place(0, cells))
  repeated = best_time(() => planner.place(0, pixels))
  compare("{pixel_count} pixels in {hits.count(n => n > 0)} cells", repeated, once + reading * 3)
}

fn check_camera_frames() {
  grid = club_grid(40)
  var planner = Planner.new(armindex.lay_out(five_joint_arm(), grid, []), 1)
  check_repeats(edit planner, large_box(grid).filter(cell => cell % 3 == 0), 640 * 480)

  // The planner has one way for small obstacles and another for large ones.
  var rng = random.new(1)
  for share in [0.4, 0.3, 0.2, 0.03, 0.003] {
    cells = List.filled_by(grid.cell_count, cell => u32(cell)).filter(_ => rng.chance(share))
    for pixel_count in [160 * 120, 640 * 480] { check_repeats(edit planner, cells, pixel_count) }
  }
}

// The time to place a box in cells that haven't been unpacked yet.
fn first_placing(map: Roadmap, cache_size: Size?) -> Duration {
  box = large_box(map.grid)
  var planners = List.filled_by(default_tries, _ => Planner.new(map, 1, cache_size)), next = 0
  best_time(() => {
    planners[next].place(0, box)
    next += 1
  })
}

// At worst, a small cache should only mean that every placing unpacks its cells again.
fn check_small_caches() {
  for cell_size in [40, 20, 10] {
    map = armindex.lay_out(five_joint_arm(), club_grid(cell_size), [], Layout { pose_count: 200 })
    unpacking = first_placing(map, none)
    for bytes in [100_000, 10_000, 2_000, 0] {
      compare("{bytes} bytes for cells of {cell_size} mm", first_placing(map, bytes), unpacking)
    }
  }
}

fn main() {
  check_camera_frames()
  check_small_caches()
}
