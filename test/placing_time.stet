// Checks that the time to place an obstacle stays in proportion to the work that it calls for. Each
// time is the best of several, and is compared with another from the same machine.

import armindex { Cell, Grid, Planner, Point }
import random
import ../bench/club { five_joint_arm }

// How many times longer than its yardstick a placing may take.
const slack = 10

data TooSlow { what: Text, time: Duration, yardstick: Duration }

fn best_time<E>(work: fn() fails E) -> Duration fails E {
  var best = 24h
  for _ in 0..5 {
    start = Clock.monotonic()
    work()
    best = min(best, Clock.monotonic() - start)
  }

  best
}

fn compare(what: Str, time: Duration, yardstick: Duration) {
  Console.print("{what}: {time}, against {yardstick}")
  if time > yardstick * slack { fail TooSlow { what, time, yardstick } }
}

// A camera has many pixels in each cell, and all but the first should only have to be read.
fn check_repeats(edit planner: Planner, cells: [Cell], pixel_count: Size) {
  pixels = List.filled_by(pixel_count, i => cells[i % cells.size])
  var hits = List.filled(planner.map.grid.cell_count, 0)
  reading = best_time(() => {
    for cell in pixels { hits[cell] += 1 }
  })

  once = best_time(() => planner.place(0, cells))
  repeated = best_time(() => planner.place(0, pixels))
  compare("{pixel_count} pixels in {hits.count(n => n > 0)} cells", repeated, once + reading * 3)
}

fn main() {
  grid = Grid.new(Point { x: -520.0, y: -520.0 }, 40.0, 26, 26, 16)
  var planner = Planner.new(armindex.lay_out(five_joint_arm(), grid, []), 1)
  box = grid.cells_in_box(Point { x: 150.0, y: -100.0 }, Point { x: 350.0, y: 100.0, z: 200.0 })
  check_repeats(edit planner, box.filter(cell => cell % 3 == 0), 640 * 480)

  // The planner has one way for small obstacles and another for large ones.
  var rng = random.new(1)
  for share in [0.4, 0.3, 0.2, 0.03, 0.003] {
    cells = List.filled_by(grid.cell_count, cell => u32(cell)).filter(_ => rng.chance(share))
    for pixel_count in [160 * 120, 640 * 480] { check_repeats(edit planner, cells, pixel_count) }
  }
}
