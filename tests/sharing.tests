// Tests obstacles that share cells, in a grid of a club's size and with more obstacles than a club
// has. The planner scans 4,096 cells at a time, so a small grid would hide a slip in where it
// looks.

import armindex { Cell, Grid, Move, Planner, Point, Roadmap }
import random
import ./plain

const cell_count = 52 * 52 * 31

fn planner_for(sweeps: [List<Cell>], obstacle_count: Size) -> Planner {
  grid = Grid.new(Point {}, 20.0, 52, 52, 31)
  moves = List.filled(sweeps.size, Move { from: 0, to: 1, cost: 1 })
  Planner.new(Roadmap.record(grid, [[0.0], [1.0]], moves, id => sweeps[id]), obstacle_count)
}

test "a shared cell stays blocked when the first obstacle in it moves far away" {
  (shared, away) = each((u32(0), u32(5_408)), (u32(cell_count - 1), u32(0)))
  var planner = planner_for([[shared]], 2)
  planner.place(0, [shared])
  planner.place(1, [shared])
  planner.place(0, [away])
  expect planner.is_blocked(0)

  planner.remove(1)
  expect not planner.is_blocked(0)
}

test "a shared cell stays blocked whichever obstacle is left in it" {
  var planner = planner_for([[0]], 70)
  for other in 1..70 {
    for (first, last) in [(0, other), (other, 0)] {
      planner.place(first, [0])
      planner.place(last, [0])
      planner.remove(first)
      expect planner.is_blocked(0)

      planner.remove(last)
      expect not planner.is_blocked(0)
    }
  }
}

test "a dozen obstacles that jump around the grid block exactly their cells' moves" {
  var rng = random.new(1)

  // The spots are few, so that they're often shared, and are on both sides of a scan's edges.
  spots: List<Cell> = [0, 1, 52, 63, 64, 2_704, 4_095, 4_096, 8_192, 40_959, 81_920, cell_count - 1]
  sweeps = List.filled_by(70, _ => spots.filter(_ => rng.chance(0.12)))
  var planner = planner_for(sweeps, 12), obstacles = List.filled(12, List<Cell>())
  for _ in 0..600 {
    obstacle = rng.below(12)
    if rng.chance(0.3) {
      obstacles[obstacle] = []
      planner.remove(obstacle)
    } else {
      obstacles[obstacle] = spots.filter(_ => rng.chance(0.15))
      planner.place(obstacle, obstacles[obstacle])
    }

    occupied = obstacles.flatten()
    for id, sweep in sweeps {
      expect planner.is_blocked(u32(id)) == sweep.any(cell => occupied.has(cell))
    }
  }
}

test "naming one of a dozen obstacles opens a move just if no other is in its sweep" {
  var rng = random.new(1), opened = 0
  spots: List<Cell> = [0, 63, 64, 4_095, 4_096, 40_959, cell_count - 1]
  for swept in spots {
    var planner = planner_for([[swept]], 12), obstacles = List.filled(12, List<Cell>())
    for _ in 0..40 {
      moved = rng.below(12)
      obstacles[moved] = spots.filter(_ => rng.chance(0.15))
      planner.place(moved, obstacles[moved])
      for named in 0..12 {
        is_open = planner.route(0, 1, may_touch: named) is not none
        expect is_open != plain.cells_to_avoid(obstacles, named).has(swept)
        if is_open and planner.is_blocked(0) { opened += 1 }
      }
    }
  }

  expect opened >= 30
}
