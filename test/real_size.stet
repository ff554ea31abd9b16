// Checks a roadmap of the size that a club would use, after it has been saved and loaded. Blocked
// moves are compared with sweeps that never went through the index, and routes with a plain search.

import armindex { Arm, Grid, Joint, Layout, Move, Planner, Point, Roadmap }
import random
import ../bench/club { club_grid }
import ../bench/scene { random_pillar }
import ../offline/sweep { stretch_cells }
import ./mismatch { Mismatch }

// The cheapest cost from pose 0 to each pose, by trying every open move until none helps.
fn plain_costs(pose_count: u32, open_moves: [Move]) -> List<Int?> {
  var costs = List<Int?>.filled(pose_count, none), has_improved = true
  costs[0] = 0
  while has_improved {
    has_improved = false
    for move in open_moves {
      for (start, end) in [(move.from, move.to), (move.to, move.from)] {
        so_far = costs[start] else continue
        if costs[end] is some(known) and known <= so_far + move.cost { continue }
        costs[end] = so_far + move.cost
        has_improved = true
      }
    }
  }

  costs
}

fn main() {
  joint = Joint {
    axis: :y,
    low: -90.0,
    high: 90.0,
    speed: 90.0,
    link: Point { z: 180.0 },
    radius: 20.0,
  }

  arm = Arm.new(Point {}, [
    Joint { ..joint, axis: :z, low: -170.0, high: 170.0, link: Point { z: 100.0 } },
    joint,
    joint,
    Joint { ..joint, link: Point { z: 50.0 } },
    Joint { ..joint, axis: :x, link: Point { z: 70.0 } },
  ])

  grid = club_grid()
  built = armindex.lay_out(arm, grid, [[0.0; 5].list()], Layout { pose_count: 5_000 })
  moves = built.moves()
  sweeps = moves.map(move => {
    stretch_cells(arm, grid, built.pose(move.from), built.pose(move.to), 0, stretch_count: 1)
  })

  var planner = Planner.new(Roadmap.from_bytes(built.to_bytes()), 4), rng = random.new(1)
  var obstacles = List.filled(4, List<u32>()), routes = 0, dead_ends = 0
  for frame in 0..12 {
    pillar = random_pillar(grid, 200.0, edit rng)

    // Some obstacles have holes, as a sensor's readings do, and some are taken away.
    share = [1.0, 0.1, 1.0, 0.5, 0.0][frame % 5]
    obstacles[frame % 4] = pillar.filter(_ => rng.chance(share))

    // Some also lie on the others, as a reading of known boxes does.
    if frame % 3 == 1 {
      on_others = obstacles.flatten().filter(_ => rng.chance(0.6))
      obstacles[frame % 4].append(on_others)
    }

    planner.place(frame % 4, obstacles[frame % 4])

    var is_occupied = List.filled(grid.cell_count, false), open_moves = List<Move>()
    for cell in obstacles.flatten() { is_occupied[cell] = true }
    for id, sweep in sweeps {
      is_blocked = sweep.any(cell => is_occupied[cell])
      if planner.is_blocked(u32(id)) != is_blocked { fail Mismatch { frame, what: "move {id}" } }
      if not is_blocked { open_moves.push(moves[id]) }
    }

    if planner.blocked_count() != moves.size - open_moves.size {
      fail Mismatch { frame, what: "the count of blocked moves" }
    }

    costs = plain_costs(built.pose_count(), open_moves)
    for to in 0..built.pose_count() by 25 {
      if planner.route(0, to)?.cost != costs[to] { fail Mismatch { frame, what: "pose {to}" } }
      if costs[to] is none { dead_ends += 1 } else { routes += 1 }
    }
  }

  Console.print("{moves.size} moves, {routes} routes and {dead_ends} dead ends agree")
  if routes < 1_000 or dead_ends < 50 {
    fail Mismatch { frame: 12, what: "too few of one outcome" }
  }
}
