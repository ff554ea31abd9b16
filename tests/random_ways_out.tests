// Compares routes from partway through a move with plain lists of cells, in random networks.

import armindex { Cell, Grid, Move, Planner, Point, Roadmap }
import random
import ./plain { PlainMove, PlainWayOut }

pub const pose_count = 16
pub const cell_count = 120

pub fn random_cells(count: Int, edit rng: random.Rng) -> List<Cell> {
  List.filled_by(count, _ => u32(rng.below(cell_count)))
}

pub fn random_moves(lowest_cost: Int, highest_cost: Int, edit rng: random.Rng) -> List<Move> {
  List.filled_by(70, _ => {
    from = rng.below(pose_count)
    to = (from + 1 + rng.below(pose_count - 1)) % pose_count
    cost = lowest_cost + rng.below(highest_cost - lowest_cost + 1)
    Move { from: u32(from), to: u32(to), cost: u32(cost) }
  })
}

// Half of the places are at or next to a border or an end.
pub fn random_place(cost: Int, stretch_count: Int, edit rng: random.Rng) -> Int {
  if rng.chance(0.5) { return rng.below(cost + 1) }
  (rng.below(stretch_count + 1) * cost / stretch_count + rng.below(3) - 1).clamp(0, cost)
}

test "a way out is the plain one, as obstacles overlap, move and go" (seed: u32) {
  var rng = random.new(seed)

  // The lowest costs give many ties, and stretches that are shorter than a millisecond.
  (lowest, highest) = [(1, 4), (1, 50), ((1 << 32) - 3, (1 << 32) - 1)][rng.below(3)]
  moves = random_moves(lowest, highest, edit rng)
  count = 1 + rng.below(16)
  sweeps = moves.map(_ => List.filled_by(count, _ => random_cells(rng.below(3), edit rng)))
  grid = Grid.new(Point {}, 1.0, 6, 5, 4)
  poses = List.filled_by(pose_count, i => [F64(i)].list())
  map = Roadmap.record_stretches(grid, poses, moves, count, (id, stretch) => sweeps[id][stretch])

  var planner = Planner.new(map, 3, cache_size: [0, 100_000][rng.below(2)])
  var obstacles = List.filled(3, List<Cell>())
  for _ in 0..8 {
    obstacle = rng.below(3)
    obstacles[obstacle] = match rng.below(8) {
      0 => []
      1 => random_cells(50, edit rng)
      2..=3 => obstacles.flatten().filter(_ => rng.chance(0.5))
      else => random_cells(rng.below(8), edit rng)
    }

    if obstacles[obstacle].is_empty() {
      planner.remove(obstacle)
    } else {
      planner.place(obstacle, obstacles[obstacle])
    }

    occupied = Set.of(obstacles.flatten())
    blocked = sweeps.map(move => move.map(stretch => stretch.any(cell => occupied.has(cell))))
    model = List.filled_by(moves.size, id => {
      Move { from, to, cost } = moves[id]
      PlainMove { from, to, cost, is_blocked: blocked[id].has(true) }
    })

    for _ in 0..8 {
      (id, goal) = (rng.below(moves.size), u32(rng.below(pose_count)))
      place = random_place(moves[id].cost, count, edit rng)
      expected = plain.way_out(model, model[id], blocked[id], place, goal)
      way = planner.route_from_move(u32(id), place, goal) else {
        expect expected is none
        continue
      }

      expect expected
        == PlainWayOut { end: way.end, time_to_end: way.time_to_end, total: way.total }
      expect plain.cost_of_following(model, way.route.poses(), way.route.moves())
        == way.total - way.time_to_end
      ordinary = planner.route(way.end, goal) else panic("the end has a route")
      expect way.route.poses() == ordinary.poses() and way.route.moves() == ordinary.moves()
    }

    for id, move in model { expect planner.is_blocked(u32(id)) == move.is_blocked }
    expect planner.blocked_count() == model.count(move => move.is_blocked)
  }
}
