// Compares requests that name an obstacle with plain lists of the other obstacles' cells, in random
// networks. Requests that name none are mixed in, so that anything left behind would show.

import armindex { Cell, Grid, Move, Planner, Point, Roadmap, Route }
import random
import ./plain { PlainMove, PlainWayOut }
import ./plain_search { PlainRoute, plain_route }
import ./random_ways_out { cell_count, pose_count, random_cells, random_moves, random_place }

fn as_plain(route: Route) -> PlainRoute {
  PlainRoute { cost: route.cost, poses: route.poses(), moves: route.moves() }
}

test "a request gets the very answer that the obstacles it doesn't name allow" (seed: u32) {
  var rng = random.new(seed)

  // The lower costs give many ties.
  moves = random_moves(1, [3, 50][rng.below(2)], edit rng)
  count = [1, 1 + rng.below(16)][rng.below(2)]
  sweeps = moves.map(_ => List.filled_by(count, _ => random_cells(rng.below(3), edit rng)))
  grid = Grid.new(Point {}, 1.0, 6, 5, cell_count / 30)
  poses = List.filled_by(pose_count, i => [F64(i)].list())
  map = Roadmap.record_stretches(grid, poses, moves, count, (id, stretch) => sweeps[id][stretch])

  var planner = Planner.new(map, 3, cache_size: [0, 100_000][rng.below(2)])
  var obstacles = List.filled(3, List<Cell>())
  for _ in 0..8 {
    moved = rng.below(3)
    obstacles[moved] = match rng.below(8) {
      0 => []
      1 => random_cells(50, edit rng)
      2..=4 => obstacles.flatten().filter(_ => rng.chance(0.5))
      else => random_cells(rng.below(12), edit rng)
    }

    planner.place(moved, obstacles[moved])
    for _ in 0..4 {
      may_touch: Int? = if rng.chance(0.7) { rng.below(3) } else { none }
      avoided = plain.cells_to_avoid(obstacles, may_touch)
      blocked = sweeps.map(move => move.map(stretch => stretch.any(cell => avoided.has(cell))))
      model = List.filled_by(moves.size, id => {
        Move { from, to, cost } = moves[id]
        PlainMove { from, to, cost, is_blocked: blocked[id].has(true) }
      })

      (id, goal) = (rng.below(moves.size), u32(rng.below(pose_count)))
      if rng.chance(0.5) {
        expect planner.route(moves[id].from, goal, may_touch).map(route => as_plain(route))
          == plain_route(pose_count, model, moves[id].from, goal)
        continue
      }

      place = random_place(moves[id].cost, count, edit rng)
      expected = plain.way_out(model, model[id], blocked[id], place, goal)
      way = planner.route_from_move(u32(id), place, goal, may_touch) else {
        expect expected is none
        continue
      }

      expect expected
        == PlainWayOut { end: way.end, time_to_end: way.time_to_end, total: way.total }
      expect plain_route(pose_count, model, way.end, goal) == as_plain(way.route)
    }
  }
}
