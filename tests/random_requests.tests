// Compares both kinds of request with plain lists of cells, in random networks with stretches.

import armindex { Cell, Grid, Planner, Point, PoseId, Roadmap }
import random
import ./as_plain { as_plain_moves, as_plain_route }
import ./plain { PlainMove, PlainWayOut }
import ./plain_search { plain_route }
import ./random_inputs { random_cells, random_move, random_obstacle }

const pose_count = 16
const move_count = 70
const obstacle_count = 3

// A planner, with plain lists of the sweeps and the obstacles that it was given.
type Table { planner: Planner, sweeps: List<List<List<Cell>>>, obstacles: List<List<Cell>> }

fn random_table(
  lowest_cost: Int,
  highest_cost: Int,
  stretch_count: Int,
  edit rng: random.Rng,
) -> Table {
  grid = Grid.new(Point {}, 1.0, 6, 5, 4)
  poses = List.filled_by(pose_count, i => [F64(i)].list())
  moves =
    List.filled_by(move_count, _ => random_move(pose_count, lowest_cost, highest_cost, edit rng))
  sweeps = moves.map(_ => {
    List.filled_by(stretch_count, _ => random_cells(grid, rng.below(3), edit rng))
  })

  map = Roadmap.record_stretches(grid, poses, moves, stretch_count, (id, stretch) => {
    sweeps[id][stretch]
  })

  planner = Planner.new(map, obstacle_count, cache_size: [0, 100_000][rng.below(2)])
  Table { planner, sweeps, obstacles: List.filled(obstacle_count, List<Cell>()) }
}

// An ordinary obstacle has fewer cells than the limit.
fn Table.change_an_obstacle(edit self, cell_limit: Int, edit rng: random.Rng) {
  (grid, obstacle) = (@planner.map.grid, rng.below(obstacle_count))
  ordinary = random_cells(grid, rng.below(cell_limit), edit rng)
  @obstacles[obstacle] = random_obstacle(grid, @obstacles, ordinary, edit rng)
  if @obstacles[obstacle].is_empty() and rng.chance(0.5) {
    @planner.remove(obstacle)
  } else {
    @planner.place(obstacle, @obstacles[obstacle])
  }
}

// What the plain lists say is blocked, for a request that may name an obstacle.
data Model { may_touch: Int?, blocked_stretches: List<List<Bool>>, moves: List<PlainMove> }

fn Table.model(self, may_touch: Int?) -> Model {
  avoided = plain.cells_to_avoid(@obstacles, may_touch)
  blocked = @sweeps.map(move => move.map(stretch => stretch.any(cell => avoided.has(cell))))
  moves = as_plain_moves(@planner.map.moves(), id => blocked[id].has(true))
  Model { may_touch, blocked_stretches: blocked, moves }
}

fn Table.check_route(edit self, model: Model, from: PoseId, goal: PoseId) {
  expect @planner.route(from, goal, model.may_touch).map(route => as_plain_route(route))
    == plain_route(pose_count, model.moves, from, goal)
}

// Half of the places are at or next to a border or an end.
fn random_place(cost: Int, stretch_count: Int, edit rng: random.Rng) -> Int {
  if rng.chance(0.5) { return rng.below(cost + 1) }
  (rng.below(stretch_count + 1) * cost / stretch_count + rng.below(3) - 1).clamp(0, cost)
}

fn Table.check_random_way_out(edit self, model: Model, edit rng: random.Rng) {
  (id, goal) = (rng.below(move_count), u32(rng.below(pose_count)))
  place = random_place(model.moves[id].cost, @planner.map.stretch_count, edit rng)
  expected = plain.way_out(model.moves, model.moves[id], model.blocked_stretches[id], place, goal)
  way = @planner.route_from_move(u32(id), place, goal, model.may_touch) else {
    expect expected is none
    return
  }

  expect expected == PlainWayOut { end: way.end, time_to_end: way.time_to_end, total: way.total }
  expect plain.cost_of_following(model.moves, way.route.poses(), way.route.moves())
    == way.total - way.time_to_end

  // Its route is the plain one, and so is that of an ordinary request from the same end.
  expect plain_route(pose_count, model.moves, way.end, goal) == as_plain_route(way.route)
  @check_route(model, way.end, goal)
}

test "a way out is the plain one, as obstacles overlap, move and go" (seed: u32) {
  var rng = random.new(seed)

  // The lowest costs give many ties, and stretches that are shorter than a millisecond.
  (lowest, highest) = [(1, 4), (1, 50), ((1 << 32) - 3, (1 << 32) - 1)][rng.below(3)]
  var table = random_table(lowest, highest, 1 + rng.below(16), edit rng)
  for _ in 0..8 {
    table.change_an_obstacle(8, edit rng)
    model = table.model(none)
    for _ in 0..8 { table.check_random_way_out(model, edit rng) }

    for id, move in model.moves { expect table.planner.is_blocked(u32(id)) == move.is_blocked }
    expect table.planner.blocked_count() == model.moves.count(move => move.is_blocked)
  }
}

// Requests that name no obstacle are mixed in, so that anything left behind would show.
test "a request gets the very answer that the obstacles it doesn't name allow" (seed: u32) {
  var rng = random.new(seed)

  // The lower costs give many ties.
  highest = [3, 50][rng.below(2)]
  stretch_count = [1, 1 + rng.below(16)][rng.below(2)]
  var table = random_table(1, highest, stretch_count, edit rng)
  for _ in 0..8 {
    table.change_an_obstacle(12, edit rng)
    for _ in 0..4 {
      model = table.model(if rng.chance(0.7) { rng.below(obstacle_count) } else { none })
      if rng.chance(0.5) {
        table.check_route(model, u32(rng.below(pose_count)), u32(rng.below(pose_count)))
      } else {
        table.check_random_way_out(model, edit rng)
      }
    }
  }
}
