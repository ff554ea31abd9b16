// Tests the planner as a user sees it, on networks whose sweeps are given by hand or at random.

import armindex { Cell, Grid, Move, Planner, Point, Roadmap }
import random
import sim
import ./as_plain { as_plain_moves }
import ./plain
import ./random_inputs { cube_at, random_cube, random_move, random_obstacle }

// There are two ways from pose 0 to pose 2. Move 0 goes straight there through cells 0 and 1. Moves
// 1 and 2 cost more, and go by way of pose 1 and cell 2. Nothing sweeps cell 3.
fn triangle() -> Planner {
  moves = [
    Move { from: 0, to: 2, cost: 10 },
    Move { from: 0, to: 1, cost: 7 },
    Move { from: 2, to: 1, cost: 8 },
  ]
  grid = Grid.new(Point {}, 10.0, 4, 1, 1)
  Planner.new(
    Roadmap.record(grid, [[0.0], [1.0], [2.0]], moves, id => if id == 0 { [0, 1] } else { [2] }),
    3,
  )
}

test "a route goes around an obstacle, and there's none once every way is blocked" {
  var planner = triangle()
  planner.place(0, [3])
  expect planner.route(0, 2)?.cost == 10

  planner.place(0, [1])
  detour = planner.route(0, 2) else panic("cell 2 is free")
  expect detour.cost == 15 and detour.poses() == [0, 1, 2] and detour.moves() == [1, 2]

  planner.place(1, [2])
  expect planner.route(0, 2) is none and planner.blocked_count() == 3
}

test "a move stays blocked until the last obstacle in its sweep has gone" {
  var planner = triangle()
  planner.place(0, [0])
  planner.place(1, [0, 0])
  planner.place(2, [1])
  last = each(0..3)
  for obstacle in [(last + 1) % 3, (last + 2) % 3, (last + 2) % 3] {
    planner.remove(obstacle)
    expect planner.is_blocked(0)
  }

  planner.remove(last)
  expect not planner.is_blocked(0)
}

test "a move is blocked, and counted once, while any of its stretches has an occupied cell" {
  (grid, count) = (Grid.new(Point {}, 1.0, 16, 2, 1), each(2..=16))
  moves = [Move { from: 0, to: 1, cost: 9 }, Move { from: 0, to: 1, cost: 5 }]
  map = Roadmap.record_stretches(grid, [[0.0], [1.0]], moves, count, (move, stretch) => [
    16 * move + u32(stretch),
  ])
  var planner = Planner.new(map, count)
  for stretch in 0..count { planner.place(stretch, [16 + u32(stretch)]) }
  for stretch in 0..count {
    expect planner.is_blocked(1) and planner.blocked_count() == 1 and planner.route(0, 1)?.cost == 9
    planner.remove(stretch)
  }

  expect planner.blocked_count() == 0 and planner.route(0, 1)?.cost == 5
}

test "staying put takes no moves, even among obstacles" {
  var planner = triangle()
  planner.place(0, [0, 1, 2, 3])
  route = planner.route(1, 1) else panic("no move is needed")
  expect route.cost == 0 and route.poses() == [1] and route.moves() == []
}

test "a route that the caller keeps isn't changed by replanning" {
  var planner = triangle()
  first = planner.route(0, 2) else panic("nothing is blocked")
  planner.place(0, [0])
  expect planner.route(0, 2)?.cost == 15
  expect first.cost == 10 and first.poses() == [0, 2]
}

test "planning carries on after a smaller roadmap's route is stored over the one that was lent" {
  lone_pose = Roadmap.record(Grid.new(Point {}, 1.0, 1, 1, 1), [[0.0]], [], _ => [])
  var planner = triangle(), other = Planner.new(lone_pose, 0)
  edit lent = planner.route(0, 2) else panic("nothing is blocked")
  edit smaller = other.route(0, 0) else panic("no move is needed")
  swap(edit lent, edit smaller)

  planner.place(0, [0])
  detour = planner.route(0, 2) else panic("cell 2 is free")
  expect detour.cost == 15 and detour.poses() == [0, 1, 2] and detour.moves() == [1, 2]
}

test "asking for a route and reading it allocates nothing" {
  var planner = triangle(), cost: Int? = none
  expect sim.bytes_allocated(() => cost = planner.route(0, 2)?.cost) == 0 and cost == 10
}

test "a number that's out of range is refused, and changes nothing" {
  var planner = triangle()
  planner.place(0, [0])
  expect planner.place(0, [2, 4]) fails :no_such_cell(4)
  expect planner.place(3, [2]) fails :no_such_obstacle(3)
  expect planner.remove(-1) fails :no_such_obstacle(-1)
  expect planner.route(0, 3) fails :no_such_pose(3)
  expect planner.route(9, 0) fails :no_such_pose(9)
  expect planner.is_blocked(0) and planner.blocked_count() == 1
}

test "a roadmap may have no moves" {
  var planner =
    Planner.new(Roadmap.record(Grid.new(Point {}, 1.0, 1, 1, 1), [[0.0], [1.0]], [], _ => []), 1)
  planner.place(0, [0])
  expect planner.route(0, 1) is none
}

const pose_count = 20

type Obstacle = Int where 0 <= it < 3
type AnyCell = u32 where it < 60
type FewCells = List<AnyCell> where it.size <= 6
type AnyPose = u32 where it < pose_count
type Change = scatter(Obstacle, FewCells) | block(Obstacle, AnyCell) | remove(Obstacle)
data Step { change: Change, from: AnyPose, to: AnyPose }
type Steps = List<Step> where it.size <= 12

test "a planner agrees with plain lists of cells, as obstacles change" (seed: u32, steps: Steps) {
  var rng = random.new(seed)
  grid = Grid.new(Point {}, 1.0, 5, 4, 3)
  moves = List.filled_by(70, _ => random_move(pose_count, 1, 50, edit rng))
  sweeps = moves.map(_ => random_cube(grid, 2.0, edit rng))
  map = Roadmap.record(grid, List.filled_by(pose_count, i => [F64(i)]), moves, id => sweeps[id])
  var planner = Planner.new(map, 3), obstacles = List.filled(3, List<Cell>())
  for step in steps {
    (obstacle, cells): (Int, List<Cell>) = match step.change {
      :scatter(which, scattered) => (which, scattered.map(cell => u32(cell)))
      :block(which, corner) => (which, cube_at(grid, corner, 1.0))
      :remove(which) => (which, [])
    }

    if step.change is :remove(_) {
      planner.remove(obstacle)
    } else {
      planner.place(obstacle, cells)
    }

    obstacles[obstacle] = cells

    occupied = obstacles.flatten()
    model = as_plain_moves(moves, id => sweeps[id].any(cell => occupied.has(cell)))
    for id, move in model { expect planner.is_blocked(u32(id)) == move.is_blocked }
    expect planner.blocked_count() == model.count(move => move.is_blocked)

    cheapest = plain.cheapest_cost(model, step.from, step.to)
    found = planner.route(step.from, step.to)
    expect found?.cost == cheapest
    if found is some(route) {
      expect plain.cost_of_following(model, route.poses(), route.moves()) == cheapest
    }
  }
}

// Boxes slide over each other, and two sensors see parts of them, so cells keep changing owners.
test "obstacles that overlap block exactly their cells' moves, whichever goes first" (seed: u32) {
  var rng = random.new(seed)
  grid = Grid.new(Point {}, 1.0, 9, 8, 6)
  sweeps = List.filled_by(90, _ => random_cube(grid, F64(rng.below(3)), edit rng))
  moves = List.filled(90, Move { from: 0, to: 1, cost: 1 })
  map = Roadmap.record(grid, [[0.0], [1.0]], moves, id => sweeps[id])
  var planner = Planner.new(map, 4, cache_size: each(0, 100_000))
  var obstacles = List.filled(4, List<Cell>())
  for _ in 0..16 {
    obstacle = rng.below(4)
    cube = cube_at(grid, u32(rng.below(150)), 3.0)
    obstacles[obstacle] = random_obstacle(grid, obstacles, cube, edit rng)
    planner.place(obstacle, obstacles[obstacle])
    occupied = Set.of(obstacles.flatten())
    for id, sweep in sweeps {
      expect planner.is_blocked(u32(id)) == sweep.any(cell => occupied.has(cell))
    }
  }
}
