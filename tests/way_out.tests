// Tests asking for a route from partway through a move, in cases that were worked by hand.

import armindex { MoveId, Planner, Point, PoseId, Roadmap }
import codec
import sim
import ./roadmaps { each_planner, network, turning_bar }

// The end, the time to get there, the moves from there and the total.
type Answer = (PoseId, Int, List<MoveId>, Int)

fn ask(edit planner: Planner, place: Int, goal: PoseId, move: MoveId = 0) -> Answer? {
  way = try planner.route_from_move(move, place, goal)
  expect way.route.poses().first() == way.end and way.route.poses().last() == goal
  (way.end, way.time_to_end, copy way.route.moves(), way.total)
}

test "the end with the least total is chosen" {
  var planner = each_planner(network())
  expect ask(edit planner, 150, goal: 2) == (1, 250, [1], 350)
  expect ask(edit planner, 50, goal: 2) == (0, 50, [2], 350)
}

test "a tie goes to the nearer end, and then to the move's first pose" {
  var planner = each_planner(network())
  expect ask(edit planner, 100, goal: 2) == (0, 100, [2], 400)

  planner = each_planner(network(cost_of_move_2: 100))
  expect ask(edit planner, 200, goal: 2) == (0, 200, [2], 300)

  planner = each_planner(network(cost_of_move_1: 300, cost_of_move_2: 100))
  expect ask(edit planner, 300, goal: 2) == (1, 100, [1], 400)
}

test "an arm backs out from an obstacle ahead, until it's past the border of that stretch" {
  var planner = each_planner(network())
  planner.place(0, [3])
  expect planner.is_blocked(0) and planner.blocked_count() == 1
  expect ask(edit planner, 150, goal: 1) == (0, 150, [2, 1], 550)
  expect ask(edit planner, 300, goal: 1) == (0, 300, [2, 1], 700)
  expect ask(edit planner, 301, goal: 1) is none
}

test "an arm goes on from an obstacle behind it, and the move stays blocked" {
  var planner = each_planner(network())
  planner.place(0, [0])
  expect ask(edit planner, 150, goal: 2) == (1, 250, [1], 350)
  expect ask(edit planner, 100, goal: 2) == (1, 300, [1], 400)
  expect ask(edit planner, 99, goal: 2) is none
  expect planner.is_blocked(0) and planner.blocked_count() == 1
}

test "an arm between two obstacles has no way out, but one that's at an end has" {
  var planner = each_planner(network())
  planner.place(0, [0, 3])
  for goal in 0..u32(4) { expect ask(edit planner, 150, goal) is none }
  expect ask(edit planner, 0, goal: 2) == (0, 0, [2], 300)
  expect ask(edit planner, 400, goal: 1) == (1, 0, [], 0)
}

test "a way stays closed until the last obstacle in it has gone" {
  var planner = each_planner(network())
  for obstacle in 0..2 { planner.place(obstacle, [3]) }
  expect ask(edit planner, 150, goal: 2) == (0, 150, [2], 450)

  first = each(0, 1)
  planner.remove(first)
  expect ask(edit planner, 150, goal: 2) == (0, 150, [2], 450)

  planner.remove(1 - first)
  expect ask(edit planner, 150, goal: 2) == (1, 250, [1], 350)
}

test "a border may fall between two milliseconds" {
  var planner = each_planner(network())
  planner.place(0, [6])
  expect ask(edit planner, 2, goal: 2, move: 3) is none
  expect ask(edit planner, 3, goal: 2, move: 3) == (2, 7, [], 7)

  planner.place(0, [9])
  expect ask(edit planner, 7, goal: 3, move: 3) == (3, 7, [], 7)
  expect ask(edit planner, 8, goal: 3, move: 3) is none
}

test "an unknown move or goal, or a place out of range, is refused" {
  var planner = each_planner(network())
  expect planner.route_from_move(4, 0, 2) fails :no_such_move(4)
  expect planner.route_from_move(0, 150, 4) fails :no_such_pose(4)
  for place in [401, -1, 1 << 32, Int.min_value(), Int.max_value()] {
    expect planner.route_from_move(0, place, 2) fails :no_such_place(place)
  }

  expect planner.route_from_move(4, 401, 4) fails :no_such_move(4)
  expect planner.route_from_move(0, 401, 4) fails :no_such_place(401)
}

test "a file from before there were stretches loads with one" {
  // The program wrote this then, for the network above with each move's cells together.
  lines = [
    "41524d5801000000000000000000000000000000000000000000000000000000000000000000f03f0a000000",
    "01000000010000000100000004000000040000000000000000000000000000000000f03f0000000000000040",
    "000000000000084000000000010000009001000001000000020000006400000000000000020000002c010000",
    "03000000020000000a000000000000000200000003000000040000000500000007000000090000000b000000",
    "0c0000000d0000000e000000000101010100050009000d010101edfc7e06",
  ]

  bytes = codec.from_hex(lines.join("")) else panic("it's all hex")
  var planner = Planner.new(Roadmap.from_bytes(bytes), 1)
  expect planner.map.stretch_count == 1 and planner.map.to_bytes() == bytes
  expect ask(edit planner, 150, goal: 2) == (1, 250, [1], 350)
  planner.place(0, [3])
  expect ask(edit planner, 150, goal: 2) is none
}

// A box stands where the bar's tip is halfway through its turn.
fn bar_and_box(stretch_count: Int) -> Planner {
  var planner = Planner.new(turning_bar(stretch_count), 1)
  (low, high) = (Point { x: 185.0, y: -15.0, z: 45.0 }, Point { x: 195.0, y: 15.0, z: 55.0 })
  planner.place(0, planner.map.grid.cells_in_box(low, high))
  planner
}

test "with eight stretches, a laid-out arm can get away from a box, but not past it" {
  var planner = bar_and_box(8)
  expect ask(edit planner, 400, goal: 0) == (0, 400, [], 400)
  expect ask(edit planner, 400, goal: 1) is none
  expect ask(edit planner, 1_600, goal: 1) == (1, 400, [], 400)
  for goal in 0..u32(2) { expect ask(edit planner, 1_000, goal) is none }
}

test "with one stretch, an arm on a blocked move has no way out" {
  var planner = bar_and_box(1)
  expect ask(edit planner, each(400, 1_000, 1_600), goal: each(0, 1)) is none
}

test "asking from partway and reading the answer allocates nothing" {
  var planner = each_planner(network()), total = 0
  allocated = sim.bytes_allocated(() => {
    planner.place(0, [9])
    way = planner.route_from_move(0, 150, 2) else panic("move 0 is clear")
    total = way.time_to_end + way.route.cost
  })

  expect allocated == 0 and total == 350
}

test "an answer that the caller keeps isn't changed by replanning" {
  var planner = Planner.new(network(), 1)
  first = planner.route_from_move(0, 150, 2) else panic("nothing is blocked")
  expect planner.route(0, 3)?.cost == 310 and planner.route_from_move(0, 10, 0)?.total == 10
  expect first.end == 1 and first.total == 350 and first.route.poses() == [1, 2]
}

test "planning carries on after a smaller roadmap's answer is stored over the one that was lent" {
  var planner = Planner.new(network(), 1), other = bar_and_box(1)
  edit lent = planner.route_from_move(0, 0, 0) else panic("no move is needed")
  edit smaller = other.route_from_move(0, 0, 0) else panic("no move is needed")
  swap(edit lent, edit smaller)
  expect ask(edit planner, 150, goal: 3) == (1, 250, [1, 3], 360)
}
