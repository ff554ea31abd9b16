// Tests naming an obstacle that the arm may touch, in cases that were worked by hand.

import armindex { MoveId, Planner, Point, PoseId }
import sim
import ./roadmaps { each_planner, network, turning_bar }

// A route's moves and its cost.
fn ask(
  edit planner: Planner,
  from: PoseId,
  to: PoseId,
  may_touch: Int? = none,
) -> (List<MoveId>, Int)? {
  route = try planner.route(from, to, may_touch)
  expect route.poses().first() == from and route.poses().last() == to
  (copy route.moves(), route.cost)
}

test "a route may go to and from the part that's named, for that request alone" {
  var planner = each_planner(network(), 3)
  planner.place(0, [6])
  expect ask(edit planner, 0, 3) is none
  expect ask(edit planner, 0, 3, may_touch: 0) == ([2, 3], 310)
  expect ask(edit planner, 3, 0, may_touch: 0) == ([3, 2], 310)

  expect planner.is_blocked(3) and planner.blocked_count() == 1
  expect ask(edit planner, 0, 3) is none
}

test "the named obstacle causes no detour, and one that's off the table makes no difference" {
  var planner = each_planner(network(), 3)
  planner.place(1, [5])
  expect ask(edit planner, 0, 2) == ([0, 1], 500)
  expect ask(edit planner, 0, 2, may_touch: 2) == ([0, 1], 500)
  expect ask(edit planner, 0, 2, may_touch: 1) == ([2], 300)
}

test "the obstacles that aren't named are still in the way" {
  var planner = each_planner(network(), 3)
  planner.place(0, [6])
  planner.place(1, [5])
  expect ask(edit planner, 0, 3, may_touch: 0) == ([0, 1, 3], 510)
  expect ask(edit planner, 0, 3, may_touch: 1) is none
}

test "the named obstacle may be touched wherever it has moved to" {
  var planner = each_planner(network(), 3)
  planner.place(0, [6])
  planner.place(0, [4, 5])
  expect ask(edit planner, 0, 3) is none
  expect ask(edit planner, 0, 3, may_touch: 0) == ([2, 3], 310)
}

test "another obstacle in the named one's cell or move still blocks, whichever came first" {
  var planner = each_planner(network(), 3)
  planner.place(0, [6])
  planner.place(1, [each(6, 7)])
  named = each(0, 1)
  expect ask(edit planner, 0, 3, may_touch: named) is none

  planner.remove(1 - named)
  expect ask(edit planner, 0, 3, may_touch: named) == ([2, 3], 310)
  expect ask(edit planner, 0, 3) is none
}

test "a route that names an unknown obstacle is refused, after any other fault" {
  var planner = each_planner(network(), 3)
  for unknown in [3, -1, 1 << 32, Int.min_value(), Int.max_value()] {
    expect planner.route(0, 2, may_touch: unknown) fails :no_such_obstacle(unknown)
    expect planner.route(1, 1, may_touch: unknown) fails :no_such_obstacle(unknown)
  }

  expect planner.route(0, 4, may_touch: 3) fails :no_such_pose(4)
  expect planner.route(5, 4, may_touch: 3) fails :no_such_pose(5)
}

test "a laid-out arm reaches a station whose tip is in the part" {
  var planner = Planner.new(turning_bar(each(1, 8)), 1)
  (low, high) = (Point { x: -15.0, y: 185.0, z: 45.0 }, Point { x: 15.0, y: 215.0, z: 55.0 })
  planner.place(0, planner.map.grid.cells_in_box(low, high))
  expect ask(edit planner, 0, 1) is none
  expect ask(edit planner, 0, 1, may_touch: 0) == ([0], 2_000)
}

test "a route that names an obstacle allocates nothing" {
  var planner = each_planner(network(), 3), cost: Int? = none
  planner.place(0, [5, 6])
  planner.place(1, [5])
  expect sim.bytes_allocated(() => cost = planner.route(0, 3, may_touch: 0)?.cost) == 0
  expect cost == 510
}

// The end of move 0 to drive to, the time to get there and the total.
fn ask_from(
  edit planner: Planner,
  place: Int,
  goal: PoseId,
  may_touch: Int? = none,
) -> (PoseId, Int, Int)? {
  way = try planner.route_from_move(0, place, goal, may_touch)
  (way.end, way.time_to_end, way.total)
}

test "a way out may go through the named obstacle, and a tie still goes to the nearer end" {
  var planner = each_planner(network(), 3)
  planner.place(0, [3])
  expect ask_from(edit planner, 301, goal: 1) is none
  expect ask_from(edit planner, 301, goal: 1, may_touch: 0) == (1, 99, 99)
  expect ask_from(edit planner, 150, goal: 1) == (0, 150, 550)
  expect ask_from(edit planner, 150, goal: 1, may_touch: 0) == (1, 250, 250)
  expect ask_from(edit planner, 100, goal: 2, may_touch: 0) == (0, 100, 400)
}

test "another obstacle in the named one's cell still closes a way, whichever came first" {
  var planner = each_planner(network(), 3)
  for obstacle in 0..2 { planner.place(obstacle, [3]) }
  for named in 0..3 {
    expect ask_from(edit planner, 301, goal: 1, may_touch: named) is none
    expect ask_from(edit planner, 150, goal: 1, may_touch: named) == (0, 150, 550)
  }
}

test "a way out that names an unknown obstacle is refused, after any other fault" {
  var planner = each_planner(network(), 3)
  for unknown in [3, -1] {
    expect planner.route_from_move(0, 150, 1, may_touch: unknown) fails :no_such_obstacle(unknown)
    expect planner.route_from_move(0, 0, 0, may_touch: unknown) fails :no_such_obstacle(unknown)
  }

  expect planner.route_from_move(4, 150, 1, may_touch: 3) fails :no_such_move(4)
  expect planner.route_from_move(0, 401, 1, may_touch: 3) fails :no_such_place(401)
  expect planner.route_from_move(0, 150, 4, may_touch: 3) fails :no_such_pose(4)
}

test "a way out that names an obstacle allocates nothing" {
  var planner = each_planner(network(), 3), total: Int? = none
  planner.place(0, [3, 5])
  planner.place(1, [5])
  allocated =
    sim.bytes_allocated(() => total = planner.route_from_move(0, 150, 1, may_touch: 0)?.total)
  expect allocated == 0 and total == 250
}
