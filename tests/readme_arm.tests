// Tests the answers that README.md's arm gives, from laying it out to its routes.

import armindex { Cell, Grid, Layout, Move, Planner, Point, Roadmap }
import ./readme_example {
  bottle_cells, gear_cells, readme_arm, readme_grid, readme_roadmap, readme_stations,
}

fn sorted_moves(map: Roadmap) -> List<Move> { map.moves().sorted_by(move => (move.from, move.to)) }

test "with no neighbors, stations are only joined through station 0" {
  stations: List<List<F64>> = [[0.0, 0.0, 0.0], [-60.0, 65.0, 70.0], [60.0, 65.0, 70.0]]
  var planner = Planner.new(readme_roadmap(stations, Layout { pose_count: 0, neighbors: 0 }), 0)
  expect sorted_moves(planner.map)
    == [Move { from: 0, to: 1, cost: 1_167 }, Move { from: 0, to: 2, cost: 1_167 }]

  route = planner.route(1, 2) else panic("stations are joined")
  expect route.poses() == [1, 0, 2] and route.cost == 2_334
}

test "a later station's move to station 0 joins an earlier one" {
  // The straight move from station 0 to station 1 would leave this grid.
  grid = Grid.new(readme_grid().corner, 20.0, 28, 36, 22)
  stations: List<List<F64>> = [
    [-90.0, 0.0, 90.0],
    [90.0, 30.0, 60.0],
    [90.0, 0.0, 90.0],
    [-100.0, 0.0, 90.0],
  ]
  map = armindex.lay_out(readme_arm(), grid, stations, Layout { pose_count: 0, neighbors: 1 })
  expect sorted_moves(map) == [
    Move { from: 0, to: 2, cost: 3_000 },
    Move { from: 0, to: 3, cost: 167 },
    Move { from: 1, to: 2, cost: 500 },
  ]

  var planner = Planner.new(map, 0)
  expect planner.route(0, 1)?.cost == 3_500

  no_neighbors = Layout { pose_count: 0, neighbors: 0 }
  expect armindex.lay_out(readme_arm(), grid, stations, no_neighbors) fails :station_cut_off(1)
  expect "{armindex.LayoutError.station_cut_off(1)}"
    == "no route joins station 1 to station 0: try more poses or neighbors"
}

test "a move of 1 ms between equal stations is blocked like any other, with 16 stretches" {
  layout = Layout { pose_count: 0, stretch_count: 16 }
  var planner = Planner.new(readme_roadmap([readme_stations[1], readme_stations[1]], layout), 1)
  expect planner.map.moves() == [Move { from: 0, to: 1, cost: 1 }]

  planner.place(0, gear_cells())
  expect planner.route(0, 1) is none
  expect planner.route(0, 1, may_touch: 0)?.cost == 1
  expect planner.route_from_move(0, 0, goal: 1) is none
  expect planner.route_from_move(0, 1, goal: 1)?.total == 0
}

test "a planner for no obstacles gives routes, and refuses obstacle 0" {
  var planner = Planner.new(readme_roadmap(), 0)
  expect planner.route(0, 1)?.cost == 2_005
  expect planner.place(0, []) fails :no_such_obstacle(0)
  expect planner.place(0, gear_cells()) fails :no_such_obstacle(0)
  expect planner.remove(0) fails :no_such_obstacle(0)
  expect planner.route(0, 1, may_touch: 0) fails :no_such_obstacle(0)
  expect planner.route_from_move(0, 0, goal: 1, may_touch: 0) fails :no_such_obstacle(0)
  expect "{armindex.PlanError.no_such_obstacle(0)}"
    == "obstacle 0 is outside the planner's obstacle_count"
}

test "a thin part blocks if its top is at the tabletop, but not if it's read just under it" {
  var planner = Planner.new(readme_roadmap(), 1)
  (low, high) = (Point { x: 114.0, y: 209.0, z: -3.0 }, Point { x: 144.0, y: 239.0 })
  level = readme_grid().cells_in_box(low, high)
  planner.place(0, level)
  expect level.size == 6 and planner.route(0, 1) is none

  sunken = readme_grid().cells_in_box(low, Point { ..high, z: -0.1 })
  planner.place(0, sunken)
  expect sunken.is_empty() and planner.blocked_count() == 0
  expect planner.route(0, 1)?.cost == 2_005
}

test "naming the gear doesn't excuse a sensor's reading of it" {
  var planner = Planner.new(readme_roadmap(), 3)
  (gear, bottle, reading) = (0, 1, 2)
  planner.place(gear, gear_cells())
  planner.place(bottle, bottle_cells())
  planner.place(reading, gear_cells())
  expect planner.route(0, 1, may_touch: gear) is none

  planner.remove(reading)
  expect planner.route(0, 1, may_touch: gear)?.cost == 2_643
  expect planner.route(0, 1) is none
}

test "the arm backs out of a move that the bottle blocks" {
  var planner = Planner.new(readme_roadmap(layout: Layout { stretch_count: 8 }), 1)
  route = planner.route(0, 1) else panic("stations are joined")
  (id, came_from) = (route.moves()[3], route.poses()[3])
  move = planner.map.moves()[id]
  place = if came_from == move.from { 50 } else { move.cost - 50 }

  planner.place(0, bottle_cells())
  expect planner.is_blocked(id)
  way = planner.route_from_move(id, place, goal: 1) else panic("the way back is open")
  expect way.end == came_from and way.time_to_end == 50
  expect way.route.moves().size == 15 and way.total == 2_385
}
