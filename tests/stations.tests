// Tests that laying out joins the stations, and only refuses one that can't be joined.

import armindex { Arm, Grid, Joint, Layout, Move, Planner, Point }
import ../bench/club { club_grid, five_joint_arm }
import ./arms { joint }
import ./readme_example { bottle_cells, readme_roadmap }

test "a row of nine close stations is joined to station 0" {
  grid = club_grid()
  var stations: List<List<F64>> = [[0.0, 0.0, 0.0, 0.0, 0.0]]
  for turn in 162..=170 { stations.push([F64(turn), 50.0, 138.0, -88.0, 58.0]) }
  var planner = Planner.new(armindex.lay_out(five_joint_arm(), grid, stations), 0)
  route = planner.route(0, 1) else panic("stations are joined")
  expect route.poses() == [0, 1] and route.cost == 1_800
  expect planner.route(0, 9)?.cost == 1_889
}

test "two trays are joined by one move, which a box blocks like any other" {
  turns = List.filled_by(9, i => i - 64) + List.filled_by(9, i => i + 56)
  stations = turns.map(turn => [F64(turn), 65.0, 70.0].list())
  layout = Layout { pose_count: 0, stretch_count: each(1, 8) }
  map = readme_roadmap(stations, layout)
  expect map.moves().filter(move => (move.from < 9) != (move.to < 9))
    == [Move { from: 0, to: 9, cost: 2_000 }]

  var planner = Planner.new(map, 1)
  expect planner.route(0, 17)?.cost == 2_134

  planner.place(0, bottle_cells())
  expect planner.route(0, 17) is none
}

test "a station is still cut off if the straight move to it would leave the grid" {
  bar = Joint { ..joint(:z, Point { x: 200.0 }), low: -90.0, high: 90.0 }
  arm = Arm.new(Point { z: 50.0 }, [bar])
  grid = Grid.new(Point { x: -240.0, y: -240.0 }, 20.0, 20, 24, 5)
  expect armindex.lay_out(arm, grid, [[-90.0], [-80.0], [90.0]]) fails :station_cut_off(2)
}
