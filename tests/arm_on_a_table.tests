// Tests the whole package, from an arm's description to its route, against the real geometry.

import armindex { Arm, Joint, Layout, Planner, Point, Roadmap }
import random
import ./arms { random_point_of, small_arm, small_grid }
import ./as_plain { as_plain_moves, as_plain_route }
import ./plain_search { plain_route }
import ./readme_example { bottle_cells, readme_roadmap }

fn is_inside(point: Point, low: Point, high: Point) -> Bool {
  low.x <= point.x <= high.x and low.y <= point.y <= high.y and low.z <= point.z <= high.z
}

test "an arm that follows its route touches neither the box nor the table" {
  set_time_limit(120s)
  arm = small_arm()
  stations: List<List<F64>> = [[-70.0, 70.0, 30.0], [70.0, 70.0, 30.0]]
  map = armindex.lay_out(arm, small_grid(), stations, Layout { pose_count: 120, neighbors: 6 })
  var planner = Planner.new(map, 1), rng = random.new(1)
  open_cost = planner.route(0, 1)?.cost else panic("stations are joined")
  var detours = 0
  for _ in 0..25 {
    low = Point {
      x: 40.0 + 120.0 * rng.float(),
      y: 100.0 * rng.float() - 70.0,
      z: 100.0 * rng.float(),
    }

    high = Point { x: low.x + 50.0, y: low.y + 40.0, z: low.z + 90.0 }
    planner.place(0, map.grid.cells_in_box(low, high))
    route = planner.route(0, 1) else continue
    if route.cost > open_cost { detours += 1 }
    poses = route.poses()
    for i in 1..poses.size {
      for _ in 0..200 {
        points = arm.points_between(map.pose(poses[i - 1]), map.pose(poses[i]), rng.float())
        for link, joint in arm.joints {
          point = random_point_of(points[link], points[link + 1], joint.radius, edit rng)
          expect not is_inside(point, low, high) and (link == 0 or point.z >= 0.0)
        }
      }
    }
  }

  // A planner that never found a route would pass the rest of this test.
  expect detours >= 10
}

// The arm is so fast that its moves cost only a few milliseconds, and so many routes tie.
test "in a laid-out network, each route is the very one that the plain search finds" {
  set_time_limit(120s)
  arm = Arm.new(Point {}, small_arm().joints.map(joint => Joint { ..joint, speed: 3_000.0 }))
  map = armindex.lay_out(arm, small_grid(), [], Layout { pose_count: 150, neighbors: 6 })
  var planner = Planner.new(map, 1), rng = random.new(1), routes = 0
  for _ in 0..10 {
    planner.place(0, List.filled_by(6, _ => u32(rng.below(map.grid.cell_count))))
    model = as_plain_moves(map.moves(), id => planner.is_blocked(u32(id)))
    for _ in 0..20 {
      (from, to) = (u32(rng.below(150)), u32(rng.below(150)))
      expected = plain_route(150, model, from, to)
      route = planner.route(from, to) else {
        expect expected is none
        continue
      }

      expect expected == as_plain_route(route)
      routes += 1
    }
  }

  expect routes >= 50
}

test "a cache size that's meant as no limit gives the same route as the default" {
  (map, bottle) = (readme_roadmap(), bottle_cells())
  var usual = Planner.new(map, 4)
  usual.place(0, bottle)
  expected = usual.route(0, 1) else panic("the arm can go around the bottle")
  for power in [36, 40, 56] {
    var planner = Planner.new(Roadmap.from_bytes(map.to_bytes()), 4, cache_size: 1 << power)
    planner.place(0, bottle)
    route = planner.route(0, 1) else panic("the arm can go around the bottle")
    expect route.cost == 2_643 and route.moves() == expected.moves()
  }
}
