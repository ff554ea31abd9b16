import ../runtime/grid { Point }
import ../tests/arms { joint, small_arm, small_grid }

const stations: List<List<F64>> = [[-60.0, 60.0, 50.0], [60.0, 60.0, 50.0]]
const sparse = Layout { pose_count: 40, neighbors: 4 }

test "the stations come first, and every pose and move is one that the arm can make" {
  (arm, grid) = (small_arm(), small_grid())
  map = lay_out(arm, grid, stations, sparse)
  expect map.pose_count() == 42 and map.pose(0) == stations[0] and map.pose(1) == stations[1]
  for id in 0..map.pose_count() {
    expect arm.allows(map.pose(id)) and is_pose_clear(arm, grid, map.pose(id))
    expect map.moves().count(move => move.from == id or move.to == id) >= 4
  }

  for move in map.moves() {
    (from, to) = (map.pose(move.from), map.pose(move.to))
    expect is_move_clear(arm, grid, from, to) and move.cost == arm.cost(from, to)
    expect map.moves().count(other => other.from == move.from and other.to == move.to) == 1
  }
}

test "the number of stretches changes no pose, move or cost" {
  stretch_count = each(2, 7, 16)
  whole = lay_out(small_arm(), small_grid(), stations, sparse)
  divided = lay_out(small_arm(), small_grid(), stations, Layout { ..sparse, stretch_count })
  expect whole.stretch_count == 1 and divided.stretch_count == stretch_count
  expect divided.moves() == whole.moves() and divided.pose_count() == whole.pose_count()
  for id in 0..whole.pose_count() { expect divided.pose(id) == whole.pose(id) }
}

test "a number of stretches that's out of range is refused" {
  layout = Layout { ..sparse, stretch_count: each(-1, 0, 17) }
  expect lay_out(small_arm(), small_grid(), stations, layout) fails :bad_stretch_count
}

test "a pose's nearest others are found, cheapest first" {
  poses: List<List<F64>> = [[90.0], [0.0], [9.0], [-45.0], [18.0], [-9.0]]
  arm = Arm.new(Point {}, [joint(:z, Point {})])
  tree = Tree.new(arm, poses)
  expect cheapest_moves(arm, tree, poses, 2, 3).map(move => (move.from, move.to, move.cost))
    == [(1, 2, 100), (2, 4, 100), (2, 5, 200)]
  expect cheapest_moves(arm, tree, poses, 2, 0) == []
}

test "poses are spread by halves, thirds and fifths of the joints' ranges" {
  expect first_primes(6) == [2, 3, 5, 7, 11, 13]
  expect List.filled_by(4, i => mirrored_digits(i + 1, 2)) == [0.5, 0.25, 0.75, 0.125]
}

test "a station that the arm can't hold is refused" {
  expect lay_out(small_arm(), small_grid(), [stations[0], [0.0, 171.0, 0.0]]) fails :bad_station(1)
  expect lay_out(small_arm(), small_grid(), [[0.0]]) fails :bad_station(0)
  expect lay_out(small_arm(), small_grid(), [[0.0, 150.0, 0.0]]) fails :station_collides(0)
}

test "stations that can't be joined are refused" {
  // The bar can point either way along the corridor, but has no room to turn around.
  corridor = Grid.new(Point { x: -120.0, y: -40.0 }, 40.0, 6, 2, 2)
  bar = Arm.new(Point { z: 40.0 }, [joint(:z, Point { x: 100.0 })])
  expect lay_out(bar, corridor, [[0.0], [10.0], [170.0]], sparse) fails :station_cut_off(2)
}

test "a grid that's too small for the arm is refused" {
  expect lay_out(small_arm(), Grid.new(Point {}, 10.0, 2, 2, 2), []) fails :too_cramped
}

test "more poses than a search could add up the costs of are refused" {
  huge = Layout { pose_count: network.max_pose_count - 1 }
  expect lay_out(small_arm(), small_grid(), stations, huge) fails :too_large
}

test "an arm that would swing through the table from below is refused" {
  sunken = Arm.new(Point { z: -100.0 }, [joint(:y, Point { z: 200.0 })])
  expect lay_out(sunken, small_grid(), [[-45.0], [45.0]], sparse) fails :station_collides(0)
}
