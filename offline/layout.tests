import random
import ../runtime/grid { Point }
import ../tests/arms { joint, random_pose, small_arm, small_grid }

const stations: List<List<F64>> = [[-60.0, 60.0, 50.0], [60.0, 60.0, 50.0]]
const sparse = Layout { pose_count: 40, neighbors: 4 }

test "the stations come first, and every pose and move is one that the arm can make" {
  (arm, grid) = (small_arm(), small_grid())
  map = lay_out(arm, grid, stations, sparse)
  expect map.pose_count() == 42 and map.pose(0) == stations[0] and map.pose(1) == stations[1]
  for id in 0..map.pose_count() {
    expect arm.allows(map.pose(id)) and is_pose_clear(arm, grid, map.pose(id))
    expect map.moves().count(move => move.from == id or move.to == id) >= 4
  }

  for move in map.moves() {
    (from, to) = (map.pose(move.from), map.pose(move.to))
    expect is_move_clear(arm, grid, from, to) and move.cost == arm.cost(from, to)
    expect map.moves().count(other => other.from == move.from and other.to == move.to) == 1
  }
}

test "the number of stretches changes no pose, move or cost" {
  stretch_count = each(2, 7, 16)
  whole = lay_out(small_arm(), small_grid(), stations, sparse)
  divided = lay_out(small_arm(), small_grid(), stations, Layout { ..sparse, stretch_count })
  expect whole.stretch_count == 1 and divided.stretch_count == stretch_count
  expect divided.moves() == whole.moves() and divided.pose_count() == whole.pose_count()
  for id in 0..whole.pose_count() { expect divided.pose(id) == whole.pose(id) }
}

test "a number of stretches that's out of range is refused" {
  layout = Layout { ..sparse, stretch_count: each(-1, 0, 17) }
  expect lay_out(small_arm(), small_grid(), stations, layout) fails :bad_stretch_count
}

test "a pose's nearest others are found, cheapest first" {
  poses: List<List<F64>> = [[90.0], [0.0], [9.0], [-45.0], [18.0], [-9.0]]
  arm = Arm.new(Point {}, [joint(:z, Point {})])
  tree = Tree.new(arm, poses)
  expect cheapest_moves(arm, tree, poses, 2, 3).map(move => (move.from, move.to, move.cost))
    == [(1, 2, 100), (2, 4, 100), (2, 5, 200)]
  expect cheapest_moves(arm, tree, poses, 2, 0) == []
}

test "poses are spread by halves, thirds and fifths of the joints' ranges" {
  expect first_primes(6) == [2, 3, 5, 7, 11, 13]
  expect List.filled_by(4, i => mirrored_digits(i + 1, 2)) == [0.5, 0.25, 0.75, 0.125]
}

test "a station that the arm can't hold is refused" {
  expect lay_out(small_arm(), small_grid(), [stations[0], [0.0, 171.0, 0.0]]) fails :bad_station(1)
  expect lay_out(small_arm(), small_grid(), [[0.0]]) fails :bad_station(0)
  expect lay_out(small_arm(), small_grid(), [[0.0, 150.0, 0.0]]) fails :station_collides(0)
}

test "stations that can't be joined are refused" {
  // The bar can point either way along the corridor, but has no room to turn around.
  corridor = Grid.new(Point { x: -120.0, y: -40.0 }, 40.0, 6, 2, 2)
  bar = Arm.new(Point { z: 40.0 }, [joint(:z, Point { x: 100.0 })])
  expect lay_out(bar, corridor, [[0.0], [10.0], [170.0]], sparse) fails :station_cut_off(2)
}

// Which poses have a route to pose 0, by trying every move until none helps.
fn plain_reached(pose_count: Size, moves: [Move]) -> List<Bool> {
  var is_reached = List.filled_by(pose_count, pose => pose == 0)
  while moves.first_where(move => is_reached[move.from] != is_reached[move.to]) is some(next) {
    (is_reached[next.from], is_reached[next.to]) = (true, true)
  }

  is_reached
}

// A few clusters of clear poses, in no order.
fn random_trays(arm: Arm, grid: Grid, edit rng: random.Rng) -> List<List<F64>> {
  var poses = List<List<F64>>()
  while poses.size < 8 {
    center = random_pose(arm, edit rng)
    for _ in 0..=rng.below(4) {
      pose = center.map(angle => angle + 10.0 * rng.float())
      if arm.allows(pose) and is_pose_clear(arm, grid, pose) { poses.push(pose) }
    }
  }

  rng.shuffle(edit poses)
  poses
}

test "stations gain just the straight moves that they need, or the lowest is refused" (seed: u32) {
  // The grid is so narrow that many straight moves leave it.
  (arm, grid) = (small_arm(), Grid.new(Point { x: -180.0, y: -180.0 }, 60.0, 6, 6, 4))
  var rng = random.new(seed)
  trays = random_trays(arm, grid, edit rng)
  layout = Layout { pose_count: u32(4 * rng.below(3)), neighbors: u16(rng.below(4)) }

  poses = trays + spread_poses(arm, grid, layout.pose_count)
  var expected = join_neighbors(arm, grid, poses, layout.neighbors)
  for i, station in trays {
    if not plain_reached(poses.size, expected)[i] and is_move_clear(arm, grid, trays[0], station) {
      expected.push(Move { from: 0, to: u32(i), cost: arm.cost(trays[0], station) })
    }
  }

  map = lay_out(arm, grid, trays, layout) catch :station_cut_off(i) {
    expect not is_move_clear(arm, grid, trays[0], trays[i])
    expect plain_reached(poses.size, expected).find(false) == i
    return
  }

  expect not plain_reached(poses.size, map.moves())[..trays.size].has(false)
  expect map.moves().sorted_by(move => (move.from, move.to))
    == expected.sorted_by(move => (move.from, move.to))
}

test "a grid that's too small for the arm is refused" {
  expect lay_out(small_arm(), Grid.new(Point {}, 10.0, 2, 2, 2), []) fails :too_cramped
}

test "more poses than a search could add up the costs of are refused" {
  huge = Layout { pose_count: network.max_pose_count - 1 }
  expect lay_out(small_arm(), small_grid(), stations, huge) fails :too_large
}

test "an arm that would swing through the table from below is refused" {
  sunken = Arm.new(Point { z: -100.0 }, [joint(:y, Point { z: 200.0 })])
  expect lay_out(sunken, small_grid(), [[-45.0], [45.0]], sparse) fails :station_collides(0)
}
