// Lays out a network of poses for an arm, and records it as a roadmap.

import graph { UnionFind }
import parallel
import ../runtime/grid { Grid }
import ../runtime/network { Move, PoseId }
import ../runtime/roadmap { Roadmap, default_max_chain }
import ../runtime/stretches { StretchCount }
import ./arm { Arm }
import ./clearance { is_move_clear, is_pose_clear }
import ./nearest { Tree }
import ./order
import ./sweep { stretch_cells }

pub data Layout {
  // How many poses to spread over the joints' ranges, besides the stations.
  pose_count: u32 = 2_000,
  // How many of its nearest poses each pose is joined to, where the way is clear.
  neighbors: u16 = 8,
  // How many differences a cell may be from one that's stored whole. With 0, all are stored whole.
  max_chain: u8 = default_max_chain,
  // How many stretches each move is divided into, from 1 to 16. With more, an arm that's partway
  // through a blocked move is likelier to have a way out.
  stretch_count: Int = 1,
}

// A case that holds a number has the position of the station that's at fault.
pub type LayoutError =
  | bad_station(Int)
  | station_collides(Int)
  | station_cut_off(Int)
  | too_cramped
  | too_large
  | bad_stretch_count

LayoutError is Shown {
  fn text(self) -> Text {
    match self {
      :bad_station(i) => "station {i} needs one angle for each joint, within that joint's limits"
      :station_collides(i) => "at station {i} the arm hits the table or itself, or leaves the grid"
      :station_cut_off(i) => "no route joins station {i} to station 0: try more poses or neighbors"
      :too_cramped => "in nearly every pose the arm hits the table or itself, or leaves the grid"
      :too_large =>
        "a roadmap may have 2^29 poses, and its stretches and index have to fit in 32 bits"
      :bad_stretch_count => "a move has to have from 1 to 16 stretches"
    }
  }
}

// The search for poses gives up once fewer than one in this many have been clear.
const tries_per_pose = 10_000

// How many of the nearest poses are tried for each neighbor that's wanted.
const tries_per_neighbor = 4

pub fn lay_out(arm: Arm, grid: Grid, stations: [List<F64>], layout: Layout = Layout {}) -> Roadmap
    fails LayoutError {
  if StretchCount.of(layout.stretch_count) is none { fail :bad_stretch_count }
  for i, station in stations {
    if not arm.allows(station) { fail :bad_station(i) }
    if not is_pose_clear(arm, grid, station) { fail :station_collides(i) }
  }

  if stations.size + layout.pose_count > network.max_pose_count { fail :too_large }
  poses = stations + spread_poses(arm, grid, layout.pose_count)
  nearby = join_neighbors(arm, grid, poses, layout.neighbors)
  moves = order.by_place(arm, poses, nearby + join_stations(arm, grid, stations, nearby))
  Roadmap.record_stretches(grid, poses, moves, layout.stretch_count, (id, stretch) => {
    (from, to) = (moves[id].from, moves[id].to)
    stretch_cells(arm, grid, poses[from], poses[to], stretch, layout.stretch_count)
  }, layout.max_chain) catch e {
    if e is :too_large { fail :too_large }
    panic("a network that's laid out here is valid")
  }
}

// Takes the clear poses of a Halton sequence, which leaves smaller holes than random poses would.
fn spread_poses(arm: Arm, grid: Grid, count: u32) -> List<List<F64>> fails LayoutError {
  bases = first_primes(arm.joints.size)
  var poses = List<List<F64>>(), tries = 0
  while poses.size < count {
    tries += 1
    if tries > tries_per_pose * (poses.size + 1) { fail :too_cramped }
    pose = List.filled_by(arm.joints.size, i => {
      joint = arm.joints[i]
      joint.low + (joint.high - joint.low) * mirrored_digits(tries, bases[i])
    })

    if is_pose_clear(arm, grid, pose) { poses.push(pose) }
  }

  poses
}

fn first_primes(count: Size) -> List<Int> {
  var primes = List<Int>(), candidate = 2
  while primes.size < count {
    if primes.all(prime => candidate % prime != 0) { primes.push(candidate) }
    candidate += 1
  }

  primes
}

// Mirrors a number's digits around the point, so that 123 in base 10 gives 0.321.
fn mirrored_digits(number: Int, base: Int) -> F64 {
  var rest = number, fraction = 0.0, place = 1.0
  while rest > 0 {
    place /= F64(base)
    fraction += place * F64(rest % base)
    rest /= base
  }

  fraction
}

fn join_neighbors(arm: Arm, grid: Grid, poses: [List<F64>], neighbors: u16) -> List<Move> {
  tree = Tree.new(arm, poses)
  moves_of_pose = parallel.filled_by(poses.size, pose => {
    var moves = List<Move>()
    for move in cheapest_moves(arm, tree, poses, u32(pose), tries_per_neighbor * Int(neighbors)) {
      if moves.size == neighbors { break }
      if is_move_clear(arm, grid, poses[move.from], poses[move.to]) { moves.push(move) }
    }

    moves
  })

  // Two poses often choose each other.
  var moves = moves_of_pose.flatten()
  moves.sort_by(move => (move.from, move.to))
  moves.dedup()
  moves
}

// Returns a straight move from station 0 to each station that has no route to it yet, where the way
// is clear. Close stations need one when they've only chosen each other as neighbors.
fn join_stations(arm: Arm, grid: Grid, stations: [List<F64>], moves: [Move]) -> List<Move>
    fails LayoutError {
  var joined = UnionFind.new(), added = List<Move>()
  for move in moves { _ = joined.union(move.from, move.to) }
  for i, station in stations {
    if joined.find(i) != joined.find(0) and is_move_clear(arm, grid, stations[0], station) {
      added.push(Move { from: 0, to: u32(i), cost: arm.cost(stations[0], station) })
      _ = joined.union(0, i)
    }
  }

  // This has to come last, since a later station's move may join an earlier one.
  for i in 0..stations.size {
    if joined.find(i) != joined.find(0) { fail :station_cut_off(i) }
  }

  added
}

// Returns the moves to a pose's nearest others, cheapest first. Each starts at its lower pose.
fn cheapest_moves(
  arm: Arm,
  tree: Tree,
  poses: [List<F64>],
  pose: PoseId,
  count: Size,
) -> List<Move> {
  tree.nearest(arm, pose, poses[pose], count)
    .map(other => Move { from: min(pose, other.pose), to: max(pose, other.pose), cost: other.cost })
}
