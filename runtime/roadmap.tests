import ./bits
import ./grid { Point }

fn row_of_cells() -> Grid { Grid.new(Point {}, 1.0, 7, 1, 1) }

const two_poses: List<List<F64>> = [[0.0, 10.0], [90.0, -45.0]]
const only_move = Move { from: 0, to: 1, cost: 5 }

test "a roadmap gives back its poses and moves" {
  map = Roadmap.record(row_of_cells(), two_poses, [only_move], _ => [3, 1, 3])
  expect map.pose_count() == 2 and map.joint_count == 2 and map.stretch_count == 1
  expect map.pose(1) == [90.0, -45.0]
  expect map.moves() == [only_move]
}

test "each sweep is recorded for its own move, across batches" {
  count = 2 * batch_size + 1
  map = Roadmap.record(row_of_cells(), two_poses, List.filled(count, only_move), id => [id % 7])
  var found = bits.empty(count), scratch = map.index.scratch()
  map.index.add_stretches([2], edit found, edit scratch)
  for id in 0..count { expect bits.has(found, u32(id)) == (id % 7 == 2) }
}

test "a bad pose, move or sweep is refused" {
  grid = row_of_cells()
  expect Roadmap.record(grid, [[0.0], [1.0, 2.0]], [], _ => []) fails :bad_pose(1)
  expect Roadmap.record(grid, [[F64.nan()]], [], _ => []) fails :bad_pose(0)
  expect Roadmap.record(grid, [[]], [], _ => []) fails :bad_pose(0)
  expect Roadmap.record(grid, two_poses, [only_move], _ => [7]) fails :bad_sweep(0)

  bad = each(
    Move { ..only_move, from: 2 },
    Move { ..only_move, to: 2 },
    Move { ..only_move, to: 0 },
    Move { ..only_move, cost: 0 },
  )
  expect Roadmap.record(grid, two_poses, [only_move, bad], _ => []) fails :bad_move(1)
}

test "of several bad sweeps, the first is reported" {
  first = each(1, share_size, batch_size + 3)
  moves = List.filled(2 * batch_size, only_move)
  expect Roadmap.record(row_of_cells(), two_poses, moves, id => if id < first {
    [0]
  } else {
    [7]
  }) fails :bad_sweep(first)
}

test "a move may have from 1 to 16 stretches" {
  grid = row_of_cells()
  for count in 1..=16 {
    map = Roadmap.record_stretches(grid, two_poses, [only_move], count, (_, _) => [0])
    expect map.stretch_count == count and map.moves() == [only_move]
  }

  bad = each(0, 17, -1, 257, Int.min_value(), Int.max_value())
  expect Roadmap.record_stretches(grid, two_poses, [only_move], bad, (_, _) => [
    0,
  ]) fails :bad_stretch_count
}

test "a stretch with a cell outside the grid is refused, by its move's number" {
  (moves, bad) = ([only_move; 3], each(0..5))
  expect Roadmap.record_stretches(row_of_cells(), two_poses, moves, 5, (move, stretch) => {
    if move == 1 and stretch == bad { [7] } else { [6] }
  }) fails :bad_sweep(1)
}
