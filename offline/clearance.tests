import random
import ../tests/arms { joint, random_arm, random_pose, small_arm, small_grid }

test "the arm may stand on the table, but not reach into it" {
  expect is_pose_clear(small_arm(), small_grid(), [0.0, 0.0, 0.0])

  // The tip is 60 mm up when the arm is level, and its radius is 10 mm.
  expect is_pose_clear(small_arm(), small_grid(), [0.0, 90.0, 29.0])
  expect not is_pose_clear(small_arm(), small_grid(), [0.0, 90.0, 31.0])
}

test "a base may be two joints in one place" {
  arm = Arm.new(Point {}, [joint(:z, Point {}), joint(:y, Point { z: 100.0 })])
  expect is_pose_clear(arm, small_grid(), [0.0, 80.0])
  expect not is_pose_clear(arm, small_grid(), [0.0, 90.0])
}

test "a turntable may be wider than it's tall" {
  arm = Arm.new(Point {}, [joint(:z, Point { z: 20.0 }, 50.0), joint(:y, Point { z: 100.0 }, 25.0)])
  expect is_pose_clear(arm, small_grid(), [0.0, 80.0])
  expect not is_pose_clear(arm, small_grid(), [0.0, 90.0])
}

test "a wide turntable may stand on a fixed plate" {
  plate = arm.Joint { ..joint(:z, Point { z: 10.0 }, 60.0), low: 0.0, high: 0.0 }
  turntable = joint(:z, Point { z: 20.0 }, 50.0)
  arm = Arm.new(Point {}, [plate, turntable, joint(:y, Point { z: 100.0 })])
  expect is_pose_clear(arm, small_grid(), [0.0, 0.0, 0.0])
}

test "the arm may not leave the grid on any side" {
  narrow = Grid.new(Point { x: -200.0, y: -200.0 }, 20.0, 20, 20, 13)
  expect is_pose_clear(small_arm(), narrow, [45.0, 90.0, 0.0])
  expect not is_pose_clear(small_arm(), narrow, [each(0.0, 90.0, 180.0, -90.0), 90.0, 0.0])
  expect not is_pose_clear(small_arm(), narrow, [0.0, 0.0, 0.0])
}

test "the arm may not fold into itself" {
  expect is_pose_clear(small_arm(), small_grid(), [0.0, 10.0, 140.0])
  expect not is_pose_clear(small_arm(), small_grid(), [0.0, 10.0, 170.0])
}

test "a move between clear poses is refused if it hits something on the way" {
  narrow = Grid.new(Point { x: -200.0, y: -200.0 }, 20.0, 20, 20, 13)
  expect is_move_clear(small_arm(), narrow, [40.0, 90.0, 0.0], [50.0, 90.0, 0.0])
  expect is_move_clear(small_arm(), narrow, [45.0, 90.0, 0.0], [45.0, 90.0, 0.0])
  expect not is_move_clear(small_arm(), narrow, [45.0, 90.0, 0.0], [-45.0, 90.0, 0.0])
}

// The move's length is varied so that the moment falls at every place between two of its steps.
test "a move is refused if a needle only flicks through the arm's own column" {
  arm = Arm.new(Point {}, [
    joint(:z, Point { z: 100.0 }, 0.0),
    joint(:z, Point { x: 50.0 }, 0.0),
    joint(:z, Point { x: -51.0, z: -20.0 }, 0.0),
  ])

  expect is_move_clear(arm, small_grid(), [0.0, 0.0, 5.0], [0.0, 0.0, 60.0])
  for start in 5..60 {
    expect not is_move_clear(arm, small_grid(), [0.0, 0.0, F64(-start)], [0.0, 0.0, 60.0])
  }
}

test "a move is clear exactly when a close look finds nothing in the way" (seed: u32) {
  var rng = random.new(seed)
  arm = random_arm(edit rng)
  grid = Grid.new(Point { x: -90.0, y: -90.0, z: 20.0 }, 20.0, 9, 9, 9)
  for _ in 0..4 {
    (from, to) = (random_pose(arm, edit rng), random_pose(arm, edit rng))
    gaps = List.filled_by(
      301,
      i => smallest_gap(arm, grid, arm.points_between(from, to, F64(i) / 300.0)),
    )
    if is_move_clear(arm, grid, from, to) {
      expect gaps.all(gap => gap >= 0.0)
    } else {
      unseen = arm.travel(arm.joints.size - 1, from, to) / 300.0
      expect gaps.any(gap => gap < min_gap + unseen)
    }
  }
}
