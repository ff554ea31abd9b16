import random
import ../tests/arms { joint, random_arm, random_pose, small_arm }
import ./vectors { distance }

fn is_at(point: Point, x: F64, y: F64, z: F64) -> Bool { distance(point, Point { x, y, z }) < 1e-9 }

test "each axis turns counterclockwise" {
  link = Point { x: 1.0, y: 2.0, z: 3.0 }
  expect is_at(Arm.new(Point {}, [joint(:x, link)]).points([90.0])[1], 1.0, -3.0, 2.0)
  expect is_at(Arm.new(Point {}, [joint(:y, link)]).points([90.0])[1], 3.0, 2.0, -1.0)
  expect is_at(Arm.new(Point {}, [joint(:z, link)]).points([90.0])[1], -2.0, 1.0, 3.0)
}

test "a joint carries the ones after it" {
  points = small_arm().points([90.0, 90.0, -90.0])
  expect points.size == 4 and is_at(points[0], 0.0, 0.0, 0.0) and is_at(points[1], 0.0, 0.0, 60.0)
  expect is_at(points[2], 0.0, 100.0, 60.0) and is_at(points[3], 0.0, 100.0, 160.0)

  halfway = small_arm().points_between([0.0, 10.0, 0.0], [0.0, 170.0, 0.0], 0.5)
  expect is_at(halfway[3], 200.0, 0.0, 60.0)
}

test "a move costs the time of its slowest joint" {
  arm = Arm.new(Point {}, [joint(:z, Point {}), Joint { ..joint(:y, Point {}), speed: 10.0 }])
  expect arm.cost([0.0, 0.0], [-90.0, 5.0]) == 1_000
  expect arm.cost([0.0, 0.0], [-90.0, 20.0]) == 2_000
  expect arm.cost([0.0, 0.0], [1.0, 0.0]) == 12
  expect arm.cost([3.0, 3.0], [3.0, 3.0]) == 1
}

test "no link moves faster than its travel allows" (seed: u32) {
  var rng = random.new(seed)
  arm = random_arm(edit rng)
  (from, to) = (random_pose(arm, edit rng), random_pose(arm, edit rng))
  for step in 0..50 {
    before = arm.points_between(from, to, F64(step) / 50.0)
    after = arm.points_between(from, to, F64(step + 1) / 50.0)
    for link in 0..arm.joints.size {
      for end in [link, link + 1] {
        expect distance(before[end], after[end]) <= arm.travel(link, from, to) / 50.0 + 1e-9
      }
    }
  }
}

test "a pose needs one angle within each joint's limits" {
  expect small_arm().allows([-170.0, 0.0, 170.0])
  expect not small_arm().allows([0.0, each(-170.1, 170.1, F64.nan()), 0.0])
  expect not small_arm().allows([0.0, 0.0])
}

test "an impossible arm is refused" {
  good = joint(:z, Point {})
  expect Arm.new(Point {}, []) fails :no_joints
  expect Arm.new(Point { z: F64.infinity() }, [good]) fails :bad_base
  for low in [171.0, -1e9, F64.nan()] {
    expect Arm.new(Point {}, [good, Joint { ..good, low }]) fails :bad_limits(1)
  }

  for speed in [0.0, -1.0, 1e-9, F64.nan()] {
    expect Arm.new(Point {}, [Joint { ..good, speed }]) fails :bad_speed(0)
  }

  expect Arm.new(Point {}, [Joint { ..good, radius: -1.0 }]) fails :bad_link(0)
  expect Arm.new(Point {}, [Joint { ..good, link: Point { y: F64.nan() } }]) fails :bad_link(0)
}
