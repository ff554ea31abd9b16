// Tests rule 5 of NOTES.md, on random arms with mounts of every kind. The model is written from the
// rule's words, and uses nothing from offline/clearance.stet.

import armindex { Arm, Axis, Grid, Joint, Layout, Point }
import random
import ../offline/vectors { Segment, distance }
import ./arms { joint, random_arm, random_pose }
import ./readme_example { readme_arm, readme_grid }

// No two of the grid's faces are alike, so none can stand in for another.
const near = Point { x: -80.0, y: -95.0, z: 30.0 }
const far = Point { x: 100.0, y: 115.0, z: 180.0 }

fn cramped_grid() -> Grid { Grid.new(near, 30.0, 6, 7, 5) }

// It stands on, over or under the table, on any of a column, a bare joint and a locked bracket.
fn mounted_arm(edit rng: random.Rng) -> Arm {
  mount = List.filled_by(rng.below(4), _ => {
    (axis, radius) = (Axis.all[rng.below(3)], 40.0 * rng.float())
    angle = 45.0 * F64(rng.below(3))
    match rng.below(3) {
      0 => joint(:z, Point { z: 30.0 * rng.float() }, radius)
      1 => joint(axis, Point {}, radius)
      else => Joint { ..joint(axis, Point { x: 5.0, z: 15.0 }, radius), low: angle, high: angle }
    }
  })

  height = [-25.0, 0.0, 5.0, 50.0][rng.below(4)]
  Arm.new(Point { z: near.z + height }, mount + random_arm(edit rng).joints)
}

// How many of an arm's points, from its base on, are in the same place in every pose that's tried.
fn count_still_points(arm: Arm, edit rng: random.Rng) -> Int {
  tries = List.filled_by(6, _ => arm.points(random_pose(arm, edit rng)))
  for i, point in tries[0] {
    if tries.any(points => distance(points[i], point) > 1e-9) { return i }
  }

  tries[0].size
}

// How much room the arm has in a pose. It's negative if the pose breaks the rule.
fn room(arm: Arm, still_count: Int, points: [Point]) -> F64 {
  // The first link that moves may rest on the table where it pivots, but may not start under it.
  var gaps = List<F64>()
  depth = near.z - points[still_count - 1].z
  if still_count < points.size and depth > 1e-6 { gaps.push(-depth) }

  // The tip is one more link, with no length and the last link's radius.
  tip = arm.joints.size
  lines = List.filled_by(tip + 1, i => Segment { from: points[i], to: points[min(i + 1, tip)] })
  for i, link in arm.joints {
    for end in [i, i + 1] {
      Point { x, y, z } = points[end]
      for gap in [x - near.x, far.x - x, y - near.y, far.y - y, far.z - z] {
        gaps.push(gap - link.radius)
      }

      if end >= still_count { gaps.push(z - near.z - link.radius) }
    }

    for j in i + 1..lines.size {
      radii = link.radius + arm.joints[min(j, tip - 1)].radius
      between = lines[i + 1..j].sum(line => distance(line.from, line.to))
      if between > radii + 0.5 { gaps.push(lines[i].gap_to(lines[j]) - radii) }
    }
  }

  gaps.min() else panic("an arm has a link")
}

fn is_accepted(arm: Arm, stations: [List<F64>]) -> Bool {
  _ = armindex.lay_out(arm, cramped_grid(), stations, Layout { pose_count: 0 }) catch e {
    expect e is :station_collides(_) | :station_cut_off(_)
    return false
  }

  true
}

test "no move that's laid out hits the table or the arm, or leaves the grid" (seed: u32) {
  var rng = random.new(seed)
  for _ in 0..4 {
    arm = mounted_arm(edit rng)
    still_count = count_still_points(arm, edit rng)
    for _ in 0..8 {
      // With no other poses, this only succeeds if the move between the two is laid out.
      (from, to) = (random_pose(arm, edit rng), random_pose(arm, edit rng))
      if not is_accepted(arm, [from, to]) { continue }
      for step in 0..=100 {
        expect room(arm, still_count, arm.points_between(from, to, F64(step) / 100.0)) >= 0.0
      }
    }
  }
}

test "a station is accepted exactly when it has half a millimeter of room" (seed: u32) {
  var rng = random.new(seed)
  for _ in 0..10 {
    arm = mounted_arm(edit rng)
    still_count = count_still_points(arm, edit rng)
    for _ in 0..5 {
      pose = random_pose(arm, edit rng)
      expect is_accepted(arm, [pose]) == (room(arm, still_count, arm.points(pose)) >= 0.5)
    }
  }
}

// Its middle link is too short for the last one to be checked against the turntable.
fn arm_with_wide_turntable() -> Arm {
  joints = readme_arm().joints
  hinge = Joint { ..joints[1], link: Point { z: 100.0 } }
  Arm.new(Point {}, [Joint { ..joints[0], radius: 90.0 }, hinge, Joint { ..hinge, high: 170.0 }])
}

test "a station that has the tip in a wide turntable is refused" {
  (arm, grid) = (arm_with_wide_turntable(), readme_grid())
  expect armindex.lay_out(arm, grid, [[0.0, 90.0, 160.0]]) fails :station_collides(0)

  // The first overlaps it by 1.0 mm, and the second is 2.4 mm clear.
  expect armindex.lay_out(arm, grid, [[0.0, 60.0, 110.0]]) fails :station_collides(0)
  expect armindex.lay_out(arm, grid, [[0.0, 60.0, 108.0]]).pose(0) == [0.0, 60.0, 108.0]
}

test "no pose or move that's laid out has the tip in a wide turntable" {
  arm = arm_with_wide_turntable()
  map = armindex.lay_out(arm, readme_grid(), [[0.0, 0.0, 0.0]])
  turntable = Segment { from: Point {}, to: Point { z: 80.0 } }
  expect map.pose_count() == 2_001 and map.moves().size >= 8_000
  for id in 0..map.pose_count() {
    expect turntable.distance_to(arm.points(map.pose(id))[3]) >= 105.0
  }

  for move in map.moves() {
    for step in 0..=50 {
      points = arm.points_between(map.pose(move.from), map.pose(move.to), F64(step) / 50.0)
      expect turntable.distance_to(points[3]) >= 105.0
    }
  }
}
