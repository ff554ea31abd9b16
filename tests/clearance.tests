// Tests rule 5 of NOTES.md, on random arms with mounts of every kind. The model is written from the
// rule's words, and uses nothing from offline/clearance.stet.

import armindex { Arm, Axis, Grid, Joint, Layout, Point }
import random
import ../offline/vectors { Segment, distance }
import ./arms { joint, random_arm, random_pose }

// No two of the grid's faces are alike, so none can stand in for another.
const near = Point { x: -80.0, y: -95.0, z: 30.0 }
const far = Point { x: 100.0, y: 115.0, z: 180.0 }

fn cramped_grid() -> Grid { Grid.new(near, 30.0, 6, 7, 5) }

// It stands on, over or under the table, on any of a column, a bare joint and a locked bracket.
fn mounted_arm(edit rng: random.Rng) -> Arm {
  mount = List.filled_by(rng.below(4), _ => {
    (axis, radius) = (Axis.all[rng.below(3)], 40.0 * rng.float())
    angle = 45.0 * F64(rng.below(3))
    match rng.below(3) {
      0 => joint(:z, Point { z: 30.0 * rng.float() }, radius)
      1 => joint(axis, Point {}, radius)
      else => Joint { ..joint(axis, Point { x: 5.0, z: 15.0 }, radius), low: angle, high: angle }
    }
  })

  height = [-25.0, 0.0, 5.0, 50.0][rng.below(4)]
  Arm.new(Point { z: near.z + height }, mount + random_arm(edit rng).joints)
}

// How many of an arm's points, from its base on, are in the same place in every pose that's tried.
fn count_still_points(arm: Arm, edit rng: random.Rng) -> Int {
  tries = List.filled_by(6, _ => arm.points(random_pose(arm, edit rng)))
  for i, point in tries[0] {
    if tries.any(points => distance(points[i], point) > 1e-9) { return i }
  }

  tries[0].size
}

// How much room the arm has in a pose. It's negative if the pose breaks the rule.
fn room(arm: Arm, still_count: Int, points: [Point]) -> F64 {
  // The first link that moves may rest on the table where it pivots, but may not start under it.
  var gaps = List<F64>()
  depth = near.z - points[still_count - 1].z
  if still_count < points.size and depth > 1e-6 { gaps.push(-depth) }

  lines = List.filled_by(arm.joints.size, i => Segment { from: points[i], to: points[i + 1] })
  for i, link in arm.joints {
    for end in [i, i + 1] {
      Point { x, y, z } = points[end]
      for gap in [x - near.x, far.x - x, y - near.y, far.y - y, far.z - z] {
        gaps.push(gap - link.radius)
      }

      if end >= still_count { gaps.push(z - near.z - link.radius) }
    }

    for j in i + 1..lines.size {
      radii = link.radius + arm.joints[j].radius
      between = lines[i + 1..j].sum(line => distance(line.from, line.to))
      if between > radii + 0.5 { gaps.push(lines[i].gap_to(lines[j]) - radii) }
    }
  }

  gaps.min() else panic("an arm has a link")
}

fn is_accepted(arm: Arm, stations: [List<F64>]) -> Bool {
  _ = armindex.lay_out(arm, cramped_grid(), stations, Layout { pose_count: 0 }) catch e {
    expect e is :station_collides(_) | :station_cut_off(_)
    return false
  }

  true
}

test "no move that's laid out hits the table or the arm, or leaves the grid" (seed: u32) {
  var rng = random.new(seed)
  for _ in 0..4 {
    arm = mounted_arm(edit rng)
    still_count = count_still_points(arm, edit rng)
    for _ in 0..8 {
      // With no other poses, this only succeeds if the move between the two is laid out.
      (from, to) = (random_pose(arm, edit rng), random_pose(arm, edit rng))
      if not is_accepted(arm, [from, to]) { continue }
      for step in 0..=100 {
        expect room(arm, still_count, arm.points_between(from, to, F64(step) / 100.0)) >= 0.0
      }
    }
  }
}

test "a station is accepted exactly when it has half a millimeter of room" (seed: u32) {
  var rng = random.new(seed)
  for _ in 0..10 {
    arm = mounted_arm(edit rng)
    still_count = count_still_points(arm, edit rng)
    for _ in 0..5 {
      pose = random_pose(arm, edit rng)
      expect is_accepted(arm, [pose]) == (room(arm, still_count, arm.points(pose)) >= 0.5)
    }
  }
}
