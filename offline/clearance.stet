// Keeps the arm away from the things that never move: the table, the grid's edges and itself.
//
// The arm has to stay inside the grid, since an obstacle outside it couldn't be reported.

import ../runtime/grid { Grid, Point }
import ./arm { Arm, max_rounding }
import ./vectors { Segment, length }

// A pose or a move may be refused if it comes closer than this to anything, in millimeters.
const min_gap = 0.5

pub fn is_pose_clear(arm: Arm, grid: Grid, pose: [F64]) -> Bool {
  smallest_gap(arm, grid, arm.points(pose)) >= min_gap
}

// Checks the whole of a move, by steps that are each too short to close the smallest gap.
pub fn is_move_clear(arm: Arm, grid: Grid, from: [F64], to: [F64]) -> Bool {
  // The last link can travel farthest, and two links may be heading for each other.
  closing = 2.0 * arm.travel(arm.joints.size - 1, from, to)
  var fraction = 0.0
  loop {
    gap = smallest_gap(arm, grid, arm.points_between(from, to, fraction))
    if gap < min_gap { return false }
    if gap > closing * (1.0 - fraction) { return true }
    fraction += gap / closing
  }
}

fn smallest_gap(arm: Arm, grid: Grid, points: [Point]) -> F64 {
  min(gap_to_edges(arm, grid, points), gap_to_itself(arm, points))
}

fn gap_to_edges(arm: Arm, grid: Grid, points: [Point]) -> F64 {
  near = grid.corner
  far = grid.far_corner()
  var gap = F64.infinity()
  for i, joint in arm.joints {
    (low, high) = Segment { from: points[i], to: points[i + 1] }.bounds(joint.radius)
    gap = min(gap, min(min(low.x - near.x, low.y - near.y), far.z - high.z))
    gap = min(gap, min(far.x - high.x, far.y - high.y))

    // The mount may rest on the table, and so may the end of the link that pivots on it. But a link
    // that swung from under the table would cut through it.
    if i < arm.mount_links { continue }
    if points[i].z < near.z - max_rounding { return points[i].z - near.z }
    if i > arm.mount_links { gap = min(gap, points[i].z - joint.radius - near.z) }
    gap = min(gap, points[i + 1].z - joint.radius - near.z)
  }

  gap
}

// Links that meet at a joint always overlap, and so do those with only a very short link between
// them. Only the joints' limits can keep those apart. The tip is checked as one more link, with no
// length, since it can reach into a link that the last one is excused from.
fn gap_to_itself(arm: Arm, points: [Point]) -> F64 {
  tip = arm.joints.size
  var gap = F64.infinity()
  for i, inner in arm.joints {
    inner_line = Segment { from: points[i], to: points[i + 1] }
    var between = 0.0
    for j in i + 2..=tip {
      between += length(arm.joints[j - 1].link)
      thickness = inner.radius + arm.joints[min(j, tip - 1)].radius
      if between > thickness + min_gap {
        gap = min(gap, distance_to_link(inner_line, points, j) - thickness)
      }
    }
  }

  gap
}

// A link runs from its own point to the next, and the tip is just the last point.
inline fn distance_to_link(line: Segment, points: [Point], link: Int) -> F64 {
  end = points.get(link + 1) else return line.distance_to(points[link])
  line.gap_to(Segment { from: points[link], to: end })
}
