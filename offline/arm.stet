// A jointed arm: where its links are in a pose, and how far and how fast they move.

import ../runtime/grid { Point, is_in_range, max_length }
import ./vectors { Segment, distance, length, plus, times }

// Ten turns either way. The work of checking a move grows with how far its joints turn.
const max_angle = 3_600.0

// Rounding shifts a joint by far less than this, in millimeters.
pub const max_rounding = 1e-6

pub type Axis = x | y | z

// A joint that turns, and the link that it carries. Angles are in degrees, and a positive one turns
// counterclockwise as seen from the positive end of the axis. The axis and the link are given as
// they are when every joint is at 0.
pub data Joint {
  axis: Axis,
  low: F64,
  high: F64,
  // In degrees per second.
  speed: F64,
  // From this joint to the next one, or to the arm's tip. It may have no length.
  link: Point,
  // The link is everything within this distance of that line, so include any safety margin.
  radius: F64,
}

// A case that holds a number has the position of the joint that's at fault.
pub type ArmError = no_joints | bad_base | bad_limits(Int) | bad_speed(Int) | bad_link(Int)

ArmError is Shown {
  fn text(self) -> Text {
    match self {
      :no_joints => "an arm needs at least one joint"
      :bad_base => "the base has to be within a kilometer of the origin"
      :bad_limits(joint) => "joint {joint} needs its limits in order, and within ten turns of 0"
      :bad_speed(joint) => "joint {joint} needs a speed that crosses its range within 49 days"
      :bad_link(joint) => "joint {joint} needs a link and a radius of up to a kilometer"
    }
  }
}

// The first joint is at the base.
pub type Arm {
  pub readonly base: Point,
  pub readonly joints: List<Joint>,
  // How many links, from the base on, have no end that can move. They make up the arm's mount.
  internal readonly mount_links: Size,
}

Arm is Equal

pub fn Arm.new(base: Point, joints: [Joint]) -> Arm fails ArmError {
  if joints.is_empty() { fail :no_joints }
  if not is_in_range(base) { fail :bad_base }
  for i, joint in joints {
    if not (-max_angle <= joint.low <= joint.high <= max_angle) { fail :bad_limits(i) }
    if not (joint.speed > 0.0
        and joint.milliseconds(joint.low, joint.high) <= F64(u32.max_value())) {
      fail :bad_speed(i)
    }

    if not (is_in_range(joint.link) and 0.0 <= joint.radius <= max_length) { fail :bad_link(i) }
  }

  var arm = Arm { base, joints: copy joints, mount_links: joints.size }
  for joint in 0..joints.size {
    if arm.first_link_moved_by(joint) is some(link) { arm.mount_links = min(arm.mount_links, link) }
  }

  arm
}

// Turns just one joint, by up to half a turn, and returns the first link whose end has moved.
fn Arm.first_link_moved_by(self, joint: Size) -> Size? {
  var pose = @joints.map(each => each.low)
  before = @points(pose)
  pose[joint] = min(pose[joint] + 180.0, @joints[joint].high)
  after = @points(pose)
  for link in joint..@joints.size {
    if distance(before[link + 1], after[link + 1]) > max_rounding { return link }
  }

  none
}

// Whether a pose has an angle for each joint, within that joint's limits.
pub fn Arm.allows(self, pose: [F64]) -> Bool {
  if pose.size != @joints.size { return false }
  for i, joint in @joints {
    if not (joint.low <= pose[i] <= joint.high) { return false }
  }

  true
}

// Returns where each joint is in a pose, and then where the tip is.
pub fn Arm.points(self, pose: [F64]) -> List<Point> { @points_between(pose, pose, 0.0) }

// The same, a fraction of the way through a move. All the joints start and stop together, and each
// turns at a steady rate.
pub fn Arm.points_between(self, from: [F64], to: [F64], fraction: F64) -> List<Point> {
  require from.size == @joints.size, to.size == @joints.size

  var points = List.filled(@joints.size + 1, @base)
  @each_end(@joints.size, from, to, fraction, (link, end) => points[link + 1] = end)
  points
}

// The same, for just the two ends of one link.
internal fn Arm.line_between(self, link: Size, from: [F64], to: [F64], fraction: F64) -> Segment {
  var line = Segment { from: @base, to: @base }
  @each_end(link + 1, from, to, fraction, (_, end) => line = Segment { from: line.to, to: end })
  line
}

// Calls visit with the far end of each of the first few links.
inline fn Arm.each_end(
  self,
  count: Size,
  from: [F64],
  to: [F64],
  fraction: F64,
  visit: fn(Int, Point),
) {
  // Where the current link's own x, y and z axes point.
  var frame = [Point { x: 1.0 }, Point { y: 1.0 }, Point { z: 1.0 }], end = @base
  for i, joint in @joints[..count] {
    angle = (from[i] + (to[i] - from[i]) * fraction).to_radians()
    (sin, cos) = (angle.sin(), angle.cos())
    (u, v) = ((Int(joint.axis) + 1) % 3, (Int(joint.axis) + 2) % 3)
    turned_u = plus(times(frame[u], cos), times(frame[v], sin))
    frame[v] = plus(times(frame[v], cos), times(frame[u], -sin))
    frame[u] = turned_u

    level = plus(times(frame[0], joint.link.x), times(frame[1], joint.link.y))
    end = plus(end, plus(level, times(frame[2], joint.link.z)))
    visit(i, end)
  }
}

// A move's cost: the milliseconds that its slowest joint needs, rounded up, and at least 1.
internal fn Arm.cost(self, from: [F64], to: [F64]) -> u32 {
  var slowest = 1.0
  for i, joint in @joints { slowest = max(slowest, joint.milliseconds(from[i], to[i])) }
  u32(slowest.ceil().to_int() else panic("Arm.new bounds each joint's time"))
}

// In any fraction of a move, no point on a link's line goes farther than that fraction of this.
internal fn Arm.travel(self, link: Int, from: [F64], to: [F64]) -> F64 {
  var travel = 0.0, beyond = 0.0
  for i in reverse 0..link + 1 {
    joint = @joints[i]
    travel += (to[i] - from[i]).abs().to_radians() * (joint.swing() + beyond)
    beyond += length(joint.link)
  }

  travel
}

internal fn Joint.milliseconds(self, from: F64, to: F64) -> F64 {
  (to - from).abs() * 1_000.0 / @speed
}

// How far the end of a joint's own link is from its axis.
internal fn Joint.swing(self) -> F64 {
  match @axis {
    :x => @link.y.hypot(@link.z)
    :y => @link.z.hypot(@link.x)
    :z => @link.x.hypot(@link.y)
  }
}
