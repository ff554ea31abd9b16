// Finds the poses that are cheapest to reach from a pose, by a k-d tree of their angles.

import ../runtime/network { PoseId }
import ./arm { Arm }

pub data Neighbor { cost: u32, pose: PoseId }

// A range of the poses that's larger than a leaf is split at its middle. No pose before the middle
// has a larger angle at the split's joint than the split has, and none from there on has a smaller.
data Split {
  joint: Size = 0,
  angle: F64 = 0.0,
  // Each joint's smallest and largest angle in the whole range, and the range's lowest pose.
  bounds: List<(F64, F64)> = [],
  lowest: PoseId = 0,
}

pub type Tree { order: List<PoseId>, angles: List<F64>, split_at: List<Split> }

const leaf_size = 8

pub fn Tree.new(arm: Arm, poses: [List<F64>]) -> Tree {
  var order = List.filled_by(poses.size, pose => u32(pose))
  var split_at = List.filled(poses.size, Split {})
  divide(arm, poses, edit order, edit split_at)
  Tree { angles: order.flat_map(pose => poses[pose]), order, split_at }
}

fn divide(arm: Arm, poses: [List<F64>], edit order: [PoseId], edit split_at: [Split]) {
  claim terminates

  if order.size <= leaf_size { return }
  bounds = List.filled_by(arm.joints.size, joint => {
    var low = F64.infinity(), high = -F64.infinity()
    for pose in order {
      (low, high) = (min(low, poses[pose][joint]), max(high, poses[pose][joint]))
    }

    (low, high)
  })

  spreads = List.filled_by(bounds.size, i => arm.joints[i].milliseconds(bounds[i].0, bounds[i].1))
  joint = spreads.find_max_by(each => each) else panic("an arm has joints")
  order.sort_by(pose => poses[pose][joint])
  middle = order.size / 2
  lowest = order.min() else panic("the range is larger than a leaf")
  split_at[middle] = Split { joint, angle: poses[order[middle]][joint], bounds, lowest }

  // allow(deep-input): each call has half of the poses, so it goes fewer than 64 deep.
  divide(arm, poses, edit order[..middle], edit split_at[..middle])
  divide(arm, poses, edit order[middle..], edit split_at[middle..])
}

// Returns the nearest other poses, cheapest first, and lowest first among those that cost the same.
pub fn Tree.nearest(self, arm: Arm, pose: PoseId, angles: [F64], count: Size) -> List<Neighbor> {
  var found = List<Neighbor>()
  if count > 0 {
    @search(arm, pose, angles, count, 0, @order.size, edit found)
  }

  found
}

fn Tree.search(
  self,
  arm: Arm,
  pose: PoseId,
  angles: [F64],
  count: Size,
  first: Size,
  end: Size,
  edit found: List<Neighbor>,
) {
  claim terminates
  decreases max(end - first, 0)

  if end - first <= leaf_size {
    for i in first..end {
      other = Neighbor { cost: arm.cost(angles, @angles.chunk(i, angles.size)), pose: @order[i] }
      if other.pose == pose or (found.size == count and is_before(found[count - 1], other)) {
        continue
      }

      found.insert(found.partition_point(kept => is_before(kept, other)), other)
      found.truncate(count)
    }

    return
  }

  middle = first + (end - first) / 2
  if found.size == count and not @split_at[middle].may_beat(arm, angles, found[count - 1]) {
    return
  }

  // Poses that repeat are in order, so the first half has the ones that win the tie.
  Split { joint, angle, bounds, .. } = @split_at[middle]
  (near, far) = if min(angles[joint], bounds[joint].1) <= angle {
    ((first, middle), (middle, end))
  } else {
    ((middle, end), (first, middle))
  }

  // allow(deep-input): each call has half of the poses, so it goes fewer than 64 deep.
  @search(arm, pose, angles, count, near.0, near.1, edit found)
  least = arm.joints[joint].milliseconds(angles[joint], angle)
  if found.size < count or least <= F64(found[count - 1].cost) {
    @search(arm, pose, angles, count, far.0, far.1, edit found)
  }
}

// False only if no pose in the split's range comes before one that has been found. By cost alone, a
// search would have to look at every pose that ties with that one.
inline fn Split.may_beat(self, arm: Arm, angles: [F64], found: Neighbor) -> Bool {
  var least = 1.0
  for i, (low, high) in @bounds {
    least = max(least, arm.joints[i].milliseconds(angles[i], angles[i].clamp(low, high)))
  }

  least <= F64(found.cost) - if @lowest < found.pose { 0.0 } else { 1.0 }
}

inline fn is_before(a: Neighbor, b: Neighbor) -> Bool {
  (u64(a.cost) << 32) | a.pose < (u64(b.cost) << 32) | b.pose
}
