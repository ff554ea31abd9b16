import random
import ../runtime/grid { Point }
import ../tests/arms { random_arm, random_pose }
import ./arm { Joint }

test "the tree finds what comparing every pair of poses does, with many ties or few" (seed: u32) {
  var rng = random.new(seed)

  // At the higher speed, poses that differ often tie too.
  speed = each(90.0, 100_000.0)
  arm = Arm.new(Point {}, random_arm(edit rng).joints.map(joint => Joint { ..joint, speed }))
  step = each(0.001, 45.0, 170.0)
  poses = List.filled_by(1 + rng.below(150), _ => {
    random_pose(arm, edit rng).map(angle => (angle / step).round() * step)
  })

  tree = Tree.new(arm, poses)
  for count in [0, 1, 2, 7, 32, 200] {
    pose = u32(rng.below(poses.size))
    others = List
      .filled_by(poses.size, other => Neighbor {
        cost: arm.cost(poses[pose], poses[other]),
        pose: u32(other),
      })
      .filter(other => other.pose != pose)
    expect tree.nearest(arm, pose, poses[pose], count)
      == others.sorted_by(other => other.cost).first_items(count)
  }
}
