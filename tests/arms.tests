// Arms and poses for the tests of geometry.

import random
import ../offline/arm { Arm, Axis, Joint }
import ../runtime/grid { Grid, Point }

pub fn joint(axis: Axis, link: Point, radius: F64 = 10.0) -> Joint {
  Joint { axis, low: -170.0, high: 170.0, speed: 90.0, link, radius }
}

// A column that turns, with a shoulder and an elbow. It points straight up when they're at 0.
pub fn small_arm() -> Arm {
  Arm.new(Point {}, [
    joint(:z, Point { z: 60.0 }),
    joint(:y, Point { z: 100.0 }),
    joint(:y, Point { z: 100.0 }),
  ])
}

// It has room for all that small_arm can reach above the table.
pub fn small_grid() -> Grid { Grid.new(Point { x: -240.0, y: -240.0 }, 40.0, 12, 12, 7) }

// Its axes and links point every which way, and some links have no length or no thickness.
pub fn random_arm(edit rng: random.Rng, max_joints: Size = 4) -> Arm {
  joints = List.filled_by(1 + rng.below(max_joints), _ => {
    size = if rng.chance(0.15) { 0.0 } else { 120.0 }
    link = Point {
      x: size * (rng.float() - 0.5),
      y: size * (rng.float() - 0.5),
      z: size * (rng.float() - 0.5),
    }

    joint(Axis.all[rng.below(3)], link, F64(rng.below(3)) * 8.0)
  })

  Arm.new(Point { x: 7.0, y: -3.0, z: 110.0 }, joints)
}

pub fn random_pose(arm: Arm, edit rng: random.Rng) -> List<F64> {
  arm.joints.map(each => each.low + (each.high - each.low) * rng.float())
}

// A point chosen at random from inside a link, or more often from its surface or its far end.
pub fn random_point_of(start: Point, end: Point, radius: F64, edit rng: random.Rng) -> Point {
  along = min(1.0, 1.5 * rng.float())
  (x, y, z) = (rng.normal(), rng.normal(), rng.normal())
  scale = radius * min(1.0, 3.0 * rng.float()) / (x * x + y * y + z * z).sqrt()
  Point {
    x: start.x + (end.x - start.x) * along + x * scale,
    y: start.y + (end.y - start.y) * along + y * scale,
    z: start.z + (end.z - start.z) * along + z * scale,
  }
}
