// Arithmetic on points in space.

import ../runtime/grid { Point }

pub fn plus(a: Point, b: Point) -> Point { Point { x: a.x + b.x, y: a.y + b.y, z: a.z + b.z } }

pub fn minus(a: Point, b: Point) -> Point { Point { x: a.x - b.x, y: a.y - b.y, z: a.z - b.z } }

pub fn times(a: Point, k: F64) -> Point { Point { x: a.x * k, y: a.y * k, z: a.z * k } }

pub fn dot(a: Point, b: Point) -> F64 { a.x * b.x + a.y * b.y + a.z * b.z }

fn cross(a: Point, b: Point) -> Point {
  Point { x: a.y * b.z - a.z * b.y, y: a.z * b.x - a.x * b.z, z: a.x * b.y - a.y * b.x }
}

pub fn length(a: Point) -> F64 { dot(a, a).sqrt() }

pub fn distance(a: Point, b: Point) -> F64 { length(minus(a, b)) }

// The straight line between two points, which may be the same.
pub data Segment { from: Point, to: Point }

// The displacement to a point from the nearest place on the segment.
pub inline fn Segment.offset_to(self, point: Point) -> Point {
  along = minus(@to, @from)
  offset = minus(point, @from)
  squared_length = dot(along, along)
  if squared_length == 0.0 { return offset }
  minus(offset, times(along, (dot(offset, along) / squared_length).clamp(0.0, 1.0)))
}

pub fn Segment.distance_to(self, point: Point) -> F64 { length(@offset_to(point)) }

// The lowest and highest corners of the box that has everything within a margin of the segment.
pub fn Segment.bounds(self, margin: F64) -> (Point, Point) {
  low = Point { x: min(@from.x, @to.x), y: min(@from.y, @to.y), z: min(@from.z, @to.z) }
  high = Point { x: max(@from.x, @to.x), y: max(@from.y, @to.y), z: max(@from.z, @to.z) }
  padding = Point { x: margin, y: margin, z: margin }
  (minus(low, padding), plus(high, padding))
}

// The shortest distance between two segments.
pub fn Segment.gap_to(self, other: Segment) -> F64 {
  from_ours = min(other.distance_to(@from), other.distance_to(@to))
  from_theirs = min(@distance_to(other.from), @distance_to(other.to))
  from_ends = min(from_ours, from_theirs)

  // Unless it's at an end, the shortest distance is where the two whole lines come closest.
  (ours, theirs) = (minus(@to, @from), minus(other.to, other.from))
  normal = cross(ours, theirs)
  if dot(normal, normal) == 0.0 { return from_ends }
  fraction = dot(cross(minus(other.from, @from), theirs), normal) / dot(normal, normal)
  min(from_ends, other.distance_to(plus(@from, times(ours, fraction.clamp(0.0, 1.0)))))
}
