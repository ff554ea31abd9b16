// Arithmetic on points in space.

import ../runtime/grid { Point }

pub fn plus(a: Point, b: Point) -> Point { Point { x: a.x + b.x, y: a.y + b.y, z: a.z + b.z } }

pub fn minus(a: Point, b: Point) -> Point { Point { x: a.x - b.x, y: a.y - b.y, z: a.z - b.z } }

pub fn times(a: Point, k: F64) -> Point { Point { x: a.x * k, y: a.y * k, z: a.z * k } }

pub fn dot(a: Point, b: Point) -> F64 { a.x * b.x + a.y * b.y + a.z * b.z }

pub fn length(a: Point) -> F64 { dot(a, a).sqrt() }

pub fn distance(a: Point, b: Point) -> F64 { length(minus(a, b)) }
