import ../runtime/grid { Point }
import ../tests/arms { joint }

test "moves come out in the order of where they are, and none is lost" {
  bar = Arm.new(Point {}, [joint(:z, Point { x: 100.0 })])
  poses = List.filled_by(8, i => List.filled(1, 5.0 * F64(i)))
  moves = [4, 0, 6, 2, 5, 1, 3].map(i => Move { from: u32(i), to: u32(i + 1), cost: 1 })
  expect by_place(bar, poses, moves).map(move => move.from) == [0, 1, 2, 3, 4, 5, 6]
  expect by_place(bar, poses, []) == []
}
