type Coordinate = Int where -2 <= it <= 2  // So segments are often parallel, crossing or points.
data Ends { from: [Coordinate; 3], to: [Coordinate; 3] }

fn point_of(at: [Coordinate; 3]) -> Point { Point { x: F64(at[0]), y: F64(at[1]), z: F64(at[2]) } }

fn Ends.segment(self) -> Segment { Segment { from: point_of(@from), to: point_of(@to) } }

fn Segment.samples(self) -> List<Point> {
  List.filled_by(61, i => plus(@from, times(minus(@to, @from), F64(i) / 60.0)))
}

test "the gap between segments that pass each other is in their middles" {
  low = Ends { from: [-2, 0, 0], to: [2, 0, 0] }.segment()
  expect low.gap_to(Ends { from: [1, -2, 1], to: [1, 2, 1] }.segment()) == 1.0
}

test "the gap between segments is that of their closest points" (a: Ends, b: Ends) {
  theirs = b.segment().samples()
  var closest = F64.infinity()
  for ours in a.segment().samples() {
    for point in theirs { closest = min(closest, distance(ours, point)) }
  }

  // Every point of a segment is within 0.06 of a sample.
  expect closest - 0.12 <= a.segment().gap_to(b.segment()) <= closest + 1e-9
}
