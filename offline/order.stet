// Puts moves with similar sweeps next to each other, so that each cell's moves make few, long runs.
//
// It splits the moves in half along whichever coordinate of the arm varies most among them, and
// then does the same to each half.

import ../runtime/network { Move }
import ./arm { Arm }

// A move, with the coordinates of all the joints and the tip halfway through it.
data Placed { move: Move, coordinates: List<F64> }

pub fn by_place(arm: Arm, poses: [List<F64>], moves: [Move]) -> List<Move> {
  var placed = moves.map(move => {
    points = arm.points_between(poses[move.from], poses[move.to], 0.5)
    Placed { move, coordinates: points.flat_map(point => [point.x, point.y, point.z]) }
  })

  arrange(edit placed)
  placed.map(each => each.move)
}

fn arrange(edit moves: [Placed]) {
  claim terminates

  if moves.size < 2 { return }
  spreads = List.filled_by(moves[0].coordinates.size, axis => spread(moves, axis))
  widest = spreads.find_max_by(each => each) else panic("an arm has points")
  moves.sort_by(each => each.coordinates[widest])

  middle = moves.size / 2

  // allow(deep-input): each call has half of the moves, so it goes fewer than 64 deep.
  arrange(edit moves[..middle])
  arrange(edit moves[middle..])
}

// The sum of one coordinate's squared distances from its mean.
fn spread(moves: [Placed], axis: Int) -> F64 {
  mean = moves.sum(each => each.coordinates[axis]) / F64(moves.size)
  moves.sum(each => (each.coordinates[axis] - mean).powi(2))
}
