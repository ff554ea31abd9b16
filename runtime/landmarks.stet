// Lower bounds on the cost between two poses, from what each costs to reach from a few landmarks.
//
// No route between two poses is cheaper than the difference of their costs from a landmark, and
// obstacles only make routes dearer. The landmarks are the first poses, because that's where the
// stations are, and on an empty table the bound to or from a landmark is exact.

import ./network { Move, PoseId }

const landmark_count = 16

// A pose's cost from each landmark. Costs are cut off at some ceiling, which weakens the bounds of
// very distant poses and leaves them true.
pub type Bearings = [u16; landmark_count]

// A network that's hundreds of moves across could take as many passes, so it gets a lower ceiling.
const max_passes = 64

// Returns each pose's bearings. Those of a move's two ends never differ by more than its cost.
pub fn survey(pose_count: u32, moves: [Move]) -> List<Bearings> {
  var all = List.filled(pose_count, [u16.max_value(); landmark_count])
  for landmark in 0..min(landmark_count, all.size) { all[landmark][landmark] = 0 }

  for pass in 0..max_passes {
    if not spread(moves, pass % 2 == 1, edit all) { return all }
  }

  cut_off_unsettled(moves, edit all)
  all
}

// Lowers the costs across each move in turn, and returns whether any changed.
simd fn spread(moves: [Move], is_backward: Bool, edit all: [Bearings]) -> Bool {
  var changes = [u16(0); landmark_count]
  for i in 0..moves.size {
    move = moves[if is_backward { moves.size - 1 - i } else { i }]
    cost = u16(min(move.cost, u16.max_value()))
    var from = all[move.from], to = all[move.to]
    for k in 0..landmark_count {
      ceiling = min(min(from[k], to[k]), u16.max_value() - cost) + cost
      changes[k] |= (from[k] ^ min(from[k], ceiling)) | (to[k] ^ min(to[k], ceiling))
      (from[k], to[k]) = (min(from[k], ceiling), min(to[k], ceiling))
    }

    all[move.from] = from
    all[move.to] = to
  }

  changes.any(change => change > 0)
}

// Lowers each landmark's ceiling until no move that `spread` would still change is below it.
fn cut_off_unsettled(moves: [Move], edit all: [Bearings]) {
  var ceilings = [u16.max_value(); landmark_count]
  for move in moves {
    for k in 0..landmark_count {
      (from, to) = (all[move.from][k], all[move.to][k])
      if max(from, to) - min(from, to) > move.cost { ceilings[k] = min(ceilings[k], min(from, to)) }
    }
  }

  for edit bearings in all {
    for k in 0..landmark_count { bearings[k] = min(bearings[k], ceilings[k]) }
  }
}

// No route between two poses costs less than this.
pub inline fn least_cost(a: Bearings, b: Bearings) -> Int {
  var most = u16(0)
  for k in 0..landmark_count { most = max(most, max(a[k], b[k]) - min(a[k], b[k])) }
  most
}
