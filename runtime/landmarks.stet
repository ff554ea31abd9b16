// Lower bounds on the cost between two poses, from what each costs to reach from a few landmarks.
//
// No route between two poses is cheaper than the difference of their costs from a landmark, and
// obstacles only make routes dearer. The landmarks are the first poses, because that's where the
// stations are, and on an empty table the bound to or from a landmark is exact.

import ./network { Move, PoseId }

const landmark_count = 16

// A pose's cost from each landmark. Costs are cut off at some ceiling, which weakens the bounds of
// very distant poses and leaves them true.
pub type Bearings = [u16; landmark_count]

// A network that's hundreds of moves across could take as many passes, so it gets a lower ceiling.
const max_passes = 64

pub spec fn are_within(a: Bearings, b: Bearings, cost: Int) -> Bool {
  every k in 0..landmark_count { a[k] <= b[k] + cost and b[k] <= a[k] + cost }
}

spec fn agrees(all: [Bearings], move: Move) -> Bool {
  move.from < all.size
    and move.to < all.size
    and are_within(all[move.from], all[move.to], move.cost)
}

pub spec fn are_consistent(all: [Bearings], moves: [Move]) -> Bool {
  every move in moves { agrees(all, move) }
}

// Returns each pose's bearings. Those of a move's two ends never differ by more than its cost.
pub fn survey(pose_count: u32, moves: [Move]) -> List<Bearings> {
  proved require every move in moves { max(move.from, move.to) < pose_count }
  claim never panics
  claim result.size == pose_count and are_consistent(result, moves)

  var all = List.filled(pose_count, [u16.max_value(); landmark_count])
  for landmark in 0..min(landmark_count, all.size) { all[landmark][landmark] = 0 }

  for pass in 0..max_passes {
    if not spread(moves, pass % 2 == 1, edit all) { return all }
  }

  cut_off_unsettled(moves, edit all)
  all
}

// Lowers the costs across each move in turn, and returns whether any changed.
simd fn spread(moves: [Move], is_backward: Bool, edit all: [Bearings]) -> Bool {
  proved require every move in moves { max(move.from, move.to) < all.size }
  claim never panics
  claim result or are_consistent(all, moves)

  var changes = [u16(0); landmark_count]
  for i in 0..moves.size {
    invariant if are_zero(changes) {
      every id, done in moves {
        if (if is_backward { moves.size - 1 - id } else { id }) < i { agrees(all, done) }
      }
    }

    move = moves[if is_backward { moves.size - 1 - i } else { i }]
    var from = all[move.from], to = all[move.to]
    pull_together(edit from, edit to, u16(min(move.cost, u16.max_value())), edit changes)
    all[move.from] = from
    all[move.to] = to
  }

  changes.any(change => change > 0)
}

spec fn are_zero(changes: Bearings) -> Bool {
  every k in 0..landmark_count { changes[k] == 0 }
}

inline fn pull_together(edit from: Bearings, edit to: Bearings, cost: u16, edit changes: Bearings) {
  claim never panics
  claim if are_zero(changes) {
    are_zero(old changes) and from == old from and to == old to and are_within(from, to, cost)
  }

  for k in 0..landmark_count {
    ceiling = min(min(from[k], to[k]), u16.max_value() - cost) + cost
    changes[k] |= (from[k] ^ min(from[k], ceiling)) | (to[k] ^ min(to[k], ceiling))
    (from[k], to[k]) = (min(from[k], ceiling), min(to[k], ceiling))
  }
}

// Lowers each landmark's ceiling until no move that `spread` would still change is below it.
fn cut_off_unsettled(moves: [Move], edit all: [Bearings]) {
  proved require every move in moves { max(move.from, move.to) < all.size }
  claim never panics
  claim are_consistent(all, moves)

  var ceilings = [u16.max_value(); landmark_count]
  for done, move in moves {
    invariant every id in 0..done {
      every k in 0..landmark_count {
        is_cut_off(all[moves[id].from][k], all[moves[id].to][k], moves[id].cost, ceilings[k])
      }
    }

    for k in 0..landmark_count {
      (from, to) = (all[move.from][k], all[move.to][k])
      if max(from, to) - min(from, to) > move.cost { ceilings[k] = min(ceilings[k], min(from, to)) }
    }
  }

  for done in 0..all.size {
    invariant every pose in 0..all.size {
      every k in 0..landmark_count {
        all[pose][k]
          == if pose < done { min((old all)[pose][k], ceilings[k]) } else { (old all)[pose][k] }
      }
    }

    all[done] = lower_of(all[done], ceilings)
  }
}

spec fn is_cut_off(from: Int, to: Int, cost: Int, ceiling: Int) -> Bool {
  max(from, to) - min(from, to) <= cost or ceiling <= min(from, to)
}

inline fn lower_of(a: Bearings, b: Bearings) -> Bearings {
  claim every k in 0..landmark_count { result[k] == min(a[k], b[k]) }

  var lower = a
  for k in 0..landmark_count { lower[k] = min(a[k], b[k]) }
  lower
}

// No route between two poses costs less than this.
pub inline fn least_cost(a: Bearings, b: Bearings) -> Int {
  claim 0 <= result <= u16.max_value()
    and are_within(a, b, result)
    and not are_within(a, b, result - 1)

  var most = u16(0)
  for k in 0..landmark_count { most = max(most, max(a[k], b[k]) - min(a[k], b[k])) }

  most
}
