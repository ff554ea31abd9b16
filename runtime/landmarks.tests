import random
import ../tests/plain { PlainMove }

fn expect_no_move_beats_its_bound(all: [Bearings], moves: [Move]) {
  for move in moves { expect least_cost(all[move.from], all[move.to]) <= move.cost }
}

test "the bound from a landmark is the cheapest cost, up to the ceiling" (seed: u32) {
  var rng = random.new(seed)
  highest_cost = each(9, 50_000, u32.max_value())
  moves = List.filled_by(40, _ => {
    from = rng.below(24)
    to = (from + 1 + rng.below(23)) % 24
    Move { from: u32(from), to: u32(to), cost: u32(1 + rng.below(highest_cost)) }
  })

  all = survey(24, moves)
  expect_no_move_beats_its_bound(all, moves)

  model = moves.map(move => PlainMove {
    from: move.from,
    to: move.to,
    cost: move.cost,
    is_blocked: false,
  })

  (landmark, pose) = (rng.below(landmark_count), rng.below(24))
  cheapest = plain.cheapest_cost(model, landmark, pose) else 65_535
  expect least_cost(all[landmark], all[pose]) == min(cheapest, 65_535)
}

test "the bounds hold in a network that's too long to survey to its end" {
  var rng = random.new(1)
  var chain = List.filled_by(999, i => Move { from: u32(i), to: u32(i + 1), cost: 3 })
  rng.shuffle(edit chain)
  all = survey(1_000, chain)
  expect_no_move_beats_its_bound(all, chain)
  expect least_cost(all[0], all[50]) == 150 and least_cost(all[0], all[999]) < 999 * 3
}
