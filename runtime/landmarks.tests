import random
import ../tests/as_plain { as_plain_moves }
import ../tests/plain
import ../tests/random_inputs { random_move }

fn expect_no_move_beats_its_bound(all: [Bearings], moves: [Move]) {
  for move in moves { expect least_cost(all[move.from], all[move.to]) <= move.cost }
}

test "the bound from a landmark is the cheapest cost, up to the ceiling" (seed: u32) {
  var rng = random.new(seed)
  highest_cost = each(9, 50_000, u32.max_value())
  moves = List.filled_by(40, _ => random_move(24, 1, highest_cost, edit rng))
  all = survey(24, moves)
  expect_no_move_beats_its_bound(all, moves)

  model = as_plain_moves(moves, _ => false)
  (landmark, pose) = (rng.below(landmark_count), rng.below(24))
  cheapest = plain.cheapest_cost(model, landmark, pose) else 65_535
  expect least_cost(all[landmark], all[pose]) == min(cheapest, 65_535)
}

test "the bounds hold in a network that's too long to survey to its end" {
  var rng = random.new(1)
  var chain = List.filled_by(999, i => Move { from: u32(i), to: u32(i + 1), cost: 3 })
  rng.shuffle(edit chain)
  all = survey(1_000, chain)
  expect_no_move_beats_its_bound(all, chain)
  expect least_cost(all[0], all[50]) == 150 and least_cost(all[0], all[999]) < 999 * 3
}
