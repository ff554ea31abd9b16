import random
import ../tests/as_plain { as_plain_moves, as_plain_route }
import ../tests/plain { PlainMove }
import ../tests/plain_search { plain_route }
import ../tests/random_inputs { random_move }
import ./network { Move }
import ./bits

fn network_of(pose_count: u32, moves: [PlainMove]) -> Network {
  Network.new(pose_count, moves.map(move => Move {
    from: u32(move.from),
    to: u32(move.to),
    cost: u32(move.cost),
  }))
}

// One Search is used for all the queries, so anything that an earlier one left behind would show.
fn expect_cheapest_routes(pose_count: u32, moves: [PlainMove], queries: [(u32, u32)]) {
  graph = network_of(pose_count, moves)
  var blocked = bits.empty(moves.size)
  for id, move in moves {
    if move.is_blocked { bits.add(edit blocked, u32(id)) }
  }

  var search = Search.new(graph), found = route.with_room_for(graph.pose_count)
  for (from, to) in queries {
    cheapest = plain.cheapest_cost(moves, from, to)
    if search.find(graph, blocked, from, to, edit found) {
      expect found.cost == cheapest
      expect found.poses().first() == from and found.poses().last() == to
      expect plain.cost_of_following(moves, found.poses(), found.moves()) == cheapest
      expect plain_route(pose_count, moves, from, to) == as_plain_route(found)
    } else {
      expect cheapest is none
    }
  }
}

fn open(from: Int, to: Int, cost: Int) -> PlainMove {
  PlainMove { from, to, cost, is_blocked: false }
}

test "the pose where the two searches first meet needn't be on the cheapest route" {
  graph = network_of(5, [open(0, 1, 6), open(1, 2, 6), open(0, 3, 4), open(4, 3, 3), open(4, 2, 4)])
  var search = Search.new(graph), found = route.with_room_for(graph.pose_count)
  expect search.find(graph, [0], 0, 2, edit found)
  expect found.cost == 11 and found.poses() == [0, 3, 4, 2] and found.moves() == [2, 3, 4]
}

test "a route may pass through every pose, at the highest cost that moves can have" {
  chain = List.filled_by(39, i => open(i, i + 1, u32.max_value()))
  expect_cheapest_routes(40, chain, [(0, 39), (39, 0), (7, 7)])
}

test "every network of four poses, with each move cheap, dear or blocked" {
  pairs = [(0, 1), (0, 2), (0, 3), (1, 2), (1, 3), (2, 3)]
  for choice in 0..3.pow(6) {
    moves = List.filled_by(6, i => {
      kind = choice / 3.pow(i) % 3
      PlainMove { from: pairs[i].0, to: pairs[i].1, cost: [1, 3, 1][kind], is_blocked: kind == 2 }
    })

    expect_cheapest_routes(4, moves, [(0, 3), (2, 1)])
  }
}

test "routes in random networks are the cheapest, with many ties or few" (seed: u32) {
  var rng = random.new(seed)
  pose_count = 2 + rng.below(40)
  highest_cost = each(2, 1_000)
  move_count = rng.below(4 * pose_count)
  drawn = List.filled_by(move_count, _ => random_move(pose_count, 1, highest_cost, edit rng))
  moves = as_plain_moves(drawn, _ => rng.chance(0.3))
  queries = List.filled_by(8, _ => (u32(rng.below(pose_count)), u32(rng.below(pose_count))))
  expect_cheapest_routes(u32(pose_count), moves, queries)
}

// Its routes are long, so a fork may be near either end or in the middle, and there may be several.
test "ties on long routes are settled as the plain search settles them" (seed: u32) {
  var rng = random.new(seed)
  highest_cost = each(1, 4, 12, 20_000)
  moves = List.filled_by(200, _ => {
    from = rng.below(76)
    to = from + 1 + rng.below(4)
    PlainMove { from, to, cost: 1 + rng.below(highest_cost), is_blocked: rng.chance(0.1) }
  })

  expect_cheapest_routes(
    80,
    moves,
    List.filled_by(6, _ => (u32(rng.below(80)), u32(rng.below(80)))),
  )
}

// Dijkstra's algorithm tries a pose's exits 64 at a time.
test "ties among hundreds of exits are settled as the plain search settles them" {
  first_cheap = each(0, 63, 64, 127, 128, 140)
  var moves = List<PlainMove>()
  for spoke in 0..150 {
    moves.push(open(0, 2 + spoke, if spoke < first_cheap { 3 } else { 2 }))
    moves.push(open(2 + spoke, 1, 2))
  }

  expect_cheapest_routes(152, moves, [(0, 1), (1, 0), (2, 151)])
}
