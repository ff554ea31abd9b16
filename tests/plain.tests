// Slow and obvious versions of what the package does, written from the spec's words. They call none
// of the package's code.

pub data PlainMove { from: Int, to: Int, cost: Int, is_blocked: Bool }

// The cost of the cheapest route that uses no blocked move, by trying every move until none helps.
pub fn cheapest_cost(moves: [PlainMove], from: Int, to: Int) -> Int? {
  var costs = Map.of_pairs([(from, 0)])
  var has_improved = true
  while has_improved {
    has_improved = false
    for move in moves {
      if move.is_blocked { continue }
      for (start, end) in [(move.from, move.to), (move.to, move.from)] {
        so_far = costs.get(start) else continue
        if costs.get(end) is some(known) and known <= so_far + move.cost { continue }
        costs[end] = so_far + move.cost
        has_improved = true
      }
    }
  }

  costs.get(to)
}

// What it costs to follow a route, or none if it's broken or uses a blocked move.
pub fn cost_of_following(moves: [PlainMove], poses: [u32], move_ids: [u32]) -> Int? {
  if poses.size != move_ids.size + 1 { return none }
  var cost = 0
  for i, id in move_ids {
    move = moves[id]
    ends = (Int(poses[i]), Int(poses[i + 1]))
    if move.is_blocked or (ends != (move.from, move.to) and ends != (move.to, move.from)) {
      return none
    }

    cost += move.cost
  }

  cost
}
