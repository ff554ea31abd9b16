// Slow and obvious versions of what the package does, written from the spec's words. They call none
// of the package's code.

pub data PlainMove { from: Int, to: Int, cost: Int, is_blocked: Bool }

// The cells of every obstacle but the one that the arm may touch.
pub fn cells_to_avoid(obstacles: [List<u32>], may_touch: Int?) -> Set<u32> {
  var avoided = Set<u32>()
  for obstacle, cells in obstacles {
    if may_touch != obstacle { avoided.extend(cells) }
  }

  avoided
}

// The cost of the cheapest route that uses no blocked move, by trying every move until none helps.
pub fn cheapest_cost(moves: [PlainMove], from: Int, to: Int) -> Int? {
  var costs = Map.of_pairs([(from, 0)])
  var has_improved = true
  while has_improved {
    has_improved = false
    for move in moves {
      if move.is_blocked { continue }
      for (start, end) in [(move.from, move.to), (move.to, move.from)] {
        so_far = costs.get(start) else continue
        if costs.get(end) is some(known) and known <= so_far + move.cost { continue }
        costs[end] = so_far + move.cost
        has_improved = true
      }
    }
  }

  costs.get(to)
}

// What it costs to follow a route, or none if it's broken or uses a blocked move.
pub fn cost_of_following(moves: [PlainMove], poses: [u32], move_ids: [u32]) -> Int? {
  if poses.size != move_ids.size + 1 { return none }
  var cost = 0
  for i, id in move_ids {
    move = moves[id]
    ends = (Int(poses[i]), Int(poses[i + 1]))
    if move.is_blocked or (ends != (move.from, move.to) and ends != (move.to, move.from)) {
      return none
    }

    cost += move.cost
  }

  cost
}

pub data PlainWayOut { end: Int, time_to_end: Int, total: Int }

// The best end to drive to from a place on a move, given which of its stretches are blocked.
pub fn way_out(
  moves: [PlainMove],
  move: PlainMove,
  blocked_stretches: [Bool],
  place: Int,
  goal: Int,
) -> PlainWayOut? {
  // Times are multiplied by the number of stretches, so that every border is a whole number.
  arm_at = place * blocked_stretches.size
  var can_go_back = true, can_go_on = true
  for stretch, is_blocked in blocked_stretches {
    if is_blocked and stretch * move.cost < arm_at { can_go_back = false }
    if is_blocked and (stretch + 1) * move.cost > arm_at { can_go_on = false }
  }

  var ways = List<PlainWayOut>()
  ends = [(can_go_back, move.from, place), (can_go_on, move.to, move.cost - place)]
  for (is_open, end, time_to_end) in ends {
    if is_open and cheapest_cost(moves, end, goal) is some(cost) {
      ways.push(PlainWayOut { end, time_to_end, total: time_to_end + cost })
    }
  }

  ways.min_by(way => (way.total, way.time_to_end, way.end != move.from))
}
