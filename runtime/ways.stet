// What a route is, and which is the cheapest, as claims put it. Nothing here is ever run.

import ./bits
import ./network { Exit, MoveId, Network, PoseId, max_move_cost }

// A search's cost for a pose that it has found no way to.
pub const unreached = Int.max_value()

// What's left of a network when some of its moves are blocked.
pub spec data Ways { network: Network, blocked: List<u64> }

pub spec fn Ways.is_open(self, move: MoveId, from: PoseId, to: PoseId) -> Bool {
  move < @network.moves.size
    and @network.moves[move].joins(from, to)
    and not bits.holds(@blocked, move)
}

// Whether some moves are all open, and lead through some poses from one end to the other.
pub spec fn Ways.is_route(
  self,
  from: PoseId,
  to: PoseId,
  poses: [PoseId],
  moves: [MoveId],
) -> Bool {
  poses.size == moves.size + 1
    and poses[0] == from
    and poses[moves.size] == to
    and every i, move in moves { @is_open(move, poses[i], poses[i + 1]) }
}

pub spec fn Ways.cost_of(self, moves: [MoveId]) -> Int { moves.sum(move => @cost_of_move(move)) }

pub spec fn Ways.cost_of_move(self, move: MoveId) -> Int {
  if move < @network.moves.size { @network.moves[move].cost } else { 0 }
}

// The searches are proved in the terms below, which speak of costs and not of lists.

pub spec fn Ways.is_step(self, from: PoseId, to: PoseId, cost: u32) -> Bool {
  opaque

  claim if result {
    max(from, to) < @network.pose_count and from != to and cost > 0
  }

  any move: MoveId { @is_open(move, from, to) and @cost_of_move(move) == cost }
}

pub spec fn Ways.is_exit(self, pose: PoseId, exit: Exit) -> Bool {
  claim if result {
    @is_step(pose, exit.to, exit.cost) and @is_step(exit.to, pose, exit.cost)
  }

  unfold @is_step(pose, exit.to, exit.cost)
  unfold @is_step(exit.to, pose, exit.cost)
  @is_open(exit.move, pose, exit.to) and @cost_of_move(exit.move) == exit.cost
}

// Whether a list has just a pose's exits, including any that are blocked.
pub spec fn Ways.are_exits(self, pose: PoseId, exits: [Exit]) -> Bool {
  (every exit in exits {
    exit.leaves(pose, @network.moves) and exit.to < @network.pose_count
  })
    and every to: PoseId {
      every cost: u32 {
        if @is_step(pose, to, cost) {
          any exit in exits {
            exit.to == to and exit.cost == cost and not bits.holds(@blocked, exit.move)
          }
        }
      }
    }
}

pub proof fn exits_are_steps(ways: Ways, pose: PoseId, exits: [Exit]) {
  require every exit: Exit { exits.has(exit) == exit.leaves(pose, ways.network.moves) }
  claim ways.are_exits(pose, exits)

  prove every move: MoveId {
    every to: PoseId {
      if ways.is_open(move, pose, to) {
        exits.has(Exit { to, move, cost: ways.network.moves[move].cost })
      }
    }
  }
}

// Whether some route costs no more than a budget.
pub spec fn Ways.is_within(self, from: PoseId, to: PoseId, budget: Int) -> Bool {
  opaque

  decreases max(budget, 0)
  claim if from == to { result == (budget >= 0) } else { not result or budget > 0 }

  budget >= 0
    and (from == to or any via: PoseId {
      any cost: u32 {
        @is_step(via, to, cost) and cost <= budget and @is_within(from, via, budget - cost)
      }
    })
}

pub spec fn Ways.is_least(self, from: PoseId, to: PoseId, cost: Int) -> Bool {
  @is_within(from, to, cost) and not @is_within(from, to, cost - 1)
}

// Routes from two ends that meet at a pose make one from end to end.
pub proof fn routes_join(
  ways: Ways,
  from: PoseId,
  to: PoseId,
  middle: PoseId,
  first: Int,
  second: Int,
) {
  require ways.is_within(from, middle, first), ways.is_within(to, middle, second)
  decreases second
  claim ways.is_within(from, to, first + second)

  if middle == to {
    more_is_enough(ways, from, to, first, first + second)
    return
  }

  prove every via: PoseId {
    every cost: u32 {
      if ways.is_step(via, middle, cost) and ways.is_within(to, via, second - cost) {
        ways.is_within(from, to, first + second)
      }
    }
  } by {
    routes_join(ways, from, to, via, first + cost, second - cost)
  }
}

pub proof fn more_is_enough(ways: Ways, from: PoseId, to: PoseId, budget: Int, more: Int) {
  decreases max(budget, 0)
  claim if ways.is_within(from, to, budget) and budget <= more { ways.is_within(from, to, more) }

  if from == to or budget > more { return }
  prove every via: PoseId {
    every cost: u32 {
      if ways.is_step(via, to, cost) and ways.is_within(from, via, budget - cost) {
        ways.is_within(from, to, more)
      }
    }
  } by {
    more_is_enough(ways, from, via, budget - cost, more - cost)
  }
}

pub proof fn turn_around(ways: Ways, from: PoseId, to: PoseId, cost: Int) {
  require ways.is_least(from, to, cost)
  claim ways.is_least(to, from, cost)

  routes_join(ways, to, from, to, 0, cost)
  if ways.is_within(to, from, cost - 1) { routes_join(ways, from, to, from, 0, cost - 1) }
}

// Both halves of a cheapest route are the cheapest too.
pub proof fn halves_are_least(
  ways: Ways,
  from: PoseId,
  to: PoseId,
  middle: PoseId,
  first: Int,
  second: Int,
  total: Int,
) {
  require ways.is_within(from, middle, first), ways.is_within(to, middle, second)
  require ways.is_least(from, to, total), first + second <= total
  claim first + second == total
    and ways.is_least(from, middle, first)
    and ways.is_least(to, middle, second)

  routes_join(ways, from, to, middle, first, second)
  more_is_enough(ways, from, to, first + second, total - 1)
  if ways.is_within(from, middle, first - 1) {
    routes_join(ways, from, to, middle, first - 1, second)
  }

  if ways.is_within(to, middle, second - 1) {
    routes_join(ways, from, to, middle, first, second - 1)
  }
}

// So is a cheapest route without its last step.
pub proof fn last_step_is_exact(
  ways: Ways,
  from: PoseId,
  via: PoseId,
  to: PoseId,
  before: Int,
  cost: u32,
  total: Int,
) {
  require ways.is_within(from, via, before), ways.is_step(to, via, cost)
  require ways.is_least(from, to, total), before + cost <= total
  claim before + cost == total and ways.is_least(from, via, before)

  halves_are_least(ways, from, to, via, before, cost, total)
}

pub proof fn part_of_route_is_within(
  ways: Ways,
  poses: [PoseId],
  moves: [MoveId],
  first: Int,
  last: Int,
) {
  spec cost = ways.cost_of(moves[..last]) - ways.cost_of(moves[..first])

  require 0 <= first <= last <= moves.size < poses.size,
    ways.is_route(poses[0], poses[moves.size], poses, moves)

  claim ways.is_within(poses[first], poses[last], cost) and cost >= last - first

  if first == last { return }
  part_of_route_is_within(ways, poses, moves, first, last - 1)
}

pub proof fn route_is_within(
  ways: Ways,
  from: PoseId,
  to: PoseId,
  poses: [PoseId],
  moves: [MoveId],
) {
  require ways.is_route(from, to, poses, moves)
  claim ways.is_within(from, to, ways.cost_of(moves))

  part_of_route_is_within(ways, poses, moves, 0, moves.size)
}

// The start of a cheapest route has no pose twice, so it fits in a list with room for each once.
pub proof fn cheapest_route_fits(
  ways: Ways,
  poses: [PoseId],
  moves: [MoveId],
  goal: PoseId,
  rest: Int,
) {
  require moves.size < poses.size,
    poses[0] < ways.network.pose_count,
    ways.is_route(poses[0], poses[moves.size], poses, moves)
  require ways.is_within(goal, poses[moves.size], rest),
    ways.is_least(poses[0], goal, ways.cost_of(moves) + rest)
  claim poses.size <= ways.network.pose_count

  prove every i, pose in poses {
    pose < ways.network.pose_count and ways.is_least(poses[0], pose, ways.cost_of(moves[..i]))
  } by {
    (so_far, total) = (ways.cost_of(moves[..i]), ways.cost_of(moves))
    part_of_route_is_within(ways, poses, moves, i, moves.size)
    routes_join(ways, goal, pose, poses[moves.size], rest, total - so_far)
    halves_are_least(ways, poses[0], goal, pose, so_far, rest + total - so_far, total + rest)
  }

  prove every j in 0..poses.size {
    every i in 0..j { poses[i] != poses[j] }
  } by {
    part_of_route_is_within(ways, poses, moves, i, j)
    more_is_enough(ways, poses[0], poses[i], ways.cost_of(moves[..i]), ways.cost_of(moves[..j]) - 1)
  }

  pigeonhole_in_range(poses, pose => pose, 0, ways.network.pose_count)
}

// Whether each cost that a search has found is backed by a step from a cheaper pose.
pub spec fn Ways.supports(self, start: PoseId, costs: [Int]) -> Bool {
  opaque

  claim if result {
    start < costs.size
      and costs.size == @network.pose_count
      and costs[start] == 0
      and every cost in costs { 0 <= cost <= unreached }
  }

  start < costs.size
    and costs.size == @network.pose_count
    and costs[start] == 0
    and (every cost in costs { 0 <= cost <= unreached })
    and every pose in 0..@network.pose_count {
      pose == start or costs[pose] == unreached or @has_way_in(costs, pose)
    }
}

pub spec fn Ways.has_way_in(self, costs: [Int], pose: PoseId) -> Bool {
  require costs.size == @network.pose_count

  any via: PoseId {
    any cost: u32 {
      @is_step(pose, via, cost) and costs[via] + cost <= costs[pose]
    }
  }
}

pub proof fn cost_has_a_route(ways: Ways, start: PoseId, costs: [Int], pose: PoseId) {
  require ways.supports(start, costs), pose < costs.size, costs[pose] != unreached
  decreases costs[pose]
  claim ways.is_within(start, pose, costs[pose])
  claim pose == start or ways.has_way_in(costs, pose)

  prove every via: PoseId {
    every cost: u32 {
      if ways.is_step(pose, via, cost) and costs[via] + cost <= costs[pose] {
        ways.is_within(start, pose, costs[pose])
      }
    }
  } by {
    cost_has_a_route(ways, start, costs, via)
    more_is_enough(ways, start, pose, costs[via] + cost, costs[pose])
  }
}

pub spec fn is_fresh(costs: [Int], start: PoseId) -> Bool {
  start < costs.size and every pose, cost in costs {
    cost == if pose == start { 0 } else { unreached }
  }
}

pub proof fn lowering_is_supported(
  ways: Ways,
  start: PoseId,
  costs: [Int],
  via: PoseId,
  exit: Exit,
) {
  spec lowered = costs.with_item_at(exit.to, costs[via] + exit.cost)

  require ways.supports(start, costs),
    ways.is_exit(via, exit),
    costs[via] + exit.cost < costs[exit.to]

  claim ways.supports(start, lowered)
}

// Whether a search has found the cheapest way to a pose.
pub spec fn Ways.is_exact(self, start: PoseId, costs: [Int], pose: PoseId) -> Bool {
  pose < costs.size and costs[pose] != unreached and @is_least(start, pose, costs[pose])
}

// Whether an exit goes back along a cheapest route, or else the pose is the start.
pub spec fn Ways.is_way_back(self, start: PoseId, costs: [Int], pose: PoseId, way: Exit?) -> Bool {
  require pose < costs.size

  exit = way else return pose == start
  @is_exit(pose, exit)
    and @is_exact(start, costs, exit.to)
    and costs[exit.to] + exit.cost == costs[pose]
}

pub proof fn way_in_is_way_back(ways: Ways, start: PoseId, costs: [Int], pose: PoseId, exit: Exit) {
  require ways.supports(start, costs), ways.is_exact(start, costs, pose), ways.is_exit(pose, exit)
  require costs[exit.to] + exit.cost <= costs[pose]
  claim ways.is_way_back(start, costs, pose, exit)

  cost_has_a_route(ways, start, costs, exit.to)
}

pub spec fn Ways.leads_back(self, costs: [Int], pose: PoseId, exit: Exit) -> Bool {
  max(pose, exit.to) < costs.size
    and costs[exit.to] + exit.cost == costs[pose]
    and not bits.holds(@blocked, exit.move)
}

pub proof fn an_exit_leads_back(
  ways: Ways,
  start: PoseId,
  costs: [Int],
  pose: PoseId,
  exits: [Exit],
) {
  require ways.supports(start, costs),
    ways.is_exact(start, costs, pose),
    ways.are_exits(pose, exits)
  claim pose == start or any exit in exits { ways.leads_back(costs, pose, exit) }

  prove every via: PoseId {
    every cost: u32 {
      if ways.is_step(pose, via, cost) and costs[via] + cost <= costs[pose] {
        costs[via] + cost == costs[pose]
      }
    }
  } by {
    cost_has_a_route(ways, start, costs, via)
    last_step_is_exact(ways, start, via, pose, costs[via], cost, costs[pose])
  }
}

// Whether two searches' costs to a pose are exact, and add up to a total.
pub spec fn Ways.is_middle(
  self,
  from: PoseId,
  to: PoseId,
  ahead: [Int],
  behind: [Int],
  pose: PoseId,
  total: Int,
) -> Bool {
  @supports(from, ahead)
    and @supports(to, behind)
    and @is_exact(from, ahead, pose)
    and @is_exact(to, behind, pose)
    and ahead[pose] + behind[pose] == total
}

pub proof fn middle_is_exact(
  ways: Ways,
  from: PoseId,
  to: PoseId,
  ahead: [Int],
  behind: [Int],
  pose: PoseId,
  total: Int,
) {
  require ways.supports(from, ahead), ways.supports(to, behind), pose < ahead.size
  require ways.is_least(from, to, total), ahead[pose] + behind[pose] == total, total < unreached
  claim ways.is_middle(from, to, ahead, behind, pose, total)

  cost_has_a_route(ways, from, ahead, pose)
  cost_has_a_route(ways, to, behind, pose)
  halves_are_least(ways, from, to, pose, ahead[pose], behind[pose], total)
}

// Whether an exit from a pose that costs `so_far` gives no cheaper way to where it leads.
pub spec fn Ways.is_tried(self, costs: [Int], so_far: Int, exit: Exit) -> Bool {
  bits.holds(@blocked, exit.move) or (exit.to < costs.size and costs[exit.to] <= so_far + exit.cost)
}

pub spec fn Ways.are_tried(self, costs: [Int], so_far: Int, exits: [Exit], count: Int) -> Bool {
  every i in 0..min(count, exits.size) { @is_tried(costs, so_far, exits[i]) }
}

// Whether a search has reached each pose that's a step from this one, and as cheaply.
pub spec fn Ways.has_tried(self, costs: [Int], pose: PoseId) -> Bool {
  opaque

  costs.size == @network.pose_count and every to: PoseId {
    every cost: u32 {
      if @is_step(pose, to, cost) { costs[to] <= costs[pose] + cost and costs[to] < unreached }
    }
  }
}

pub proof fn all_exits_are_tried(ways: Ways, costs: [Int], pose: PoseId, exits: [Exit]) {
  require pose < costs.size,
    costs.size == ways.network.pose_count,
    costs[pose] + max_move_cost < unreached
  require ways.are_exits(pose, exits), ways.are_tried(costs, costs[pose], exits, exits.size)
  claim ways.has_tried(costs, pose)
}

pub proof fn others_stay_tried(ways: Ways, costs: [Int], lowered: PoseId, cost: Int) {
  require lowered < costs.size, cost <= costs[lowered]
  claim every pose: PoseId {
    if pose != lowered and ways.has_tried(costs, pose) {
      ways.has_tried(costs.with_item_at(lowered, cost), pose)
    }
  }
}

pub spec fn Ways.has_tried_all(self, costs: [Int]) -> Bool {
  every pose: PoseId {
    pose >= costs.size or costs[pose] == unreached or @has_tried(costs, pose)
  }
}

// A search that has nothing left to try has matched every route.
pub proof fn finished_search_is_complete(
  ways: Ways,
  costs: [Int],
  start: PoseId,
  goal: PoseId,
  budget: Int,
) {
  require ways.supports(start, costs), goal < costs.size, ways.is_within(start, goal, budget)
  require ways.has_tried_all(costs)

  decreases budget
  claim costs[goal] <= budget and costs[goal] != unreached

  if goal == start { return }
  prove every via: PoseId {
    every cost: u32 {
      if ways.is_step(via, goal, cost) and ways.is_within(start, via, budget - cost) {
        costs[goal] <= budget and costs[goal] != unreached
      }
    }
  } by {
    finished_search_is_complete(ways, costs, start, via, budget - cost)
  }
}
