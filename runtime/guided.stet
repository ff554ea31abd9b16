// Finds all the cheapest routes, by an A* search from both ends that the landmarks steer.
//
// It usually tries the exits of a few dozen poses. If obstacles wall in either end, that side runs
// out of poses almost at once.

import ./bits
import ./costs { Costs, Direction, backward, forward, max_cost }
import ./course as courses { Course, Progress }
import ./guided_side { GuidedSide, Heading }
import ./landmarks { least_cost }
import ./network { Exit, Network, PoseId }
import ./ways as way_lemmas { Ways, unreached }

pub type Guided {
  // After a search, both costs are exact for every pose of every cheapest route.
  pub readonly costs: Costs,
  sides: [GuidedSide; 2],
}

// The cheapest routes are all the same up to the pose where they part, and from where they rejoin.
pub data Fork { parting: PoseId, rejoining: PoseId }

pub spec fn Guided.is_ready_for(self, network: Network) -> Bool {
  @costs.network == network
    and @sides[forward].is_ready_for(network)
    and @sides[backward].is_ready_for(network)
}

pub fn Guided.new(network: Network) -> Guided {
  claim never panics
  claim result.is_ready_for(network)

  Guided { costs: Costs.new(network), sides: [GuidedSide.new(network), GuidedSide.new(network)] }
}

// Returns what the cheapest route costs, or none if there's no route.
pub fn Guided.find(edit self, network: Network, blocked: [u64], from: PoseId, to: PoseId) -> Int? {
  spec ways = Ways { network, blocked }

  proved require @is_ready_for(network),
    max(from, to) < network.pose_count,
    network.moves.size <= 64 * blocked.size
  claim never panics
  claim @is_ready_for(network) and is_unbeaten(ways, from, to, result else unreached)
  claim if result is some(cost) {
    cost == @costs.cheapest and is_solved(@costs, ways, from, to) and @costs.on_route.has(from)
  }

  @meet(network, blocked, from, to)
  if @costs.cheapest == unreached { return none }

  proof meeting_has_a_route(@costs, ways, from, to, @costs.on_route.room[0])
  join_sides(edit @costs, network, blocked, proof_only(from), proof_only(to))
  @costs.cheapest
}

// Whether the cheapest cost that has been found is that of a cheapest route.
pub spec fn is_solved(costs: Costs, ways: Ways, from: PoseId, to: PoseId) -> Bool {
  costs.network == ways.network
    and are_supported(costs, ways, from, to)
    and costs.cheapest <= max_cost
    and ways.is_least(from, to, costs.cheapest)
}

proof fn meeting_has_a_route(costs: Costs, ways: Ways, from: PoseId, to: PoseId, pose: PoseId) {
  require are_supported(costs, ways, from, to),
    costs.on_route.has(pose),
    is_unbeaten(ways, from, to, costs.cheapest)
  claim ways.is_least(from, to, costs.cheapest)

  (ahead, behind) = (costs.by_direction[forward], costs.by_direction[backward])
  way_lemmas.cost_has_a_route(ways, from, ahead, pose)
  way_lemmas.cost_has_a_route(ways, to, behind, pose)
  way_lemmas.routes_join(ways, from, to, pose, ahead[pose], behind[pose])
}

pub proof fn meeting_is_exact(costs: Costs, ways: Ways, from: PoseId, to: PoseId, pose: PoseId) {
  spec (ahead, behind) = (costs.by_direction[forward], costs.by_direction[backward])

  require is_solved(costs, ways, from, to), costs.on_route.has(pose)

  claim ways.is_middle(from, to, ahead, behind, pose, costs.cheapest)

  way_lemmas.middle_is_exact(ways, from, to, ahead, behind, pose, costs.cheapest)
}

// Searches from both ends, until no route could be cheaper than one that the sides have met on.
simd fn Guided.meet(edit self, network: Network, blocked: [u64], from: PoseId, to: PoseId) {
  spec ways = Ways { network, blocked }

  proved require @is_ready_for(network),
    max(from, to) < network.pose_count,
    network.moves.size <= 64 * blocked.size
  claim never panics
  claim @is_ready_for(network) and are_supported(@costs, ways, from, to)
  claim is_unbeaten(ways, from, to, @costs.cheapest)
  claim @costs.cheapest == unreached or @costs.cheapest <= max_cost by {
    prove @costs.cheapest == unreached or @costs.on_route.has(@costs.on_route.room[0])
  }

  spec ahead = Course { ways, bearings: @costs.bearings, start: from, goal: to }
  spec behind = ahead.reversed()
  proof courses.biases_cancel(ahead, from)

  @costs.clear()
  ends = [@costs.bearings_of(from), @costs.bearings_of(to)]
  bound = least_cost(ends[0], ends[1])
  @start_at(network, forward, from, proof_only(ahead))
  @start_at(network, backward, to, proof_only(behind))

  var firsts = [from, to]
  loop {
    invariant @sides[forward].is_under_way(ahead, @costs.by_direction[forward])
    invariant @sides[backward].is_under_way(behind, @costs.by_direction[backward])
    invariant every each in 0..2 { @sides[each].queue.starts_with(firsts[each]) }
    decreases @sides[forward].queue.turns_left() + @sides[backward].queue.turns_left()

    // Any route that hasn't been found yet passes through a pose in each side's queue.
    floors = @sides[forward].queue.floor + @sides[backward].queue.floor
    if bound + Int((floors + 1) >> 1) > @costs.cheapest {
      proof floors_are_high_enough(self, ahead)
      return
    }

    direction = Int(@sides[forward].queue.size() > @sides[backward].queue.size())
    course: ProofOnly<Course> = proof_only(if direction == forward { ahead } else { behind })
    heading = Heading { start: ends[direction], goal: ends[1 - direction], bound }
    @sides[direction].advance(
      edit @costs,
      network,
      blocked,
      direction,
      firsts[direction],
      heading,
      course,
    )
    firsts[direction] = @sides[direction].first(
      course,
      proof_only(@costs.by_direction[direction]),
    ) else {
      proof one_side_is_enough(@costs, ways, from, to, direction)
      return
    }

    @costs.prefetch_exits(network, firsts[direction])
  }
}

inline fn Guided.start_at(
  edit self,
  network: Network,
  direction: Direction,
  start: PoseId,
  course: ProofOnly<Course>,
) {
  @costs.reach(direction, start, 0)
  @costs.prefetch_exits(network, start)
  @sides[direction].start_at(start, course, proof_only(@costs.by_direction[direction]))
}

spec fn are_supported(costs: Costs, ways: Ways, from: PoseId, to: PoseId) -> Bool {
  ways.supports(from, costs.by_direction[forward])
    and ways.supports(to, costs.by_direction[backward])
}

// A number of any size.
pub spec data Budget { cost: Int }

// Whether no route is cheaper than a cost. For `unreached`, that means that there's no route.
pub spec fn is_unbeaten(ways: Ways, from: PoseId, to: PoseId, cost: Int) -> Bool {
  every budget: Budget {
    if ways.is_within(from, to, budget.cost) { cost <= budget.cost and cost != unreached }
  }
}

proof fn floors_are_high_enough(guided: Guided, course: Course) {
  spec (ahead, behind) = (guided.sides[forward], guided.sides[backward])
  spec (costs, cheapest) = (guided.costs.by_direction, guided.costs.cheapest)

  require ahead.is_under_way(course, costs[forward]),
    behind.is_under_way(course.reversed(), costs[backward])
  require 2 * (cheapest - course.bound()) < ahead.queue.floor + behind.queue.floor

  claim is_unbeaten(course.ways, course.start, course.goal, cheapest)

  first = Progress { costs: costs[forward], floor: ahead.queue.floor }
  second = Progress { costs: costs[backward], floor: behind.queue.floor }
  prove every budget: Budget {
    if course.ways.is_within(course.start, course.goal, budget.cost) { cheapest <= budget.cost }
  } by {
    courses.sides_have_met(course, first, second, cheapest, course.goal, budget.cost, 0)
  }
}

// A side that has run out of poses has reached the other end by a cheapest route, if there is one.
proof fn one_side_is_enough(
  costs: Costs,
  ways: Ways,
  from: PoseId,
  to: PoseId,
  direction: Direction,
) {
  require are_supported(costs, ways, from, to), ways.has_tried_all(costs.by_direction[direction])
  claim is_unbeaten(ways, from, to, costs.cheapest)

  (start, goal) = if direction == forward { (from, to) } else { (to, from) }
  prove every budget: Budget {
    if ways.is_within(from, to, budget.cost) {
      costs.cheapest <= budget.cost and costs.cheapest != unreached
    }
  } by {
    way_lemmas.routes_join(ways, to, from, to, 0, budget.cost)
    way_lemmas.finished_search_is_complete(
      ways,
      costs.by_direction[direction],
      start,
      goal,
      budget.cost,
    )
  }
}

// Follows every cheapest route outward from where the sides met on it, and has each side reach the
// poses that only the other had.
fn join_sides(
  edit costs: Costs,
  network: Network,
  blocked: [u64],
  from: ProofOnly<PoseId>,
  to: ProofOnly<PoseId>,
) {
  spec ways = Ways { network, blocked }

  proved require is_solved(costs, ways, from, to), network.moves.size <= 64 * blocked.size
  claim never panics
  claim is_solved(costs, ways, from, to)
    and costs.cheapest == old costs.cheapest
    and costs.on_route.has(from)

  // The lead is nearer to the start than any pose that has had its turn, until it's the start.
  spec var lead = costs.on_route.room[0]
  var next = 0
  while next < costs.on_route.count {
    decreases network.pose_count - next
    invariant 0 <= next <= costs.on_route.count and costs.on_route.has(lead)
    invariant lead == from or every i in 0..next {
      costs.by_direction[forward][costs.on_route.room[i]] > costs.by_direction[forward][lead]
    }

    spec before = costs
    pose = costs.on_route.room[next]
    nearer = spread_from(edit costs, network, blocked, pose, from, to)
    spec lead = if before.by_direction[forward][pose] <= before.by_direction[forward][lead]
        and lead != from {
      nearer
    } else {
      lead
    }

    next += 1
  }
}

// Whether the poses that were on the route still are, in the same order and at the same costs.
spec fn keeps_route(before: Costs, after: Costs) -> Bool {
  after.network == before.network
    and after.cheapest == before.cheapest
    and after.on_route.goes_on_from(before.on_route)
    and every pose: PoseId {
      if before.on_route.has(pose) {
        after.on_route.has(pose)
          and after.by_direction[forward][pose] == before.by_direction[forward][pose]
      }
    }
}

// Puts on the route each pose that a cheapest route has next to this one. For the proof, it returns
// one that's nearer to the start, if it isn't given the start itself.
inline fn spread_from(
  edit costs: Costs,
  network: Network,
  blocked: [u64],
  pose: PoseId,
  from: ProofOnly<PoseId>,
  to: ProofOnly<PoseId>,
) -> ProofOnly<PoseId> {
  spec ways = Ways { network, blocked }
  spec ahead = (old costs).by_direction[forward]

  proved require is_solved(costs, ways, from, to),
    network.moves.size <= 64 * blocked.size,
    costs.on_route.has(pose)
  claim never panics
  claim is_solved(costs, ways, from, to) and keeps_route(old costs, costs)
  claim costs.on_route.has(result)
    and (result == from or costs.by_direction[forward][result] < ahead[pose])

  exits = costs.exits_of(network, pose)
  proof way_lemmas.exits_are_steps(ways, pose, exits)
  proof meeting_is_exact(costs, ways, from, to, pose)
  proof way_lemmas.an_exit_leads_back(ways, from, ahead, pose, exits)

  spec var nearer = pose
  for done, exit in exits {
    invariant is_solved(costs, ways, from, to)
      and keeps_route(old costs, costs)
      and costs.on_route.has(nearer)
    invariant every each in 0..network.pose_count {
      costs.by_direction[forward][each] <= ahead[each]
    }

    invariant costs.by_direction[forward][nearer] < ahead[pose]
      or (nearer == pose and every i in 0..done { not ways.leads_back(ahead, pose, exits[i]) })

    proof if ways.leads_back(ahead, pose, exit) {
      way_lemmas.way_in_is_way_back(ways, from, costs.by_direction[forward], pose, exit)
    }

    cross(edit costs, blocked, forward, pose, exit, proof_only(ways), from, to)
    cross(edit costs, blocked, backward, pose, exit, proof_only(ways), from, to)
    spec nearer = if ways.leads_back(ahead, pose, exit) { exit.to } else { nearer }
  }

  proof_only(nearer)
}

// If an exit from a pose on the route leads back toward one end, has the other side take it.
inline fn cross(
  edit costs: Costs,
  blocked: [u64],
  direction: Direction,
  pose: PoseId,
  exit: Exit,
  ways: ProofOnly<Ways>,
  from: ProofOnly<PoseId>,
  to: ProofOnly<PoseId>,
) {
  proved require is_solved(costs, ways, from, to),
    costs.on_route.has(pose),
    exit.leaves(pose, ways.network.moves)
  proved require ways.blocked == blocked, exit.move < 64 * blocked.size
  claim never panics
  claim is_solved(costs, ways, from, to) and keeps_route(old costs, costs)
  claim every each in 0..ways.network.pose_count {
    costs.by_direction[forward][each] <= (old costs).by_direction[forward][each]
  }

  claim if ways.leads_back((old costs).by_direction[direction], pose, exit) {
    costs.on_route.has(exit.to)
  }

  if costs.get(direction, exit.to) != costs.get(direction, pose) - exit.cost { return }
  cost = costs.get(1 - direction, pose) + exit.cost
  if cost < costs.get(1 - direction, exit.to) and not bits.has(blocked, exit.move) {
    spec start = if direction == forward { to } else { from }
    proof way_lemmas.lowering_is_supported(
      ways,
      start,
      costs.by_direction[1 - direction],
      pose,
      exit,
    )
    costs.reach(1 - direction, exit.to, cost)
  }
}

// Returns the way from a pose of a cheapest route back toward one end, or none at that end.
pub fn Guided.way_back(
  self,
  network: Network,
  blocked: [u64],
  direction: Direction,
  pose: PoseId,
  start: ProofOnly<PoseId>,
) -> Exit? {
  spec ways = Ways { network, blocked }
  spec known = @costs.by_direction[direction]

  proved require @costs.network == network, network.moves.size <= 64 * blocked.size
  proved require ways.supports(start, known), ways.is_exact(start, known, pose)
  claim never panics
  claim ways.is_way_back(start, known, pose, result)

  cost = @costs.get(direction, pose)
  exits = @costs.exits_of(network, pose)
  proof way_lemmas.exits_are_steps(ways, pose, exits)
  proof way_lemmas.an_exit_leads_back(ways, start, known, pose, exits)
  for exit in exits {
    if @costs.get(direction, exit.to) == cost - exit.cost and not bits.has(blocked, exit.move) {
      proof way_lemmas.way_in_is_way_back(ways, start, known, pose, exit)
      return exit
    }
  }

  none
}

// After a search that found a route, returns none if no other is as cheap.
pub fn Guided.fork(self, network: Network, blocked: [u64]) -> Fork? {
  proved require @costs.network == network, network.moves.size <= 64 * blocked.size
  claim never panics
  claim if result is some(found) { found.is_on_route(@costs) }

  var fork: Fork? = none
  for pose in @costs.on_route.room[..@costs.on_route.count] {
    prove @costs.on_route.has(pose)
    (before, after) = (@costs.get(forward, pose), @costs.get(backward, pose))
    exits = @costs.exits_of(network, pose)
    var ways_in = 0, ways_out = 0
    for exit in exits {
      invariant @costs.cheapest > 0 or (ways_in == 0 and ways_out == 0)

      is_open = not bits.has(blocked, exit.move)
      ways_in += Int(is_open & (@costs.get(forward, exit.to) == before - exit.cost))
      ways_out += Int(is_open & (@costs.get(backward, exit.to) == after - exit.cost))
    }

    if ways_in <= 1 and ways_out <= 1 { continue }
    (parting, rejoining) = (fork?.parting else pose, fork?.rejoining else pose)
    fork = Fork {
      parting: if before < @costs.get(forward, parting) { pose } else { parting },
      rejoining: if before > @costs.get(forward, rejoining) { pose } else { rejoining },
    }
  }

  fork
}

pub spec fn Fork.is_on_route(self, costs: Costs) -> Bool {
  costs.cheapest > 0 and costs.on_route.has(@parting) and costs.on_route.has(@rejoining)
}
