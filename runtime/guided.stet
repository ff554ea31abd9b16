// Finds all the cheapest routes, by an A* search from both ends that the landmarks steer.
//
// It usually tries the exits of a few dozen poses. If obstacles wall in either end, that side runs
// out of poses almost at once.

import ./bits
import ./costs { Costs, Direction, backward, forward }
import ./course as courses { Course, Progress }
import ./front { Front, Heading }
import ./landmarks { least_cost }
import ./network { Exit, Network, PoseId }
import ./ways as routes { Ways, unreached }

pub type Guided {
  // After a search, both costs are exact for every pose of every cheapest route.
  pub readonly costs: Costs,
  fronts: [Front; 2],
}

// The cheapest routes are all the same up to the pose where they part, and from where they rejoin.
pub data Fork { parting: PoseId, rejoining: PoseId }

pub spec fn Guided.is_ready_for(self, network: Network) -> Bool {
  @costs.network == network
    and @fronts[forward].is_ready_for(network)
    and @fronts[backward].is_ready_for(network)
}

pub fn Guided.new(network: Network) -> Guided {
  claim never panics
  claim result.is_ready_for(network)

  Guided { costs: Costs.new(network), fronts: [Front.new(network), Front.new(network)] }
}

pub inline fn Guided.cost(self, direction: Direction, pose: PoseId) -> Int {
  @costs.get(direction, pose)
}

// Returns what the cheapest route costs, or none if there's no route.
pub fn Guided.find(edit self, network: Network, blocked: [u64], from: PoseId, to: PoseId) -> Int? {
  @meet(network, blocked, from, to)
  if @costs.cheapest == unreached { return none }
  @join_sides(network, blocked)
  @costs.cheapest
}

// Searches from both ends, until no route could be cheaper than one that the sides have met on.
simd fn Guided.meet(edit self, network: Network, blocked: [u64], from: PoseId, to: PoseId) {
  spec ways = Ways { network, blocked }

  proved require @is_ready_for(network),
    max(from, to) < network.pose_count,
    network.moves.size <= 64 * blocked.size
  claim never panics
  claim @is_ready_for(network) and are_supported(@costs, ways, from, to)
  claim is_unbeaten(ways, from, to, @costs.cheapest)

  spec ahead = Course { ways, bearings: @costs.bearings, start: from, goal: to }
  spec behind = ahead.reversed()
  proof courses.biases_cancel(ahead, from)

  @costs.clear()
  ends = [@costs.bearings_of(from), @costs.bearings_of(to)]
  bound = least_cost(ends[0], ends[1])
  @start_at(network, forward, from, proof_only(ahead))
  @start_at(network, backward, to, proof_only(behind))

  var firsts = [from, to]
  loop {
    invariant @fronts[forward].is_under_way(ahead, @costs.by_direction[forward])
    invariant @fronts[backward].is_under_way(behind, @costs.by_direction[backward])
    invariant every each in 0..2 { @fronts[each].frontier.starts_with(firsts[each]) }

    // Any route that hasn't been found yet leaves one frontier and crosses the other.
    floors = @fronts[forward].frontier.floor + @fronts[backward].frontier.floor
    if bound + Int((floors + 1) >> 1) > @costs.cheapest {
      proof floors_are_high_enough(self, ahead)
      return
    }

    side = Int(@fronts[forward].frontier.size() > @fronts[backward].frontier.size())
    course: ProofOnly<Course> = proof_only(if side == forward { ahead } else { behind })
    heading = Heading { start: ends[side], goal: ends[1 - side], bound }
    @fronts[side].advance(edit @costs, network, blocked, side, firsts[side], heading, course)
    firsts[side] = @fronts[side].first(course, proof_only(@costs.by_direction[side])) else {
      proof one_side_is_enough(@costs, ways, from, to, side)
      return
    }

    @costs.prefetch_exits(network, firsts[side])
  }
}

inline fn Guided.start_at(
  edit self,
  network: Network,
  direction: Direction,
  start: PoseId,
  course: ProofOnly<Course>,
) {
  @costs.reach(direction, start, 0)
  @costs.prefetch_exits(network, start)
  @fronts[direction].start_at(start, course, proof_only(@costs.by_direction[direction]))
}

spec fn are_supported(costs: Costs, ways: Ways, from: PoseId, to: PoseId) -> Bool {
  ways.supports(from, costs.by_direction[forward])
    and ways.supports(to, costs.by_direction[backward])
}

// A number of any size.
pub spec data Budget { cost: Int }

// Whether no route is cheaper than a cost. For `unreached`, that means that there's no route.
pub spec fn is_unbeaten(ways: Ways, from: PoseId, to: PoseId, cost: Int) -> Bool {
  every budget: Budget {
    if ways.is_within(from, to, budget.cost) { cost <= budget.cost and cost != unreached }
  }
}

proof fn floors_are_high_enough(guided: Guided, course: Course) {
  spec (ahead, behind) = (guided.fronts[forward], guided.fronts[backward])
  spec (costs, cheapest) = (guided.costs.by_direction, guided.costs.cheapest)

  require ahead.is_under_way(course, costs[forward]),
    behind.is_under_way(course.reversed(), costs[backward])
  require 2 * (cheapest - course.bound()) < ahead.frontier.floor + behind.frontier.floor

  claim is_unbeaten(course.ways, course.start, course.goal, cheapest)

  front.nothing_is_left_below_floor(ahead, course, costs[forward])
  front.nothing_is_left_below_floor(behind, course.reversed(), costs[backward])
  first = Progress { costs: costs[forward], floor: ahead.frontier.floor }
  second = Progress { costs: costs[backward], floor: behind.frontier.floor }
  prove every budget: Budget {
    if course.ways.is_within(course.start, course.goal, budget.cost) { cheapest <= budget.cost }
  } by {
    courses.sides_have_met(course, first, second, cheapest, course.goal, budget.cost, 0)
  }
}

// A side that has run out of poses has reached the other end by a cheapest route, if there is one.
proof fn one_side_is_enough(costs: Costs, ways: Ways, from: PoseId, to: PoseId, side: Direction) {
  require are_supported(costs, ways, from, to), ways.has_tried_all(costs.by_direction[side])
  claim is_unbeaten(ways, from, to, costs.cheapest)

  (start, goal) = if side == forward { (from, to) } else { (to, from) }
  prove every budget: Budget {
    if ways.is_within(from, to, budget.cost) {
      costs.cheapest <= budget.cost and costs.cheapest != unreached
    }
  } by {
    routes.routes_join(ways, to, from, to, 0, budget.cost)
    routes.finished_search_is_complete(ways, costs.by_direction[side], start, goal, budget.cost)
  }
}

// Follows every cheapest route outward from where the sides met on it, and has each side reach the
// poses that only the other had.
fn Guided.join_sides(edit self, network: Network, blocked: [u64]) {
  var next = 0
  while next < @costs.on_route.count {
    pose = @costs.on_route.room[next]
    next += 1
    for exit in @costs.exits_of(network, pose) {
      for direction in 0..2 {
        if @cost(direction, exit.to) != @cost(direction, pose) - exit.cost { continue }
        cost = @cost(1 - direction, pose) + exit.cost
        if cost < @cost(1 - direction, exit.to) and not bits.has(blocked, exit.move) {
          @costs.reach(1 - direction, exit.to, cost)
        }
      }
    }
  }
}

// Whether an exit from a pose of a cheapest route goes back along such a route, toward one end.
inline fn Guided.leads_back(
  self,
  blocked: [u64],
  direction: Direction,
  cost: Int,
  exit: Exit,
) -> Bool {
  @cost(direction, exit.to) == cost - exit.cost and not bits.has(blocked, exit.move)
}

// Returns the way from a pose of a cheapest route back toward one end, or none at that end.
pub fn Guided.way_back(
  self,
  network: Network,
  blocked: [u64],
  direction: Direction,
  pose: PoseId,
) -> Exit? {
  cost = @cost(direction, pose)
  @costs.exits_of(network, pose).first_where(exit => @leads_back(blocked, direction, cost, exit))
}

// After a search that found a route, returns none if no other is as cheap.
pub fn Guided.fork(self, network: Network, blocked: [u64]) -> Fork? {
  var fork: Fork? = none
  for pose in @costs.on_route.room[..@costs.on_route.count] {
    (before, after) = (@cost(forward, pose), @cost(backward, pose))
    var ways_in = 0, ways_out = 0
    for exit in @costs.exits_of(network, pose) {
      is_open = not bits.has(blocked, exit.move)
      ways_in += Int(is_open & (@cost(forward, exit.to) == before - exit.cost))
      ways_out += Int(is_open & (@cost(backward, exit.to) == after - exit.cost))
    }

    if ways_in <= 1 and ways_out <= 1 { continue }
    (parting, rejoining) = (fork?.parting else pose, fork?.rejoining else pose)
    fork = Fork {
      parting: if before < @cost(forward, parting) { pose } else { parting },
      rejoining: if before > @cost(forward, rejoining) { pose } else { rejoining },
    }
  }

  fork
}
