// Finds all the cheapest routes, by an A* search from both ends that the landmarks steer.
//
// It usually tries the exits of a few dozen poses. If obstacles wall in either end, that side runs
// out of poses almost at once.

import ./bits
import ./costs { Costs, Direction, backward, forward }
import ./frontier { Frontier }
import ./landmarks { Bearings, least_cost }
import ./network { Exit, Network, PoseId }
import ./ways { unreached }

pub type Guided {
  // After a search, both costs are exact for every pose of every cheapest route.
  pub readonly costs: Costs,
  frontiers: [Frontier; 2],
}

// The cheapest routes are all the same up to the pose where they part, and from where they rejoin.
pub data Fork { parting: PoseId, rejoining: PoseId }

pub fn Guided.new(network: Network) -> Guided {
  Guided {
    costs: Costs.new(network),
    // A pose's exits are only tried once, so a move adds at most one entry, from its cheaper end.
    frontiers: [
      Frontier.new(u32(network.moves.size + 1)),
      Frontier.new(u32(network.moves.size + 1)),
    ],
  }
}

pub inline fn Guided.cost(self, direction: Direction, pose: PoseId) -> Int {
  @costs.get(direction, pose)
}

// Returns what the cheapest route costs, or none if there's no route.
pub simd fn Guided.find(
  edit self,
  network: Network,
  blocked: [u64],
  from: PoseId,
  to: PoseId,
) -> Int? {
  @costs.clear()
  ends = [@costs.bearings_of(from), @costs.bearings_of(to)]
  bound = least_cost(ends[0], ends[1])
  var firsts = [from, to]
  for direction in 0..2 {
    @frontiers[direction].clear()
    @frontiers[direction].push(0, firsts[direction])
    @costs.reach(direction, firsts[direction], 0)
    @costs.prefetch_exits(network, firsts[direction])
  }

  loop {
    // Any route that hasn't been found yet leaves one frontier and crosses the other.
    least = bound + Int((@frontiers[forward].floor + @frontiers[backward].floor + 1) >> 1)
    if least > @costs.cheapest { break }

    side = Int(@frontiers[forward].size() > @frontiers[backward].size())
    @advance(network, blocked, side, firsts[side], ends[side], ends[1 - side], bound)
    firsts[side] = @frontiers[side].first() else break
    @costs.prefetch_exits(network, firsts[side])
  }

  if @costs.cheapest == unreached { return none }
  @join_sides(network, blocked)
  @costs.cheapest
}

// Tries each exit of the first pose in a frontier.
inline fn Guided.advance(
  edit self,
  network: Network,
  blocked: [u64],
  direction: Direction,
  pose: PoseId,
  start: Bearings,
  goal: Bearings,
  bound: Int,
) {
  exits = @costs.exits_of(network, pose)
  for exit in exits { @costs.prefetch(exit.to) }

  edit frontier = @frontiers[direction]
  frontier.remove_first()
  so_far = @costs.get(direction, pose)
  if frontier.floor > u64(priority_of(so_far, @costs.bearings_of(pose), start, goal, bound)) {
    return
  }

  for exit in exits {
    cost = so_far + exit.cost
    if (cost >= @cost(direction, exit.to)) | bits.has(blocked, exit.move) { continue }
    @costs.reach(direction, exit.to, cost)
    priority = priority_of(cost, @costs.bearings_of(exit.to), start, goal, bound)
    @frontiers[direction].push(priority, exit.to)
  }
}

// A pose's priorities on the two sides add up to twice what the route through it costs beyond the
// bound between the ends. No move leads to a lower priority, so the search can stop just as it
// would without the landmarks.
inline fn priority_of(
  cost: Int,
  pose: Bearings,
  start: Bearings,
  goal: Bearings,
  bound: Int,
) -> Int {
  2 * cost + (least_cost(pose, goal) - least_cost(pose, start) - bound)
}

// Follows every cheapest route outward from where the sides met on it, and has each side reach the
// poses that only the other had.
fn Guided.join_sides(edit self, network: Network, blocked: [u64]) {
  var next = 0
  while next < @costs.on_route.count {
    pose = @costs.on_route.room[next]
    next += 1
    for exit in @costs.exits_of(network, pose) {
      for direction in 0..2 {
        if @cost(direction, exit.to) != @cost(direction, pose) - exit.cost { continue }
        cost = @cost(1 - direction, pose) + exit.cost
        if cost < @cost(1 - direction, exit.to) and not bits.has(blocked, exit.move) {
          @costs.reach(1 - direction, exit.to, cost)
        }
      }
    }
  }
}

// Whether an exit from a pose of a cheapest route goes back along such a route, toward one end.
inline fn Guided.leads_back(
  self,
  blocked: [u64],
  direction: Direction,
  cost: Int,
  exit: Exit,
) -> Bool {
  @cost(direction, exit.to) == cost - exit.cost and not bits.has(blocked, exit.move)
}

// Returns the way from a pose of a cheapest route back toward one end, or none at that end.
pub fn Guided.way_back(
  self,
  network: Network,
  blocked: [u64],
  direction: Direction,
  pose: PoseId,
) -> Exit? {
  cost = @cost(direction, pose)
  @costs.exits_of(network, pose).first_where(exit => @leads_back(blocked, direction, cost, exit))
}

// After a search that found a route, returns none if no other is as cheap.
pub fn Guided.fork(self, network: Network, blocked: [u64]) -> Fork? {
  var fork: Fork? = none
  for pose in @costs.on_route.room[..@costs.on_route.count] {
    (before, after) = (@cost(forward, pose), @cost(backward, pose))
    var ways_in = 0, ways_out = 0
    for exit in @costs.exits_of(network, pose) {
      is_open = not bits.has(blocked, exit.move)
      ways_in += Int(is_open & (@cost(forward, exit.to) == before - exit.cost))
      ways_out += Int(is_open & (@cost(backward, exit.to) == after - exit.cost))
    }

    if ways_in <= 1 and ways_out <= 1 { continue }
    (parting, rejoining) = (fork?.parting else pose, fork?.rejoining else pose)
    fork = Fork {
      parting: if before < @cost(forward, parting) { pose } else { parting },
      rejoining: if before > @cost(forward, rejoining) { pose } else { rejoining },
    }
  }

  fork
}
