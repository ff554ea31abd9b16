// Finds all the cheapest routes, by an A* search from both ends that the landmarks steer.
//
// It usually tries the exits of a few dozen poses. If obstacles wall in either end, that side runs
// out of poses almost at once.

import ./bits
import ./landmarks { Bearings, least_cost }
import ./network { Network, PoseId }
import ./side { Side, unreached }

// The cheapest cost that has been found so far, and poses that lie on a route with that cost.
type Meetings { cost: Int = unreached, poses: List<PoseId>, count: Size = 0 }

pub type Guided {
  bearings: List<Bearings>,
  // After a search, both sides know the cheapest way to every pose of every cheapest route.
  pub readonly forward: Side,
  pub readonly backward: Side,
  meetings: Meetings,
}

// The cheapest routes are all the same up to the pose where they part, and from where they rejoin.
pub data Fork { parting: PoseId, rejoining: PoseId }

pub fn Guided.new(network: Network) -> Guided {
  Guided {
    bearings: landmarks.survey(network.pose_count, network.moves),
    forward: Side.new(network.pose_count),
    backward: Side.new(network.pose_count),
    meetings: Meetings { poses: List.filled(network.pose_count, u32(0)) },
  }
}

// Returns what the cheapest route costs, or none if there's no route.
pub simd fn Guided.find(
  edit self,
  network: Network,
  blocked: [u64],
  from: PoseId,
  to: PoseId,
) -> Int? {
  (start, goal) = (@bearings[from], @bearings[to])
  @forward.start_at(from, priority(0, start, start, goal))
  @backward.start_at(to, priority(0, goal, goal, start))
  @meetings.cost = unreached
  if from == to { @meetings.add(from, 0) }

  while @forward.queue.size > 0 and @backward.queue.size > 0 {
    // Any route that hasn't been found yet leaves one frontier and crosses the other.
    least = @forward.queue.lowest_cost() + @backward.queue.lowest_cost()
    if (least + 1) >> 1 > @meetings.cost { break }
    if @forward.queue.size <= @backward.queue.size {
      advance(edit @forward, @backward, network, blocked, @bearings, start, goal, edit @meetings)
    } else {
      advance(edit @backward, @forward, network, blocked, @bearings, goal, start, edit @meetings)
    }
  }

  if @meetings.cost == unreached { return none }
  @join_sides(network, blocked)
  @meetings.cost
}

// A pose's priorities on the two sides add up to twice the cost of the route through it, and no
// move leads to a lower priority. So the search can stop just as it would without the landmarks.
inline fn priority(cost: Int, pose: Bearings, start: Bearings, goal: Bearings) -> Int {
  2 * cost + least_cost(pose, goal) - least_cost(pose, start)
}

// Tries each exit of the first pose in a side's queue.
inline fn advance(
  edit side: Side,
  other: Side,
  network: Network,
  blocked: [u64],
  bearings: [Bearings],
  start: Bearings,
  goal: Bearings,
  edit meetings: Meetings,
) {
  pose = side.queue.pop().pose
  so_far = side.costs[pose]
  exits = network.exits_of(pose)
  for exit in exits {
    bearings.prefetch(exit.to)
    side.costs.prefetch(exit.to)
    other.costs.prefetch(exit.to)
  }

  for exit in exits {
    cost = so_far + exit.cost
    if (cost >= side.costs[exit.to]) | bits.has(blocked, exit.move) { continue }
    side.offer(exit.to, cost, exit.move, priority(cost, bearings[exit.to], start, goal))

    rest = other.costs[exit.to]
    if rest <= meetings.cost - cost { meetings.add(exit.to, cost + rest) }
  }
}

fn Meetings.add(edit self, pose: PoseId, cost: Int) {
  if cost < @cost { (@cost, @count) = (cost, 0) }
  @poses[@count] = pose
  @count += 1
}

// Follows every cheapest route outward from where the sides met on it, and has each side reach the
// poses that only the other had.
fn Guided.join_sides(edit self, network: Network, blocked: [u64]) {
  total = @meetings.cost
  var next = 0
  while next < @meetings.count {
    pose = @meetings.poses[next]
    next += 1
    (before, after) = (@forward.costs[pose], @backward.costs[pose])
    for exit in network.exits_of(pose) {
      is_earlier = @forward.costs[exit.to] == before - exit.cost
      is_later = @backward.costs[exit.to] == after - exit.cost
      if is_earlier == is_later or bits.has(blocked, exit.move) { continue }
      if is_earlier and @backward.costs[exit.to] > after + exit.cost {
        @backward.reach(exit.to, after + exit.cost, exit.move)
        @meetings.add(exit.to, total)
      } else if is_later and @forward.costs[exit.to] > before + exit.cost {
        @forward.reach(exit.to, before + exit.cost, exit.move)
        @meetings.add(exit.to, total)
      }
    }
  }
}

// After a search that found a route, returns none if no other is as cheap.
pub fn Guided.fork(self, network: Network, blocked: [u64]) -> Fork? {
  var fork: Fork? = none
  for pose in @meetings.poses[..@meetings.count] {
    (before, after) = (@forward.costs[pose], @backward.costs[pose])
    var ways_in = 0, ways_out = 0
    for exit in network.exits_of(pose) {
      is_open = not bits.has(blocked, exit.move)
      ways_in += Int(is_open & (@forward.costs[exit.to] == before - exit.cost))
      ways_out += Int(is_open & (@backward.costs[exit.to] == after - exit.cost))
    }

    if ways_in <= 1 and ways_out <= 1 { continue }
    (parting, rejoining) = (fork?.parting else pose, fork?.rejoining else pose)
    fork = Fork {
      parting: if before < @forward.costs[parting] { pose } else { parting },
      rejoining: if before > @forward.costs[rejoining] { pose } else { rejoining },
    }
  }

  fork
}
