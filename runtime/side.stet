// Dijkstra's algorithm, from one end of a route.

import masks
import ./bits
import ./network { Exit, MoveId, Network, PoseId }
import ./queue { Entry, Queue }

pub const unreached = Int.max_value()

// A pose that has been reached, and the last move on the cheapest way to it so far.
data Visit { pose: PoseId, arrival: MoveId }

pub type Side {
  // The cheapest way to each pose that has been found so far, and the most that any has cost.
  pub readonly costs: List<Int>,
  highest_cost: Int = 0,
  // Visits are numbered as they happen, which keeps those in the queue close together in memory.
  visits: List<Visit>,
  visit_count: u32 = 0,
  visit_to: List<u32>,
  pub readonly queue: Queue,
}

pub fn Side.new(pose_count: u32) -> Side {
  Side {
    costs: List.filled(pose_count, unreached),
    visits: List.filled(pose_count, Visit { pose: 0, arrival: 0 }),
    visit_to: List.filled(pose_count, u32(0)),
    queue: Queue.new(pose_count),
  }
}

pub fn Side.start_at(edit self, pose: PoseId) {
  for visit in @visits[..@visit_count] { @costs[visit.pose] = unreached }
  (@visit_count, @highest_cost) = (0, 0)
  @queue.clear()
  @offer(pose, 0, 0)
}

// Tries each exit of the cheapest pose in the queue. Returns the pose where it meets the other side
// on a route that costs `cheapest`, if it does.
pub simd fn Side.advance(
  edit self,
  other: Side,
  network: Network,
  blocked: [u64],
  cheapest: Int,
) -> PoseId? {
  nearest = @queue.pop()
  exits = network.exits_of(@visits[nearest.item].pose)
  for visit in @queue.first_few(3) { network.prefetch_exits(network.starts[@visits[visit].pose]) }

  // Few exits lead to a cheaper way, and picking them out first saves many wrong branches.
  for group in exits.chunks(64) {
    var better = u64(0)
    for i, exit in group {
      is_better = (nearest.cost + exit.cost < @costs[exit.to]) & (not bits.has(blocked, exit.move))
      better |= u64(is_better) << i
    }

    while better != 0 {
      exit = group[masks.first_set_bit(better)]
      better = masks.clear_first_set_bit(better)
      cost = nearest.cost + exit.cost
      if cost >= @costs[exit.to] { continue }  // Two moves may join the same poses.

      network.starts.prefetch(exit.to)
      @offer(exit.to, cost, exit.move)
      rest = cheapest - cost
      if rest <= other.highest_cost and rest == other.costs[exit.to] { return exit.to }
    }
  }

  none
}

// Records a cheaper way to a pose, and queues the pose to have its exits tried.
inline fn Side.offer(edit self, pose: PoseId, cost: Int, arrival: MoveId) {
  @highest_cost = max(@highest_cost, cost)
  if replace(edit @costs[pose], cost) == unreached {
    @visits[@visit_count] = Visit { pose, arrival }
    @visit_to[pose] = @visit_count
    @queue.push(Entry { cost, item: @visit_count })
    @visit_count += 1
  } else {
    @visits[@visit_to[pose]].arrival = arrival
    @queue.lower(Entry { cost, item: @visit_to[pose] })
  }
}

// Returns the way from a pose that has been reached back toward this side's end, or none there.
pub fn Side.way_back(self, network: Network, pose: PoseId) -> Exit? {
  if @costs[pose] == 0 { return none }
  id = @visits[@visit_to[pose]].arrival
  Exit { to: network.moves[id].other_end(pose), move: id, cost: network.moves[id].cost }
}
