// Finds the cheapest route that avoids the blocked moves, by Dijkstra's algorithm from both ends.
//
// A network of poses has many dimensions, so two searches of half the radius visit far fewer poses
// than one would. And if obstacles wall in either end, that side runs out of poses almost at once.

import ./bits
import ./network { MoveId, Network, PoseId }
import ./queue { Entry, Queue }

// Its lists have room for the longest possible route, so that a search can reuse them.
pub type Route {
  // The total of its moves' costs.
  pub readonly cost: Int = 0,
  move_count: Size = 0,
  pose_room: List<PoseId>,
  move_room: List<MoveId>,
}

// The poses that the arm passes through, including the first and the last.
pub fn Route.poses(self) -> [PoseId] { @pose_room[..@move_count + 1] }

// The move at position i takes the arm from the pose at i to the next one.
pub fn Route.moves(self) -> [MoveId] { @move_room[..@move_count] }

const unreached = Int.max_value()

// The search from one end.
type Side {
  // The cheapest way to each pose that has been found so far, and the last move on it.
  costs: List<Int>,
  arrivals: List<MoveId>,
  queue: Queue,
}

// The cheapest route that has been found so far, and a pose on it that both sides have reached.
data Meeting { cost: Int = unreached, pose: PoseId = 0 }

// All the memory that a search needs.
pub type Search { forward: Side, backward: Side, pub found: Route }

pub fn Search.new(pose_count: u32) -> Search {
  ids = List.filled(pose_count, u32(0))
  side = Side {
    costs: List.filled(pose_count, unreached),
    arrivals: ids,
    queue: Queue.new(pose_count),
  }

  Search { forward: side, backward: side, found: Route { pose_room: ids, move_room: ids } }
}

// Returns whether there's a route, and if so leaves the cheapest in `found`.
pub fn Search.find(edit self, network: Network, blocked: [u64], from: PoseId, to: PoseId) -> Bool {
  @forward.start_at(from)
  @backward.start_at(to)
  var best = if from == to { Meeting { cost: 0, pose: from } } else { Meeting {} }
  while @forward.queue.size > 0 and @backward.queue.size > 0 {
    // Any route that hasn't been found yet leaves one frontier and crosses the other.
    if @forward.queue.lowest_cost() + @backward.queue.lowest_cost() >= best.cost { break }
    if @forward.queue.size <= @backward.queue.size {
      @forward.advance(network, blocked, @backward.costs, edit best)
    } else {
      @backward.advance(network, blocked, @forward.costs, edit best)
    }
  }

  if best.cost == unreached { return false }

  // Each half is traced outward from the meeting, so the first has to be turned around.
  edit poses = @found.pose_room
  edit moves = @found.move_room
  middle = @forward.trace(network, best.pose, edit poses, edit moves)
  poses[..middle + 1].reverse()
  moves[..middle].reverse()
  rest = @backward.trace(network, best.pose, edit poses[middle..], edit moves[middle..])
  @found.move_count = middle + rest
  @found.cost = best.cost
  true
}

fn Side.start_at(edit self, pose: PoseId) {
  @costs.fill(unreached)
  @costs[pose] = 0
  @queue.clear()
  @queue.push(Entry { cost: 0, pose })
}

// Tries each exit of the cheapest pose in the queue.
fn Side.advance(
  edit self,
  network: Network,
  blocked: [u64],
  other_costs: [Int],
  edit best: Meeting,
) {
  nearest = @queue.pop()
  for exit in network.exits_of(nearest.pose) {
    cost = nearest.cost + exit.cost
    known = @costs[exit.to]
    if (cost >= known) | bits.has(blocked, exit.move) { continue }

    @costs[exit.to] = cost
    @arrivals[exit.to] = exit.move
    entry = Entry { cost, pose: exit.to }
    if known == unreached { @queue.push(entry) } else { @queue.lower(entry) }

    rest = other_costs[exit.to]
    if rest < best.cost - cost { best = Meeting { cost: cost + rest, pose: exit.to } }
  }
}

// Writes out the way from a pose back to this side's end, and returns how many moves it has.
fn Side.trace(
  self,
  network: Network,
  start: PoseId,
  edit poses: [PoseId],
  edit moves: [MoveId],
) -> Int {
  var count = 0
  poses[0] = start
  while @costs[poses[count]] > 0 {
    moves[count] = @arrivals[poses[count]]
    poses[count + 1] = network.moves[moves[count]].other_end(poses[count])
    count += 1
  }

  count
}
