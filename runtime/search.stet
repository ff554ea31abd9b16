// Finds the cheapest route that avoids the blocked moves.
//
// The guided search finds every cheapest route, and nearly always there's just one. Among several,
// the answer is the one that Dijkstra's algorithm from both ends would find, so that it depends
// only on the network and the blocked moves, and not on how the search is steered.

import ./bits
import ./guided { Guided }
import ./network { MoveId, Network, PoseId }
import ./side { Side, unreached }

// Its lists have room for the longest possible route, so that a search can reuse them.
pub type Route {
  // The total of its moves' costs.
  pub readonly cost: Int = 0,
  move_count: Size = 0,
  pose_room: List<PoseId>,
  move_room: List<MoveId>,
}

// The poses that the arm passes through, including the first and the last.
pub fn Route.poses(self) -> [PoseId] { @pose_room[..@move_count + 1] }

// The move at position i takes the arm from the pose at i to the next one.
pub fn Route.moves(self) -> [MoveId] { @move_room[..@move_count] }

// All the memory that a search needs. The two sides are for settling ties.
pub type Search { guided: Guided, forward: Side, backward: Side, pub found: Route }

pub fn Search.new(network: Network) -> Search {
  Search {
    guided: Guided.new(network),
    forward: Side.new(network.pose_count),
    backward: Side.new(network.pose_count),
    found: Route {
      pose_room: List.filled(network.pose_count, u32(0)),
      move_room: List.filled(network.pose_count, u32(0)),
    },
  }
}

// Returns whether there's a route, and if so leaves the cheapest in `found`.
pub fn Search.find(edit self, network: Network, blocked: [u64], from: PoseId, to: PoseId) -> Bool {
  cost = @guided.find(network, blocked, from, to) else return false
  fork = @guided.fork(network, blocked) else {
    @found.trace(network, @guided.forward, from, @guided.backward)
    return true
  }

  // Dijkstra's algorithm only has to run until its choice is plain. If one side gets past the whole
  // fork before the two meet, that side has made the choice.
  @forward.start_at(from, 0)
  @backward.start_at(to, 0)
  loop {
    var meeting: PoseId? = none
    if @forward.queue.size <= @backward.queue.size {
      meeting = advance(edit @forward, @backward, network, blocked, cost)
    } else {
      meeting = advance(edit @backward, @forward, network, blocked, cost)
    }

    if meeting is some(pose) {
      @found.trace(network, @forward, pose, @backward)
    } else if @forward.costs[fork.rejoining] == @guided.forward.costs[fork.rejoining] {
      @found.trace(network, @forward, fork.rejoining, @guided.backward)
    } else if @backward.costs[fork.parting] == @guided.backward.costs[fork.parting] {
      @found.trace(network, @guided.forward, fork.parting, @backward)
    } else {
      continue
    }

    return true
  }
}

// Tries each exit of the cheapest pose in a side's queue, until the sides meet on a cheapest route.
fn advance(
  edit side: Side,
  other: Side,
  network: Network,
  blocked: [u64],
  cheapest: Int,
) -> PoseId? {
  nearest = side.queue.pop()
  for exit in network.exits_of(nearest.pose) {
    cost = nearest.cost + exit.cost
    if (cost >= side.costs[exit.to]) | bits.has(blocked, exit.move) { continue }
    side.offer(exit.to, cost, exit.move, cost)
    if other.costs[exit.to] == cheapest - cost { return exit.to }
  }

  none
}

// Becomes the route through a pose that both sides have reached.
fn Route.trace(edit self, network: Network, forward: Side, middle: PoseId, backward: Side) {
  // Each half is traced outward from the middle, so the first has to be turned around.
  edit poses = @pose_room
  edit moves = @move_room
  first = forward.trace(network, middle, edit poses, edit moves)
  poses[..first + 1].reverse()
  moves[..first].reverse()
  rest = backward.trace(network, middle, edit poses[first..], edit moves[first..])
  @move_count = first + rest
  @cost = forward.costs[middle] + backward.costs[middle]
}
