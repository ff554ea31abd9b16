// Finds the cheapest route that avoids the blocked moves.
//
// The guided search finds every cheapest route, and nearly always there's just one. Among several,
// the answer is the one that Dijkstra's algorithm from both ends would find, so that it depends
// only on the network and the blocked moves, and not on how the search is steered.

import ./costs
import ./guided { Fork, Guided }
import ./network { Exit, MoveId, Network, PoseId }
import ./side { Side }
import ./ways as routes { Ways }

// Its lists have room for the longest possible route, so that a search can reuse them.
pub type Route {
  // The total of its moves' costs.
  pub readonly cost: Int = 0,
  move_count: Size = 0,
  pose_room: List<PoseId>,
  move_room: List<MoveId>,
}

// The poses that the arm passes through, including the first and the last.
pub fn Route.poses(self) -> [PoseId] { @pose_room[..@move_count + 1] }

// The move at position i takes the arm from the pose at i to the next one.
pub fn Route.moves(self) -> [MoveId] { @move_room[..@move_count] }

// All the memory that a search needs. The two sides are for settling ties.
pub type Search { guided: Guided, forward: Side, backward: Side, pub found: Route }

pub fn Search.new(network: Network) -> Search {
  Search {
    guided: Guided.new(network),
    forward: Side.new(network.pose_count),
    backward: Side.new(network.pose_count),
    found: Route {
      pose_room: List.filled(network.pose_count, u32(0)),
      move_room: List.filled(network.pose_count, u32(0)),
    },
  }
}

// Returns whether there's a route, and if so leaves the cheapest in `found`.
pub fn Search.find(edit self, network: Network, blocked: [u64], from: PoseId, to: PoseId) -> Bool {
  ways: ProofOnly<Ways> = proof_only(Ways { network, blocked })
  start: ProofOnly<PoseId> = proof_only(from)
  goal: ProofOnly<PoseId> = proof_only(to)
  cost = @guided.find(network, blocked, from, to) else return false
  choice = if @guided.fork(network, blocked) is some(fork) {
    @settle(network, blocked, from, to, fork, cost)
  } else {
    Choice { middle: from }
  }

  // Each half is traced outward from the middle, so the first has to be turned around.
  (@found.cost, @found.move_count, @found.pose_room[0]) = (cost, 0, choice.middle)
  @found.follow(pose => if choice.is_before_it {
    @forward.way_back(network, pose, ways, start)
  } else {
    @guided.way_back(network, blocked, costs.forward, pose, start)
  })

  @found.pose_room[..@found.move_count + 1].reverse()
  @found.move_room[..@found.move_count].reverse()
  @found.follow(pose => if choice.is_after_it {
    @backward.way_back(network, pose, ways, goal)
  } else {
    @guided.way_back(network, blocked, costs.backward, pose, goal)
  })

  true
}

// A pose on the route, and on which sides of it Dijkstra's algorithm has chosen the way.
data Choice { middle: PoseId, is_before_it: Bool = false, is_after_it: Bool = false }

// Runs Dijkstra's algorithm only until its choice is plain. If one side gets past the whole fork
// before the two meet, that side has made the choice.
fn Search.settle(
  edit self,
  network: Network,
  blocked: [u64],
  from: PoseId,
  to: PoseId,
  fork: Fork,
  cheapest: Int,
) -> Choice {
  ways: ProofOnly<Ways> = proof_only(Ways { network, blocked })
  @forward.start_at(from, ways)
  @backward.start_at(to, ways)
  loop {
    meeting = if @forward.queue.size <= @backward.queue.size {
      @forward.advance(@backward, network, blocked, cheapest, proof_only(from))
    } else {
      @backward.advance(@forward, network, blocked, cheapest, proof_only(to))
    }

    if meeting is some(middle) {
      return Choice { middle, is_before_it: true, is_after_it: true }
    }

    if @forward.costs[fork.rejoining] == @guided.costs.get(costs.forward, fork.rejoining) {
      return Choice { middle: fork.rejoining, is_before_it: true }
    }

    if @backward.costs[fork.parting] == @guided.costs.get(costs.backward, fork.parting) {
      return Choice { middle: fork.parting, is_after_it: true }
    }
  }
}

// Adds moves at the route's end, for as long as `next` gives a way on from there.
fn Route.follow(edit self, next: fn(PoseId) -> Exit?) {
  while next(@pose_room[@move_count]) is some(exit) {
    @move_room[@move_count] = exit.move
    @move_count += 1
    @pose_room[@move_count] = exit.to
  }
}
