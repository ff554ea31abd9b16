// Finds the cheapest route that avoids the blocked moves.
//
// There are two searches, and each has a side that starts from either end. The guided search finds
// every cheapest route, and nearly always there's just one. If there are several, the tiebreak
// search chooses the one that Dijkstra's algorithm from both ends would find. So the answer depends
// only on the network and the blocked moves, and not on how the guided search is steered.

import ./costs { Direction }
import ./guided { Fork, Guided, is_solved, is_unbeaten }
import ./network { Network, PoseId }
import ./route { Rest, Route }
import ./tiebreak_side { TiebreakSide }
import ./ways as way_lemmas { Ways, unreached }

// All the working memory that a search needs. The two sides are the tiebreak search's.
pub type Search { guided: Guided, forward: TiebreakSide, backward: TiebreakSide }

pub spec fn Search.is_ready_for(self, network: Network) -> Bool {
  @guided.is_ready_for(network)
    and @forward.is_ready_for(network.pose_count)
    and @backward.is_ready_for(network.pose_count)
}

pub fn Search.new(network: Network) -> Search {
  claim never panics
  claim result.is_ready_for(network)

  Search {
    guided: Guided.new(network),
    forward: TiebreakSide.new(network.pose_count),
    backward: TiebreakSide.new(network.pose_count),
  }
}

// Returns whether there's a route, and if so leaves the cheapest in `found`.
pub fn Search.find(
  edit self,
  network: Network,
  blocked: [u64],
  from: PoseId,
  to: PoseId,
  edit found: Route,
) -> Bool {
  spec ways = Ways { network, blocked }

  proved require @is_ready_for(network), route.has_room_for(found, network.pose_count)
  proved require max(from, to) < network.pose_count, network.moves.size <= 64 * blocked.size
  claim never panics
  claim @is_ready_for(network) and route.has_room_for(found, network.pose_count)
  claim is_unbeaten(ways, from, to, if result { found.cost } else { unreached })
  claim if result { route.leads(found, ways, from, to) } else { identical(found, old found) }
  claim if result {
    ways.is_within(from, to, found.cost) and found.cost <= costs.max_cost
  }

  cost = @guided.find(network, blocked, from, to) else return false
  choice = if @guided.fork(network, blocked) is some(fork) {
    @break_tie(network, blocked, from, to, fork, cost)
  } else {
    Choice { middle: from, first_half: :guided, second_half: :guided }
  }

  spec before = costs_in(choice.first_half, @guided, costs.forward, @forward)[choice.middle]
  proof way_lemmas.turn_around(ways, from, choice.middle, before)

  // Each half is traced outward from the middle, so the first has to be turned around.
  route.start_at(edit found, choice.middle, proof_only(ways))
  first = Half {
    direction: costs.forward,
    traced_by: choice.first_half,
    middle: choice.middle,
    end: from,
  }

  first.trace(edit found, @guided, @forward, network, blocked, proof_only(choice.middle))
  route.turn_around(edit found, proof_only(ways), proof_only(choice.middle), proof_only(from))
  second = Half { ..first, direction: costs.backward, traced_by: choice.second_half, end: to }
  second.trace(edit found, @guided, @backward, network, blocked, proof_only(from))
  true
}

type SearchKind = guided | tiebreak

// A pose on the chosen route, and which search to trace each half of that route by. The first half
// is from the start to that pose, and the second is from there to the goal.
data Choice { middle: PoseId, first_half: SearchKind, second_half: SearchKind }

spec fn costs_in(
  kind: SearchKind,
  guided: Guided,
  direction: Direction,
  side: TiebreakSide,
) -> [Int] {
  if kind is :tiebreak { side.costs } else { guided.costs.by_direction[direction] }
}

spec fn Search.can_trace(self, choice: Choice, ways: Ways, from: PoseId, to: PoseId) -> Bool {
  ahead = costs_in(choice.first_half, @guided, costs.forward, @forward)
  behind = costs_in(choice.second_half, @guided, costs.backward, @backward)
  ways.is_middle(from, to, ahead, behind, choice.middle, @guided.costs.cheapest)
    and (choice.first_half is :guided or @forward.is_traceable(ways, from))
    and (choice.second_half is :guided or @backward.is_traceable(ways, to))
}

// Runs Dijkstra's algorithm only until its choice is plain. If one side gets past the whole fork
// before the two meet, that side has made the choice.
fn Search.break_tie(
  edit self,
  network: Network,
  blocked: [u64],
  from: PoseId,
  to: PoseId,
  fork: Fork,
  cheapest: Int,
) -> Choice {
  spec ways = Ways { network, blocked }
  spec known = old @guided.costs

  proved require @is_ready_for(network), network.moves.size <= 64 * blocked.size
  proved require is_solved(known, ways, from, to),
    fork.is_on_route(known),
    cheapest == known.cheapest
  claim never panics
  claim @is_ready_for(network) and @can_trace(result, ways, from, to)

  proof way_lemmas.turn_around(ways, from, to, cheapest)
  @forward.start_at(from, proof_only(ways))
  @backward.start_at(to, proof_only(ways))
  loop {
    invariant @forward.is_under_way(ways, from) and @forward.costs[to] != cheapest
    invariant @backward.is_under_way(ways, to) and @backward.costs[from] != cheapest
    decreases @forward.turns_left() + @backward.turns_left()

    proof tiebreak_side.queue_lasts(@forward, ways, from, to, cheapest)
    proof tiebreak_side.queue_lasts(@backward, ways, to, from, cheapest)
    meeting = if @forward.queue.size <= @backward.queue.size {
      @forward.advance(@backward, network, blocked, cheapest, proof_only(from))
    } else {
      @backward.advance(@forward, network, blocked, cheapest, proof_only(to))
    }

    spec (ahead, behind) = (@forward.costs, @backward.costs)
    if meeting is some(middle) {
      proof way_lemmas.middle_is_exact(ways, from, to, ahead, behind, middle, cheapest)
      return Choice { middle, first_half: :tiebreak, second_half: :tiebreak }
    }

    if @forward.costs[fork.rejoining] == @guided.costs.get(costs.forward, fork.rejoining) {
      spec rest = known.by_direction[costs.backward]
      proof way_lemmas.middle_is_exact(ways, from, to, ahead, rest, fork.rejoining, cheapest)
      return Choice { middle: fork.rejoining, first_half: :tiebreak, second_half: :guided }
    }

    if @backward.costs[fork.parting] == @guided.costs.get(costs.backward, fork.parting) {
      spec rest = known.by_direction[costs.forward]
      proof way_lemmas.middle_is_exact(ways, from, to, rest, behind, fork.parting, cheapest)
      return Choice { middle: fork.parting, first_half: :guided, second_half: :tiebreak }
    }
  }
}

// The part of a route between its middle and one end.
data Half { direction: Direction, traced_by: SearchKind, middle: PoseId, end: PoseId }

// Adds this half's moves to a route that has got as far as the middle.
fn Half.trace(
  self,
  edit found: Route,
  guided: Guided,
  side: TiebreakSide,
  network: Network,
  blocked: [u64],
  from: ProofOnly<PoseId>,
) {
  spec ways = Ways { network, blocked }
  spec known = costs_in(@traced_by, guided, @direction, side)
  spec total = old found.cost + known[@middle]

  proved require guided.costs.network == network, network.moves.size <= 64 * blocked.size
  proved require ways.supports(@end, known), @traced_by is :guided or side.is_traceable(ways, @end)
  proved require from < network.pose_count, route.leads(found, ways, from, @middle)
  proved require ways.is_exact(@end, known, @middle),
    ways.is_least(from, @end, total),
    total < unreached
  claim never panics
  claim route.leads(found, ways, from, @end) and found.cost == total

  var pose = @middle
  loop {
    invariant found.cost + known[pose] == total
    decreases known[pose]

    way = match @traced_by {
      :tiebreak => side.way_back(network, pose, proof_only(ways), proof_only(@end))
      :guided => guided.way_back(network, blocked, @direction, pose, proof_only(@end))
    }

    exit = way else return
    spec rest = Rest { from, last: pose, goal: @end, cost: known[pose] }
    route.extend(edit found, exit, proof_only(ways), proof_only(rest))
    pose = exit.to
  }
}
