// One side of the tiebreak search: Dijkstra's algorithm from one end of a route.

import masks
import ./bits
import ./network { Exit, MoveId, Network, PoseId, max_move_cost }
import ./tiebreak_queue { Entry, TiebreakQueue }
import ./ways as way_lemmas { Ways, unreached }

// A pose that has been reached, and the last move on the cheapest way to it so far.
data Visit { pose: PoseId, arrival: MoveId }

pub type TiebreakSide {
  // The cheapest way to each pose that has been found so far, and the most that any has cost.
  pub readonly costs: List<Int>,
  highest_cost: Int = 0,
  // Visits are numbered as they happen, which keeps those in the queue close together in memory.
  visits: List<Visit>,
  visit_count: u32 = 0,
  visit_to: List<u32>,
  pub readonly queue: TiebreakQueue,
  // The cost of the last pose that left the queue.
  floor: ProofOnly<Int> = proof_only(0),
}

// Whether the visits are to just the poses that have a cost. This holds between searches too.
pub spec fn TiebreakSide.is_ready_for(self, pose_count: Int) -> Bool {
  @highest_cost >= 0
    and @costs.size == pose_count
    and @visits.size == pose_count
    and @visit_to.size == pose_count
    and @queue.is_valid()
    and @queue.item_count() == pose_count
    and @queue.size <= @visit_count <= pose_count
    and @visit_count == @costs.count(cost => cost != unreached)
    and (every visit in 0..@visit_count {
      pose = @visits[visit].pose
      pose < pose_count and @costs[pose] != unreached and @visit_to[pose] == visit
    })
    and every pose, cost in @costs {
      cost == unreached
        or (@visit_to[pose] < @visit_count and @visits[@visit_to[pose]].pose == pose)
    }
}

// Whether the arrivals lead back from each pose that has been reached, for no more than its cost.
pub spec fn TiebreakSide.is_traceable(self, ways: Ways, start: PoseId) -> Bool {
  @is_ready_for(ways.network.pose_count)
    and ways.supports(start, @costs)
    and every pose in 0..ways.network.pose_count {
      pose == start
        or @costs[pose] == unreached
        or is_arrival(ways, @costs, pose, @arrival_at(pose))
    }
}

spec fn is_arrival(ways: Ways, costs: [Int], pose: PoseId, id: MoveId) -> Bool {
  require costs.size == ways.network.pose_count

  move = ways.network.moves.get(id) else return false
  ways.is_open(id, pose, move.other_end(pose))
    and costs[move.other_end(pose)] + move.cost <= costs[pose]
}

inline fn TiebreakSide.arrival_at(self, pose: PoseId) -> MoveId { @visits[@visit_to[pose]].arrival }

spec fn TiebreakSide.is_queued(self, pose: PoseId) -> Bool {
  pose < min(@costs.size, @visit_to.size) and @queue.holds(@visit_to[pose], @costs[pose])
}

spec fn TiebreakSide.is_done_with(self, pose: PoseId) -> Bool {
  pose < @costs.size and @costs[pose] != unreached and not @is_queued(pose)
}

// Whether the poses that have left the queue cost no more than those that are in it.
spec fn TiebreakSide.is_in_order(self) -> Bool {
  require @visit_count <= @visits.size

  (every pose: PoseId {
    if @is_done_with(pose) { @costs[pose] <= @floor }
  })
    and (every cost in @costs { cost == unreached or cost <= @visit_count * max_move_cost })
    and every visit: u32 {
      every cost: Int {
        if @queue.holds(visit, cost) {
          visit < @visit_count and cost >= @floor and @costs.get(@visits[visit].pose) == cost
        }
      }
    }
}

spec fn TiebreakSide.has_tried_all_but(self, ways: Ways, skipped: Int) -> Bool {
  every pose: PoseId {
    if pose != skipped and @is_done_with(pose) { ways.has_tried(@costs, pose) }
  }
}

// What holds between the steps of a search.
pub spec fn TiebreakSide.is_under_way(self, ways: Ways, start: PoseId) -> Bool {
  @is_traceable(ways, start) and @is_in_order() and @has_tried_all_but(ways, -1)
}

// The most poses that can still leave the queue.
pub spec fn TiebreakSide.turns_left(self) -> Int { @costs.size - @visit_count + @queue.size }

pub fn TiebreakSide.new(pose_count: u32) -> TiebreakSide {
  claim result.is_ready_for(pose_count)

  TiebreakSide {
    costs: List.filled(pose_count, unreached),
    visits: List.filled(pose_count, Visit { pose: 0, arrival: 0 }),
    visit_to: List.filled(pose_count, u32(0)),
    queue: TiebreakQueue.new(pose_count),
  }
}

pub fn TiebreakSide.start_at(edit self, start: PoseId, ways: ProofOnly<Ways>) {
  proved require @is_ready_for(ways.network.pose_count), start < ways.network.pose_count
  claim never panics
  claim @is_under_way(ways, start) and way_lemmas.is_fresh(@costs, start)

  for done in 0..@visit_count {
    invariant every pose, cost in @costs {
      cost == unreached
        or done <= @visit_to[pose] < @visit_count and @visits[@visit_to[pose]].pose == pose
    }

    @costs[@visits[done].pose] = unreached
  }

  (@visit_count, @highest_cost, @floor) = (0, 0, proof_only(0))
  @queue.clear()
  @offer(start, 0, 0)
}

// Tries each exit of the cheapest pose in the queue. Returns the pose where it meets the other side
// on a route that costs `cheapest`, if it does.
pub simd fn TiebreakSide.advance(
  edit self,
  other: TiebreakSide,
  network: Network,
  blocked: [u64],
  cheapest: Int,
  start: ProofOnly<PoseId>,
) -> PoseId? {
  spec ways = Ways { network, blocked }

  proved require @is_under_way(ways, start), @queue.size > 0, other.is_ready_for(@costs.size)
  proved require network.moves.size <= 64 * blocked.size, 0 <= cheapest < unreached
  claim never panics
  claim @is_traceable(ways, start)
  claim @turns_left() < (old self).turns_left()
  claim if result is some(middle) {
    middle < network.pose_count and @costs[middle] + other.costs[middle] == cheapest
  } else {
    @is_under_way(ways, start) and has_not_arrived(old @costs, @costs, other.costs, cheapest)
  }

  (pose, so_far) = @take_nearest(proof_only(ways), start)
  exits = network.exits_of(pose)
  proof way_lemmas.exits_are_steps(ways, pose, exits)
  for visit in @queue.first_few(3) { network.prefetch_exits(network.starts[@visits[visit].pose]) }

  var first = 0
  while first < exits.size {
    invariant 0 <= first <= exits.size
      and @is_trying(ways, start, pose, so_far)
      and ways.are_tried(@costs, so_far, exits, first)

    end = min(first + 64, exits.size)
    var better = better_exits(exits, first, end, so_far, @costs, blocked)
    while better != 0 {
      invariant @is_trying(ways, start, pose, so_far)
      invariant every k in 0..64 {
        if has_bit(better, k) {
          first + k < end and not bits.holds(blocked, exits[first + k].move)
        }
      }

      invariant every i in 0..end {
        has_bit(better, i - first) or ways.is_tried(@costs, so_far, exits[i])
      }

      exit = exits[first + masks.first_set_bit(better)]
      better = masks.clear_first_set_bit(better)
      cost = so_far + exit.cost
      if cost >= @costs[exit.to] { continue }  // Two moves may join the same poses.

      network.starts.prefetch(exit.to)
      @take_exit(exit, so_far, proof_only(ways), start, proof_only(pose))
      rest = cheapest - cost
      if rest <= other.highest_cost and rest == other.costs[exit.to] { return exit.to }
    }

    first = end
  }

  proof way_lemmas.all_exits_are_tried(ways, @costs, pose, exits)
  none
}

// Whether no cost that has changed is that of a cheapest route to the other side's end.
pub spec fn has_not_arrived(before: [Int], costs: [Int], others: [Int], cheapest: Int) -> Bool {
  before.size == costs.size and others.size == costs.size and every pose, cost in costs {
    cost == before[pose] or others[pose] != 0 or cost != cheapest
  }
}

// What holds while a pose's exits are being tried.
spec fn TiebreakSide.is_trying(self, ways: Ways, start: PoseId, pose: PoseId, so_far: Int) -> Bool {
  @is_traceable(ways, start)
    and @is_in_order()
    and @has_tried_all_but(ways, pose)
    and @is_done_with(pose)
    and @costs[pose] == so_far
    and so_far == @floor
}

inline fn TiebreakSide.take_nearest(
  edit self,
  ways: ProofOnly<Ways>,
  start: ProofOnly<PoseId>,
) -> (PoseId, Int) {
  proved require @is_under_way(ways, start), @queue.size > 0
  claim never panics
  claim @is_trying(ways, start, result.0, result.1)
  claim @turns_left() < (old self).turns_left()

  nearest = @queue.pop()
  @floor = proof_only(nearest.cost)
  (@visits[nearest.item].pose, nearest.cost)
}

// Few exits lead to a cheaper way, and picking them out first saves many wrong branches.
inline fn better_exits(
  exits: [Exit],
  first: Int,
  end: Int,
  so_far: Int,
  costs: [Int],
  blocked: [u64],
) -> u64 {
  proved require 0 <= first <= end <= min(first + 64, exits.size),
    so_far + max_move_cost <= unreached
  proved require every exit in exits { exit.to < costs.size and exit.move < 64 * blocked.size }
  claim never panics
  claim every k in 0..64 {
    has_bit(result, k) == (first + k < end and is_better(exits[first + k], so_far, costs, blocked))
  }

  var better = u64(0)
  for i, exit in exits[first..end] { better |= u64(is_better(exit, so_far, costs, blocked)) << i }

  better
}

inline fn is_better(exit: Exit, so_far: Int, costs: [Int], blocked: [u64]) -> Bool {
  (so_far + exit.cost < costs[exit.to]) & (not bits.has(blocked, exit.move))
}

inline fn TiebreakSide.take_exit(
  edit self,
  exit: Exit,
  so_far: Int,
  ways: ProofOnly<Ways>,
  start: ProofOnly<PoseId>,
  from: ProofOnly<PoseId>,
) {
  proved require @is_trying(ways, start, from, so_far),
    ways.is_exit(from, exit),
    so_far + exit.cost < @costs[exit.to]
  claim never panics
  claim @turns_left() == (old self).turns_left()
  claim @is_trying(ways, start, from, so_far)
    and @costs == (old @costs).with_item_at(exit.to, so_far + exit.cost)

  proof way_lemmas.lowering_is_supported(ways, start, @costs, from, exit)
  proof way_lemmas.others_stay_tried(ways, @costs, exit.to, so_far + exit.cost)
  @offer(exit.to, so_far + exit.cost, exit.move)
}

// Records a cheaper way to a pose, and queues the pose to have its exits tried.
inline fn TiebreakSide.offer(edit self, pose: PoseId, cost: Int, arrival: MoveId) {
  proved require @is_ready_for(@costs.size),
    @is_in_order(),
    pose < @costs.size,
    not @is_done_with(pose)
  proved require @floor <= cost < @costs[pose], cost <= (@visit_count + 1) * max_move_cost
  claim never panics
  claim @costs == (old @costs).with_item_at(pose, cost)
    and @is_ready_for(@costs.size)
    and @is_in_order()
  claim @turns_left() == (old self).turns_left()
  claim every each: PoseId { @is_done_with(each) == (old self).is_done_with(each) }
  claim @arrival_at(pose) == arrival and every each: PoseId {
    if each != pose and each < @costs.size and @costs[each] != unreached {
      @arrival_at(each) == (old self).arrival_at(each)
    }
  }

  @highest_cost = max(@highest_cost, cost)
  if replace(edit @costs[pose], cost) == unreached {
    @visits[@visit_count] = Visit { pose, arrival }
    @visit_to[pose] = @visit_count
    @queue.push(Entry { cost, item: @visit_count })
    @visit_count += 1
  } else {
    @visits[@visit_to[pose]].arrival = arrival
    @queue.lower(Entry { cost, item: @visit_to[pose] })
  }
}

// A side reaches the goal by a cheapest route before its queue runs out.
pub proof fn queue_lasts(
  side: TiebreakSide,
  ways: Ways,
  start: PoseId,
  goal: PoseId,
  cheapest: Int,
) {
  require side.is_under_way(ways, start),
    ways.is_least(start, goal, cheapest),
    cheapest < unreached,
    goal < side.costs.size
  claim side.queue.size > 0 or side.costs[goal] == cheapest

  if side.queue.size > 0 { return }

  way_lemmas.finished_search_is_complete(ways, side.costs, start, goal, cheapest)
  way_lemmas.cost_has_a_route(ways, start, side.costs, goal)
  way_lemmas.more_is_enough(ways, start, goal, side.costs[goal], cheapest - 1)
}

// Returns the way from a pose that has been reached back toward this side's end, or none there.
pub fn TiebreakSide.way_back(
  self,
  network: Network,
  pose: PoseId,
  ways: ProofOnly<Ways>,
  start: ProofOnly<PoseId>,
) -> Exit? {
  proved require ways.network == network,
    @is_traceable(ways, start),
    ways.is_exact(start, @costs, pose)
  claim never panics
  claim ways.is_way_back(start, @costs, pose, result)

  if @costs[pose] == 0 { return none }
  id = @arrival_at(pose)
  exit = Exit { to: network.moves[id].other_end(pose), move: id, cost: network.moves[id].cost }
  proof way_lemmas.way_in_is_way_back(ways, start, @costs, pose, exit)
  exit
}
