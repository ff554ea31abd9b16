// One side of the guided search: an A* search from one end of a route.

import ./bits
import ./costs { Costs, Direction }
import ./course as courses { Course }
import ./guided_queue { GuidedQueue }
import ./landmarks { Bearings, least_cost }
import ./network { Exit, Move, Network, PoseId, max_move_cost }
import ./ways as way_lemmas { Ways, unreached }

pub type GuidedSide {
  pub readonly queue: GuidedQueue,
  // The poses whose exits have been tried, and the moves that have added an entry to the queue.
  is_closed: ProofOnly<List<Bool>> = proof_only([]),
  is_spent: ProofOnly<List<Bool>> = proof_only([]),
}

// The bearings of a side's two ends, and the bound between them.
pub data Heading { start: Bearings, goal: Bearings, bound: Int }

pub spec fn Heading.is_of(self, course: Course) -> Bool {
  course.is_valid()
    and @start == course.bearings[course.start]
    and @goal == course.bearings[course.goal]
    and @bound == course.bound()
}

// A pose's priorities on the two sides add up to twice what the route through it costs beyond the
// bound between the ends. No move leads to a lower priority, so the search can stop just as it
// would without the landmarks.
inline fn Heading.priority_of(
  self,
  costs: Costs,
  pose: PoseId,
  cost: Int,
  course: ProofOnly<Course>,
) -> Int {
  proved require @is_of(course),
    costs.bearings == course.bearings,
    pose < course.bearings.size,
    0 <= cost <= 1 << 61
  claim never panics
  claim result == course.priority(pose, cost)

  proof unfold course.bias(pose)
  bearings = costs.bearings_of(pose)
  2 * cost + (least_cost(bearings, @goal) - least_cost(bearings, @start) - @bound)
}

pub spec fn GuidedSide.is_ready_for(self, network: Network) -> Bool {
  @queue.capacity() == network.moves.size + 1
}

// What holds between the steps of a search.
pub spec fn GuidedSide.is_under_way(self, course: Course, costs: [Int]) -> Bool {
  @is_sound(course, costs) and @has_tried_all_but(course.ways, costs, -1)
}

spec fn GuidedSide.is_sound(self, course: Course, costs: [Int]) -> Bool {
  course.is_valid()
    and course.ways.supports(course.start, costs)
    and @is_closed.size == costs.size
    and (every cost in costs {
      cost == unreached or cost <= @is_closed.count_of(true) * max_move_cost
    })
    and @lists_open_poses(course, costs)
    and @has_room(course.ways.network, costs)
}

// Whether the queue has an entry for each open pose, and otherwise only some that are stale.
spec fn GuidedSide.lists_open_poses(self, course: Course, costs: [Int]) -> Bool {
  require @is_closed.size == costs.size

  (every pose: PoseId {
    if pose < costs.size {
      priority = course.priority(pose, costs[pose])
      if @is_closed[pose] {
        priority <= @queue.floor
      } else {
        costs[pose] == unreached or @queue.holds(priority, pose)
      }
    }
  })
    and every priority: Int {
      every pose: PoseId {
        if @queue.holds(priority, pose) {
          pose < costs.size
            and priority >= course.priority(pose, costs[pose]) + Int(@is_closed[pose])
        }
      }
    }
}

// A pose's exits are only tried once, so a move adds at most one entry, from its cheaper end.
spec fn GuidedSide.has_room(self, network: Network, costs: [Int]) -> Bool {
  require @is_closed.size == costs.size, costs.size == network.pose_count

  @is_ready_for(network)
    and @is_spent.size == network.moves.size
    and @queue.added == 1 + @is_spent.count_of(true)
    and every id, move in network.moves {
      if @is_spent[id] {
        (@is_closed[move.from] and costs[move.to] <= costs[move.from] + move.cost)
          or (@is_closed[move.to] and costs[move.from] <= costs[move.to] + move.cost)
      }
    }
}

spec fn GuidedSide.has_tried_all_but(self, ways: Ways, costs: [Int], skipped: Int) -> Bool {
  every pose: PoseId {
    if pose != skipped and pose < @is_closed.size and @is_closed[pose] {
      ways.has_tried(costs, pose)
    }
  }
}

// What holds while a pose's exits are being tried.
spec fn GuidedSide.is_trying(
  self,
  course: Course,
  costs: [Int],
  pose: PoseId,
  so_far: Int,
) -> Bool {
  @is_sound(course, costs)
    and @has_tried_all_but(course.ways, costs, pose)
    and pose < costs.size
    and @is_closed[pose]
    and costs[pose] == so_far
    and course.priority(pose, so_far) == @queue.floor
    and so_far <= (@is_closed.count_of(true) - 1) * max_move_cost
}

pub fn GuidedSide.new(network: Network) -> GuidedSide {
  claim never panics
  claim result.is_ready_for(network)

  GuidedSide { queue: GuidedQueue.new(u32(network.moves.size + 1)) }
}

pub inline fn GuidedSide.start_at(
  edit self,
  start: PoseId,
  course: ProofOnly<Course>,
  costs: ProofOnly<List<Int>>,
) {
  proved require course.is_valid(), @is_ready_for(course.ways.network), start == course.start
  proved require costs.size == course.bearings.size, way_lemmas.is_fresh(costs, start)
  claim never panics
  claim @is_under_way(course, costs) and @queue.starts_with(start)

  @queue.clear()
  @queue.push(0, start)
  @is_closed = proof_only(costs.map(_ => false))
  @is_spent = proof_only(course.ways.network.moves.map(_ => false))
}

// Returns the pose with the lowest priority, or none if this side has run out of poses.
pub inline fn GuidedSide.first(
  edit self,
  course: ProofOnly<Course>,
  costs: ProofOnly<List<Int>>,
) -> PoseId? {
  proved require @is_under_way(course, costs)
  claim never panics
  claim @is_under_way(course, costs)
  claim @queue.turns_left() == (old @queue).turns_left()
  claim if result is some(first) {
    @queue.starts_with(first)
  } else {
    course.ways.has_tried_all(costs)
  }

  @queue.first()
}

// Tries each exit of the first pose in the queue.
pub inline fn GuidedSide.advance(
  edit self,
  edit costs: Costs,
  network: Network,
  blocked: [u64],
  direction: Direction,
  pose: PoseId,
  heading: Heading,
  course: ProofOnly<Course>,
) {
  proved require course.ways == Ways { network, blocked }, network.moves.size <= 64 * blocked.size
  proved require costs.network == network, costs.bearings == course.bearings, heading.is_of(course)
  proved require @is_under_way(course, costs.by_direction[direction]), @queue.starts_with(pose)
  claim never panics
  claim @is_under_way(course, costs.by_direction[direction])
  claim costs.by_direction[1 - direction] == (old costs).by_direction[1 - direction]
  claim @queue.turns_left() < (old @queue).turns_left()

  prove pose < network.pose_count and costs.by_direction[direction][pose] != unreached
  exits = costs.exits_of(network, pose)
  proof way_lemmas.exits_are_steps(course.ways, pose, exits)
  for exit in exits { costs.prefetch(exit.to) }

  @queue.remove_first()
  so_far = costs.get(direction, pose)
  if Int(@queue.floor) > heading.priority_of(costs, pose, so_far, course) { return }

  prove not @is_closed[pose]
  @is_closed = proof_only(@is_closed.with_item_at(pose, true))
  for done, exit in exits {
    invariant @is_trying(course, costs.by_direction[direction], pose, so_far)
    invariant course.ways.are_tried(costs.by_direction[direction], so_far, exits, done)
    invariant costs.by_direction[1 - direction] == (old costs).by_direction[1 - direction]

    cost = so_far + exit.cost
    if (cost >= costs.get(direction, exit.to)) | bits.has(blocked, exit.move) { continue }
    priority = heading.priority_of(costs, exit.to, cost, course)
    @push(priority, exit, course, proof_only(costs.by_direction[direction]), proof_only(pose))
    costs.reach(direction, exit.to, cost)
  }

  proof way_lemmas.all_exits_are_tried(course.ways, costs.by_direction[direction], pose, exits)
}

// Adds the entry for a cheaper way to a pose.
inline fn GuidedSide.push(
  edit self,
  priority: Int,
  exit: Exit,
  course: ProofOnly<Course>,
  costs: ProofOnly<List<Int>>,
  from: ProofOnly<PoseId>,
) {
  spec cost = costs[from] + exit.cost

  proved require from < costs.size,
    @is_trying(course, costs, from, costs[from]),
    course.ways.is_exit(from, exit)
  proved require cost < costs[exit.to], priority == course.priority(exit.to, cost)
  claim never panics
  claim @is_trying(course, costs.with_item_at(exit.to, cost), from, costs[from])

  proof courses.no_step_lowers_priority(course, from, exit.to, exit.cost)
  proof way_lemmas.lowering_is_supported(course.ways, course.start, costs, from, exit)
  proof way_lemmas.others_stay_tried(course.ways, costs, exit.to, cost)
  prove not @is_closed[exit.to] and not @is_spent[exit.move]
  @is_spent = proof_only(@is_spent.with_item_at(exit.move, true))
  prove @is_spent.count_of(true) == @queue.added
  @queue.push(priority, exit.to)
}
