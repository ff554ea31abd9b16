// Why the guided search may stop when it does. Nothing here is ever run.

import ./landmarks { Bearings, least_cost }
import ./network { PoseId }
import ./ways as way_lemmas { Ways, unreached }

// The search as one of its two sides sees it.
pub spec data Course { ways: Ways, bearings: List<Bearings>, start: PoseId, goal: PoseId }

pub spec fn Course.is_valid(self) -> Bool {
  @bearings.size == @ways.network.pose_count
    and max(@start, @goal) < @bearings.size
    and landmarks.are_consistent(@bearings, @ways.network.moves)
}

pub spec fn Course.reversed(self) -> Course { Course { ..self, start: @goal, goal: @start } }

pub spec fn bound_between(bearings: [Bearings], a: PoseId, b: PoseId) -> Int {
  claim 0 <= result <= u16.max_value() and (a != b or result == 0)

  if max(a, b) < bearings.size { least_cost(bearings[a], bearings[b]) } else { 0 }
}

pub spec fn Course.bound(self) -> Int { bound_between(@bearings, @start, @goal) }

// How much the landmarks add to a pose's priority.
pub spec fn Course.bias(self, pose: PoseId) -> Int {
  opaque

  claim -(1 << 17) < result < 1 << 16 and (pose != @start or result == 0)

  bound_between(@bearings, pose, @goal) - bound_between(@bearings, pose, @start) - @bound()
}

pub spec fn Course.priority(self, pose: PoseId, cost: Int) -> Int { 2 * cost + @bias(pose) }

pub proof fn no_step_lowers_priority(course: Course, from: PoseId, to: PoseId, cost: u32) {
  require course.is_valid(), course.ways.is_step(from, to, cost)
  claim course.bias(from) <= course.bias(to) + 2 * cost
}

pub proof fn biases_cancel(course: Course, pose: PoseId) {
  claim course.bias(pose) + course.reversed().bias(pose) == -2 * course.bound()
  claim course.reversed().bound() == course.bound()
}

// Whether a side has tried the exits of each pose whose priority is below a floor.
pub spec fn Course.is_searched_below(self, costs: [Int], floor: Int) -> Bool {
  @ways.supports(@start, costs) and every pose in 0..@ways.network.pose_count {
    if costs[pose] != unreached and @priority(pose, costs[pose]) < floor {
      @ways.has_tried(costs, pose)
    }
  }
}

// A side has matched any route that stays below its floor.
proof fn low_routes_are_found(course: Course, costs: [Int], floor: Int, pose: PoseId, budget: Int) {
  spec ways = course.ways

  require course.is_valid(), course.is_searched_below(costs, floor), pose < costs.size
  require ways.is_within(course.start, pose, budget), course.priority(pose, budget) < floor
  decreases budget

  claim costs[pose] <= budget and costs[pose] != unreached

  if pose == course.start { return }
  prove every via: PoseId {
    every cost: u32 {
      if ways.is_step(via, pose, cost) and ways.is_within(course.start, via, budget - cost) {
        costs[pose] <= budget and costs[pose] != unreached
      }
    }
  } by {
    low_routes_are_found(course, costs, floor, via, budget - cost)
  }
}

// What one side has done.
pub spec data Progress { costs: List<Int>, floor: Int }

// The sides have met on any route that's too cheap to reach both of their floors. This walks such
// a route back from a pose that the backward side has reached, until the forward side has too.
pub proof fn sides_have_met(
  course: Course,
  ahead: Progress,
  behind: Progress,
  cheapest: Int,
  pose: PoseId,
  before: Int,
  after: Int,
) {
  spec ways = course.ways

  require course.is_valid(),
    course.is_searched_below(ahead.costs, ahead.floor),
    course.reversed().is_searched_below(behind.costs, behind.floor)
  require every each in 0..ways.network.pose_count {
    cheapest <= ahead.costs[each] + behind.costs[each]
  }

  require ways.is_within(course.start, pose, before), ways.is_within(course.goal, pose, after)
  require pose < behind.costs.size, behind.costs[pose] <= after
  require 2 * (before + after - course.bound()) < ahead.floor + behind.floor
  decreases before

  claim cheapest <= before + after

  if pose == course.start { return }
  prove every via: PoseId {
    every cost: u32 {
      if ways.is_step(via, pose, cost) and ways.is_within(course.start, via, before - cost) {
        cheapest <= before + after
      }
    }
  } by {
    if course.priority(via, before - cost) < ahead.floor {
      // The forward side has tried this step, so the sides have met at its end.
      low_routes_are_found(course, ahead.costs, ahead.floor, via, before - cost)
    } else {
      // Otherwise the pose before it is below the backward side's floor.
      biases_cancel(course, via)
      low_routes_are_found(course.reversed(), behind.costs, behind.floor, via, after + cost)
      sides_have_met(course, ahead, behind, cheapest, via, before - cost, after + cost)
    }
  }
}
