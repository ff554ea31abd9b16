// What a search knows about the ways out from one end of a route.

import ./network { MoveId, Network, PoseId }
import ./queue { Entry, Queue }

pub const unreached = Int.max_value()

pub type Side {
  // The cheapest way to each pose that has been found so far, and the last move on it.
  pub readonly costs: List<Int>,
  arrivals: List<MoveId>,
  // The first `reached_count` of these have a cost, so the next search needn't clear the others.
  reached: List<PoseId>,
  reached_count: Size = 0,
  pub queue: Queue,
}

pub fn Side.new(pose_count: u32) -> Side {
  Side {
    costs: List.filled(pose_count, unreached),
    arrivals: List.filled(pose_count, u32(0)),
    reached: List.filled(pose_count, u32(0)),
    queue: Queue.new(pose_count),
  }
}

pub fn Side.start_at(edit self, pose: PoseId, priority: Int) {
  for earlier in @reached[..@reached_count] { @costs[earlier] = unreached }
  @reached_count = 0
  @queue.clear()
  @offer(pose, 0, 0, priority)
}

// Records a cheaper way to a pose.
pub inline fn Side.reach(edit self, pose: PoseId, cost: Int, arrival: MoveId) {
  if @costs[pose] == unreached {
    @reached[@reached_count] = pose
    @reached_count += 1
  }

  @costs[pose] = cost
  @arrivals[pose] = arrival
}

// Records a cheaper way to a pose, and queues the pose to have its exits tried.
pub inline fn Side.offer(edit self, pose: PoseId, cost: Int, arrival: MoveId, priority: Int) {
  entry = Entry { cost: priority, pose }
  if @costs[pose] == unreached { @queue.push(entry) } else { @queue.lower(entry) }
  @reach(pose, cost, arrival)
}

// Writes out the way from a pose back to this side's end, and returns how many moves it has.
pub fn Side.trace(
  self,
  network: Network,
  start: PoseId,
  edit poses: [PoseId],
  edit moves: [MoveId],
) -> Int {
  var count = 0
  poses[0] = start
  while @costs[poses[count]] > 0 {
    moves[count] = @arrivals[poses[count]]
    poses[count + 1] = network.moves[moves[count]].other_end(poses[count])
    count += 1
  }

  count
}
