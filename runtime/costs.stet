// What the guided search has found: each pose's cost from either end, and where the two sides meet.

import ./landmarks { Bearings }
import ./network { Exit, Network, PoseId }
import ./ways { unreached }

// The search from the route's start, or the one from its goal.
pub type Direction = Int where 0 <= it <= 1

pub const forward = 0
pub const backward = 1

// Any two costs can be added.
pub const max_cost = (1 << 62) - 1

// All that the search reads about a pose. It takes 64 bytes, so that it arrives in one fetch.
data Node {
  bearings: Bearings,
  // The cheapest way here that has been found so far, from each end.
  costs: [Int; 2] = [unreached; 2],
  first_exit: Size,
  end_exit: Size,
}

pub type Costs {
  nodes: List<Node>,
  // The poses that have a cost, so that the next search needn't clear the others.
  reached: Poses,
  // The cheapest cost that has been found so far, and poses that lie on a route with that cost.
  pub readonly cheapest: Int = unreached,
  pub readonly on_route: Poses,
  // The nodes' fields as separate lists, which is how claims speak of them.
  pub readonly by_direction: ProofOnly<List<List<Int>>>,
  pub readonly bearings: ProofOnly<List<Bearings>>,
  pub readonly network: ProofOnly<Network>,
}
  claim @nodes.size == @network.pose_count and @bearings.size == @nodes.size
  claim @by_direction.size == 2 and every costs in @by_direction { costs.size == @nodes.size }
  claim @reached.pose_count() == @nodes.size and @on_route.pose_count() == @nodes.size
  claim landmarks.are_consistent(@bearings, @network.moves)
  claim every pose, node in @nodes {
    node.bearings == @bearings[pose]
      and node.first_exit == @network.starts[pose]
      and node.end_exit == @network.starts[pose + 1]
      and node.costs[0] == @by_direction[0][pose]
      and node.costs[1] == @by_direction[1][pose]
  }

  claim every pose in 0..@network.pose_count {
    (before, after) = (@by_direction[forward][pose], @by_direction[backward][pose])
    is_cost(before)
      and is_cost(after)
      and @reached.has(pose) == (min(before, after) != unreached)
      and @on_route.has(pose) == (max(before, after) != unreached and before + after == @cheapest)
      and @cheapest <= before + after
  }

  claim @cheapest >= 0 and (@cheapest == unreached) == (@on_route.count == 0)

spec fn is_cost(cost: Int) -> Bool { cost == unreached or 0 <= cost <= max_cost }

spec fn nothing_reached(pose_count: Size) -> List<List<Int>> {
  costs = range_list(0, pose_count).map(_ => unreached)
  [costs, costs]
}

pub fn Costs.new(network: Network) -> Costs {
  claim never panics
  claim result.network == network

  bearings = landmarks.survey(network.pose_count, network.moves)
  Costs {
    nodes: List.filled_by(network.pose_count, pose => Node {
      bearings: bearings[pose],
      first_exit: network.starts[pose],
      end_exit: network.starts[pose + 1],
    }),
    reached: Poses.new(network.pose_count),
    on_route: Poses.new(network.pose_count),
    by_direction: proof_only(nothing_reached(network.pose_count)),
    bearings: proof_only(bearings),
    network: proof_only(network),
  }
}

pub inline fn Costs.get(self, direction: Direction, pose: PoseId) -> Int {
  proved require pose < @network.pose_count
  claim never panics
  claim result == @by_direction[direction][pose] and is_cost(result)

  @nodes[pose].costs[direction]
}

pub inline fn Costs.bearings_of(self, pose: PoseId) -> Bearings {
  proved require pose < @network.pose_count
  claim never panics
  claim result == @bearings[pose]

  @nodes[pose].bearings
}

pub inline fn Costs.exits_of(self, network: Network, pose: PoseId) -> [Exit] {
  from network

  proved require network == @network, pose < network.pose_count
  claim never panics
  claim every exit: Exit { result.has(exit) == exit.leaves(pose, network.moves) }

  network.exits[@nodes[pose].first_exit..@nodes[pose].end_exit]
}

pub inline fn Costs.prefetch(self, pose: PoseId) { @nodes.prefetch(pose) }

pub inline fn Costs.prefetch_exits(self, network: Network, pose: PoseId) {
  network.prefetch_exits(@nodes[pose].first_exit)
}

pub inline fn Costs.clear(edit self) {
  claim never panics
  claim @cheapest == unreached and @by_direction == nothing_reached(@network.pose_count)

  for done in 0..@reached.count {
    invariant every pose, node in @nodes {
      before = (old @nodes)[pose]
      node == before or node == Node { ..before, costs: [unreached; 2] }
    }

    invariant every i in 0..done { @nodes[@reached.room[i]].costs == [unreached; 2] }

    @nodes[@reached.room[done]].costs = [unreached; 2]
  }

  @reached.clear()
  @on_route.clear()
  @cheapest = unreached
  @by_direction = proof_only(nothing_reached(@network.pose_count))
}

// Records a cheaper way to a pose.
pub inline fn Costs.reach(edit self, direction: Direction, pose: PoseId, cost: Int) {
  spec earlier = old @by_direction

  proved require pose < @network.pose_count, 0 <= cost <= max_cost, cost < earlier[direction][pose]
  claim never panics
  claim @by_direction[direction] == earlier[direction].with_item_at(pose, cost)
  claim @by_direction[1 - direction] == earlier[1 - direction]
  claim @cheapest == min(old @cheapest, cost + earlier[1 - direction][pose])
  claim @cheapest < old @cheapest or @on_route.goes_on_from(old @on_route)

  rest = @nodes[pose].costs[1 - direction]
  @reached.push_if(min(@nodes[pose].costs[direction], rest) == unreached, pose)
  @nodes[pose].costs[direction] = cost
  @by_direction = proof_only(
    @by_direction.with_item_at(direction, @by_direction[direction].with_item_at(pose, cost))
  )

  if rest == unreached or cost + rest > @cheapest { return }
  if cost + rest < @cheapest {
    @cheapest = cost + rest
    @on_route.clear()
  }

  @on_route.push_if(true, pose)
}

// A list of different poses, whose memory is set aside in advance.
pub type Poses { pub readonly room: List<PoseId>, pub readonly count: Size = 0 }
  claim @count <= @pose_count()
  claim every j in 0..@count {
    @room[j] < @pose_count() and every i in 0..j { @room[i] != @room[j] }
  }

spec fn Poses.pose_count(self) -> Int { @room.size - 1 }

pub spec fn Poses.has(self, pose: PoseId) -> Bool {
  any i in 0..@count { @room[i] == pose }
}

pub spec fn Poses.goes_on_from(self, earlier: Poses) -> Bool {
  earlier.count <= @count and every i in 0..earlier.count { @room[i] == earlier.room[i] }
}

fn Poses.new(pose_count: u32) -> Poses { Poses { room: List.filled(Int(pose_count) + 1, u32(0)) } }

inline fn Poses.clear(edit self) { @count = 0 }

// This takes no branch, so there has to be room for the pose either way.
inline fn Poses.push_if(edit self, is_wanted: Bool, pose: PoseId) {
  proved require pose < @pose_count(), not (is_wanted and @has(pose))
  claim never panics
  claim @room.size == old @room.size
    and @count == old @count + Int(is_wanted)
    and @goes_on_from(old self)
  claim every each: PoseId {
    @has(each) == ((old self).has(each) or (is_wanted and each == pose))
  }

  @room[@count] = pose
  @count += Int(is_wanted)
  proof pigeonhole_in_range(@room[..@count], each => each, 0, @room.size - 1)
}
