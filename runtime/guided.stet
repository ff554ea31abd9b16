// Finds all the cheapest routes, by an A* search from both ends that the landmarks steer.
//
// It usually tries the exits of a few dozen poses. If obstacles wall in either end, that side runs
// out of poses almost at once.

import ./bits
import ./frontier { Frontier }
import ./landmarks { Bearings, least_cost }
import ./network { Exit, Network, PoseId }
import ./ways { unreached }

// The search from the route's start, or the one from its goal.
type Direction = Int where 0 <= it <= 1

pub const forward = 0
pub const backward = 1

// All that the search reads about a pose. It takes 64 bytes, so that it arrives in one fetch.
data Node {
  bearings: Bearings,
  // The cheapest way here that has been found so far, from each end.
  costs: [Int; 2] = [unreached; 2],
  first_exit: Size,
  end_exit: Size,
}

// A list of poses whose memory is set aside in advance.
type Poses { room: List<PoseId>, count: Size = 0 }

pub type Guided {
  // After a search, both costs are exact for every pose of every cheapest route.
  nodes: List<Node>,
  frontiers: [Frontier; 2],
  // The poses that have a cost, so that the next search needn't clear the others.
  reached: Poses,
  // The cheapest cost that has been found so far, and poses that lie on a route with that cost.
  cheapest: Int = unreached,
  on_route: Poses,
}

// The cheapest routes are all the same up to the pose where they part, and from where they rejoin.
pub data Fork { parting: PoseId, rejoining: PoseId }

pub fn Guided.new(network: Network) -> Guided {
  bearings = landmarks.survey(network.pose_count, network.moves)
  Guided {
    nodes: List.filled_by(network.pose_count, pose => Node {
      bearings: bearings[pose],
      first_exit: network.starts[pose],
      end_exit: network.starts[pose + 1],
    }),
    // A pose's exits are only tried once, so a move adds at most one entry, from its cheaper end.
    frontiers: [
      Frontier.new(u32(network.moves.size + 1)),
      Frontier.new(u32(network.moves.size + 1)),
    ],
    reached: Poses.new(Int(network.pose_count) + 1),
    on_route: Poses.new(network.pose_count),
  }
}

pub inline fn Guided.cost(self, direction: Direction, pose: PoseId) -> Int {
  @nodes[pose].costs[direction]
}

inline fn exits_of(network: Network, node: read Node) -> [Exit] {
  network.exits[node.first_exit..node.end_exit]
}

// Returns what the cheapest route costs, or none if there's no route.
pub simd fn Guided.find(
  edit self,
  network: Network,
  blocked: [u64],
  from: PoseId,
  to: PoseId,
) -> Int? {
  for pose in @reached.all() { @nodes[pose].costs = [unreached; 2] }
  (@reached.count, @cheapest) = (0, unreached)

  ends = [@nodes[from].bearings, @nodes[to].bearings]
  bound = least_cost(ends[0], ends[1])
  var firsts = [from, to]
  for direction in 0..2 {
    @frontiers[direction].clear()
    @frontiers[direction].push(0, firsts[direction])
    @reach(direction, firsts[direction], 0)
    network.prefetch_exits(@nodes[firsts[direction]].first_exit)
  }

  loop {
    // Any route that hasn't been found yet leaves one frontier and crosses the other.
    least = bound + Int((@frontiers[forward].floor + @frontiers[backward].floor + 1) >> 1)
    if least > @cheapest { break }

    side = Int(@frontiers[forward].size() > @frontiers[backward].size())
    @advance(network, blocked, side, firsts[side], ends[side], ends[1 - side], bound)
    firsts[side] = @frontiers[side].first() else break
    network.prefetch_exits(@nodes[firsts[side]].first_exit)
  }

  if @cheapest == unreached { return none }
  @join_sides(network, blocked)
  @cheapest
}

// Tries each exit of the first pose in a frontier.
inline fn Guided.advance(
  edit self,
  network: Network,
  blocked: [u64],
  direction: Direction,
  pose: PoseId,
  start: Bearings,
  goal: Bearings,
  bound: Int,
) {
  node = @nodes[pose]
  exits = network.exits[node.first_exit..node.end_exit]
  for exit in exits { @nodes.prefetch(exit.to) }

  edit frontier = @frontiers[direction]
  frontier.remove_first()
  so_far = node.costs[direction]
  if frontier.floor > u64(priority_of(so_far, node.bearings, start, goal, bound)) { return }

  for exit in exits {
    cost = so_far + exit.cost
    if (cost >= @cost(direction, exit.to)) | bits.has(blocked, exit.move) { continue }
    @reach(direction, exit.to, cost)
    priority = priority_of(cost, @nodes[exit.to].bearings, start, goal, bound)
    @frontiers[direction].push(priority, exit.to)
  }
}

// A pose's priorities on the two sides add up to twice what the route through it costs beyond the
// bound between the ends. No move leads to a lower priority, so the search can stop just as it
// would without the landmarks.
inline fn priority_of(
  cost: Int,
  pose: Bearings,
  start: Bearings,
  goal: Bearings,
  bound: Int,
) -> Int {
  2 * cost + (least_cost(pose, goal) - least_cost(pose, start) - bound)
}

// Records a cheaper way to a pose.
inline fn Guided.reach(edit self, direction: Direction, pose: PoseId, cost: Int) {
  edit costs = @nodes[pose].costs
  rest = costs[1 - direction]
  @reached.push_if(min(costs[direction], rest) == unreached, pose)
  costs[direction] = cost

  if rest == unreached or cost + rest > @cheapest { return }
  if cost + rest < @cheapest { (@cheapest, @on_route.count) = (cost + rest, 0) }
  @on_route.push_if(true, pose)
}

// Follows every cheapest route outward from where the sides met on it, and has each side reach the
// poses that only the other had.
fn Guided.join_sides(edit self, network: Network, blocked: [u64]) {
  var next = 0
  while next < @on_route.count {
    node = @nodes[@on_route.room[next]]
    next += 1
    for exit in exits_of(network, node) {
      for direction in 0..2 {
        if @cost(direction, exit.to) != node.costs[direction] - exit.cost { continue }
        cost = node.costs[1 - direction] + exit.cost
        if cost < @cost(1 - direction, exit.to) and not bits.has(blocked, exit.move) {
          @reach(1 - direction, exit.to, cost)
        }
      }
    }
  }
}

// Whether an exit from a pose of a cheapest route goes back along such a route, toward one end.
inline fn Guided.leads_back(
  self,
  blocked: [u64],
  direction: Direction,
  cost: Int,
  exit: Exit,
) -> Bool {
  @cost(direction, exit.to) == cost - exit.cost and not bits.has(blocked, exit.move)
}

// Returns the way from a pose of a cheapest route back toward one end, or none at that end.
pub fn Guided.way_back(
  self,
  network: Network,
  blocked: [u64],
  direction: Direction,
  pose: PoseId,
) -> Exit? {
  cost = @cost(direction, pose)
  exits_of(network, @nodes[pose]).first_where(exit => @leads_back(blocked, direction, cost, exit))
}

// After a search that found a route, returns none if no other is as cheap.
pub fn Guided.fork(self, network: Network, blocked: [u64]) -> Fork? {
  var fork: Fork? = none
  for pose in @on_route.all() {
    [before, after] = @nodes[pose].costs
    var ways_in = 0, ways_out = 0
    for exit in exits_of(network, @nodes[pose]) {
      is_open = not bits.has(blocked, exit.move)
      ways_in += Int(is_open & (@cost(forward, exit.to) == before - exit.cost))
      ways_out += Int(is_open & (@cost(backward, exit.to) == after - exit.cost))
    }

    if ways_in <= 1 and ways_out <= 1 { continue }
    (parting, rejoining) = (fork?.parting else pose, fork?.rejoining else pose)
    fork = Fork {
      parting: if before < @cost(forward, parting) { pose } else { parting },
      rejoining: if before > @cost(forward, rejoining) { pose } else { rejoining },
    }
  }

  fork
}

fn Poses.new(capacity: Size) -> Poses { Poses { room: List.filled(capacity, u32(0)) } }

inline fn Poses.all(self) -> [PoseId] { @room[..@count] }

// This takes no branch, so there has to be room for the pose either way.
inline fn Poses.push_if(edit self, is_wanted: Bool, pose: PoseId) {
  @room[@count] = pose
  @count += Int(is_wanted)
}
