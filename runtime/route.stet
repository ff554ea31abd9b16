// A route, and how a search builds one a move at a time.

import ./network { Exit, MoveId, PoseId }
import ./ways as way_lemmas { Ways }

// Its lists have room for the longest possible route, so that a search can reuse them.
pub type Route {
  // The total of its moves' costs.
  pub readonly cost: Int = 0,
  move_count: Size = 0,
  pose_room: List<PoseId>,
  move_room: List<MoveId>,
}
  claim @move_count < @pose_room.size and @move_room.size == @pose_room.size

// The poses that the arm passes through, including the first and the last.
pub fn Route.poses(self) -> [PoseId] {
  claim never panics

  @pose_room[..@move_count + 1]
}

// The move at position i takes the arm from the pose at i to the next one.
pub fn Route.moves(self) -> [MoveId] {
  claim never panics

  @move_room[..@move_count]
}

// The rest aren't methods, so that the package's users can't call them.

pub fn with_room_for(pose_count: u32) -> Route {
  room = List.filled(max(pose_count, 1), u32(0))
  Route { pose_room: room, move_room: room }
}

pub inline fn has_room_for(route: Route, pose_count: u32) -> Bool {
  route.pose_room.size >= pose_count
}

// Whether a route is open from one pose to another, and costs what it says.
pub spec fn leads(route: Route, ways: Ways, from: PoseId, to: PoseId) -> Bool {
  has_room_for(route, ways.network.pose_count)
    and ways.is_route(from, to, route.poses(), route.moves())
    and route.cost == ways.cost_of(route.moves())
}

pub inline fn start_at(edit route: Route, pose: PoseId, ways: ProofOnly<Ways>) {
  proved require has_room_for(route, ways.network.pose_count)
  claim never panics
  claim leads(route, ways, pose, pose) and route.cost == 0

  (route.cost, route.move_count, route.pose_room[0]) = (0, 0, pose)
}

// What's still to come of a cheapest route that's being built.
pub spec data Rest { from: PoseId, last: PoseId, goal: PoseId, cost: Int }

pub inline fn extend(edit route: Route, exit: Exit, ways: ProofOnly<Ways>, rest: ProofOnly<Rest>) {
  proved require leads(route, ways, rest.from, rest.last), rest.from < ways.network.pose_count
  proved require ways.is_exit(rest.last, exit),
    ways.is_within(rest.goal, exit.to, rest.cost - exit.cost)
  proved require ways.is_least(rest.from, rest.goal, route.cost + rest.cost),
    route.cost + rest.cost <= Int.max_value()
  claim never panics
  claim leads(route, ways, rest.from, exit.to) and route.cost == old route.cost + exit.cost

  spec (poses, moves) = (route.poses() + [exit.to], route.moves() + [exit.move])
  proof way_lemmas.cheapest_route_fits(ways, poses, moves, rest.goal, rest.cost - exit.cost)

  route.move_room[route.move_count] = exit.move
  route.move_count += 1
  route.pose_room[route.move_count] = exit.to
  route.cost += exit.cost
}

pub fn turn_around(
  edit route: Route,
  ways: ProofOnly<Ways>,
  from: ProofOnly<PoseId>,
  to: ProofOnly<PoseId>,
) {
  proved require leads(route, ways, from, to)
  claim never panics
  claim leads(route, ways, to, from)

  route.pose_room[..route.move_count + 1].reverse()
  route.move_room[..route.move_count].reverse()
  prove route.poses() == (old route).poses().reversed()
    and route.moves() == (old route).moves().reversed()
}
