// Asking a planner for a route from partway through a move.

part of planner

// The arm drives to one end of the move that it's on, and follows an ordinary route from there.
pub type WayOut {
  pub readonly end: PoseId = 0,
  // In milliseconds, like the total.
  pub readonly time_to_end: Int = 0,
  pub readonly route: Route,
  // The time to the end and the route's cost together.
  pub readonly total: Int = 0,
}

// Returns the cheapest way to a goal for an arm that's on a move, or none if there isn't one. Its
// place is in milliseconds from the move's first pose, whichever way it was going.
//
// The way to an end is open if no stretch that it travels has an occupied cell, even if the move as
// a whole is blocked. A tie goes to the nearer end, and then to the move's first pose. The answer
// is lent from the planner's own memory.
pub fn Planner.route_from_move(edit self, move: MoveId, place: Int, goal: PoseId) -> edit WayOut?
    fails PlanError {
  if move >= @map.moves().size { fail :no_such_move(move) }
  if not (0 <= place <= @map.moves()[move].cost) { fail :no_such_place(place) }
  if goal >= @map.pose_count() { fail :no_such_pose(goal) }

  @make_room_for_routes()
  if not @find_way_out(move, u32(place), goal) { return none }
  @answer
}

// The part of a move between the arm and one end.
data Leg { end: PoseId, time: u32, is_open: Bool }

fn Planner.find_way_out(edit self, move: MoveId, place: u32, goal: PoseId) -> Bool {
  Move { from, to, cost } = @map.moves()[move]
  back = Leg { end: from, time: place, is_open: @is_clear_between(move, 0, place) }
  onward = Leg { end: to, time: cost - place, is_open: @is_clear_between(move, place, cost) }
  (nearer, farther) = if back.time <= onward.time { (back, onward) } else { (onward, back) }

  if not @go_by(farther, goal) { return @go_by(nearer, goal) }
  farther_total = @answer.total

  // There's only room for one route, so the first has to be found again if it's the cheaper.
  if @go_by(nearer, goal) and @answer.total > farther_total { return @go_by(farther, goal) }
  true
}

// Whether no stretch is blocked between two places on a move. A stretch that only has its border at
// one of them doesn't count.
fn Planner.is_clear_between(self, move: MoveId, earlier: u32, later: u32) -> Bool {
  (count, cost) = (@map.stretch_count, Int(@map.moves()[move].cost))
  for stretch in earlier * count / cost..(later * count).ceil_div(cost) {
    if bits.has(@obstacles.blocks.all, u32(move * count + stretch)) { return false }
  }

  true
}

// Makes the answer a leg and the cheapest route from its end. If the leg isn't open or there's no
// such route, this returns false and leaves the answer alone.
fn Planner.go_by(edit self, leg: Leg, goal: PoseId) -> Bool {
  if not (leg.is_open and @find_route(leg.end, goal)) { return false }
  @answer.end = leg.end
  @answer.time_to_end = leg.time
  @answer.total = leg.time + @answer.route.cost
  true
}
