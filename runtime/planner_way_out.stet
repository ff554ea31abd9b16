// Asking a planner for a route from partway through a move.

part of planner

// The arm drives to one end of the move that it's on, and follows an ordinary route from there.
pub type WayOut {
  pub readonly end: PoseId = 0,
  // In milliseconds, like the total.
  pub readonly time_to_end: Int = 0,
  pub readonly route: Route,
  // The time to the end and the route's cost together.
  pub readonly total: Int = 0,
}

pub spec fn Planner.time_to(self, move: MoveId, place: Int, end: PoseId) -> Int {
  require move < @map.moves().size

  if end == @map.moves()[move].from { place } else { @map.moves()[move].cost - place }
}

// The way back travels each stretch that starts before the arm's place, and the way on travels each
// that ends after it.
pub spec fn Planner.travels(self, move: MoveId, place: Int, end: PoseId, stretch: Int) -> Bool {
  require move < @map.moves().size

  Move { from, cost, .. } = @map.moves()[move]
  if end == from {
    stretch * cost < place * @map.stretch_count
  } else {
    (stretch + 1) * cost > place * @map.stretch_count
  }
}

// Whether a pose is an end of the move, and the way there travels no blocked stretch.
pub spec fn Planner.is_way_open(
  self,
  move: MoveId,
  place: Int,
  end: PoseId,
  may_touch: Int?,
) -> Bool {
  require move < @map.moves().size

  (end == @map.moves()[move].from or end == @map.moves()[move].to)
    and every stretch in 0..@map.stretch_count {
      not (@travels(move, place, end, stretch) and @is_stretch_blocked(move, stretch, may_touch))
    }
}

// Whether an answer is the best open way and route together, or else is none because there's none.
pub spec fn Planner.is_best_way_out(
  self,
  move: MoveId,
  place: Int,
  goal: PoseId,
  answer: WayOut?,
  may_touch: Int?,
) -> Bool {
  require move < @map.moves().size

  (if answer is some(way) {
    @is_way_open(move, place, way.end, may_touch)
      and way.time_to_end == @time_to(move, place, way.end)
      and @is_best(way.end, goal, way.route, may_touch)
      and way.total == way.time_to_end + way.route.cost
  })
    and every end: PoseId {
      every poses: List<PoseId> {
        every moves: List<MoveId> {
          if @is_way_open(move, place, end, may_touch)
              and @is_route(end, goal, poses, moves, may_touch) {
            time = @time_to(move, place, end)
            answer is some(way)
              and way.is_no_worse_than(
                end,
                time,
                time + @ways(may_touch).cost_of(moves),
                @map.moves()[move].from,
              )
          }
        }
      }
    }
}

// The lower total wins, then the nearer end, and then the move's first pose.
spec fn WayOut.is_no_worse_than(self, end: PoseId, time: Int, total: Int, first: PoseId) -> Bool {
  if @total != total { return @total < total }
  if @time_to_end != time { return @time_to_end < time }
  @end == end or @end == first
}

// Returns the cheapest way to a goal for an arm that's on a move, or none if there isn't one. Its
// place is in milliseconds from the move's first pose, whichever way it was going.
//
// The way to an end is open if no stretch that it travels has an occupied cell, even if the move as
// a whole is blocked. A tie goes to the nearer end, and then to the move's first pose. The answer
// is lent from the planner's own memory.
//
// As with `route`, an obstacle that the arm may touch counts as off the table, on this move too.
pub fn Planner.route_from_move(
  edit self,
  move: MoveId,
  place: Int,
  goal: PoseId,
  may_touch: Int? = none,
) -> edit WayOut? fails PlanError {
  if move >= @map.moves().size { fail :no_such_move(move) }
  if not (0 <= place <= @map.moves()[move].cost) { fail :no_such_place(place) }
  if goal >= @map.pose_count() { fail :no_such_pose(goal) }

  @prepare_for(may_touch)
  if not @find_way_out(move, u32(place), goal, may_touch) { return none }
  @answer
}

// A function that lends a place can't have claims, so this one makes them of `route_from_move`.
pub fn way_out_is_best(
  edit planner: Planner,
  move: MoveId,
  place: Int,
  goal: PoseId,
  may_touch: Int? = none,
) -> WayOut? fails PlanError {
  spec moves = (old planner).map.moves()

  claim never panics
  claim terminates
  claim succeeds
    == (move < moves.size
      and 0 <= place <= moves[move].cost
      and goal < planner.map.pose_count()
      and planner.can_name(may_touch))
  claim if fails {
    identical(planner, old planner)
  } else {
    planner.is_best_way_out(move, place, goal, result, may_touch)
  }

  // Asking leaves the roadmap, the obstacles and the blocked moves alone.
  claim planner.has_same_table_as(old planner)
  claim if may_touch is none {
    identical(planner, Planner { ..old planner, search: planner.search, answer: planner.answer })
  }

  claim if succeeds { planner.has_room_for_routes() }

  planner.route_from_move(move, place, goal, may_touch)
}

// An arm on an open way is never in a stretch that an obstacle blocks, unless it may touch that
// one. This doesn't go by `travels`. It cuts each millisecond into a tick for each stretch, so that
// no tick spans a border.
pub proof fn open_ways_are_safe(
  planner: Planner,
  move: MoveId,
  place: Int,
  end: PoseId,
  tick: Int,
  may_touch: Int?,
) {
  require move < planner.map.moves().size

  spec (cost, count) = (planner.map.moves()[move].cost, planner.map.stretch_count)
  spec last_place = if end == planner.map.moves()[move].from { 0 } else { cost }

  require 0 <= place <= cost, planner.is_way_open(move, place, end, may_touch)
  require min(place, last_place) * count <= tick < max(place, last_place) * count

  claim not planner.is_stretch_blocked(move, tick / cost, may_touch)
}

// The part of a move between the arm and one end.
data Leg { end: PoseId, time: u32, is_open: Bool }

fn Planner.find_way_out(
  edit self,
  move: MoveId,
  place: u32,
  goal: PoseId,
  may_touch: Int?,
) -> Bool {
  require @has_room_for_routes(), goal < @map.pose_count()
  require move < @map.moves().size, place <= @map.moves()[move].cost
  proved require @knows_what_to_avoid(may_touch)
  claim never allocates
  claim never panics
  claim terminates
  claim identical(self, Planner { ..old self, search: @search, answer: @answer })
    and @has_room_for_routes()
  claim @is_best_way_out(move, place, goal, if result { @answer } else { none }, may_touch)

  blocked = @obstacles.to_avoid(may_touch)
  prove every stretch in 0..@map.stretch_count {
    bits.holds(blocked.stretches, move * @map.stretch_count + stretch)
      == @is_stretch_blocked(move, stretch, may_touch)
  } by {
    blocked_stretches_are_exact(self, move, stretch, may_touch)
  }

  Move { from, to, cost } = @map.moves()[move]
  back = Leg { end: from, time: place, is_open: is_clear_between(@map, blocked, move, 0, place) }
  onward = Leg {
    end: to,
    time: cost - place,
    is_open: is_clear_between(@map, blocked, move, place, cost),
  }

  (nearer, farther) = if back.time <= onward.time { (back, onward) } else { (onward, back) }
  is_found =
    @answer.go_by_cheaper(nearer, farther, goal, @map.network, blocked.moves(), edit @search)
  proof legs_give_the_best(
    self,
    move,
    place,
    goal,
    nearer,
    farther,
    if is_found { @answer } else { none },
    may_touch,
  )
  is_found
}

// Whether no stretch is blocked between two places on a move. A stretch that only has its border at
// one of them doesn't count.
fn is_clear_between(
  map: Roadmap,
  blocked: Blocked,
  move: MoveId,
  earlier: u32,
  later: u32,
) -> Bool {
  require move < map.moves().size, earlier <= later <= map.moves()[move].cost
  proved require blocked.is_ready_for(map.moves().size, map.stretch_count)
  claim never panics
  claim result == every stretch in 0..map.stretch_count {
    (count, cost) = (map.stretch_count, map.moves()[move].cost)
    not (earlier * count < (stretch + 1) * cost
      and stretch * cost < later * count
      and bits.holds(blocked.stretches, move * count + stretch))
  }

  (count, cost) = (map.stretch_count, Int(map.moves()[move].cost))
  for stretch in earlier * count / cost..(later * count).ceil_div(cost) {
    if bits.has(blocked.stretches, u32(move * count + stretch)) { return false }
  }

  true
}

// A tie goes to the nearer leg.
fn WayOut.go_by_cheaper(
  edit self,
  nearer: Leg,
  farther: Leg,
  goal: PoseId,
  network: Network,
  blocked: [u64],
  edit search: Search,
) -> Bool {
  spec open = Ways { network, blocked }

  proved require @is_ready_for(network, search), network.moves.size <= 64 * blocked.size
  proved require max(nearer.end, max(farther.end, goal)) < network.pose_count
  claim never panics
  claim @is_ready_for(network, search)
  claim is_by_cheaper(if result { self } else { none }, nearer, farther, open, goal)

  if not @go_by(farther, goal, network, blocked, edit search) {
    return @go_by(nearer, goal, network, blocked, edit search)
  }

  // There's only room for one route, so the first has to be found again if it's the cheaper.
  farther_total = @total
  if @go_by(nearer, goal, network, blocked, edit search) and @total > farther_total {
    return @go_by(farther, goal, network, blocked, edit search)
  }

  true
}

// Makes the answer a leg and the cheapest route from its end. If the leg isn't open or there's no
// such route, this returns false and leaves the answer alone.
fn WayOut.go_by(
  edit self,
  leg: Leg,
  goal: PoseId,
  network: Network,
  blocked: [u64],
  edit search: Search,
) -> Bool {
  spec open = Ways { network, blocked }

  proved require @is_ready_for(network, search), network.moves.size <= 64 * blocked.size
  proved require max(leg.end, goal) < network.pose_count
  claim never panics
  claim @is_ready_for(network, search)
  claim if result {
    @is_best_by(leg, open, goal)
  } else {
    leg.is_dead_end(open, goal) and identical(self, old self)
  }

  if not (leg.is_open and search.find(network, blocked, leg.end, goal, edit @route)) {
    return false
  }

  @end = leg.end
  @time_to_end = leg.time
  @total = leg.time + @route.cost
  true
}

// The rest is for the proof, in the search's terms.

spec fn WayOut.is_ready_for(self, network: Network, search: Search) -> Bool {
  search.is_ready_for(network) and route.has_room_for(@route, network.pose_count)
}

spec fn is_open_route(found: Route, open: Ways, from: PoseId, to: PoseId) -> Bool {
  route.leads(found, open, from, to)
    and open.is_within(from, to, found.cost)
    and found.cost <= max_cost
}

spec fn WayOut.is_best_by(self, leg: Leg, open: Ways, goal: PoseId) -> Bool {
  leg.is_open
    and @end == leg.end
    and @time_to_end == leg.time
    and @total == leg.time + @route.cost
    and is_open_route(@route, open, @end, goal)
    and guided.is_unbeaten(open, @end, goal, @route.cost)
}

spec fn Leg.is_dead_end(self, open: Ways, goal: PoseId) -> Bool {
  not @is_open or guided.is_unbeaten(open, @end, goal, unreached)
}

spec fn Leg.takes_at_least(self, total: Int, open: Ways, goal: PoseId) -> Bool {
  every budget: Budget {
    if @is_open and open.is_within(@end, goal, budget.cost) { @time + budget.cost >= total }
  }
}

spec fn is_by_cheaper(
  answer: WayOut?,
  nearer: Leg,
  farther: Leg,
  open: Ways,
  goal: PoseId,
) -> Bool {
  way = answer else return nearer.is_dead_end(open, goal) and farther.is_dead_end(open, goal)
  (way.is_best_by(nearer, open, goal) and farther.takes_at_least(way.total, open, goal))
    or (way.is_best_by(farther, open, goal) and nearer.takes_at_least(way.total + 1, open, goal))
}

spec fn Planner.is_leg(self, move: MoveId, place: Int, leg: Leg, may_touch: Int?) -> Bool {
  require move < @map.moves().size

  leg.time == @time_to(move, place, leg.end)
    and leg.is_open == @is_way_open(move, place, leg.end, may_touch)
}

proof fn legs_give_the_best(
  planner: Planner,
  move: MoveId,
  place: Int,
  goal: PoseId,
  nearer: Leg,
  farther: Leg,
  answer: WayOut?,
  may_touch: Int?,
) {
  spec open = planner.ways(may_touch)

  require move < planner.map.moves().size, planner.map.moves()[move].joins(nearer.end, farther.end)
  require planner.is_leg(move, place, nearer, may_touch),
    planner.is_leg(move, place, farther, may_touch)
  require nearer.time < farther.time
    or (nearer.time == farther.time and nearer.end == planner.map.moves()[move].from)
  require planner.knows_what_to_avoid(may_touch), is_by_cheaper(answer, nearer, farther, open, goal)

  claim planner.is_best_way_out(move, place, goal, answer, may_touch)

  if answer is some(way) {
    search_gives_the_best(planner, way.end, goal, way.route, may_touch)
  }

  clear_moves_are_open(planner, may_touch)
  prove every end: PoseId {
    every poses: List<PoseId> {
      every moves: List<MoveId> {
        if planner.is_way_open(move, place, end, may_touch)
            and planner.is_route(end, goal, poses, moves, may_touch) {
          time = planner.time_to(move, place, end)
          answer is some(way)
            and way.is_no_worse_than(
              end,
              time,
              time + open.cost_of(moves),
              planner.map.moves()[move].from,
            )
        }
      }
    }
  } by {
    way_lemmas.route_is_within(open, end, goal, poses, moves)
  }
}
