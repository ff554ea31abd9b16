// Asking a planner for a route.

part of planner

// Whether some moves lead through some poses from one end to the other, with no obstacle in the way
// of any.
pub spec fn Planner.is_route(
  self,
  from: PoseId,
  to: PoseId,
  poses: [PoseId],
  moves: [MoveId],
) -> Bool {
  poses.size == moves.size + 1
    and poses[0] == from
    and poses[moves.size] == to
    and every i, move in moves {
      move < @map.moves().size
        and @map.moves()[move].joins(poses[i], poses[i + 1])
        and @is_clear(move)
    }
}

pub spec fn Planner.is_clear(self, move: MoveId) -> Bool {
  opaque

  not any obstacle in 0..@obstacle_count() { @is_in_the_way(obstacle, move) }
}

// Whether an answer is a cheapest route, or else is none because there's no route.
pub spec fn Planner.is_best(self, from: PoseId, to: PoseId, answer: Route?) -> Bool {
  (if answer is some(found) {
    @is_route(from, to, found.poses(), found.moves())
      and found.cost == @ways().cost_of(found.moves())
  })
    and every poses: List<PoseId> {
      every moves: List<MoveId> {
        if @is_route(from, to, poses, moves) {
          answer is some(found) and found.cost <= @ways().cost_of(moves)
        }
      }
    }
}

spec fn Planner.ways(self) -> Ways {
  Ways { network: @map.network, blocked: @blocked_moves.all(@obstacles.blocks.all) }
}

// Returns the cheapest route that uses no blocked move, or none if there isn't one. The route is
// lent from the planner's own memory.
//
// If you name an obstacle that the arm may touch, the answer is as if that one weren't on the
// table. So any link may touch it, anywhere along the route.
pub fn Planner.route(edit self, from: PoseId, to: PoseId, may_touch: Int? = none) -> edit Route?
    fails PlanError {
  for pose in [from, to] {
    if pose >= @map.pose_count() { fail :no_such_pose(pose) }
  }

  @prepare_for(may_touch)
  if not @find_route(from, to, may_touch) { return none }
  @answer.route
}

// A function that lends a place can't have claims, so this one makes them of a call of `route`.
pub fn route_is_best(edit planner: Planner, from: PoseId, to: PoseId) -> Route? fails PlanError {
  claim never panics
  claim terminates
  claim fails == (max(from, to) >= planner.map.pose_count())
  claim if fails { identical(planner, old planner) } else { planner.is_best(from, to, result) }

  // Asking leaves the roadmap, the obstacles and the blocked moves alone.
  claim identical(planner, Planner {
    ..old planner,
    search: planner.search,
    answer: planner.answer,
  })

  claim if succeeds { planner.has_room_for_routes() }

  planner.route(from, to)
}

// This is only false if a caller has stored a smaller roadmap's route over the one that was lent.
fn Planner.has_room_for_routes(self) -> Bool {
  routes.has_room_for(@answer.route, @map.pose_count())
}

// A request's other faults are reported before this one's, so check for them first.
fn Planner.prepare_for(edit self, may_touch: Int?) fails PlanError {
  if may_touch is some(obstacle) {
    if not (0 <= obstacle < @obstacle_count()) { fail :no_such_obstacle(obstacle) }
    @obstacles.find_blocked_without(@map.index, obstacle, edit @others_stretches)
    @others_moves.update(@others_stretches)
  }

  if not @has_room_for_routes() { @answer.route = routes.with_room_for(@map.pose_count()) }
}

fn Planner.find_route(edit self, from: PoseId, to: PoseId, may_touch: Int?) -> Bool {
  require @has_room_for_routes(), max(from, to) < @map.pose_count()
  claim never allocates
  claim never panics
  claim terminates
  claim identical(self, Planner { ..old self, search: @search, answer: @answer })
    and @has_room_for_routes()
  claim @is_best(from, to, if result { @answer.route } else { none })

  // The same in the search's terms, in which the answers of several calls can be compared.
  claim guided.is_unbeaten(@ways(), from, to, if result { @answer.route.cost } else { unreached })
  claim if result {
    is_open_route(@answer.route, @ways(), from, to)
  } else {
    identical(@answer, old @answer)
  }

  blocked = if may_touch is none {
    @blocked_moves.all(@obstacles.blocks.all)
  } else {
    @others_moves.all(@others_stretches)
  }

  is_found = @search.find(@map.network, blocked, from, to, edit @answer.route)
  proof search_gives_the_best(self, from, to, if is_found { @answer.route } else { none })
  is_found
}

spec fn is_open_route(route: Route, open: Ways, from: PoseId, to: PoseId) -> Bool {
  routes.leads(route, open, from, to)
    and open.is_within(from, to, route.cost)
    and route.cost <= max_cost
}

proof fn search_gives_the_best(planner: Planner, from: PoseId, to: PoseId, answer: Route?) {
  spec (open, cost) = (planner.ways(), answer?.cost else unreached)

  require guided.is_unbeaten(open, from, to, cost)
  require if answer is some(found) { routes.leads(found, open, from, to) }

  claim planner.is_best(from, to, answer)

  clear_moves_are_open(planner)
  prove every poses: List<PoseId> {
    every moves: List<MoveId> {
      if planner.is_route(from, to, poses, moves) {
        cost <= open.cost_of(moves) and cost != unreached
      }
    }
  } by {
    ways.route_is_within(open, from, to, poses, moves)
  }
}

proof fn clear_moves_are_open(planner: Planner) {
  claim every move: MoveId {
    if move < planner.map.moves().size {
      planner.is_clear(move) != bits.holds(planner.ways().blocked, move)
    }
  } by {
    blocked_moves_are_exact(planner, move)
  }
}
