// Asking a planner for a route.

part of planner

// Whether some moves lead through some poses from one end to the other, with no obstacle in the way
// of any, apart from one that the arm may touch.
pub spec fn Planner.is_route(
  self,
  from: PoseId,
  to: PoseId,
  poses: [PoseId],
  moves: [MoveId],
  may_touch: Int?,
) -> Bool {
  poses.size == moves.size + 1
    and poses[0] == from
    and poses[moves.size] == to
    and every i, move in moves {
      move < @map.moves().size
        and @map.moves()[move].joins(poses[i], poses[i + 1])
        and @is_clear(move, may_touch)
    }
}

pub spec fn Planner.is_clear(self, move: MoveId, may_touch: Int?) -> Bool {
  opaque

  not any obstacle in 0..@obstacle_count() {
    may_touch != obstacle and @is_in_the_way(obstacle, move)
  }
}

// Whether an answer is a cheapest route, or else is none because there's no route.
pub spec fn Planner.is_best(
  self,
  from: PoseId,
  to: PoseId,
  answer: Route?,
  may_touch: Int?,
) -> Bool {
  (if answer is some(found) {
    @is_route(from, to, found.poses(), found.moves(), may_touch)
      and found.cost == @ways(may_touch).cost_of(found.moves())
  })
    and every poses: List<PoseId> {
      every moves: List<MoveId> {
        if @is_route(from, to, poses, moves, may_touch) {
          answer is some(found) and found.cost <= @ways(may_touch).cost_of(moves)
        }
      }
    }
}

spec fn Planner.ways(self, may_touch: Int?) -> Ways {
  Ways { network: @map.network, blocked: @obstacles.to_avoid(may_touch).moves() }
}

// Returns the cheapest route that uses no blocked move, or none if there isn't one. The route is
// lent from the planner's own memory.
//
// If you name an obstacle that the arm may touch, the answer is as if that one weren't on the
// table. So any link may touch it, anywhere along the route.
pub fn Planner.route(edit self, from: PoseId, to: PoseId, may_touch: Int? = none) -> edit Route?
    fails PlanError {
  for pose in [from, to] {
    if pose >= @map.pose_count() { fail :no_such_pose(pose) }
  }

  @prepare_for(may_touch)
  if not @find_route(from, to, may_touch) { return none }
  @answer.route
}

// A function that lends a place can't have claims, so this one makes them of a call of `route`.
pub fn route_is_best(
  edit planner: Planner,
  from: PoseId,
  to: PoseId,
  may_touch: Int? = none,
) -> Route? fails PlanError {
  claim never panics
  claim terminates
  claim fails == (max(from, to) >= planner.map.pose_count() or not planner.can_name(may_touch))
  claim if fails {
    identical(planner, old planner)
  } else {
    planner.is_best(from, to, result, may_touch)
  }

  // Asking leaves the roadmap, the obstacles and the blocked moves alone.
  claim planner.has_same_table_as(old planner)
  claim if may_touch is none {
    identical(planner, Planner { ..old planner, search: planner.search, answer: planner.answer })
  }

  claim if succeeds { planner.has_room_for_routes() }

  planner.route(from, to, may_touch)
}

pub spec fn Planner.can_name(self, may_touch: Int?) -> Bool {
  if may_touch is some(obstacle) { 0 <= obstacle < @obstacle_count() }
}

// Whether only the cache, working memory and the latest answer differ.
pub spec fn Planner.has_same_table_as(self, earlier: Planner) -> Bool {
  identical(@map, earlier.map)
    and identical(@obstacles.footprints, earlier.obstacles.footprints)
    and identical(@obstacles.blocks, earlier.obstacles.blocks)
}

// This is only false if a caller has stored a smaller roadmap's route over the one that was lent.
fn Planner.has_room_for_routes(self) -> Bool {
  route.has_room_for(@answer.route, @map.pose_count())
}

// A request's other faults are reported before this one's, so check for them first.
fn Planner.prepare_for(edit self, may_touch: Int?) fails PlanError {
  claim never panics
  claim succeeds == (old self).can_name(may_touch)
  claim @has_same_table_as(old self)
  claim if fails {
    identical(self, old self)
  } else {
    @has_room_for_routes() and @knows_what_to_avoid(may_touch)
  }

  claim if may_touch is none { identical(self, Planner { ..old self, answer: @answer }) }

  if may_touch is some(obstacle) {
    if not (0 <= obstacle < @obstacle_count()) { fail :no_such_obstacle(obstacle) }
    @obstacles.leave_out(@map.index, obstacle)
  }

  if not @has_room_for_routes() { @answer.route = route.with_room_for(@map.pose_count()) }
}

fn Planner.find_route(edit self, from: PoseId, to: PoseId, may_touch: Int?) -> Bool {
  require @has_room_for_routes(), max(from, to) < @map.pose_count()
  proved require @knows_what_to_avoid(may_touch)
  claim never allocates
  claim never panics
  claim terminates
  claim identical(self, Planner { ..old self, search: @search, answer: @answer })
    and @has_room_for_routes()
  claim @is_best(from, to, if result { @answer.route } else { none }, may_touch)

  blocked = @obstacles.to_avoid(may_touch).moves()
  is_found = @search.find(@map.network, blocked, from, to, edit @answer.route)
  proof search_gives_the_best(
    self,
    from,
    to,
    if is_found { @answer.route } else { none },
    may_touch,
  )
  is_found
}

proof fn search_gives_the_best(
  planner: Planner,
  from: PoseId,
  to: PoseId,
  answer: Route?,
  may_touch: Int?,
) {
  spec (open, cost) = (planner.ways(may_touch), answer?.cost else unreached)

  require planner.knows_what_to_avoid(may_touch), guided.is_unbeaten(open, from, to, cost)
  require if answer is some(found) { route.leads(found, open, from, to) }

  claim planner.is_best(from, to, answer, may_touch)

  clear_moves_are_open(planner, may_touch)
  prove every poses: List<PoseId> {
    every moves: List<MoveId> {
      if planner.is_route(from, to, poses, moves, may_touch) {
        cost <= open.cost_of(moves) and cost != unreached
      }
    }
  } by {
    way_lemmas.route_is_within(open, from, to, poses, moves)
  }
}

proof fn clear_moves_are_open(planner: Planner, may_touch: Int?) {
  require planner.knows_what_to_avoid(may_touch)
  claim every move: MoveId {
    if move < planner.map.moves().size {
      planner.is_clear(move, may_touch) != bits.holds(planner.ways(may_touch).blocked, move)
    }
  } by {
    blocked_moves_are_exact(planner, move, may_touch)
  }
}
