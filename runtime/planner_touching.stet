// Proves that the obstacle a request names is never the reason for a dearer answer, or for none,
// and that naming it excuses no other. Each function names an obstacle and then removes it, and
// claims that its answer is the best for the table that's left. Nothing calls them.

part of planner

pub fn route_is_best_without(
  edit planner: Planner,
  from: PoseId,
  to: PoseId,
  obstacle: Int,
) -> Route? fails PlanError {
  claim never panics
  claim succeeds
    == (max(from, to) < planner.map.pose_count() and 0 <= obstacle < planner.obstacle_count())
  claim if succeeds { planner.is_best(from, to, result, none) }

  answer = route_is_best(edit planner, from, to, may_touch: obstacle)
  spec before = planner
  planner.remove(obstacle)
  proof removing_opens_the_same(before, planner, obstacle)
  answer
}

pub fn way_out_is_best_without(
  edit planner: Planner,
  move: MoveId,
  place: Int,
  goal: PoseId,
  obstacle: Int,
) -> WayOut? fails PlanError {
  require move < planner.map.moves().size, 0 <= place <= planner.map.moves()[move].cost
  claim never panics
  claim succeeds == (goal < planner.map.pose_count() and 0 <= obstacle < planner.obstacle_count())
  claim if succeeds { planner.is_best_way_out(move, place, goal, result, none) }

  answer = way_out_is_best(edit planner, move, place, goal, may_touch: obstacle)
  spec before = planner
  planner.remove(obstacle)
  proof removing_opens_the_same(before, planner, obstacle)
  answer
}

proof fn removing_opens_the_same(before: Planner, after: Planner, obstacle: Size) {
  require identical(after.map, before.map), after.obstacle_count() == before.obstacle_count()
  require every each: Int {
    every cell: Cell {
      after.occupies(each, cell) == (each != obstacle and before.occupies(each, cell))
    }
  }

  claim every move: MoveId {
    after.is_clear(move, none) == before.is_clear(move, obstacle)
  }

  claim every move: MoveId {
    every stretch: Int {
      after.is_stretch_blocked(move, stretch, none)
        == before.is_stretch_blocked(move, stretch, obstacle)
    }
  }

  claim every moves: List<MoveId> {
    after.ways(none).cost_of(moves) == before.ways(obstacle).cost_of(moves)
  }
}
