// Checks requests that name an obstacle on the club's own roadmap, with eight stretches. Each
// answer is compared with that of a second planner, from which the obstacle has been removed.

import armindex { Cell, Grid, Layout, MoveId, Planner, Point, PoseId }
import random
import ../bench/club { five_joint_arm, part_at, station_count, stations }
import ../bench/scene { random_box }

const frames = 2_000

data Mismatch { frame: Int, what: Text }
data Request { move: MoveId, place: Int, goal: PoseId }
data Answer { total: Int, poses: List<PoseId>, moves: List<MoveId> }

// The answers from the move's first pose, and from partway through it.
fn ask(edit planner: Planner, request: Request, may_touch: Int? = none) -> (Answer?, Answer?) {
  Request { move, place, goal } = request
  from = planner.map.moves()[move].from
  from_pose = planner.route(from, goal, may_touch).map(route => {
    Answer { total: route.cost, poses: route.poses(), moves: route.moves() }
  })

  from_move = planner.route_from_move(move, place, goal, may_touch).map(way => {
    Answer { total: way.total, poses: way.route.poses(), moves: way.route.moves() }
  })

  (from_pose, from_move)
}

fn main() {
  grid = Grid.new(Point { x: -520.0, y: -520.0 }, 20.0, 52, 52, 31)
  layout = Layout { pose_count: 20_000, stretch_count: 8 }
  map = armindex.lay_out(five_joint_arm(), grid, stations(), layout)

  var planner = Planner.new(map, 4), reference = Planner.new(map, 4), rng = random.new(1)
  var helped = 0, dead_ends = 0
  for frame in 0..frames {
    move = u32(rng.below(map.moves().size))
    place = rng.below(map.moves()[move].cost + 1)
    request = Request { move, place, goal: u32(rng.below(station_count)) }

    // There's a part at the goal, two boxes, and in half of the frames a reading of all three.
    var obstacles: List<List<Cell>> = [part_at(grid, request.goal)]
    for _ in 0..2 { obstacles.push(random_box(grid, edit rng)) }
    obstacles.push(obstacles.flatten().filter(_ => frame % 2 == 0 and rng.chance(0.2)))
    for obstacle, cells in obstacles {
      planner.place(obstacle, cells)
      reference.place(obstacle, cells)
    }

    named = if rng.chance(0.5) { 0 } else { rng.below(4) }
    answers = ask(edit planner, request, may_touch: named)
    usual = ask(edit planner, request)
    if usual != ask(edit reference, request) { fail Mismatch { frame, what: "naming nothing" } }

    reference.remove(named)
    if answers != ask(edit reference, request) { fail Mismatch { frame, what: "naming {named}" } }
    if answers != usual { helped += 1 } else if answers.0 is none { dead_ends += 1 }
  }

  Console.print("{helped} answers that naming changed and {dead_ends} dead ends agree")
  if min(helped, dead_ends) < 200 {
    fail Mismatch { frame: frames, what: "too few of one outcome" }
  }
}
