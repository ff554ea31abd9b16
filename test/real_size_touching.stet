// Checks requests that name an obstacle on the club's own roadmap, with eight stretches. Each
// answer is compared with that of a second planner, from which the obstacle has been removed. They
// are also timed, with the smallest cache.

import armindex { Cell, Grid, Layout, MoveId, Planner, Point, PoseId, Roadmap }
import random
import ../bench/club { club_grid, five_joint_arm, part_at, station_count, stations }
import ../bench/scene { large_box, random_box }
import ../bench/timing { best_time, compare }
import ./mismatch { Mismatch }

const frames = 2_000

// How many times longer than its yardstick a request may take.
const slack = 3

data Request { move: MoveId, place: Int, goal: PoseId }
data Answer { total: Int, poses: List<PoseId>, moves: List<MoveId> }

// The answers from the move's first pose, and from partway through it.
fn ask(edit planner: Planner, request: Request, may_touch: Int? = none) -> (Answer?, Answer?) {
  Request { move, place, goal } = request
  from = planner.map.moves()[move].from
  from_pose = planner.route(from, goal, may_touch).map(route => {
    Answer { total: route.cost, poses: route.poses(), moves: route.moves() }
  })

  from_move = planner.route_from_move(move, place, goal, may_touch).map(way => {
    Answer { total: way.total, poses: way.route.poses(), moves: way.route.moves() }
  })

  (from_pose, from_move)
}

fn check_answers(map: Roadmap) {
  grid = map.grid
  var planner = Planner.new(map, 4), reference = Planner.new(map, 4), rng = random.new(1)
  var helped = 0, dead_ends = 0
  for frame in 0..frames {
    move = u32(rng.below(map.moves().size))
    place = rng.below(map.moves()[move].cost + 1)
    request = Request { move, place, goal: u32(rng.below(station_count)) }

    // There's a part at the goal, two boxes, and in half of the frames a reading of all three.
    var obstacles: List<List<Cell>> = [part_at(grid, request.goal)]
    for _ in 0..2 { obstacles.push(random_box(grid, edit rng)) }
    obstacles.push(obstacles.flatten().filter(_ => frame % 2 == 0 and rng.chance(0.2)))
    for obstacle, cells in obstacles {
      planner.place(obstacle, cells)
      reference.place(obstacle, cells)
    }

    named = if rng.chance(0.5) { 0 } else { rng.below(4) }
    answers = ask(edit planner, request, may_touch: named)
    usual = ask(edit planner, request)
    if usual != ask(edit reference, request) { fail Mismatch { frame, what: "naming nothing" } }

    reference.remove(named)
    if answers != ask(edit reference, request) { fail Mismatch { frame, what: "naming {named}" } }
    if answers != usual { helped += 1 } else if answers.0 is none { dead_ends += 1 }
  }

  Console.print("{helped} answers that naming changed and {dead_ends} dead ends agree")
  if min(helped, dead_ends) < 200 {
    fail Mismatch { frame: frames, what: "too few of one outcome" }
  }
}

// The time of a request that names obstacle 0, which has to be answered as the reference does.
fn naming_time(edit planner: Planner, edit reference: Planner) -> Duration {
  if planner.route(0, 1, may_touch: 0)?.moves() != reference.route(0, 1)?.moves() {
    fail Mismatch { frame: 0, what: "naming a box that others overlap" }
  }

  best_time(() => _ = planner.route(0, 1, may_touch: 0))
}

fn check_same_boxes(map: Roadmap, box: [Cell]) {
  var planner = Planner.new(map, 8, cache_size: 0), reference = Planner.new(map, 8, cache_size: 0)
  reference.place(1, box)
  for obstacle in 0..2 { planner.place(obstacle, box) }
  with_one = naming_time(edit planner, edit reference)

  for obstacle in 2..8 { planner.place(obstacle, box) }
  compare("7 others in the same box", naming_time(edit planner, edit reference), with_one, slack)
}

// The others are shifted copies of the box, or readings of those. They should take about as long as
// one obstacle that has all of their cells.
fn check_random_overlaps(map: Roadmap, box: [Cell], count: Size, edit rng: random.Rng) {
  others = List.filled_by(count, _ => {
    shift = map.grid.cell(rng.below(3), rng.below(3), rng.below(3)) else panic("it's in the grid")
    share = [1.0, 0.9, 0.3][rng.below(3)]
    box.filter(_ => rng.chance(share)).map(cell => cell + shift)
  })

  var planner = Planner.new(map, count + 1, cache_size: 0), reference = Planner.new(map, 1)
  reference.place(0, others.flatten())
  planner.place(0, box)
  planner.place(1, others.flatten())
  as_one = naming_time(edit planner, edit reference)

  for i, cells in others { planner.place(i + 1, cells) }
  compare("{count} others that overlap", naming_time(edit planner, edit reference), as_one, slack)
}

fn main() {
  grid = club_grid()
  layout = Layout { pose_count: 20_000, stretch_count: 8 }
  map = armindex.lay_out(five_joint_arm(), grid, stations(), layout)
  check_answers(map)

  box = large_box(grid)
  var rng = random.new(1)
  for count in [7, 20, 63] { check_random_overlaps(map, box, count, edit rng) }
  check_same_boxes(map, box)
}
