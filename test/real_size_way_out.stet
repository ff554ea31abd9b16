// Checks routes from partway through a move on the club's own roadmap, with eight stretches, after
// it has been saved and loaded. The answers are compared with sweeps that never went through the
// index, and the arm is followed along each way that it's sent.

import armindex { Arm, Grid, Layout, Move, Planner, Point, Roadmap, WayOut }
import random
import ../bench/club { club_grid, five_joint_arm, station_count, stations }
import ../bench/scene { random_pillar }
import ../offline/sweep { stretch_cells }
import ./mismatch { Mismatch }

const stretch_count = 8
const frames = 3_000

// Whether a stretch that lies partly between two places has an occupied cell.
fn is_closed(arm: Arm, map: Roadmap, move: Move, places: [Int; 2], is_occupied: [Bool]) -> Bool {
  (earlier, later) = (min(places[0], places[1]), max(places[0], places[1]))
  (from, to) = (map.pose(move.from), map.pose(move.to))
  for stretch in 0..stretch_count {
    if (stretch + 1) * move.cost <= earlier * stretch_count { continue }
    if stretch * move.cost >= later * stretch_count { continue }
    cells = stretch_cells(arm, map.grid, from, to, stretch, stretch_count)
    if cells.any(cell => is_occupied[cell]) { return true }
  }

  false
}

// Whether a joint or the tip is in an occupied cell at some millisecond between two places.
fn collides(arm: Arm, map: Roadmap, move: Move, places: [Int; 2], is_occupied: [Bool]) -> Bool {
  for place in min(places[0], places[1])..=max(places[0], places[1]) {
    fraction = F64(place) / F64(move.cost)
    for point in arm.points_between(map.pose(move.from), map.pose(move.to), fraction) {
      if map.grid.cells_in_box(point, point).any(cell => is_occupied[cell]) { return true }
    }
  }

  false
}

fn main() {
  arm = five_joint_arm()
  grid = club_grid()
  map = armindex.lay_out(arm, grid, stations(), Layout { pose_count: 20_000, stretch_count })

  var planner = Planner.new(Roadmap.from_bytes(map.to_bytes()), 4), rng = random.new(1)
  var boxes = List.filled(4, List<u32>()), escapes = 0, dead_ends = 0
  for frame in 0..frames {
    boxes[frame % 4] = random_pillar(grid, 220.0, edit rng)
    planner.place(frame % 4, boxes[frame % 4])
    var is_occupied = List.filled(grid.cell_count, false)
    for cell in boxes.flatten() { is_occupied[cell] = true }

    // The arm is usually on a blocked move.
    choices = List.filled_by(12, _ => u32(rng.below(map.moves().size)))
    id = choices.first_where(choice => planner.is_blocked(choice)) else choices[0]
    move = map.moves()[id]
    (place, goal) = (rng.below(move.cost + 1), u32(rng.below(station_count)))

    var totals = List<Int>()
    for (end, its_place) in [(move.from, 0), (move.to, Int(move.cost))] {
      if is_closed(arm, map, move, [place, its_place], is_occupied) { continue }
      route = planner.route(end, goal) else continue
      totals.push((its_place - place).abs() + route.cost)
    }

    answer: read WayOut? = planner.route_from_move(id, place, goal)
    if answer?.total != totals.min() { fail Mismatch { frame, what: "the total" } }
    way = answer else {
      dead_ends += 1
      continue
    }

    last_place = if way.end == move.from { 0 } else { Int(move.cost) }
    if place != last_place and collides(arm, map, move, [place, last_place], is_occupied) {
      fail Mismatch { frame, what: "a collision" }
    }

    if planner.is_blocked(id) { escapes += 1 }
  }

  Console.print("{escapes} ways out of blocked moves and {dead_ends} dead ends agree")
  if min(escapes, dead_ends) < 100 {
    fail Mismatch { frame: frames, what: "too few of one outcome" }
  }
}
