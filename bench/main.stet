// Times each stage for a five-joint arm over a table a meter across.
//
// Usage: bench [POSES [CELL_SIZE_MM [MAX_CHAIN]]]

import armindex { Grid, Layout, Planner, Point }
import random
import ./club { club_grid, five_joint_arm }
import ./scene { random_box }
import ./timing { summary }

const obstacle_count = 8
const frames = 2_000

data BadArgument {}

fn argument(position: Int, usual: Int, low: Int, high: Int) -> Int {
  arguments = Env.args()
  text = arguments.get(position) else return usual
  if text.to_int() is some(n) and low <= n <= high { n } else { fail BadArgument {} }
}

fn time_replanning(edit planner: Planner) {
  var rng = random.new(1)
  var placing = List<Duration>(), routing = List<Duration>()
  var cell_total = 0, blocked_total = 0, routes_found = 0, cost_total = 0
  for frame in 0..frames {
    cells = random_box(planner.map.grid, edit rng)
    (from, to) = (rng.below(planner.map.pose_count()), rng.below(planner.map.pose_count()))

    start = Clock.monotonic()
    planner.place(frame % obstacle_count, cells)
    placed = Clock.monotonic()
    cost = planner.route(u32(from), u32(to))?.cost
    routing.push(Clock.monotonic() - placed)
    placing.push(placed - start)

    cell_total += cells.size
    blocked_total += planner.blocked_count()
    if cost is some(milliseconds) {
      routes_found += 1
      cost_total += milliseconds
    }
  }

  Console.print("moving a box of {cell_total / frames} cells: {summary(placing)}")
  Console.print("routing with {blocked_total / frames} moves blocked: {summary(routing)}")
  Console.print("{routes_found} of {frames} frames had a route, and they cost {cost_total} in all")
}

// The slowest cases, which are many cells that are seldom neighbors, and every cell at once.
fn time_extremes(edit planner: Planner) {
  var rng = random.new(2)
  cell_count = planner.map.grid.cell_count
  scattered = List.filled_by(1_000, _ => u32(rng.below(cell_count)))
  everything = List.filled_by(cell_count, cell => u32(cell))
  for (name, cells) in [("1,000 scattered cells", scattered), ("every cell", everything)] {
    times = List.filled_by(20, _ => {
      start = Clock.monotonic()
      planner.place(0, cells)
      Clock.monotonic() - start
    })

    Console.print("placing {name}: {summary(times)}")
  }

  Console.print("every cell blocks {planner.blocked_count()} of {planner.map.moves().size} moves")
}

fn main() {
  layout = Layout {
    pose_count: u32(argument(0, 5_000, 1, u32.max_value())),
    max_chain: u8(argument(2, Layout {}.max_chain, 0, 255)),
  }

  grid = club_grid(cell_size: argument(1, 20, 1, 1_000))

  start = Clock.monotonic()
  map = armindex.lay_out(five_joint_arm(), grid, [], layout)
  Console.print("laid out in {(Clock.monotonic() - start).ms()} ms")
  Console.print("{map.pose_count()} poses, {map.moves().size} moves, {grid.cell_count} cells")
  Console.print("index: {map.index_size()} bytes")

  var planner = Planner.new(map, obstacle_count)
  time_replanning(edit planner)
  time_extremes(edit planner)
}
