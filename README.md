# armindex
Plans a robot arm's route over a tabletop whose obstacles keep changing. Ahead of time, it lays out a network of poses and packs an index from each cell of a grid to the moves that sweep it. At run time, occupied cells go in and the cheapest unblocked route comes out, with no geometry and no allocation.

Add it to a Stet program with `stet add PATH/TO/THIS/FOLDER club/armindex`. Lengths are in millimeters, angles are in degrees, and z points up.

```stet
import club/armindex { Arm, Grid, Joint, Planner, Point, Roadmap }

fn main() {
  // Ahead of time. With every joint at 0, this arm points straight up.
  hinge = Joint { axis: :y, low: -20.0, high: 120.0, speed: 60.0, link: Point { z: 160.0 }, radius: 15.0 }
  turntable = Joint { ..hinge, axis: :z, low: -120.0, link: Point { z: 80.0 }, radius: 30.0 }
  arm = Arm.new(Point {}, [turntable, hinge, hinge])
  grid = Grid.new(Point { x: -360.0, y: -360.0 }, cell_size: 20.0, columns: 36, rows: 36, layers: 22)
  stations: List<List<F64>> = [[-60.0, 65.0, 70.0], [60.0, 65.0, 70.0]]  // Poses 0 and 1.
  saved = armindex.lay_out(arm, grid, stations).to_bytes()

  // On the controller.
  var planner = Planner.new(Roadmap.from_bytes(saved), obstacle_count: 4)
  bottle = planner.map.grid.cells_in_box(Point { x: 170.0, y: -35.0 }, Point { x: 240.0, y: 35.0, z: 250.0 })
  planner.place(0, bottle)
  route = planner.route(0, 1) else {
    Console.print("There's no route.")
    return
  }

  Console.print("This takes {route.cost} ms:")
  for pose in route.poses() { Console.print("{planner.map.pose(pose)}") }
}
```

Between one pose and the next, drive the joints so that they start and stop together and stay in step, since that's the path that was checked. demo/main.stet is a longer example, which `stet build demo/main.stet -o tmp/demo` builds.

| Call | What it does |
|-|-|
| `lay_out(arm, grid, stations, layout)` | Builds a roadmap. Stations are the poses that you need to reach. `Layout` sets how many other poses there are, and how many neighbors each has. |
| `Roadmap.record(grid, poses, moves, sweep)` | Builds one from your own network and sweeps. |
| `map.to_bytes()`, `Roadmap.from_bytes(bytes)` | Save and load it. |
| `Planner.new(map, obstacle_count, cache_size)` | Sets aside all the memory for planning. `cache_size` is optional, and trades speed for memory. |
| `planner.place(obstacle, cells)` | Puts an obstacle down, or moves it. A sensor's whole frame can be one obstacle. |
| `planner.remove(obstacle)` | Takes it away. |
| `planner.route(from, to)` | Returns the cheapest route, or none. It's lent by the planner, and is copied if you keep it while you replan. |
| `planner.is_blocked(move)` | Says whether a move is blocked, as for the rest of a route that's under way. |
| `grid.cell(column, row, layer)`, `grid.cells_in_box(low, high)` | Help you to name occupied cells. The second allocates its list. |

The grid's floor is the tabletop, and the arm is kept inside the grid. NOTES.md has the finer rules.

## How it works
Moves are numbered so that similar ones are neighbors (offline/order.stet). Each cell stores its moves as runs, most of which take one byte (runtime/runs.stet), or as the difference from a neighboring cell if that's shorter (runtime/index.stet). Nothing in runtime/ imports the arm's geometry, which is in offline/.

The first time that an obstacle is in a cell, the planner unpacks it, and keeps the few moves that its neighbors lack (runtime/cache.stet). A cell that several obstacles share is looked up for only one of them, and another takes it over when that one leaves (runtime/footprints.stet). Each obstacle keeps a bit for every move, and a move is blocked if any of them has its bit set (runtime/blocks.stet).

The search runs from both ends (runtime/guided.stet). It's steered by each pose's cost from the first 16 poses, so routes to and from the first 16 stations are the quickest to find. Dijkstra's algorithm only runs to settle a tie (runtime/search.stet).

## Speed
These figures are from a shared four-core x86-64 server, where times vary by half from run to run. Only laying out uses more than one core.

bench/session.stet is a club's session, with 20,000 poses, 96,686 moves and 83,824 cells. Laying out takes 2 s in 87 MB, and the file is 13.6 MB. Loading it and replanning for 10,000 frames among eight boxes and a depth camera takes 0.41 s at best: 25 ms to load, 15 µs to move a box, 25 µs to place a reading and 18 µs for a route. That takes 47 MB, of which 22 MB is the cache. With a `cache_size` of 6 MB, it takes 1.6 s and 31 MB.

bench/main.stet puts a box in a new place in each of 2,000 frames, and asks for a route between any two poses.

| Poses | Moves | Cells | Laying out | Index | Moving a box (median, 99%) | Routing (median, 99%) |
|-:|-:|-:|-:|-:|-:|-:|
| 500 | 2,494 | 10,816 of 40 mm | 0.05 s | 165 kB | 3 µs, 40 µs | 2 µs, 40 µs |
| 5,000 | 24,621 | 83,824 of 20 mm | 0.7 s | 3.8 MB | 10 µs, 440 µs | 8 µs, 210 µs |
| 50,000 | 239,489 | 670,592 of 10 mm | 24 s, in 0.8 GB | 107 MB | 0.14 ms, 11 ms | 0.08 ms, 4 ms |

The slow placings are those in cells that haven't been unpacked yet. The slow routes are mostly ties, and in a network where nearly every route ties, such as a lattice of equal costs, both searches run in full.

## What's proved
- Removing or moving an obstacle never frees a move that was found for another. A move is blocked exactly when it has been found for some obstacle, and one that's removed has none. Finding the moves is only tested, and that includes handing a shared cell to the obstacle that's still in it.
- `place` refuses exactly an unknown obstacle or a cell outside the grid, and then changes nothing.
- `place`, `remove` and the search behind `route` never allocate.

## What's only tested
- A move is blocked exactly when its recorded sweep includes an occupied cell. This is compared with plain lists of cells, in random networks and in a roadmap of 5,000 poses, with obstacles that overlap. The random networks are also tried with the smallest cache.
- A route is the cheapest that uses no blocked move, and there's none only when no route is left. This is compared with a plain search, in the same networks. Which of several cheapest routes is chosen is compared with a plain Dijkstra from both ends, in small networks.
- A sweep has every cell that the arm touches. This is tried with random points of random arms.
- The moves that are laid out stay within the joints' limits, and clear of the table, the grid's edges and the arm itself.
- A saved roadmap loads as it was, and a damaged one is refused. Loading checks a CRC-32 and then every count, move and entry.

Indexes and sums that aren't proved safe are checked at run time. Asking `is_blocked`, `map.pose`, `grid.center` or `grid.coordinates` about a number that's out of range is a panic, as is giving `arm.points` the wrong number of angles.
