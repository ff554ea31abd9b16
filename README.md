# armindex
Plans a robot arm's route over a tabletop whose obstacles keep changing. Ahead of time, it lays out a network of poses and packs an index from each cell of a grid to the moves that sweep it. At run time, occupied cells go in and the cheapest unblocked route comes out, with no geometry and no allocation.

Add it to a Stet program with `stet add PATH/TO/THIS/FOLDER club/armindex`. Lengths are in millimeters, angles are in degrees, and z points up.

```stet
import club/armindex { Arm, Grid, Joint, Planner, Point, Roadmap }

fn main() {
  // Ahead of time. With every joint at 0, this arm points straight up.
  hinge = Joint { axis: :y, low: -20.0, high: 120.0, speed: 60.0, link: Point { z: 160.0 }, radius: 15.0 }
  turntable = Joint { ..hinge, axis: :z, low: -120.0, link: Point { z: 80.0 }, radius: 30.0 }
  arm = Arm.new(Point {}, [turntable, hinge, hinge])
  grid = Grid.new(Point { x: -360.0, y: -360.0 }, cell_size: 20.0, columns: 36, rows: 36, layers: 22)
  stations: List<List<F64>> = [[-60.0, 65.0, 70.0], [60.0, 65.0, 70.0]]  // Poses 0 and 1.
  saved = armindex.lay_out(arm, grid, stations).to_bytes()

  // On the controller.
  var planner = Planner.new(Roadmap.from_bytes(saved), obstacle_count: 4)
  bottle = planner.map.grid.cells_in_box(Point { x: 170.0, y: -35.0 }, Point { x: 240.0, y: 35.0, z: 250.0 })
  planner.place(0, bottle)
  route = planner.route(0, 1) else {
    Console.print("There's no route.")
    return
  }

  Console.print("This takes {route.cost} ms:")
  for pose in route.poses() { Console.print("{planner.map.pose(pose)}") }
}
```

Between one pose and the next, drive the joints so that they start and stop together and stay in step, since that's the path that was checked. demo/main.stet is a longer example, which `stet build demo/main.stet -o tmp/demo` builds.

| Call | What it does |
|-|-|
| `lay_out(arm, grid, stations, layout)` | Builds a roadmap. Stations are the poses that you need to reach. One that its neighbors don't join to station 0 gets the straight move there, if that's clear. `Layout` sets how many other poses there are, how many neighbors each has, and how many stretches a move has. |
| `Roadmap.record(grid, poses, moves, sweep)` | Builds one from your own network and sweeps. |
| `Roadmap.record_stretches(grid, poses, moves, stretch_count, sweep)` | The same with stretches, where `sweep` is `(move, stretch) => cells`. |
| `map.stretch_count` | Says how many stretches each move has. |
| `map.to_bytes()`, `Roadmap.from_bytes(bytes)` | Save and load it. |
| `Planner.new(map, obstacle_count, cache_size)` | Sets aside all the memory for planning. `cache_size` is optional, and trades speed for memory. It's an upper limit, so a huge one, such as 2^40, takes just what the roadmap could fill. |
| `planner.place(obstacle, cells)` | Puts an obstacle down, or moves it. A sensor's whole frame can be one obstacle. |
| `planner.remove(obstacle)` | Takes it away. |
| `planner.route(from, to, may_touch)` | Returns the cheapest route, or none. It's lent by the planner, and is copied if you keep it while you replan. `may_touch` is optional, and names one obstacle that the arm may touch. |
| `planner.route_from_move(move, place, goal, may_touch)` | Returns the cheapest `WayOut` from partway through a move, or none. It's lent in the same way, and `may_touch` is the same. |
| `planner.is_blocked(move)` | Says whether a move is blocked, as for the rest of a route that's under way. It counts every obstacle, even one that the route may touch. |
| `grid.cell(column, row, layer)`, `grid.cells_in_box(low, high)` | Help you to name occupied cells. The second allocates its list. |

The grid's floor is the tabletop, and the arm is kept inside the grid. It's also kept out of itself, and its tip is checked as if it were one more link, with no length and the last link's radius. **A roadmap that was saved before the tip was checked has to be laid out again to gain this.** Until then it gives the routes that it always did.

These are still up to you:
- Give the joints limits that keep nearby links out of each other. Two links aren't checked against each other if they meet at a joint, or if the links between them are at most 0.5 mm longer than their two radii together. So an elbow or the last link's shaft may still be in a wide turntable while the tip is clear. So may the tip, if the links between the two, including the last, are that short.
- Have the first link that swings pivot at least its radius above the table.

**Warning: a thin part that's read too low blocks nothing.** A box that's wholly under the grid has no cells, and you get no error. So have each box reach above the tabletop.

NOTES.md has the finer rules.

## Replanning partway through a move
An obstacle may block the move that's under way, though the arm itself is clear. To tell where, have every move divided into 1 to 16 *stretches*, which are equal shares of its time, each with its own sweep. The default is 1. With the arm above, and `Layout` imported too:

```stet
var planner = Planner.new(armindex.lay_out(arm, grid, stations, Layout { stretch_count: 8 }), 1)

// The arm is 50 ms into its route's fourth move, which it may be making in either direction.
route = planner.route(0, 1) else return
id = route.moves()[3]
move = planner.map.moves()[id]
came_from = route.poses()[3]
place = if came_from == move.from { 50 } else { move.cost - 50 }

// A bottle is put down ahead of it, and blocks that move.
planner.place(0, grid.cells_in_box(Point { x: 170.0, y: -35.0 }, Point { x: 240.0, y: 35.0, z: 250.0 }))
way = planner.route_from_move(id, place, goal: 1) else {
  Console.print("There's no way out, so stop and wait.")
  return
}

Console.print("{if way.end == came_from { "Back out" } else { "Go on" }} for {way.time_to_end} ms.")
Console.print("Then make {way.route.moves().size} moves, for a total of {way.total} ms.")
```
```text
Back out for 50 ms.
Then make 15 moves, for a total of 2385 ms.
```

The place is in whole milliseconds from the move's first pose, `move.from`, whichever way the arm was going. The way to an end is open if no stretch that it travels has an occupied cell in its sweep. From inside a stretch, both ways travel that stretch, so there's no way out if an obstacle is in its sweep. Drive along the move's own path to `way.end`, and then follow `way.route`.

## Fetching a part
A part on the table is an obstacle, so it blocks the station that picks it up. Name it as `may_touch`, and that one request is answered as if the part weren't there. With the arm above:

```stet
var planner = Planner.new(armindex.lay_out(arm, grid, stations), obstacle_count: 2)

// A gear lies at station 1, and a bottle stands on the way there.
(gear, bottle) = (0, 1)
planner.place(gear, grid.cells_in_box(Point { x: 114.0, y: 209.0 }, Point { x: 144.0, y: 239.0, z: 30.0 }))
planner.place(bottle, grid.cells_in_box(Point { x: 170.0, y: -35.0 }, Point { x: 240.0, y: 35.0, z: 250.0 }))
if planner.route(0, 1) is none { Console.print("The gear blocks its own station.") }

route = planner.route(0, 1, may_touch: gear) else return
Console.print("Fetching it takes {route.cost} ms, going around the bottle.")
```
```text
The gear blocks its own station.
Fetching it takes 2643 ms, going around the bottle.
```

**Warning: any link may touch the named obstacle, anywhere along the route.** It isn't just the tip, or just the last move, so the arm may knock the part over on its way. Only name something that's safe to hit.

- Name the part again whenever you replan, as in `planner.route_from_move(id, place, goal: 1, may_touch: gear)`. `is_blocked` still counts the part, so to check a fetch that's under way, ask again.
- Every other obstacle still blocks, even in the part's own cells. That includes a sensor's reading of the part, since it may be a hand. Only leave the part's cells out of a frame if you know that nothing else is in them.

## How it works
Moves are numbered so that similar ones are neighbors (offline/order.stet). Each cell stores its moves as runs, most of which take one byte (runtime/runs.stet), or as the difference from a neighboring cell if that's shorter (runtime/index.stet). The arm's geometry is in offline/, and a line in package.stet stops anything in runtime/ from calling it.

The first time that an obstacle is in a cell, the planner unpacks it, and keeps the few moves that its neighbors lack (runtime/cache.stet and unpacker.stet). A cell that several obstacles share is looked up for only one of them, and another takes it over when that one leaves (runtime/footprints.stet). Each obstacle keeps a bit for every move, and a move is blocked if any of them has its bit set (runtime/blocks.stet). runtime/obstacles.stet puts these together, and says why no move is missed.

With stretches, the index and the obstacles count each stretch as a move, and the blocked stretches are then folded into blocked moves (runtime/stretches.stet). A request from partway reads the bits of its own move's stretches, and searches from each end that it can reach (runtime/planner_way_out.stet).

A request that names an obstacle goes by a second set of blocked stretches, which it builds from the other obstacles' sets. It also looks up the cells that they share with the named one, if they had left those to it. Each is looked up once, however many of them are in it.

The search runs from both ends (runtime/guided.stet). It's steered by each pose's cost from the first 16 poses, so routes to and from the first 16 stations are the quickest to find. Dijkstra's algorithm only runs to settle a tie (runtime/search.stet). runtime/ways.stet and course.stet have the reasoning behind both searches, and no code. To read any file without its proofs, run `stet doc FILE --code`.

## Speed
These figures are from a shared four-core x86-64 server, where times vary by half from run to run. Only laying out uses more than one core.

bench/session.stet is a club's session, with 20,000 poses, 96,686 moves and 83,824 cells. Laying out takes 2 s in 87 MB, and the file is 13.6 MB. Loading it and replanning for 10,000 frames among eight boxes and a depth camera takes 0.41 s at best: 25 ms to load, 15 µs to move a box, 25 µs to place a reading and 18 µs for a route. That takes 47 MB, of which 22 MB is the cache. With a `cache_size` of 6 MB, it takes 1.6 s and 31 MB.

bench/main.stet puts a box in a new place in each of 2,000 frames, and asks for a route between any two poses.

| Poses | Moves | Cells | Laying out | Index | Moving a box (median, 99%) | Routing (median, 99%) |
|-:|-:|-:|-:|-:|-:|-:|
| 500 | 2,494 | 10,816 of 40 mm | 0.05 s | 165 kB | 3 µs, 40 µs | 2 µs, 40 µs |
| 5,000 | 24,621 | 83,824 of 20 mm | 0.7 s | 3.8 MB | 10 µs, 440 µs | 8 µs, 210 µs |
| 50,000 | 239,489 | 670,592 of 10 mm | 24 s, in 0.8 GB | 107 MB | 0.14 ms, 11 ms | 0.08 ms, 4 ms |

The slow placings are those in cells that haven't been unpacked yet. The slow routes are mostly ties, and in a network where nearly every route ties, such as a lattice of equal costs, both searches run in full.

Stations cost about what other poses do, and twice as many take about twice as long. With the first example's arm and grid, a lattice of 26,901 stations lays out in 0.6 s, and one of 203,401 in 4 s.

This is what stretches cost on the session's roadmap, of 20,000 poses and 20 mm cells. The last column is from `session partway`, which puts a box in a new place in each of 2,000 frames and asks from partway through any move.

| Stretches | File | Laying out | The session's 10,000 frames | Moving a box and asking (median, 99%) |
|-:|-:|-:|-:|-:|
| 1 | 13.6 MB | 2 s, in 87 MB | 0.4 s, in 47 MB | 0.06 ms, 1.4 ms |
| 4 | 30.8 MB | 3 s, in 190 MB | 0.7 s, in 96 MB | 0.10 ms, 2 ms |
| 8 | 43.7 MB | 4 s, in 290 MB | 1.0 s, in 137 MB | 0.14 ms, 3 ms |

While the cache fills, frames are slower: with 8 stretches, the median of the first 100 is 0.6 ms.

With a `cache_size` above the default, `Planner.new` unpacks the cells once to measure them. That takes 0.1 s with 1 stretch and 0.3 s with 8, and the cache is then at most 55 MB or 230 MB.

`session fetch` names a 30 mm part at a station, among the moving boxes and the camera. With 8 stretches, either kind of request takes a median of 0.07 ms, and 99% take up to about 1 ms.

The cells that the named obstacle shares with others may be looked up on every request, which is slow if the cache can't hold them. The time grows with how many cells are shared and how many stretches sweep them, and hardly at all with how many obstacles are in them. With 8 stretches and a `cache_size` of 0, it's 0.2 ms for the part. The box from (150, -100, 0) to (350, 100, 200) has 1,331 cells, and with all of them shared it takes 25 to 40 ms, about as long as placing it, whether one other obstacle is there or seven. With the default cache, that request takes about 0.1 ms.

## What's proved
These hold for any roadmap that `lay_out`, `record`, `record_stretches` or `from_bytes` returns, any number of stretches and obstacles, and any `cache_size`.

The proofs go by the sweeps that were recorded and the cells that you place. That a sweep has every cell that the arm touches is only tested, so it isn't proved that the arm hits nothing.

Obstacles (runtime/planner.stet):
- A move is blocked exactly when the recorded sweep of one of its stretches includes an occupied cell. An obstacle occupies just the cells that it was last placed in, until it's removed.
- Removing or moving an obstacle leaves the others where they were, and never frees a move that one of them still blocks.

Routes, with no obstacle named (runtime/planner_routes.stet):
- A route joins its two ends by the roadmap's moves, uses no blocked move, and costs what it says. No such route is cheaper, and the answer is none only when there's none.

From partway through a move, with no obstacle named (runtime/planner_way_out.stet):
- The drive to `way.end` travels no stretch whose recorded sweep has an occupied cell. `way.route` is a cheapest route from there, and `way.time_to_end` and `way.total` are right.
- No other open way and route have a lower total, and the answer is none only when there's none. A tie goes to the nearer end, and then to the move's first pose.

With an obstacle named (those two files, and runtime/planner_touching.stet):
- Both kinds of request keep the rules above, as if that obstacle had been removed. So it's never the reason for a dearer answer or for none, and every other obstacle still blocks, even in the same cells.
- Naming lasts for one request. No request changes the roadmap, the obstacles or the blocked moves, whether it names an obstacle or not.

Refusals:
- `place`, `remove`, `route` and `route_from_move` refuse a call exactly when an obstacle, cell, pose, move or place that it gives is out of range. A refused call changes nothing.

Roadmaps (runtime/roadmap.stet and roadmap_file.stet):
- If `record` succeeds, each move's recorded sweep is exactly the cells that it was given, and so is each stretch's after `record_stretches`.
- What `to_bytes` wrote always loads, with the same grid, poses, moves, stretches and index. Bytes whose CRC-32 is wrong are refused.
- A cell may be stored as the difference from a neighbor, which may be stored that way too. No such chain has more than 255 differences, even in a roadmap that was loaded (runtime/index.stet).

Running:
- `from_bytes`, on any bytes, and `Planner.new`, `place`, `remove`, `route` and `route_from_move` never panic and always come to an end, unless memory runs out. Nothing is proved about how long they take.
- `place` and `remove` never allocate. Nor do `route` and `route_from_move` while they work out what's blocked and search. The rest of those two calls is only tested, as below.

## What's only tested
- A move's or a stretch's sweep has every cell that the arm touches there, and none that it stays well away from. This is tried with random points of random arms. That `lay_out` gives each move its own sweep is tried in a roadmap of 5,000 poses, and each stretch in one of 20,000.
- The moves that are laid out stay within the joints' limits, and clear of the table, the grid's edges and the arm itself, and each costs its slowest joint's time. No pose or move puts the tip into a link that it has to clear. NOTES.md has two exceptions.
- `record`, `record_stretches` and `lay_out` accept valid input, and keep the angles that they were given. The number of stretches changes no pose, move or cost.
- On an empty table there's a route between any two stations, and one that has a clear straight move to station 0 is never refused as cut off. This is tried with random clusters of stations.
- Which error a refused call gives.
- A file from before there were stretches loads with one.
- Which of several cheapest routes is chosen. This is compared with a plain Dijkstra from both ends, in small networks, with and without an obstacle named. At real size, naming one is compared with removing it.
- `route` and `route_from_move` allocate nothing outside their searches, unless you've written over what one of them lent.
- `blocked_count` counts the blocked moves, and `grid.cell` and `grid.cells_in_box` name the right cells.
- Neither repeated cells nor a small `cache_size` makes `place` slow out of proportion. test/placing_time.stet times both.
- Naming an obstacle takes about as long with many others in its cells as with one. test/real_size_touching.stet times that.
- A huge `cache_size` takes just enough memory to hold every cell at once.
- Many stations don't make `lay_out` slow out of proportion. test/laying_out_time.stet times them.
- A saved roadmap that has been changed, shortened or lengthened is refused. A CRC-32 can miss damage, and then the roadmap is still safe to plan with, but isn't the one that was saved.

Blocked moves, routes and ways out are also compared with plain lists of cells and a plain search, in random networks and at real size, in case a claim says the wrong thing.

Indexes and sums that aren't proved safe, as in laying out and recording, are checked at run time. Asking `is_blocked`, `map.pose`, `grid.center` or `grid.coordinates` about a number that's out of range is a panic, as is giving `arm.points` the wrong number of angles.
