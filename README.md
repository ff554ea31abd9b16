# armindex
This Stet package plans routes for a jointed robot arm over a tabletop whose obstacles keep changing. It does all the geometry ahead of time, so that a small controller can replan quickly and without allocating memory.

- A *pose* is an angle for each of the arm's joints.
- A *station* is a pose that you need the arm to reach, such as the one over a tray.
- A *move* takes the arm from one pose to another, with all its joints starting and stopping together. Its cost is the milliseconds that the slowest joint needs.
- The space over the table is a grid of cubes, called *cells*. A move's *sweep* is the cells that the arm touches on the way.

Ahead of time, the package lays out a *roadmap*, which has your stations, many other poses, the moves between them and their sweeps. At run time, you tell a *planner* which cells each obstacle occupies. A move is blocked if its sweep has an occupied cell. The planner gives you the cheapest route that uses no blocked move, or says that there's none.

## A first route
From the folder that contains this one, which is assumed to be named `armindex`, make a program and add the package to it:

```sh
stet new first tool empty
cd first
stet add ../armindex club/armindex
```

Put this in src/main.stet. Lengths are in millimeters, angles are in degrees, speeds are in degrees a second, and z points up. The grid's floor is the tabletop.

```stet
import club/armindex { Arm, Grid, Joint, Planner, Point, Roadmap }

fn main() {
  // Ahead of time, describe the arm. With every joint at 0, this one points straight up.
  hinge = Joint { axis: :y, low: -20.0, high: 120.0, speed: 60.0, link: Point { z: 160.0 }, radius: 15.0 }
  turntable = Joint { ..hinge, axis: :z, low: -120.0, link: Point { z: 80.0 }, radius: 30.0 }
  arm = Arm.new(Point {}, [turntable, hinge, hinge])
  grid = Grid.new(Point { x: -360.0, y: -360.0 }, cell_size: 20.0, columns: 36, rows: 36, layers: 22)
  stations: List<List<F64>> = [[-60.0, 65.0, 70.0], [60.0, 65.0, 70.0]]  // Poses 0 and 1.
  saved = armindex.lay_out(arm, grid, stations).to_bytes()

  // On the controller, put a bottle between the stations, and ask for a way around it.
  var planner = Planner.new(Roadmap.from_bytes(saved), obstacle_count: 4)
  bottle = planner.map.grid.cells_in_box(Point { x: 170.0, y: -35.0 }, Point { x: 240.0, y: 35.0, z: 250.0 })
  planner.place(0, bottle)
  route = planner.route(0, 1) else {
    Console.print("There's no route.")
    return
  }

  Console.print("This takes {route.cost} ms:")
  for pose in route.poses() {
    Console.print(planner.map.pose(pose).map(angle => angle.to_fixed(1)).join(", "))
  }
}
```

Run it with `stet run`. It prints the joints' angles at each pose of the route:

```text
This takes 2643 ms:
-60.0, 65.0, 70.0
-55.0, 54.7, 62.2
-48.5, 56.4, 50.3
-42.2, 50.3, 39.6
-32.5, 40.9, 35.3
-29.7, 30.9, 27.2
-21.1, 28.0, 15.4
-9.1, 26.3, 3.9
0.0, 26.7, 8.0
12.7, 23.4, 19.1
25.8, 32.6, 30.6
33.4, 37.2, 40.8
35.5, 47.9, 45.1
45.5, 54.9, 55.8
54.7, 62.6, 65.5
60.0, 65.0, 70.0
```

## Safety
Laying out keeps the arm inside the grid, off the table and out of itself, apart from the cases below. The package doesn't warn you about any of these.

- **Keep the joints in step.** Between one pose and the next, drive them so that they start and stop together and stay in proportion, since that's the only path that was checked.
- **Links that are close along the arm may hit each other,** so give the joints limits that keep them apart. Two links aren't checked against each other if they meet at a joint, or if the links between them are at most 0.5 mm longer than their two radii together. The tip counts as one more link, with no length and the last link's radius. So an elbow or the last link's shaft may be inside a wide turntable while the tip is clear. So may the tip, if the links between the two, including the last, are that short.
- **A link that pivots too low may dip into the table.** Have the first link that swings pivot at least its radius above the tabletop.
- **A thin part that's read too low blocks nothing.** A box that's wholly under the grid has no cells, and you get no error. So have each box reach above the tabletop.
- **Any link may touch an obstacle that you name as `may_touch`, anywhere along the route.** It isn't just the tip, or just the last move, so the arm may knock the part over on its way. Only name something that's safe to hit.
- **A sensor's reading of a part may be a hand.** Only leave the part's cells out of a reading if you know that nothing else is in them.
- **A roadmap that was saved before the tip was checked has to be laid out again.** Until then it gives the routes that it always did, which may put the tip into the arm.

## Fetching a part
A part on the table is an obstacle, so it blocks the station that picks it up. If you name it as `may_touch`, that one request is answered as if the part weren't there. Every other obstacle still blocks, even in the part's own cells, and that includes a sensor's reading of the part. Add this to the end of `main`:

```stet
gear = 1
planner.place(gear, grid.cells_in_box(Point { x: 114.0, y: 209.0 }, Point { x: 144.0, y: 239.0, z: 30.0 }))
if planner.route(0, 1) is none { Console.print("The gear blocks its own station.") }

// Warning: any link may touch the gear, anywhere along this route.
fetch = planner.route(0, 1, may_touch: gear) else return
Console.print("Fetching it takes {fetch.cost} ms, going around the bottle.")
```
```text
The gear blocks its own station.
Fetching it takes 2643 ms, going around the bottle.
```

Name the part again whenever you replan. `is_blocked` still counts the part, so to check a fetch that's under way, ask for the route again.

## Replanning partway through a move
An obstacle may block the move that's under way, though the arm itself is clear. To tell where, have every move divided into 1 to 16 *stretches*, which are equal shares of its time, each with its own sweep. The default is 1. Add this to the end of `main`:

```stet
planner = Planner.new(armindex.lay_out(arm, grid, stations, armindex.Layout { stretch_count: 8 }), 1)

// The arm is 50 ms into its route's fourth move, which it may be making in either direction.
under_way = planner.route(0, 1) else return
(id, came_from) = (under_way.moves()[3], under_way.poses()[3])
move = planner.map.moves()[id]
place = if came_from == move.from { 50 } else { move.cost - 50 }

// The bottle is put down ahead of it, and blocks that move.
planner.place(0, bottle)
way = planner.route_from_move(id, place, goal: 1) else {
  Console.print("There's no way out, so stop and wait.")
  return
}

Console.print("{if way.end == came_from { "Back out" } else { "Go on" }} for {way.time_to_end} ms.")
Console.print("Then make {way.route.moves().size} moves, for a total of {way.total} ms.")
```
```text
Back out for 50 ms.
Then make 15 moves, for a total of 2385 ms.
```

The place is in whole milliseconds from the move's first pose, `move.from`, whichever way the arm was going. The way to an end is open exactly when no stretch that it travels has an occupied cell in its sweep. From inside a stretch, both ways travel that stretch. Drive along the move's own path to `way.end`, and then follow `way.route`.

## The calls
| Call | What it does |
|-|-|
| `lay_out(arm, grid, stations, layout)` | Builds a roadmap. The optional `Layout` sets how many other poses there are, how many neighbors each has, and how many stretches a move has. |
| `Roadmap.record(grid, poses, moves, sweep)` | Builds one from your own poses, moves and sweeps. |
| `Roadmap.record_stretches(grid, poses, moves, stretch_count, sweep)` | Does the same with stretches, where `sweep` is `(move, stretch) => cells`. |
| `map.to_bytes()`, `Roadmap.from_bytes(bytes)` | Save and load a roadmap. |
| `map.pose(id)`, `map.moves()`, `map.stretch_count` | Give a pose's angles, the moves, and how many stretches each has. |
| `Planner.new(map, obstacle_count, cache_size)` | Sets aside all the memory for planning. The optional `cache_size` is an upper limit in bytes, which trades speed for memory. |
| `planner.place(obstacle, cells)` | Puts an obstacle down, or moves it. A sensor's whole frame can be one obstacle. |
| `planner.remove(obstacle)` | Takes it away. |
| `planner.route(from, to, may_touch)` | Returns the cheapest route, or none. It's lent by the planner, and is copied if you keep it while you replan. `may_touch` is optional. |
| `planner.route_from_move(move, place, goal, may_touch)` | Does the same from partway through a move, and returns a `WayOut`. |
| `planner.is_blocked(move)` | Says whether any obstacle blocks a move, so that you can check the rest of a route. |
| `grid.cell(column, row, layer)`, `grid.cells_in_box(low, high)` | Help you to name occupied cells. The second allocates its list. |

Asking `is_blocked`, `map.pose`, `grid.center` or `grid.coordinates` about a number that's out of range is a panic, as is giving `arm.points` the wrong number of angles. [NOTES.md](NOTES.md) has the finer rules.

## What's proved
`stet prove` proves these for every roadmap, with any number of stretches and obstacles and any `cache_size`. The proofs go by the sweeps that were recorded and the cells that you place. **It isn't proved that the arm hits nothing,** because the geometry is only tested.

- A move is blocked exactly when its recorded sweep includes an occupied cell. An obstacle occupies just the cells that it was last placed in, until it's removed. Removing or moving one never frees a move that another still blocks.
- A route joins its two ends by the roadmap's moves, uses no blocked move, and costs what it says. No such route is cheaper, and the answer is none only when there's none.
- A way out travels no blocked stretch, goes on by a cheapest route, and gives the right times. No other has a lower total, and the answer is none only when there's none. A tie goes to the nearer end, and then to the move's first pose.
- A request that names an obstacle keeps those rules as if just that obstacle had been removed. No request changes the roadmap, the obstacles or the blocked moves.
- `place`, `remove`, `route` and `route_from_move` refuse a call exactly when one of its numbers is out of range, and a refused call changes nothing.
- If `record` or `record_stretches` succeeds, each recorded sweep is exactly the cells that it was given.
- What `to_bytes` wrote always loads as the same roadmap, and bytes whose checksum is wrong are refused.
- `from_bytes`, `Planner.new`, `place`, `remove`, `route` and `route_from_move` never panic and always come to an end, unless memory runs out. Nothing is proved about how long they take.
- `place` and `remove` never allocate. Nor do requests while they work out what's blocked and search.

## What's only tested
`stet test --scripts` tests these. It also compares blocked moves, routes and ways out with slow, plain versions, in case a proof is of the wrong thing.

- A laid-out sweep has every cell that the arm touches in that move or stretch, and none that it stays well away from.
- Laid-out moves stay within the joints' limits, and clear of the table, the grid's edges and the arm itself, apart from the cases under Safety. Each costs its slowest joint's time.
- On an empty table there's a route between any two stations, and one that has a clear straight move to station 0 is never refused as cut off.
- Valid input to `lay_out`, `record` and `record_stretches` is accepted, and its angles are kept. The number of stretches changes no pose, move or cost.
- The same one of several cheapest routes is always chosen, and a refused call gives the right error.
- A file from before there were stretches loads with one. A damaged file is refused, though a CRC-32 can miss damage. Planning then still can't panic, but the roadmap isn't the one that was saved.
- The rest of a request allocates nothing either, unless you've written over an answer that the planner lent.
- `blocked_count` counts the blocked moves, and `grid.cell` and `grid.cells_in_box` name the right cells.
- A huge `cache_size` takes just enough memory to hold every cell at once.
- Many stations, repeated cells, a small `cache_size` and many obstacles in a named one's cells don't make a call slow out of proportion.

## Speed
On a four-core server, a roadmap of 20,000 poses and 83,824 cells takes 2 s to lay out, and its file is 13.6 MB. A planner for it takes about 50 MB. On average it takes some 20 µs to slide a box or find a route, but the slowest calls take milliseconds. Routes to and from the first 16 stations are the quickest to find. [bench/README.md](bench/README.md) has the full timings.

## How it works
The arm's geometry is in offline/, and nothing in runtime/ may call it. The files below are in runtime/. To read one without its proofs, run `stet doc FILE --code`.

- **The index** (index.stet) lists the stretches that sweep each cell. It stores them as runs of numbers, or as the difference from a neighboring cell if that's shorter. It's proved that no chain has more than 255 such differences, even in a loaded file.
- **The cache** (cache.stet) keeps the cells that obstacles have been in, unpacked.
- **The obstacles** (obstacles.stet) each have a bit for every stretch. Together they give each request the stretches and moves that it has to avoid.
- **The search** (search.stet) runs from both ends of a route. A guided search finds every cheapest route, and if there are several, a tiebreak search chooses one.
