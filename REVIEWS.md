# Reviews

## 2027-01-07, at a8f7e4c
**No bug found.**

### What was tried
- README.md's three examples, in a new program that adds the package. They print what it says. Placing, asking and removing allocate nothing there either.
- 198,800 requests in about 2,500 saved and loaded networks, compared move for move with the tests' plain searches. They had hubs, long rings, lattices of ties, costs up to 2^32 - 1, 1 to 16 stretches, places at and beside borders, grids one cell wide, overlapping and named obstacles, refused calls, and a `cache_size` of 0.
- 958 random arms of 1 to 7 joints, with fixed joints, links of no length or radius, extreme speeds, and bases 900 m from the origin on each axis. An obstacle was put at each of 1.8 million points on them, found by separate kinematics. Each blocked its move, no way out crossed one, and no arm hit the table, the grid's edges or itself, apart from NOTES.md's exceptions.
- 436 trays of nine close stations, and one-joint arms so fast that their costs tie. No station was cut off.
- 2,000 flipped bits and 2,000 cuts in a saved roadmap. All were refused.
- The club's session, before and after `may_touch` was added, with 1 and 8 stretches. The files and the digests are the same, and naming a part takes a median of 0.12 ms with 8.

### For the owner to decide
These were all seen. README.md or NOTES.md allows each one, but it could hurt a user.
1. **A station may put the arm inside itself, with no error.** Take README.md's arm with a turntable of radius 90, two 100 mm links, and an elbow that goes to 170. The station (0, 90, 160) is accepted, and has the tip at (6, 0, 46), in the middle of the turntable.
2. **A link may dip into the table, with no error.** Take README.md's hinge alone, with its base at (0, 0, 0). The station (84) is accepted, and about nine tenths of the link's underside is below the tabletop.
3. **A named obstacle may be hit by any link.** With README.md's arm, one that's inside the turntable is excused for the whole route, as the ticket asks.
4. **A sensor that sees the part stops the fetch.** If README.md's gear is also placed as a second obstacle, naming the gear gives no route. This is NOTES.md's open question.
5. **A box that's just under the grid is dropped silently.** `cells_in_box` gives no cells for z from -3 to -0.1, so a thin part that a camera reads slightly low blocks nothing.
6. **Naming a large obstacle that others overlap can be far slower than README.md's "3 ms for a box".** These are the times of one `route(0, 1, may_touch: 0)` on the session's roadmap with 8 stretches, where the others are in the very same cells. The last row isn't a table that anyone would have.

   | Named obstacle | Others | Default cache | `cache_size` of 0 |
   |-|-:|-:|-:|
   | A 30 mm part | 7 | 0.1 ms | 0.05 ms |
   | The box from (150, -100, 0) to (350, 100, 200) | 1 | 0.3 ms | 38 ms |
   | The same box | 7 | 0.7 ms | 260 ms |
   | The whole grid | 1 | 0.7 s | 1.6 s |
   | The whole grid | 63 | 18 s | 87 s |
7. **A `cache_size` that's meant as "no limit" ends the program.** With 2^40, `Planner.new` runs out of memory, even for README.md's small roadmap.

### What's called proved
Each rule that README.md calls proved has claims that say as much. That part was reworded, to be plainer and to put first the gap that all the rules share.

## 2027-01-08, at b98600f
**One bug found, in how long laying out takes.** No wrong route or blocked move was found. This review looked where the last one didn't, so mostly at `lay_out`'s arguments.

### The bug: with many stations, `lay_out` takes minutes where seconds would do
**Input.** Take README.md's arm and grid, and `Layout { pose_count: 0 }`. The stations are a regular lattice of poses: every `[a, b, c]` with `a` from -120 to 120, and `b` and `c` from -20 to 60, in steps of 3 degrees, with `c` changing fastest. That's 59,049 stations.

**The right answer** is that roadmap, in a few seconds. Stations are the only way to have the package work out the sweeps for poses of your own, no document limits their number or warns of their cost, and README.md's Speed goes up to 50,000 poses. The same arm and grid take under a second for as many poses that aren't stations, with over half as many moves.

**What it did.** It returned the roadmap after 8 minutes. Twice the stations take about four times as long, or more. It isn't just lattices of angles: the last three rows are a square raster of places for the tip, 100 mm across and centered on (230, 0, 20), with the default `Layout`.

| Stations | Laying out | As many poses, with at most two of them stations |
|-|-:|-:|
| 14,161, every 5 degrees | 18 s | 0.2 s |
| 26,901, every 4 degrees | 67 s | 0.4 s |
| 59,049, every 3 degrees | 495 s | 0.8 s |
| A raster of 100 by 100 | 2.4 s | 0.2 s |
| 200 by 200 | 43 s | 0.7 s |
| 300 by 300 | 210 s | 1.5 s |

The club's six stations are far from this, and a raster of 2,500 takes 0.2 s.

### What else was tried
- About 3,600 trays of 9 to 384 stations that the arm can reach, all over the table, for README.md's arm and the club's. None was cut off. Of 1,800 clusters of stations in random poses, with five and six joints, 33 were, as below.
- One argument changed at a time. A `max_chain` of 0, 8 and 255 blocks the same number of moves, with the default cache and with none. A grid of 32 million cells lays out in 2 s, and so do 64 neighbors. One, three and four cores give files with the same CRC-32.
- Planners with 8 to 4,096 obstacles, at the ticket's size. In 1,200 requests, naming a part cost the same as removing it. It takes a median of 0.12 ms among 512 obstacles, and 2 ms among 4,096.
- Noisy sensor frames that fill 2% to 90% of the grid. The slowest took 0.2 s to place.
- Calls that name no obstacle, before and after `may_touch` was added, with 1 and 8 stretches. The session's times are within their noise.
- A file joined to itself, and one with a second CRC-32. Both are refused. Of 100,000 altered files with a right CRC-32, the 29,690 that loaded were saved again byte for byte, and planned without a panic.
- Eight copies of a planner, used at the same time. They answer as they do one after another.
- `cells_in_box`, on each cell's center and on infinite boxes, with cells from a micrometer to a meter. Rounding may put a point that's on a face in the lower cell, but a laid-out sweep's margin is far wider than that error.

### For the owner to decide
The last review's seven points still stand, since no code has changed. This one is new.

8. **Nine or more close stations near the joints' limits may be refused as cut off, though a straight move joins each to station 0.** Take the arm in bench/club.stet and the session's grid. Station 0 is (0, 0, 0, 0, 0), and the others are (a, 50, 138, -88, 58) for each whole `a` from 162 to 170. The default `Layout` fails with "no route joins station 1 to station 0". It succeeds without the last station, with no other poses at all, or with 9 neighbors. This happened to 33 of 600 clusters of 9 or 24 with about half of their joints near a limit, and to none of the others. It isn't counted as a bug, since the error says to try more poses or neighbors, and 32 neighbors cured all 16 that were tried again. More poses didn't always.
