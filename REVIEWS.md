# Reviews

## 2027-01-07, at a8f7e4c
**No bug found.**

### What was tried
- README.md's three examples, in a new program that adds the package. They print what it says. Placing, asking and removing allocate nothing there either.
- 198,800 requests in about 2,500 saved and loaded networks, compared move for move with the tests' plain searches. They had hubs, long rings, lattices of ties, costs up to 2^32 - 1, 1 to 16 stretches, places at and beside borders, grids one cell wide, overlapping and named obstacles, refused calls, and a `cache_size` of 0.
- 958 random arms of 1 to 7 joints, with fixed joints, links of no length or radius, extreme speeds, and bases 900 m from the origin on each axis. An obstacle was put at each of 1.8 million points on them, found by separate kinematics. Each blocked its move, no way out crossed one, and no arm hit the table, the grid's edges or itself, apart from NOTES.md's exceptions.
- 436 trays of nine close stations, and one-joint arms so fast that their costs tie. No station was cut off.
- 2,000 flipped bits and 2,000 cuts in a saved roadmap. All were refused.
- The club's session, before and after `may_touch` was added, with 1 and 8 stretches. The files and the digests are the same, and naming a part takes a median of 0.12 ms with 8.

### For the owner to decide
These were all seen. README.md or NOTES.md allows each one, but it could hurt a user.
1. **A station may put the arm inside itself, with no error.** Take README.md's arm with a turntable of radius 90, two 100 mm links, and an elbow that goes to 170. The station (0, 90, 160) is accepted, and has the tip at (6, 0, 46), in the middle of the turntable.
2. **A link may dip into the table, with no error.** Take README.md's hinge alone, with its base at (0, 0, 0). The station (84) is accepted, and about nine tenths of the link's underside is below the tabletop.
3. **A named obstacle may be hit by any link.** With README.md's arm, one that's inside the turntable is excused for the whole route, as the ticket asks.
4. **A sensor that sees the part stops the fetch.** If README.md's gear is also placed as a second obstacle, naming the gear gives no route. This is NOTES.md's open question.
5. **A box that's just under the grid is dropped silently.** `cells_in_box` gives no cells for z from -3 to -0.1, so a thin part that a camera reads slightly low blocks nothing.
6. **Naming a large obstacle that others overlap can be far slower than README.md's "3 ms for a box".** These are the times of one `route(0, 1, may_touch: 0)` on the session's roadmap with 8 stretches, where the others are in the very same cells. The last row isn't a table that anyone would have.

   | Named obstacle | Others | Default cache | `cache_size` of 0 |
   |-|-:|-:|-:|
   | A 30 mm part | 7 | 0.1 ms | 0.05 ms |
   | The box from (150, -100, 0) to (350, 100, 200) | 1 | 0.3 ms | 38 ms |
   | The same box | 7 | 0.7 ms | 260 ms |
   | The whole grid | 1 | 0.7 s | 1.6 s |
   | The whole grid | 63 | 18 s | 87 s |
7. **A `cache_size` that's meant as "no limit" ends the program.** With 2^40, `Planner.new` runs out of memory, even for README.md's small roadmap.

### What's called proved
Each rule that README.md calls proved has claims that say as much. That part was reworded, to be plainer and to put first the gap that all the rules share.
