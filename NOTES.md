# Notes

## Open questions about the spec
- **Does "a small controller" mean a microcontroller?** Stet has no 32-bit target yet, so it's taken to mean a small 64-bit board. Planning uses whole numbers only, and all of its memory is set aside at the start. Speed comes before memory, so by default that includes a cache of about four times the index's size, which is only written as it's used.
- **What does "cheapest" measure?** It's taken to be time: the milliseconds that the slowest joint needs, added up over the route's moves.
- **Where does a route start if the arm is partway through a move?** Routes run between the network's poses, so the caller has to finish the move or back out of it first.
- **May a link's shaft dip into the table if it pivots lower than its own radius?** It may now, since only its far end is checked. A link of 300 mm with a radius of 30 mm, pivoting at table height, gets poses where its middle is 13 mm into the table. Checking the shaft would stop such a link from leaning at all. A pivot that's at least a radius up is safe.
- **Should links that are close along the arm be checked against each other?** They aren't, so the joints' limits have to keep them apart, and nothing warns if they don't. With a column of radius 90 mm, an upper arm 100 mm long and a forearm of radius 15 mm, a station whose tip is in the middle of the column is accepted. The alternative is to excuse only the parts near the joints, which needs a rule for how near, and would refuse some poses that are accepted now.

## Rules that must always hold
1. A move is blocked exactly when its recorded sweep includes an occupied cell.
2. The route that I get uses no blocked move, and is the cheapest one left. I'm told that there's none only when there's none.
3. Removing or moving an obstacle never frees a move that another still blocks.
4. A move's recorded sweep has every cell that the arm touches on the way, so an unblocked move hits nothing.
5. No move that's laid out takes the arm into the table, into itself, past a joint's limit or out of the grid.
6. A saved roadmap loads as it was saved, and a damaged one is refused.
7. Replanning computes no geometry and allocates no memory.
8. Planning never panics or hangs, on any roadmap that was accepted.
9. Asking for a route, or making a call that's refused, changes no obstacle and no blocked move.

## Other rules
- A move can be made in either direction, at the same cost. A cost is at least 1, and includes no time for speeding up or slowing down.
- A sweep includes both of the move's poses, so there's no route into or out of a pose that an obstacle touches.
- The route from a pose to itself has no moves and costs 0, whatever is occupied.
- If several routes are the cheapest, the same roadmap and blocked moves always give the same one, whatever was asked before. It's the one that tests/plain_search.tests finds.
- A sweep errs on the safe side. It may include a cell that the arm only comes near, but none whose center stays 1.12 cells away.
- A link is a rod with rounded ends. Anything that the arm carries has to fit within its last link.
- Rule 5 has two exceptions. The mount may rest on the table, and so may the link that pivots on it, whose far end has to be clear. The mount is the links before the first whose end can move, such as a turntable, or a plate whose joint has equal limits. It may come up through the table, but a link that moves can't start under it. And two links aren't checked against each other if they meet at a joint, or if the links between them are at most 0.5 mm longer than their two radii together, so the joints' limits have to keep those apart.
- A pose or a move that comes within 0.5 mm of the table, the grid's edges or the arm itself may be left out. A station that does is refused.
- Laying out fails if a station can't be joined to the others on an empty table, or if fewer than one pose in 10,000 is clear. Other poses may be cut off.
- Joints turn, and don't slide or wrap around. Their limits are within ten turns of 0, lengths are at most a kilometer, and a cell is at least a micrometer, so that checking a move ends and rounding stays small.
- The count of cells, each cost, and the index's size in bytes have to fit in 32 bits. There may be 2^29 poses and 2^32 - 2 moves, so that nothing in a search can overflow.
- The part of a box that's outside the grid is ignored, since a laid-out arm never goes there.
- A planner's `cache_size` never changes an answer. It's raised if need be, to what one cell could take plus a byte for each cell of the grid, and a full cache is emptied and starts again. It doesn't count the cache's table, of 28 bytes for each cell.
- Rule 7 has one exception. If you store a smaller roadmap's route over the one that `route` lent, its next call allocates the memory that you took away.
- Removing an obstacle that isn't on the table does nothing.
