# Notes

## Open questions about the spec
None.

## Rules that must always hold
1. A move is blocked exactly when its recorded sweep includes an occupied cell. Its sweep is those of its stretches together.
2. The route that I get uses no blocked move, unless only the obstacle that I named blocks it, and is the cheapest one left. I'm told that there's none only when there's none.
3. Removing or moving an obstacle never frees a move that another still blocks.
4. A laid-out move's or stretch's sweep has every cell that the arm touches there, including at both ends, so an unblocked move hits nothing.
5. No pose or move that's laid out takes the arm, including its tip, into the table, into itself, past a joint's limit or out of the grid. There are two exceptions:
   - Links that are close along the arm aren't checked against each other, as README.md says under Safety.
   - The mount may rest on the table, and so may the link that pivots on it, whose far end has to be clear. The mount is the links before the first whose end can move, such as a turntable, or a plate whose joint has equal limits. It may come up through the table, but a link that moves can't start under it.
6. A saved roadmap loads as it was saved, with its stretches, and gives the answers that it always has, with any cache size. A damaged one is refused.
7. Replanning computes no geometry and allocates no memory. There's one exception: if I store a smaller roadmap's route over the one that the planner lent, the next request allocates the memory that I took away.
8. Planning never panics or hangs, on any roadmap that was accepted.
9. A request, even one that names an obstacle, changes no obstacle, no blocked move and no later answer. Nor does a call that's refused.
10. From partway through a move, the way that I'm sent along travels no stretch whose sweep has a cell of an obstacle that I didn't name. No open way and route together are cheaper, and I'm told that there's none only when there's none.
11. The obstacle that I name is never the reason that I get a dearer route, or none. I get the very answer that I would if just that one had been removed, ties included.
12. On an empty table there's a route between any two stations of a laid-out roadmap, and a station that has a clear straight move to station 0 is never reported as cut off. The stations are taken in order, and one that has no route to station 0 yet gets that move, if it's clear. If any is still cut off after all have been tried, laying out fails and names the lowest. Other poses may be cut off.

## Other rules
Routes:
- A move can be made in either direction, at the same cost. A cost is at least 1, and includes no time for speeding up or slowing down.
- There's no route into or out of a pose that an obstacle touches. But the route from a pose to itself has no moves and costs 0, whatever is occupied.
- If several routes are the cheapest, the answer is the one that tests/plain_search.tests finds.

Partway through a move:
- Every move of a roadmap has the same number of stretches, and a number outside 1 to 16 is refused. They count from its first pose and are exactly equal, so a border may fall between two milliseconds.
- A place is from 0 to the move's cost. It assumes a steady speed, so an arm that's a quarter of the way there is at a quarter of the cost, however long that took.
- From a border, each way travels only the stretches on its side. The way to an end that the arm is at is always open.

Obstacles and refusals:
- Removing or naming an obstacle that isn't on the table makes no difference. Naming a number that isn't one of the planner's obstacles is refused, even from a pose to itself.
- If a request has several faults, its error names the first of the start, the goal and the obstacle. From partway through a move, it's the first of the move, the place, the goal and the obstacle.
- The part of a box that's outside the grid is ignored, since a laid-out arm never goes there.

Laying out:
- A link is a rod with rounded ends. Anything that the arm carries has to fit within its last link.
- Joints turn, and don't slide or wrap around. Their limits are within ten turns of 0, lengths are at most a kilometer, and a cell is at least a micrometer.
- A sweep may include a cell that the arm only comes near, but none whose center stays 1.12 cells away. So a near miss may block a move with one number of stretches and not with another.
- A pose or a move that comes within 0.5 mm of the table, the grid's edges or the arm itself may be left out. A station that does is refused.
- Laying out fails if fewer than one pose in 10,000 is clear.

Files, limits and memory:
- A roadmap with one stretch to a move is saved in format 1. One with more is saved in format 2, which programs from before there were stretches refuse as unknown.
- The count of cells, each cost, and the index's size in bytes have to fit in 32 bits. There may be 2^29 poses and 2^32 - 2 stretches in all, which is 268 million moves of 16 stretches.
- The controller is a 64-bit board, and planning uses whole numbers only.
- The default cache is about four times the index's size, and is only written as it's used. A full cache is emptied and starts again. Its size doesn't count its table, of 28 bytes for each cell.
- A `cache_size` is raised if need be, to what one cell could take plus a byte for each cell of the grid. One above the default is lowered to what every cell together takes, if that's less, and such a cache is never emptied. One up to the default isn't measured, so that the planner starts quickly.
