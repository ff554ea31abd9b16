# Notes

## Open questions about the spec
None.

## Rules that must always hold
1. A move is blocked exactly when its recorded sweep includes an occupied cell. Its sweep is those of its stretches together.
2. The route that I get uses no blocked move, unless only the obstacle that I named blocks it, and is the cheapest one left. I'm told that there's none only when there's none.
3. Removing or moving an obstacle never frees a move that another still blocks.
4. A move's recorded sweep has every cell that the arm touches on the way, so an unblocked move hits nothing. A laid-out stretch's sweep has every cell that the arm touches in that stretch, including at both of its ends.
5. No move that's laid out takes the arm into the table, into itself, past a joint's limit or out of the grid. No pose or move that's laid out puts the tip into a link that it has to clear.
6. A saved roadmap loads as it was saved, with its stretches, and a damaged one is refused.
7. Replanning computes no geometry and allocates no memory.
8. Planning never panics or hangs, on any roadmap that was accepted.
9. Asking for a route, even one that names an obstacle, or making a call that's refused, changes no obstacle and no blocked move.
10. From partway through a move, the way that I'm sent along travels no stretch whose sweep has a cell of an obstacle that I didn't name, however obstacles have overlapped, moved or gone.
11. No open way and route together are cheaper than that answer, and I'm told that there's none only when there's none.
12. The obstacle that I name is never the reason that I get a dearer route, or none.
13. Naming an obstacle lasts for that request alone. One that names none gets the same answer as if none had ever been named.
14. A station that has a clear straight move to station 0 is never reported as cut off, and on an empty table there's a route between any two stations of a laid-out roadmap.
15. A roadmap that I've already saved gives the answers that it always has, with any cache size.

## Other rules
- The controller is a 64-bit board. Planning uses whole numbers only, and all of its memory is set aside at the start. Speed comes before memory, so by default that includes a cache of about four times the index's size, which is only written as it's used.
- Cheapest means quickest: the milliseconds that the slowest joint needs, added up over the route's moves.
- A move can be made in either direction, at the same cost. A cost is at least 1, and includes no time for speeding up or slowing down.
- A sweep includes both of the move's poses, so there's no route into or out of a pose that an obstacle touches.
- The route from a pose to itself has no moves and costs 0, whatever is occupied.
- If several routes are the cheapest, the same roadmap and blocked moves always give the same one, whatever was asked before. It's the one that tests/plain_search.tests finds.
- Every move of a roadmap has the same number of stretches, from 1 to 16, and any other number is refused. They're exactly equal shares of its time, in order from its first pose, so a border may fall between two milliseconds. Their number changes no pose, move or cost.
- A place on a move is in whole milliseconds from its first pose, from 0 to its cost, whichever way the arm was going. It assumes a steady speed, so an arm that's a quarter of the way there is at a quarter of the cost, however long that took.
- The way to an end of a move is open exactly when no stretch that it travels has an occupied cell in its sweep. From inside a stretch both ways travel it, and from a border each travels only the stretches on its side. The way to an end that the arm is at is always open.
- If both ends give the same total, the nearer one is chosen, and then the move's first pose.
- Either kind of request may name one obstacle that the arm may touch. It gets the very answer that it would if that obstacle had been removed, ties included, and the other rules here apply to that table. So any other obstacle still blocks, even in the same cells, and naming one that isn't on the table makes no difference.
- The owner has settled that naming a part doesn't excuse a sensor's reading of it, since that may be a hand.
- README.md has to warn that any link may touch the named obstacle, anywhere along the route.
- Naming a number that isn't one of the planner's obstacles is refused, even from a pose to itself.
- If a request has several faults, its error names the first of the start, the goal and the obstacle. From partway through a move, it's the first of the move, the place, the goal and the obstacle.
- A sweep errs on the safe side. It may include a cell that the arm only comes near in that move or stretch, but none whose center stays 1.12 cells away. Which of those it includes depends on the number of stretches, so a near miss may block a move with one number and not with another.
- A file from before there were stretches loads with one. A roadmap with one stretch is still saved in that format, and one with more is saved in format 2, which older programs refuse as unknown.
- A link is a rod with rounded ends. Anything that the arm carries has to fit within its last link.
- Rule 5 has two exceptions. The mount may rest on the table, and so may the link that pivots on it, whose far end has to be clear. The mount is the links before the first whose end can move, such as a turntable, or a plate whose joint has equal limits. It may come up through the table, but a link that moves can't start under it. And two links aren't checked against each other if they meet at a joint, or if the links between them are at most 0.5 mm longer than their two radii together, so the joints' limits have to keep those apart.
- The tip is checked as one more link, with no length and the last link's radius. So the last link counts among those between it and any other.
- README.md has to warn of both exceptions, since the program doesn't. The shaft of a link that pivots lower than its own radius may dip into the table, and any link's shaft may pass through a wide link that's close to it along the arm. It also has to say that a roadmap from before the tip was checked has to be laid out again.
- A pose or a move that comes within 0.5 mm of the table, the grid's edges or the arm itself may be left out. A station that does is refused.
- The stations are taken in order. One that has no route to station 0, counting the moves added so far, gets the straight move between the two if that's clear. So a network that already joins its stations gains no move.
- Laying out fails if a station is still cut off after all have been tried, and names the lowest. Other poses may be cut off. It also fails if fewer than one pose in 10,000 is clear.
- Joints turn, and don't slide or wrap around. Their limits are within ten turns of 0, lengths are at most a kilometer, and a cell is at least a micrometer, so that checking a move ends and rounding stays small.
- The count of cells, each cost, and the index's size in bytes have to fit in 32 bits. There may be 2^29 poses and 2^32 - 2 moves, so that nothing in a search can overflow. The owner has settled that each stretch counts as a move there, so with 16 stretches there may be 268 million moves.
- The part of a box that's outside the grid is ignored, since a laid-out arm never goes there. So one that's wholly under it has no cells, and README.md has to warn that a thin part that's read too low blocks nothing.
- A planner's `cache_size` never changes an answer. It's raised if need be, to what one cell could take plus a byte for each cell of the grid, and a full cache is emptied and starts again. It doesn't count the cache's table, of 28 bytes for each cell.
- A `cache_size` above the default is lowered to just what every cell together takes, if that's less, and such a cache is never emptied. One up to the default isn't measured, so that the planner starts quickly.
- Rule 7 has one exception. If you store a smaller roadmap's route over the one that `route` or `route_from_move` lent, the next request for a route allocates the memory that you took away.
- Removing an obstacle that isn't on the table does nothing.
