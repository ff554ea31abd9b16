# Notes

## Open questions about the spec
- **Does "a small controller" mean a microcontroller?** Stet has no 32-bit target yet, so it's taken to mean a small 64-bit board. Planning uses whole numbers only, and all of its memory is set aside at the start.
- **What does "cheapest" measure?** It's taken to be time: the milliseconds that the slowest joint needs, added up over the route's moves.
- **Where does a route start if the arm is partway through a move?** Routes run between the network's poses, so the caller has to finish the move or back out of it first.

## Rules that must always hold
1. A move is blocked exactly when its recorded sweep includes an occupied cell.
2. The route that I get uses no blocked move, and is the cheapest one left. I'm told that there's none only when there's none.
3. Removing or moving an obstacle never frees a move that another still blocks.
4. A move's recorded sweep has every cell that the arm touches on the way, so an unblocked move hits nothing.
5. No move that's laid out takes the arm into the table, into itself, past a joint's limit or out of the grid.
6. A saved roadmap loads as it was saved, and a damaged one is refused.
7. Replanning computes no geometry and allocates no memory.
