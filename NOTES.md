# Notes

## Open questions
- **What are "the longest straight runs"?** They're taken to be all the runs that can't be extended at either end, as the spec's last rule suggests. Such runs overlap, so they don't cut a chain into separate pieces.
- **How large is the grid?** The spec doesn't say. Coordinates are 32-bit signed numbers, so that every product can be worked out exactly.

## Rules that must always hold
1. A segment drawn backward has the same cells, in reverse.
2. Clipping never shifts a cell. I get just the cells of the whole shape that are in my rectangle, in the same order.
3. What I draw follows the true line or circle, has no gaps, and steps diagonally only if I allowed it.
4. Every drawn segment is recognized as one straight run.
5. A run's band holds all of its cells, and no narrower band does.
6. A run can't be extended by the next cell at either end and stay straight.
7. No run is missed. Every straight stretch of my chain is inside one of the runs.
