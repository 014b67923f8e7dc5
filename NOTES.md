# Notes

## Open questions
- **What are "the longest straight runs"?** They're taken to be all the runs that can't be extended at either end, as the spec's last rule suggests. Such runs overlap, so they don't cut a chain into separate pieces.
- **How large is the grid?** The spec doesn't say. Coordinates are 32-bit signed numbers, so that every product can be worked out exactly.
- **Must a traced rectangle's corner be within exactly 2 cells of its vertex?** It can't always be. Two rectangles that are slightly tilted in opposite ways can have the same outline, and no cell that's within 2 of both of their vertices. So within about 4° of upright, up to 2.08 is allowed. That's still within 2 cells of the cell that holds the vertex.
- **Should the end of a thin bar always have a corner?** With diagonal steps, an upright or level bar that's three cells thick has none, however long it is. One that's two thick has one at each end, and one that's four has two, if it's at least 29 cells long. Tilted at random, nearly half of the filled bars that are three thick have none, or about one in eight without diagonal steps. The upright bar has just the same cells as one with round ends, so the alternative is to report a corner at every tight U-turn, round or not.
- **May a small filled disc have corners?** If its center or radius isn't whole, it often does, up to a radius of about 23, or 37 without diagonal steps. Between radius 5 and 10, that's 6% of them, or half without diagonal steps. The alternative is to ask more of every corner, so that small polygons would lose some of theirs.
- **Should a needle-sharp tip have a tangent?** It has one, across the tip, unless the chain turns exactly back. But where the two sides all but coincide, their slopes can't tell which is on which side, so that tangent can point the opposite way. A stroke from (1, 8) to (0, 0) to (4, 23) is one such. The alternative is to give none above some angle, which would also drop many that are right.

## Rules that must always hold
1. A segment drawn backward has the same cells, in reverse.
2. Clipping never shifts a cell. I get just the cells of the whole shape that are in my rectangle, in the same order.
3. What I draw follows the true line or circle, has no gaps, and steps diagonally only if I allowed it.
4. Every drawn segment is recognized as one straight run.
5. A run's band holds all of its cells, and no narrower band does.
6. A run can't be extended by the next cell at either end and stay straight.
7. No run is missed. Every straight stretch of my chain is inside one of the runs.
8. A cleanly filled rectangle with sides of 20 cells or more has four corners, one at each vertex.
9. A drawn circle has no corners, and nor does the outline of the filled disc x² + y² ≤ r², for each whole radius up to 200.

## Other rules
- Where a segment passes exactly between two cells, it takes the one with the greater x or y. Without diagonal steps, it takes the one with the greater x. So a segment's mirror image can differ at those cells.
- A circle starts at its greatest x, and sets off toward greater y. With a radius of 0, it's just its center.
- With diagonal steps, a circle is the usual midpoint circle, so a few radii, such as 4 and 11, have a square step on each diagonal. Without them, it's every cell that the true circle passes through.
- A clipped circle keeps the whole circle's order, so it can jump from one arc to another.
- A rectangle whose `min` is past its `max` is empty.
- A chain may be empty, cross itself or turn back. A closed chain may be given with its first cell again at the end, and that copy is dropped.
- A chain of one cell is one run, with the slope (1, 0) and no tangent.
- A chain turns exactly back at a cell that no straight run goes past, if the two runs that meet there have opposite slopes, or the shorter only retraces the longer. That cell has no tangent.
- A run's slope is that of its narrowest band, which may not be the slope that it was drawn with.
- An open chain's ends aren't corners. Of two corners that are within half of a straight run of each other, only the sharper is reported. That run is either corner's side: the longest straight stretch that starts or ends at it. The sharper corner is the one whose turn is further beyond that of a smooth curve with such sides, so it may turn a little less. If they're equally sharp, which is reported can depend on where the chain starts and which way it goes.
- Where two sides are joined by a single step, that's one corner, at the outer of the step's two cells. So a bar that's two cells thick has one corner at each end, given the 6 cells of length that a corner needs. If such a corner turns by more than 135°, it gives way to any other that's near, even a less sharp one.
- Angles are measured from the x axis toward the y axis.
