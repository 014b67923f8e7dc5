# Notes

## Rules that must always hold
1. Reversing or clipping never shifts a cell, whether a shape is solid or dashed. A reversed segment or polyline has the same cells, and a segment's come in reverse. Clipping gives me just the cells of the whole shape that are in my rectangle, in the same order.
2. What I draw follows the true line or circle, has no gaps but those between my dashes, and steps diagonally only if I allowed it.
3. Dashing never adds or moves a cell. I get some of the solid shape's cells, in its order, and all of them with a gap of 0.
4. Two open polylines, or two closed ones, with the same cells in the same order have the same dashes, unless their two ways round never differ, or not in their first 1,000 steps. An open one and a closed one needn't.
5. Every solid segment is recognized as one straight run.
6. A run's band holds all of its cells, and no narrower band does.
7. A run can't be extended by the next cell at either end and stay straight, and no run is missed. Every straight stretch of my chain is inside one of the runs.
8. A cleanly filled rectangle with sides of 20 cells or more has four corners, one at each vertex.
9. A drawn circle has no corners, and nor does the outline of the filled disc x² + y² ≤ r², for each whole radius up to 200.
10. A fitted polyline, drawn again, follows my chain within the tolerance. At 0 it's exactly my chain, with a loop begun at its first vertex.
11. No fitted vertex is spare.

## Other rules
These are the ones that neither SPEC.md nor README.md gives.

### Drawing and dashing
- A segment's mirror image can differ where the segment passes exactly between two cells.
- With diagonal steps, circles of a few radii, such as 4 and 11, have a square step on each diagonal.
- A clipped circle can jump from one arc to another. A rectangle whose `min` is past its `max` is empty.
- A polyline may cross itself or turn back, and gives a cell each time that it passes it, clipped or not. It keeps its vertices as they were given, though a side from a vertex to itself adds no cell.
- If a dash and its gap are both wrong, the failure names the dash.
- Where a polyline's vertices decide which way its dashes go, the pattern sets off toward the greater of the vertices on either side of the first cell. If they're the same, the next two decide, and so on. A vertex that's repeated in a row counts once. If it passes the same vertices either way, as one that goes out and back does, the pattern follows the drawing, so reversing it doesn't even change the order of its dashed cells.

### Runs and tangents
- A run's slope is that of its narrowest band, which may not be the slope that it was drawn with. A chain of one cell is one run, with the slope (1, 0).
- A chain turns exactly back, and so has no tangent, at a cell that no straight run goes past, if the two runs that meet there have opposite slopes, or the shorter only retraces the longer.
- A tangent's angle is measured from the x axis toward the y axis.

### Corners
- A corner's *arms* are the longest straight stretches that end and start at it. If two corners are no further apart than half of the arm that leads from either toward the other, only the sharper is reported. That's the one whose turn is further beyond that of a smooth curve with such arms, so it may turn a little less. If they're equally sharp, which is reported can depend on where the chain starts and which way it goes.
- Where two arms are joined by a single step, that's one corner, at the outer of the step's two cells. The end of a level or upright bar that's two cells thick is such a step. If such a corner turns by more than 135°, it gives way to any other that's near, even a less sharp one.
- Without diagonal steps, a corner between a level side and an upright one turns by exactly a right angle even in a chain that has other kinds of sides, if both have 6 steps or more, and neither is still straight with two more.

### Fitting
- A piece includes the vertices at both of its ends. A loop's last piece goes round to its first vertex, so a lone vertex's piece is the whole loop.
- If a chain reads the same from two places, as one that goes out and back does, which visit to a cell is the vertex can depend on where it starts and which way it goes.
- A rectangle whose edges wander is filled up to an edge that's anywhere within half a cell of the true one, measured straight across it. That edge may wave, drift, jump between the two extremes, or differ for every cell. README.md's 99 in 100 is a share of such rectangles taken at random, and not of ones that are picked to be hard.
