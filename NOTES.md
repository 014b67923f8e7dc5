# Notes

## Rules that must always hold
1. A segment drawn backward has the same cells, in reverse, whether it's solid or dashed.
2. Clipping never shifts a cell. I get just the cells of the whole shape that are in my rectangle, in the same order.
3. What I draw follows the true line or circle, has no gaps but those between my dashes, and steps diagonally only if I allowed it.
4. Every solid segment is recognized as one straight run.
5. A run's band holds all of its cells, and no narrower band does.
6. A run can't be extended by the next cell at either end and stay straight.
7. No run is missed. Every straight stretch of my chain is inside one of the runs.
8. A cleanly filled rectangle with sides of 20 cells or more has four corners, one at each vertex.
9. A drawn circle has no corners, and nor does the outline of the filled disc x² + y² ≤ r², for each whole radius up to 200.
10. A fitted polyline, drawn again, follows my chain within the tolerance. At 0 it's exactly my chain, with a loop begun at its first vertex.
11. No fitted vertex is spare.
12. Reversing or clipping a polyline never shifts a cell, whether it's solid or dashed.
13. Dashing never adds or moves a cell. I get some of the solid shape's cells, in its order.
14. With a gap of 0, I get the solid shape.
15. Two open polylines, or two closed ones, with the same cells in the same order have the same dashes, unless their two ways round never differ, or not in their first 1,000 steps. An open one and a closed one needn't.

## Other rules
- Coordinates are 32-bit signed numbers, so that every product can be worked out exactly.
- Where a segment passes exactly between two cells, it takes the one with the greater x or y. Without diagonal steps, it takes the one with the greater x. So a segment's mirror image can differ at those cells.
- A circle starts at its greatest x, and sets off toward greater y. With a radius of 0, it's just its center.
- With diagonal steps, a circle is the usual midpoint circle, so a few radii, such as 4 and 11, have a square step on each diagonal. Without them, it's every cell that the true circle passes through.
- A clipped circle keeps the whole circle's order, so it can jump from one arc to another.
- A rectangle whose `min` is past its `max` is empty.
- A chain may be empty, cross itself or turn back. A closed chain may be given with its first cell again at the end, and that copy is dropped.
- "The longest straight runs" are all the runs that can't be extended at either end. They overlap, so they don't cut a chain into separate pieces. Fitting does that.
- A chain of one cell is one run, with the slope (1, 0) and no tangent.
- A chain turns exactly back at a cell that no straight run goes past, if the two runs that meet there have opposite slopes, or the shorter only retraces the longer. That cell has no tangent.
- A needle-sharp tip that doesn't turn exactly back has a tangent, across the tip. Where the two sides all but coincide, it can point the opposite way, as in a stroke from (1, 8) to (0, 0) to (4, 23).
- A run's slope is that of its narrowest band, which may not be the slope that it was drawn with.
- An open chain's ends aren't corners. Of two corners that are within half of a straight run of each other, only the sharper is reported. That run is either corner's side: the longest straight stretch that starts or ends at it. The sharper corner is the one whose turn is further beyond that of a smooth curve with such sides, so it may turn a little less. If they're equally sharp, which is reported can depend on where the chain starts and which way it goes.
- Where two sides are joined by a single step, that's one corner, at the outer of the step's two cells. The end of a level or upright bar that's two cells thick is such a step. If such a corner turns by more than 135°, it gives way to any other that's near, even a less sharp one.
- Where a chain is drawn with just level and upright sides, each of 6 steps or more, a corner between a level side and an upright one turns by exactly a right angle. Without diagonal steps, so does such a corner in any other chain, if both of its sides have 6 steps or more, and neither is still straight with two more.
- A traced rectangle's corner is within 2 cells of its vertex, or up to 2.08 within about 4° of upright. Two rectangles that are slightly tilted in opposite ways can have the same outline, and no cell that's within 2 of both of their vertices.
- A cleanly filled bar that's at least 10 cells thick and 20 long has two corners at each end, at any angle. One that's exactly level or upright has one at each end if it's two thick and at least 6 long, and two at each end if it's four thick and at least 29 long.
- Any other bar may lose some of its corners, or all of them. Tilted ones that are two to seven cells thick can have none, and so can short ones that are up to ten thick. With diagonal steps, a level or upright bar that's three thick has none, however long it is, since it has just the same cells as one with round ends.
- Only the circles and discs of rule 9 are promised no corners. Any other smooth shape may have some, and no size is known to be safe. That includes ellipses, and discs whose center or radius isn't whole.
- Angles are measured from the x axis toward the y axis.
- A polyline's cells are those of each side's segment, in order, with the cell at each join given once. A closed one has a last side back to its first vertex, and doesn't give that cell again.
- A polyline may cross itself or turn back, and a clipped one gives a cell each time that it passes it. It keeps its vertices as they were given, though a side from a vertex to itself adds no cell.
- Reversed, a closed polyline keeps its first cell, and has the rest in reverse.
- A fit's vertices cut the chain into pieces, each from one vertex to the next, both included. A loop's last piece goes round to its first vertex, so a lone vertex's piece is the whole loop.
- A piece fits if it and the drawn segment between its ends can be walked together from start to end, always within the tolerance of each other in x and in y. Either may wait, or both may step at once, but neither skips a cell or goes back. A negative tolerance is refused, even for an empty chain.
- A vertex is spare if the joined piece would fit without it. An open chain's ends and a loop's lone vertex are never spare. If a whole open chain fits, its ends are its only vertices. Otherwise a fit may have more than the fewest possible.
- At tolerance 0, at least 95 in 100 drawn polylines are fitted with no more vertices than they were drawn with. That's a share of those with 3 to 6 vertices at random in a square of 1,000 cells, whether they're open or closed, with diagonal steps or without.
- A fit's vertices are the same set of cells whichever way the chain goes, and wherever a loop starts. If a chain reads the same from two places, as one that goes out and back does, which visit to a cell is the vertex can differ.
- At tolerance 2, a cleanly filled rectangle with sides of 20 or more is fitted with four vertices, each within 3 cells of a true one in x and in y. With edges that wander by up to half a cell, at least 99 in 100 still have four.
- Such a ragged shape is filled up to an edge that's anywhere within half a cell of the true one, measured straight across it. That edge may wave, drift, jump between the two extremes, or differ for every cell. The 99 in 100 is a share of such rectangles taken at random, and not of ones that are picked to be hard.
- A dashed shape has a dash's cells, skips a gap's, and so on in turn, until it runs out. Each cell counts as one, whether its step is diagonal or not, and each time that it's passed. The pattern carries on through a polyline's joins.
- A dash of less than 1 is refused, and so is a negative gap. If both are wrong, the failure names the dash. Neither has an upper limit.
- On a segment or an open polyline, the pattern begins with a dash at the lesser end: the one with the smaller x, or else the smaller y. The cells still come in the order that they're drawn.
- Round a circle or a closed polyline, the pattern begins with a dash at the first cell, so the last dash may run into the first. Round a circle, it goes the way that the cells do.
- On a polyline that ends where it starts, whether it's closed or open, the pattern sets off toward the greater of the two cells on either side of the first, by x and then y. If they're the same cell, the next two decide, and so on.
- If those two ways never differ, or not in their first 1,000 steps, the pattern sets off toward the greater of the vertices on either side of the first cell. If they're the same, the next two decide, and so on. A vertex that's repeated in a row counts once.
- If a polyline passes the same vertices either way, as one that goes out and back does, the pattern follows the drawing. Reversing it changes nothing, so its dashed cells come in the same order too.
