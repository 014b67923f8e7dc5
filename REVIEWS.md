# Reviews

## 2027-01-08, at 916ef98
One small bug, in corners. I found none in drawing, clipping, dashing, runs, tangents or fitting.

### Bug: a smooth disc has a corner, far past the stated radius
- **Input.** The filled disc of radius 52.2 round (0.3, 0.2), which is the cells with (10x − 3)² + (10y − 2)² ≤ 522². Its outline is the 293 of them that share a side with a cell outside. Give those in order to `Chain.closed`, and call `corners()`.
- **Right answer.** No corners. NOTES.md says that a disc whose center or radius isn't whole may have some up to a radius of about 23, or 37 without diagonal steps. README.md says about 40.
- **What it did.** It gave one corner, at (−14, −50), with a turn of 24.2°, or −24.2° the other way round. The 412-cell outline without diagonal steps has the same corner.
- **A larger one.** Without diagonal steps, the 700-cell outline of (100x − 54)² + (100y − 31)² ≤ 8828², whose radius is 88.28, has a corner of 19.5° at (−72, −50).
- It's rare: about one in a million random discs past those limits, all near radius 52.2 or 88.3. Rule 9, on whole radii, held.

### What I tried
All of it went through a program that added the package as a user would.
- README.md's example, the demo and both timing scripts.
- 200,000 sets of dashed shapes that reach the grid's edges, with dashes and gaps up to 2⁶³ − 1. Clipped segments and circles matched counting by hand, and polylines kept their cells when reversed.
- Corners and fits of about a million cleanly filled rectangles, with sides of 20 to 5,000, including ones that are nearly upright or have simple slopes. All met the promises. Of 152,000 ragged ones, with sides up to 40,000, just 2 weren't fitted with four vertices.
- Corners of drawn circles and filled discs at each whole radius from 2 to 6,000, of some 6 million other discs, and of 240,000 bends of 5° to 175°. Tangents of 200,000 scribbles.
- Timing the fits of 18,000 coils, zigzags and scribbles of 100,000 cells or more, mostly with a tolerance near their own width, and the corners of 54,000 long, nearly straight strokes. None was slow.

### For the owner to decide
These follow the notes, so they aren't bugs, but each could hurt a user.
- **A segment needn't have a dash at its `from`.** With `Dashes(2, 3)`, the one from (0, 0) to (0, 9) begins (0, 0), (0, 1). Drag its end to (−1, 9), and it begins (0, 3), (0, 4), so it no longer touches its anchor. This is the open question in NOTES.md.
- **A vertex that changes no solid cell can move a loop's dashes.** With `Dashes(2, 3)`, the closed polyline (0, 0), (6, 0), (3, −3) has (0, 0), (1, 0), (5, 0), (6, 0), (2, −2), (1, −1). Add the vertex (2, 0) on its first side, and it has (0, 0), (1, 0), (2, 0), (6, 0), (5, −1), (1, −1).

The owner has accepted the limits below before. They're unchanged:
- The box from (0, 0) to (200, 2) has no corners, with diagonal steps.
- At the tip of the stroke (1, 8), (0, 0), (4, 23), the tangent points toward smaller x, though the stroke crosses toward greater x.

One more is stated in README.md:
- Cells 17 to 1,016 of the segment from (0, 0) to (10007, 6181) are one straight run, but their fit at tolerance 0 has 227 vertices. At 1 it has two.

## 2027-01-08, at f0ce064
A second look, at what the review above didn't try. One small bug, where the dashes follow NOTES.md but not README.md. The code hasn't changed, so the bug above is still open.

### Bug: a polyline with just a circle's cells has other dashes than the circle
- **Input.** The closed polyline (2, 0), (1, 2), (−1, 2), (−2, 1), (−2, −1), (−1, −2), (1, −2), (2, −1), with `Dashes(2, 2)`. Its `cells()` equal those of `Circle(Cell(0, 0), 2)`, with the same start and order.
- **Right answer.** The circle's dashes: (2, 0), (2, 1), (−1, 2), (−2, 1), (−1, −2), (0, −2). README.md says, under "What's only tested", that "a polyline which traces a segment or a circle has the same dashes as that does".
- **What it did.** It gave (2, 0), (0, 2), (−1, 2), (−2, −1), (−1, −2), (2, −1), which is the pattern going round the other way.
- NOTES.md's rule on setting off toward the greater vertex asks for what it did, so the two pages disagree. It's the same rule that lets an added vertex move a loop's dashes, above.

### What I tried
All of it went through a program that added the package as a user would. Each shape was tried with and without diagonal steps, except the drawn polylines that were fitted. None of these broke a promise:
- Every chain of up to 7 steps, or 11 without diagonal ones, which is 8 million. Tangents were missing just where NOTES.md says. Fits at 0 and 1 had the same vertices either way, and from every start of those that close.
- Corners of 8.7 million open arcs of drawn circles, of whole circles from radius 6,001 to 13,999, and of 3,000 arcs with radii up to about a billion.
- Corners of 12 million open pieces of filled rectangles, with 14 or 15 cells on each side. The worst was 2.06 cells from its vertex, near upright, and the worst turn was 12° out.
- Corners of the drawn regular polygons at every tenth of a degree, and of 2.4 million drawn Vs that turn by 80° to 179°. Each V had one, within 2 cells of its tip and with the right sign.
- Corners and fits of 900,000 rectangles that were traced along the pixels' edges, or by the cells just outside, and of 3,000 that are about 20 wide and 5,000 or more long. Discs that were traced in those ways had no corners up to radius 1,000, but for one outside a disc of radius 2.
- Fits of 400,000 narrow, ragged rectangles at five fixed tilts, including upright and 45°. All but 4 had four vertices.
- Timing runs, tangents, corners and fits at eight tolerances up to 2⁶³ − 1, on 44 chains of 2 to 4 million cells. They included random walks, Hilbert curves, waves, hatching and laps, open and closed. No call took over 1.5 seconds.

### For the owner to decide
The notes allow these, but each could hurt a user.
- **A drawn triangle can be fitted with hundreds of vertices at tolerance 0.** The cells of the closed polyline (136, 905), (252, 228), (246, 134) get 354, though those three draw them exactly. A third of random triangles in a square of 1,000 cells got more than three. At tolerance 1 or 2, none did.
- **Tilted bars lose their corners outside README.md's "three to five cells thick".** With diagonal steps, the outline of |4x + 3y| ≤ 90, |4y − 3x| ≤ 15, which is 36 by 6, has none. That's rare at 6 thick, and I saw none lost at 7 or more.
- **So do those that are two thick,** though NOTES.md gives such a bar one at each end, before it says that a thin bar's end may have none. The outline of |4x + 3y| ≤ 96, |4y − 3x| ≤ 5 has none. Tilted at random, 7% of filled bars that are two thick lack a corner at one end or both, or 28% without diagonal steps. Those that I drew as two segments a cell apart had both.
