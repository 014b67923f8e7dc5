# Reviews

## 2027-01-08, at 916ef98
One small bug, in corners. I found none in drawing, clipping, dashing, runs, tangents or fitting.

### Bug: a smooth disc has a corner, far past the stated radius
- **Input.** The filled disc of radius 52.2 round (0.3, 0.2), which is the cells with (10x − 3)² + (10y − 2)² ≤ 522². Its outline is the 293 of them that share a side with a cell outside. Give those in order to `Chain.closed`, and call `corners()`.
- **Right answer.** No corners. NOTES.md says that a disc whose center or radius isn't whole may have some up to a radius of about 23, or 37 without diagonal steps. README.md says about 40.
- **What it did.** It gave one corner, at (−14, −50), with a turn of 24.2°, or −24.2° the other way round. The 412-cell outline without diagonal steps has the same corner.
- **A larger one.** Without diagonal steps, the 700-cell outline of (100x − 54)² + (100y − 31)² ≤ 8828², whose radius is 88.28, has a corner of 19.5° at (−72, −50).
- It's rare: about one in a million random discs past those limits, all near radius 52.2 or 88.3. Rule 9, on whole radii, held.

### What I tried
All of it went through a program that added the package as a user would.
- README.md's example, the demo and both timing scripts.
- 200,000 sets of dashed shapes that reach the grid's edges, with dashes and gaps up to 2⁶³ − 1. Clipped segments and circles matched counting by hand, and polylines kept their cells when reversed.
- Corners and fits of about a million cleanly filled rectangles, with sides of 20 to 5,000, including ones that are nearly upright or have simple slopes. All met the promises. Of 152,000 ragged ones, with sides up to 40,000, just 2 weren't fitted with four vertices.
- Corners of drawn circles and filled discs at each whole radius from 2 to 6,000, of some 6 million other discs, and of 240,000 bends of 5° to 175°. Tangents of 200,000 scribbles.
- Timing the fits of 18,000 coils, zigzags and scribbles of 100,000 cells or more, mostly with a tolerance near their own width, and the corners of 54,000 long, nearly straight strokes. None was slow.

### For the owner to decide
These follow the notes, so they aren't bugs, but each could hurt a user.
- **A segment needn't have a dash at its `from`.** With `Dashes(2, 3)`, the one from (0, 0) to (0, 9) begins (0, 0), (0, 1). Drag its end to (−1, 9), and it begins (0, 3), (0, 4), so it no longer touches its anchor. This is the open question in NOTES.md.
- **A vertex that changes no solid cell can move a loop's dashes.** With `Dashes(2, 3)`, the closed polyline (0, 0), (6, 0), (3, −3) has (0, 0), (1, 0), (5, 0), (6, 0), (2, −2), (1, −1). Add the vertex (2, 0) on its first side, and it has (0, 0), (1, 0), (2, 0), (6, 0), (5, −1), (1, −1).

The owner has accepted the limits below before. They're unchanged:
- The box from (0, 0) to (200, 2) has no corners, with diagonal steps.
- At the tip of the stroke (1, 8), (0, 0), (4, 23), the tangent points toward smaller x, though the stroke crosses toward greater x.

One more is stated in README.md:
- Cells 17 to 1,016 of the segment from (0, 0) to (10007, 6181) are one straight run, but their fit at tolerance 0 has 227 vertices. At 1 it has two.
