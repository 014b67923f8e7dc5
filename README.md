# digital
This Stet package draws segments, polylines and circles as exact chains of grid cells, solid or dashed. It also works backward, from a chain of cells to its straight runs, tangents and corners, and to a polyline that fits it. It's meant for pixel editors and outline analyzers.

## An example
Add the package with `stet add DIR grid/digital`, where DIR is this folder.

```stet
import grid/digital { Cell, Chain, Circle, Dashes, Polyline, Rect, Segment }

fn show(name: Str, cells: [Cell]) {
  Console.print("{name}: {cells.map(cell => "({cell.x}, {cell.y})").join(" ")}")
}

fn main() {
  show("segment", Segment(Cell(0, 0), Cell(5, 2)).cells().list())

  // These shapes are huge, but only their cells in the window are visited.
  window = Rect(Cell(0, 0), Cell(63, 63))
  horizon = Circle(Cell(32, 1_000_020), 1_000_000, :four)
  Console.print("circle: {horizon.cells_in(window).count()} cells show")
  guide = Segment(Cell(-2_000_000_000, 0), Cell(2_000_000_000, 0))
  show("first dashes", guide.dashed_cells_in(Dashes(4, 3), window).list()[..5])

  // Draw a stroke, and work backward from just its cells.
  stroke = Chain.open(Polyline.open([Cell(0, 0), Cell(10, 0), Cell(10, 10)]).cells().list())
  for run in stroke.runs() { show("run", [stroke.cell(run.first), stroke.cell(run.last)]) }
  for corner in stroke.corners() { show("corner", [stroke.cell(corner.index)]) }

  // Fit a polyline to within one cell, and drag its last vertex.
  var vertices = stroke.fit(1).polyline.vertices
  show("vertices", vertices)
  vertices[2] = Cell(15, 12)
  Console.print("new stroke: {Polyline.open(vertices).size()} cells")
}
```

It prints this:

```text
segment: (0, 0) (1, 0) (2, 1) (3, 1) (4, 2) (5, 2)
circle: 64 cells show
first dashes: (2, 0) (3, 0) (4, 0) (5, 0) (9, 0)
run: (0, 0) (10, 0)
run: (10, 0) (10, 10)
corner: (10, 0)
vertices: (0, 0) (10, 0) (10, 10)
new stroke: 23 cells
```

To see some shapes drawn as text, run `stet run demo/main.stet`.

## Drawing
Each shape, chain and tracker takes a last argument, which is `:eight` (the default) to allow diagonal steps, or `:four` to forbid them.

- `Segment(from, to)` includes both of its ends.
- `Polyline.open(vertices)` joins each vertex to the next, and gives the cell at each join once. `Polyline.closed(vertices)` has a last side back to its first vertex, and doesn't give that cell again.
- `Circle(center, radius)` starts at its greatest x, and sets off toward greater y. With a radius of 0, it's just its center.

A shape's `cells()` iterates over its cells in order, and `list()` collects them. `cells_in(Rect(min, max))` gives just those in a rectangle, which includes `min` and `max`. `size()` counts the cells, and `cell(index)` gives any one. A segment's or a polyline's `reversed()` has the same cells in reverse, except that a closed polyline keeps its first.

## Dashing
`Dashes(dash, gap)` is a pattern, with both lengths in cells. Pass it to a shape's `dashed_cells(dashes)` or `dashed_cells_in(dashes, rect)` to get the cells that are in a dash, in the shape's order.

The pattern begins with a dash, carries on through joins, and stops where the shape does. A cell counts as one each time that it's passed, even after a diagonal step. The shape decides where the pattern begins, so reversing it moves no dash:
- On a segment or an open polyline, it begins at the end with the smaller x, or else the smaller y. So the cells that you get may start partway through the pattern.
- On a circle, or a polyline that ends where it starts, it begins at the first cell, and the last dash may run into the first. It sets off toward the greater of the two cells on either side of the first, by x and then y, as a circle is drawn. If they're the same cell, the next two decide, and so on.

## Finding runs, tangents and corners
Make a stroke with `Chain.open(cells)`, or a loop with `Chain.closed(cells)`. Each cell has to be a neighbor of the one before. A chain may be empty, cross itself or turn back.

Cells are *straight* if they take the fewest possible steps between their ends, and some band holds them all. A *band* with the slope (dx, dy) is the cells for which `0 <= dx * y - dy * x - low < width`. Its width is `max(|dx|, |dy|)` with diagonal steps, and `|dx| + |dy|` without.

- `runs()` gives every straight run that can't be extended, with its `first` and `last` indexes, `band` and `slope()`. Runs overlap. In a loop, `last` can be past the end, so look cells up with `chain.cell(index)`, which goes round.
- `tangents()` estimates a unit vector for each cell, or gives none where the chain has no direction.
- `corners()` estimates where the chain turns more sharply than a smooth curve could. Each corner has an `index`, and a `turn` in radians from the x axis toward the y axis. It also works on an outline that's traced from a filled shape.

To follow a stroke as it's drawn, make a `Tracker(first)`. Its `push(cell)` returns false, and changes nothing, if the stroke would no longer be straight. `band()` is the narrowest band so far.

## Fitting a polyline
`chain.fit(tolerance)` cuts a chain into pieces at a few of its cells, and gives their `indexes` and the `polyline` through them. The tolerance is a whole number of cells. Use 0 to get back exactly the chain's cells, or about 2 to simplify a traced outline.

A piece *fits* if it and the drawn segment between its ends can be walked together from start to end, always within the tolerance of each other in x and in y. Either may wait, or both may step, but neither skips a cell or goes back. A vertex is *spare* if the joined piece would fit without it, unless it's an open chain's end or a loop's lone vertex. In a fit, every piece fits, and no vertex is spare.

## What's proved
Drawing:
- A segment joins its ends in the fewest allowed steps, and the true line touches each cell. Of the cells that are as many steps along, it takes the nearest to that line. A tie goes to the greater x or y, and to the greater x without diagonal steps.
- A polyline's cells are its sides' segments, joined as described above, and they make a valid chain. Its `size()`, `cell(index)` and `cells()` agree.
- A circle has exactly the midpoint circle's cells or, without diagonal steps, exactly those that the true circle passes through. Either way, the true circle passes through each. It starts as described, goes round once from neighbor to neighbor, and repeats no cell.
- A dashed shape has exactly the cells that the pattern counts off, as described. They're some of the solid cells, in order, and all of them if the gap is 0.
- Clipping any shape, solid or dashed, gives exactly its cells that are in the rectangle, in the same order.
- Reversing a segment or a polyline, solid or dashed, gives the cells described above. If a polyline reads the same both ways, its dashed cells may keep their order instead.
- Two open polylines, or two closed ones, with the same cells in the same order have the same dashes, unless their two ways round never differ, or not in their first 1,000 steps.

Runs, tangents and corners:
- A chain accepts exactly the lists in which each cell is a neighbor of the one before, and holds those cells. If a loop's first cell is given again at its end, that copy is dropped. `chain.cell(index)` goes round a loop in both directions.
- Every solid segment is recognized as one run, if the chain makes the same choice of `:four` or `:eight`.
- The runs are exactly the straight stretches that can't be extended at either end, each once and in order. Every straight stretch is inside one.
- A tracker takes a cell exactly when its cells stay straight.
- A run's or a tracker's band holds all of its cells, and no narrower band does. Its slope is in lowest terms, and points the way that the chain goes.
- `tangents()` has an entry for each cell. Corners' indexes increase, and none is an open chain's first or last. A cell that's passed twice can be a corner twice.

Fitting:
- `fit` always finishes. Every piece fits, and no vertex is spare. If a whole open chain fits, its ends are its only vertices.
- The indexes increase, and include an open chain's ends. Only an empty chain has none. The polyline has the cells at those indexes as its vertices, and is open or closed, and allows diagonal steps, as the chain does.
- Drawn again, the polyline can be walked together with the whole chain within the tolerance. At 0 it has exactly the chain's cells, with a loop begun at its first vertex.

`Dashes`, `fit` and making a chain are proved to fail just as listed under Limits. Apart from the mistakes listed there, drawing, dashing, clipping, tracking, making a chain and finding its runs, tangents, corners or fit never panic, unless memory runs out. That isn't proved of making a polyline, which a polyline's `reversed()` and a chain's `fit` also do.

The proofs take their definitions on trust. Tests compare "straight", "fits", "in a dash", "in the rectangle" and the midpoint rule with slow, plain versions.

## What's only tested
No proof says which cells have a tangent or which way it points, which cells are corners or how far they turn, which valid fit is chosen, or how fast a call is. Tests cover the promises here, those under Limits for bars, circles and discs, and NOTES.md's rules on which corner is reported. The other figures for corners and speed come from measuring.

- A circle's tangents are within 8° of the true ones at radius 10, 3° at 100 and 1° at 1000. Tangents are reversed with the chain, and don't depend on where a loop starts. They're missing at a lone cell, and where the chain turns exactly back, even for part of the way.
- A drawn regular polygon of radius 40, with 3, 4, 5, 6 or 8 sides, has a corner within a cell of each vertex.
- If a chain has just level and upright sides, of 6 steps or more, a corner between a level one and an upright one turns by exactly a right angle.
- The outline of a cleanly filled rectangle, with sides of 20 cells or more, has exactly four corners, at any angle and position, from any start and either way. Each is within about 2 cells of its vertex, and turns the way that the chain goes, by 70° to 110°. An open piece has the corner too, given 14 cells on each side.
- At tolerance 2, that outline is fitted with four vertices, each within 3 cells of a true one in x and in y. If the edges wander by up to half a cell, at least 99 in 100 still have four.
- At tolerance 0, at least 95 in 100 drawn polylines get no more vertices than they had, though not always the same ones. That's a share of those with 3 to 6 vertices at random in a square of 1,000 cells, open or closed, with or without diagonal steps.
- A fit's vertices are the same set of cells whichever way the chain goes, and wherever a loop starts. So a loop's first cell needn't be one.
- A polyline that traces a segment or a circle has the same dashes as that does.

## Limits
### What fails or panics
- `Circle` fails if the radius is negative, or a cell would be off the grid.
- `Dashes` fails if the dash is less than 1, or the gap is negative. Neither has an upper limit.
- Making a chain fails with the index of the first cell that isn't a neighbor of the one before. A cell isn't its own neighbor, and a loop's closing step is looked at last.
- `fit` fails with `NegativeTolerance` if the tolerance is negative.
- `Cell(x, y)` panics unless each coordinate is from −2³¹ to 2³¹ − 1, so check a number from outside with `Coordinate.of(n)`.
- `cell(index)` panics if there's no such cell. Making a polyline of 2⁶³ cells or more panics too, but that takes over a billion vertices.

### Dashes, tangents and fits
- If a polyline's two ways round never differ, or not in their first 1,000 steps, its vertices decide which way the dashes go, as NOTES.md describes. Only then can a vertex that changes no solid cell change the dashes.
- At a needle-sharp tip, the tangent points across the tip, and may have the wrong sign, as in the stroke through (1, 8), (0, 0) and (4, 23).
- A fit may have more than the fewest possible vertices. At tolerance 0, even a straight run needs more than its ends, unless it's exactly the segment between them.

### Corners
- A corner needs about 6 straight cells on each side for a right angle, and 12 for half of one, so a very small square has none.
- A gentle corner can be some way from its vertex: about 3 cells for a turn of 20°, and 12 for one of 5°.
- A filled rectangle's corner is within 2 cells of its vertex in x and in y. Within about 4° of upright, that can rarely be 2.08, since a slight tilt either way can give the same cells.
- A cleanly filled bar that's at least 10 cells thick and 20 long has two corners at each end, at any angle and position. A level or upright one has one at each end if it's two thick and at least 6 long, and two if it's four thick and at least 29 long.
- Any other bar may lose some or all of its corners, however long it is. Short ones up to ten thick can have none, and so can tilted ones two to seven thick. With diagonal steps, a level or upright bar that's three thick has none, and nor do the outlines of |4x + 3y| ≤ 96, |4y − 3x| ≤ 5 and of |4x + 3y| ≤ 90, |4y − 3x| ≤ 15.
- Only a drawn circle and the outline of the disc x² + y² ≤ r², for each whole radius up to 200, are promised no corners. Any other smooth shape may have some, including ellipses and discs whose center or radius isn't whole, and no size is known to be safe. The outline of (10x − 3)² + (10y − 2)² ≤ 522² has one at (−14, −50).
- Nothing more is promised for traced outlines. A smaller shape may lose corners, and a ragged edge may lose or gain some.

### Speed
- `size()`, `cell(index)` and a tracker's `push` take constant time, except that a polyline's `cell` takes a binary search. Clipping takes a binary search, or one for each side of a polyline.
- Dashing a large shape takes one to three times as long as drawing it solid, and less with long gaps, which aren't walked. A polyline that comes back along its own cells takes up to about 50 microseconds more.
- Runs, tangents and corners take time in proportion to the total length of the runs. On a circle of two million cells, each takes one or two tenths of a second.
- Fitting two million cells usually takes about a second, and up to about 3, however large the tolerance is. That's measured on circles, segments, spirals, zigzags, coils and laps of a tiny square. No bound is known for every chain.
