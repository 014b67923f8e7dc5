# digital
Draws segments, polylines and circles as exact chains of grid cells, solid or dashed, and works backward from a chain to its straight runs, tangents, corners and a polyline that fits it. It's a Stet package for pixel editors and outline analyzers. Everything is done in whole numbers, except for tangents, corners and choosing which cells a fit should try as vertices.

Add it with `stet add DIR grid/digital`, where DIR is this folder.

```stet
import grid/digital { Cell, Chain, Circle, Dashes, Polyline, Rect, Segment }

fn main() {
  // (0, 0), (1, 0), (2, 1), (3, 1), (4, 2), (5, 2)
  for cell in Segment(Cell(0, 0), Cell(5, 2)).cells() { Console.print("({cell.x}, {cell.y})") }

  // A huge circle with no diagonal steps. Only the 64 cells in the window are visited.
  window = Rect(Cell(0, 0), Cell(63, 63))
  horizon = Circle(Cell(32, 1_000_020), 1_000_000, :four)
  Console.print("{horizon.cells_in(window).count()} cells show")

  // A long dashed guide. It has (2, 0), (3, 0), (4, 0), (5, 0), (9, 0) and so on in the window.
  guide = Segment(Cell(-2_000_000_000, 0), Cell(2_000_000_000, 0))
  for cell in guide.dashed_cells_in(Dashes(4, 3), window) { Console.print("({cell.x}, {cell.y})") }

  // A stroke that goes right, and then along y. It has the runs 0 to 10 and 10 to 20.
  cells = Segment(Cell(0, 0), Cell(10, 0)).cells().list()
    + Segment(Cell(10, 1), Cell(10, 10)).cells().list()
  stroke = Chain.open(cells)
  for run in stroke.runs() {
    Console.print("{run.first} to {run.last} heads ({run.slope().dx}, {run.slope().dy})")
  }

  for corner in stroke.corners() { Console.print("cell {corner.index} is a corner") }

  // The stroke as the vertices 0, 10 and 20. Then the last one is dragged, and it's drawn again.
  var vertices = stroke.fit(1).polyline.vertices
  vertices[2] = Cell(15, 12)
  Console.print("the new stroke has {Polyline.open(vertices).size()} cells")
}
```

demo/main.stet draws some shapes and an analyzed outline as text. Build it with `stet build demo/main.stet -o tmp/demo`, and run `tmp/demo`.

## Drawing
Coordinates run from -2³¹ to 2³¹ - 1. `Cell(x, y)` panics outside that range, so check a number from outside with `Coordinate.of(n)`. Each shape, chain and tracker takes a last argument, `:eight` (the default) to allow diagonal steps, or `:four` to forbid them.

| Call | What it gives |
|-|-|
| `Segment(from, to)` | A segment that includes both ends. `reversed()` swaps them. |
| `Polyline.open(vertices)`, `Polyline.closed(vertices)` | The segments from each vertex to the next, with the cell at each join given once. A closed one has a last side back to its first vertex, and doesn't give that cell again. `reversed()` gives the same cells in reverse, except that a closed one keeps its first. |
| `Circle(center, radius)` | A circle. It fails if the radius is negative, or a cell would be off the grid. |
| `cells()` | An iterator over a shape's cells, in order. `list()` collects them. |
| `cells_in(Rect(min, max))` | The same, for just the cells in a rectangle, which includes `min` and `max`. Finding them takes a binary search, however large the shape is, or one for each side of a polyline. |
| `size()`, `cell(index)` | The number of cells, and any one of them, in constant time. A polyline's `cell` takes a binary search of its sides. |

## Dashing
| Call | What it gives |
|-|-|
| `Dashes(dash, gap)` | A pattern, with both lengths in cells. It fails if the dash is less than 1 or the gap is negative. Neither has an upper limit. |
| `dashed_cells(dashes)` | An iterator over those of a segment's, a polyline's or a circle's cells that are in a dash, in the shape's order. |
| `dashed_cells_in(dashes, rect)` | The same, for just the cells in a rectangle. Neither a gap nor what's outside is walked. |

The pattern begins with a dash, carries on through a polyline's joins, and stops where the shape runs out. Each cell counts as one, each time that it's passed. Reversing a shape doesn't move its dashes, because the shape decides where the pattern begins:
- On a segment or an open polyline, it begins at the end with the smaller x, or else the smaller y. So the first cell that you get may be partway through a dash, or past a gap.
- On a circle, or a polyline that ends where it starts, it begins at the first cell, and the last dash may run into the first. It sets off toward the greater of the two cells on either side of the first, by x and then y, which is the way that a circle is drawn. If they're the same cell, the next two decide, and so on.
- If those two ways never differ, or not in their first 1,000 steps, the vertices decide instead, as NOTES.md describes. Only then can a vertex that changes no solid cell change the dashes.

## Recognizing
A *band* with the slope (dx, dy) is the cells for which `0 <= dx * y - dy * x - low < width`. Its width is `max(|dx|, |dy|)` with diagonal steps, and `|dx| + |dy|` without. A chain is *straight* if it takes the fewest possible steps between its ends, and some band holds all of its cells.

| Call | What it gives |
|-|-|
| `Tracker(first)` | Follows a chain as it's drawn. `push(cell)` takes constant time, and returns false and changes nothing if the chain wouldn't be straight. `band()` is the narrowest band so far. |
| `Chain.open(cells)`, `Chain.closed(cells)` | A stroke, or a loop. Each fails with the index of a cell that isn't a neighbor of the one before, and a cell isn't its own neighbor. |
| `runs()` | Every straight run that can't be extended, in order, with its `first` and `last` indexes, `band` and `slope()`. Runs overlap. In a loop, `last` can be past the end, so look cells up with `chain.cell(index)`, which goes round. |
| `tangents()` | A unit vector for each cell, blended from the runs through it, or none where the chain has no direction. |
| `corners()` | The cells where the chain turns more sharply than a smooth curve could, each with its `index` and `turn` in radians. |

A corner needs enough straight cells on each side to tell it from a curve: about 6 for a right angle, and 12 for half of one. So a very small square has no corners, and a thin bar may have none, however long it is. The gentler a corner is, the further it can be from its vertex: up to about 3 cells for a turn of 20°, and 12 for one of 5°.

Where a chain is drawn with just level and upright sides, each of 6 steps or more, a corner between a level side and an upright one turns by exactly a right angle, with or without diagonal steps.

Corners also work on an outline that's traced from a filled shape, where a vertex may fall between cells. A cleanly filled rectangle with sides of 20 cells or more has exactly four, at any angle and position, wherever the loop starts and whichever way it goes. An open piece of it has the corner too, given 14 cells on each side.
- Each turn is within 20° of a right angle, and its sign is the way round that the chain goes.
- Each corner is within 2 cells of its vertex, in x and in y. Within about 4° of upright, that can rarely be up to 2.08, since a slight tilt either way can give the same cells.

These bars can be relied on too:
- A cleanly filled one that's at least 10 cells thick and 20 long has two corners at each end, at any angle and position.
- One that's exactly level or upright has a corner at each end if it's two cells thick and at least 6 long, and two at each end if it's four thick and at least 29 long.

Any other bar may lose some of its corners, or all of them. Tilted ones that are two to seven cells thick can have none, as the outlines of |4x + 3y| ≤ 96, |4y − 3x| ≤ 5 and of |4x + 3y| ≤ 90, |4y − 3x| ≤ 15 do with diagonal steps. So can short ones that are up to ten thick.

The only smooth shapes that are promised no corners are a drawn circle and the outline of the filled disc x² + y² ≤ r², for each whole radius up to 200. Any other may have some, and no size is known to be safe. That includes ellipses, and discs whose center or radius isn't whole: the outline of (10x − 3)² + (10y − 2)² ≤ 522², of radius 52.2, has one at (−14, −50).

That's all that is promised for traced outlines. A smaller shape may lose corners, and a ragged edge may lose or gain some.

The last three calls take time in proportion to the total length of the runs. On a circle of two million cells, each takes about a tenth of a second.

## Fitting
`chain.fit(tolerance)` cuts a chain into pieces at a few of its cells. It gives their `indexes`, in increasing order, and the `polyline` through them, which is open or closed, and allows diagonal steps, as the chain does. The tolerance is a whole number of cells, and a negative one fails with `NegativeTolerance`.

A piece *fits* if it and the drawn segment between its ends can be walked together from start to end, always within the tolerance of each other in x and in y. Either may wait, but neither skips a cell or goes back.
- Every piece fits, and no vertex is *spare*: without it, the joined piece wouldn't fit. That excepts an open chain's ends, which are always vertices, and a loop's lone vertex.
- If a whole open chain fits, its ends are its only vertices. Otherwise there may be more than the fewest possible. At tolerance 0, even a straight run needs more than its ends, unless it's exactly the segment between them.
- At tolerance 0, a drawn polyline nearly always gets no more vertices than it was drawn with. That holds for at least 95 in 100 of those with 3 to 6 vertices at random in a square of 1,000 cells, open or closed, with or without diagonal steps. They needn't be the very same vertices, if others draw the same cells.
- The vertices are the same set of cells whichever way the chain goes, and wherever a loop starts. A loop's first cell needn't be one.
- At tolerance 2, the outline of a cleanly filled rectangle with sides of 20 or more has four vertices, each within 3 cells of a true one in x and in y. With edges that wander by up to half a cell, at least 99 in 100 still have four.

Two million cells take up to about 3 seconds, and usually about 1, whether they're a circle, a segment, a spiral or a zigzag. A large tolerance takes no longer.

## What's proved
Drawing:
- A reversed segment has the same cells in reverse.
- Clipping a segment or a circle gives exactly those of its cells that are in the rectangle, in the same order.
- A polyline's cells are its sides' segments, joined as described above, and `size()`, `cell(index)` and `cells()` all agree with that. They make a valid chain, open or closed as it is.
- Reversing a polyline gives the same cells in reverse, except that a closed one keeps its first. Clipping it gives exactly those that are in the rectangle, in the same order.
- A segment joins its ends in the fewest allowed steps, and the true line touches each of its cells. Of the cells that are as many steps along, it takes the nearest to that line. A tie goes to the greater x or y, and to the greater x without diagonal steps.
- With diagonal steps, a circle has exactly the midpoint circle's cells. Without them, it has exactly the cells that the true circle passes through. Either way, the true circle passes through each one.
- A circle starts at its greatest x, sets off toward greater y, goes round once and repeats no cell. Each cell is a neighbor of the next, and the last of the first. With a radius of 0, it's just its center.

Dashing:
- `Dashes` fails exactly when the dash is less than 1 or the gap is negative.
- A dashed segment, polyline or circle has exactly the cells that the pattern counts off, from the end and in the direction described above.
- Those are some of the solid shape's cells, in its order, and all of them if the gap is 0.
- Clipping gives exactly those of the dashed cells that are in the rectangle, in the same order.
- Two open polylines, or two closed ones, with the same cells in the same order have the same dashes, whatever their vertices. That excepts those whose two ways never differ, or not in their first 1,000 steps.
- Reversing a segment or a polyline doesn't move its dashes. Their cells come in reverse, except that a closed polyline keeps its first. If the solid polyline reads the same both ways, as when it goes out and back, they may keep their order instead.

Recognizing:
- `Chain.open` and `Chain.closed` accept exactly the lists in which each cell is a neighbor of the one before, so the same cell twice in a row is refused. A failure has the index of the first cell that isn't. A loop's closing step is looked at last.
- A chain holds the cells that it was given, less the copy of a loop's first cell at its end. `chain.cell(index)` goes round a loop in both directions.
- Every solid segment is recognized as one straight run, if the chain makes the same choice of `:four` or `:eight` as the segment.
- A tracker takes a cell exactly when the chain stays straight.
- A tracker's or a run's band holds all of its cells, and no narrower band does.
- That band's slope is in lowest terms, and points the way that the chain goes: each cell is further along it than all of the earlier ones.
- Each reported run is straight, and wouldn't be with the next cell at either end. Every such run is reported once, in order, and every straight stretch is inside one of them, for open and closed chains.
- `tangents()` has an entry for each cell. Corners come in order of index, and none is at an open chain's first or last. No index comes twice, though a cell can if the chain passes it twice.

Fitting:
- `fit` fails exactly when the tolerance is negative, and always finishes.
- The indexes increase, and include an open chain's ends. Only an empty chain has none. The polyline's vertices are the cells at those indexes, and it's open or closed, and allows diagonal steps, as the chain does.
- Every piece fits, and no vertex is spare. If a whole open chain fits, it has no vertex but its ends.
- The polyline, drawn again, can be walked together with the whole chain within the tolerance. At 0 it has exactly the chain's cells, with a loop begun at its first vertex.

Drawing, dashing, clipping, tracking, making a chain, and finding its runs, tangents, corners and a fit never panic, anywhere on the grid, unless memory runs out. That isn't proved of making a polyline, which a polyline's `reversed()` and a chain's `fit` also do. The next section says what's checked at run time.

The proofs take their definitions on trust, such as "straight", "in the rectangle", "fits", "in a dash" and the midpoint rule. Tests compare each of those five with a slow, plain version. No proof says which cells have a tangent or which way it points, which cells are corners or how far they turn, which of the valid fits is chosen, or how fast a call is.

## What's checked at run time
A coordinate has to be on the grid, and the index that's given to `cell(index)` has to be one that the shape or chain has. Either mistake panics. So does making a polyline of 2⁶³ cells or more, which takes over a billion vertices.

## What's only tested
- Tangents are estimates. A circle's are within 8° of the true ones at radius 10, 3° at 100 and 1° at 1000. They're reversed with the chain, don't depend on where a loop starts, and are missing at a lone cell and where the chain turns exactly back, even for only part of the way. At a needle-sharp tip, a tangent points across the tip, and may have the wrong sign.
- Corners are estimates. Circles up to radius 200 have none, and a drawn regular polygon of radius 40, with 3, 4, 5, 6 or 8 sides, has one within a cell of each vertex.
- That a corner between level and upright sides is exactly a right angle, on random strokes and loops.
- NOTES.md's rules on which corner is reported: the sharper of two that are near, the outer cell of a step, one at each end of a level or upright bar two cells thick, and the limit of 135°.
- What's promised above for traced outlines. The rectangles and tilted bars are tried at random, and the discs at every radius.
- That a fit has the same vertices from any start and either way, on scribbles, circles and loops that repeat themselves.
- That 95 in 100 drawn polylines get no more vertices at tolerance 0 than they had. They're tried at random, and fewer than 1 in 1,000 of a larger sample got more.
- A rectangle's four vertices. Clean ones are tried at random. So are ragged ones, with edges that wave, jump between the extremes or differ at every cell, and fewer than 1 in 1,000 of those had any other number.
- How long a fit takes, on the shapes named above, a tight coil and many laps of a tiny square. No bound is known for every possible chain.
- That a polyline which traces a segment or a circle has the same dashes as that does.
- How long dashing takes. On large shapes, whole or clipped, it's one to three times as long as drawing them solid, and less with long gaps. A polyline that comes back along its own cells takes up to about 50 microseconds more, to compare its two ways.
