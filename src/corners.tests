import math { pi, tau }
import random
import ./chain { Chain, Corner }
import ./circle { Circle }
import ./grid { Cell, Connectivity }
import ./helpers { Near, cells_at, cells_from, cells_through, chain_of, outline }
import ./model { narrowest_width }
import ./traced {
  Rectangle, distance, expect_one_near_each, polygon_outline, random_rectangle, rounded,
  tilted_outline,
}

fn corner_cells(chain: Chain) -> List<Cell> {
  chain.corners().map(corner => chain.cells[corner.index])
}

test "an L's outline has five corners that turn one way, and one that turns the other" {
  points = [(0, 0), (20, 0), (20, 8), (8, 8), (8, 20), (0, 20), (0, 0)]
  chain = Chain.closed(cells_through(points, :eight))
  expect corner_cells(chain) == cells_at(points[..6])
  expect chain.corners().map(corner => corner.turn / pi) == [0.5, 0.5, 0.5, -0.5, 0.5, 0.5]
}

test "a box's corners are right angles without diagonal steps" {
  points = [(0, 0), (20, 0), (20, 6), (0, 6), (0, 0)]
  chain = Chain.closed(cells_through(points, :four), :four)
  expect corner_cells(chain) == cells_at(points[..4])
  expect chain.corners().map(corner => corner.turn / pi) == [0.5, 0.5, 0.5, 0.5]
}

test "the corners of stairs are right angles without diagonal steps" {
  points = [(0, 0), (10, 0), (10, 10), (20, 10), (20, 20)]
  chain = Chain.open(cells_through(points, :four), :four)
  expect corner_cells(chain) == cells_at(points[1..4])
  expect chain.corners().map(corner => corner.turn / pi) == [0.5, -0.5, 0.5]
}

// Returns the vertices of a stroke whose sides are level or upright, and 6 steps or more. They may
// cross, or go back over each other. If it's closed, its last vertex is its first.
fn square_stroke(edit rng: random.Rng, is_closed: Bool) -> List<(Int, Int)> {
  // Each vertex is on one of a few columns and a few rows.
  var lines: List<Int> = [0]
  for i in 0..7 {
    lines.push(lines[i] + 6 + rng.below([1, 4, 80][rng.below(3)]))
  }

  var points: List<(Int, Int)> = [(0, lines[4])]
  for _ in 0..2 + rng.below(12) {
    (x, y) = points[points.size - 1]
    points.push(
      if rng.below(2) == 0 { (lines[rng.below(4)], y) } else { (x, lines[4 + rng.below(4)]) }
    )
  }

  if is_closed { points.extend([(0, points[points.size - 1].1), points[0]]) }
  points
}

test "any corner between a level side and an upright one is exactly a right angle" (seed: Int) {
  var rng = random.new(seed)
  for is_closed in [true, false] {
    points = square_stroke(edit rng, is_closed)
    for connectivity in Connectivity.all {
      chain = chain_of(cells_through(points, connectivity), connectivity, is_closed)
      for corner in chain.corners() {
        before = chain.cell(corner.index - 1).offset_to(chain.cell(corner.index))
        after = chain.cell(corner.index).offset_to(chain.cell(corner.index + 1))
        quarters = before.dx * after.dy - before.dy * after.dx
        expect before != after
        if quarters != 0 { expect corner.turn == F64(quarters) * pi / 2.0 }
      }
    }
  }
}

// The first side is level for its last 10 steps, and the second is upright for its first 10.
test "sides that are only nearly level and upright aren't taken for a right angle" {
  expect_exactly([(-100, -5), (0, 0), (5, 100)], :four, [(0, 0, 84.3)])
}

test "an open chain's ends aren't corners, but the tip of a spike is" {
  expect Chain.open(cells_through([(0, 0), (30, 11)], :eight)).corners().is_empty()
  spike = Chain.open(cells_through([(0, 0), (9, 0), (0, 0)], :eight)).corners()
  expect spike.map(corner => (corner.index, corner.turn.abs())) == [(9, pi)]
}

test "a bump of one cell isn't a corner" {
  connectivity = each(Connectivity.all)
  cells = cells_through([(0, 0), (20, 0), (21, 1), (22, 0), (40, 0)], connectivity)
  expect Chain.open(cells, connectivity).corners().is_empty()
}

test "a square needs sides of six steps to have corners" {
  for side in 1..=12 {
    square =
      Chain.closed(cells_through([(0, 0), (side, 0), (side, side), (0, side), (0, 0)], :eight))
    expect square.corners().size == if side >= 6 { 4 } else { 0 }
  }
}

test "a stair of 6 steps has corners only with diagonal steps, and one of 7 has them either way" {
  short = [(0, 0), (6, 0), (6, 6), (12, 6)]
  expect corner_cells(Chain.open(cells_through(short, :eight))) == [Cell(6, 0), Cell(6, 6)]
  expect Chain.open(cells_through(short, :four), :four).corners().is_empty()

  connectivity = each(Connectivity.all)
  long = Chain.open(cells_through([(0, 0), (7, 0), (7, 7), (14, 7)], connectivity), connectivity)
  expect corner_cells(long) == [Cell(7, 0), Cell(7, 7)]
  expect long.corners().map(corner => corner.turn / pi) == [0.5, -0.5]
}

test "half of a right angle is a corner with sides of 12 steps, and not with 8" {
  connectivity = each(Connectivity.all)
  (side, count) = each((8, 0), (12, 1))
  cells = cells_through([(-side, 0), (0, 0), (side, side)], connectivity)
  expect Chain.open(cells, connectivity).corners().size == count
}

test "without diagonal steps, a bar that's four cells thick has two corners at each end" {
  for length in 6..=30 {
    points = [(0, 0), (3, 0), (3, length), (0, length), (0, 0)]
    expect corner_cells(Chain.closed(cells_through(points, :four), :four)) == cells_at(points[..4])
  }
}

test "with diagonal steps, a bar that's four cells thick has its corners only if it's 29 long" {
  for length in 6..=60 {
    points = [(0, 0), (3, 0), (3, length - 1), (0, length - 1), (0, 0)]
    expect corner_cells(Chain.closed(cells_through(points, :eight)))
      == cells_at(points[..if length >= 29 { 4 } else { 0 }])
  }
}

test "a level bar that's three cells thick has a corner at each end only without diagonal steps" {
  points = [(0, 0), (200, 0), (200, 2), (0, 2), (0, 0)]
  expect Chain.closed(cells_through(points, :eight)).corners().is_empty()
  expect corner_cells(Chain.closed(cells_through(points, :four), :four))
    == [Cell(200, 1), Cell(0, 1)]
}

test "a circle has no corners" {
  connectivity = each(Connectivity.all)
  for radius in 0..=200 {
    cells = Circle(Cell(0, 0), radius, connectivity).cells().list()
    expect Chain.closed(cells, connectivity).corners().is_empty()
  }
}

test "a polygon has a corner within a cell of each vertex, however it's turned" {
  connectivity = each(Connectivity.all)
  sides = each(3, 4, 5, 6, 8)
  for degrees in 0..90 by 3 {
    points = List.filled_by(sides, i => {
      angle = F64(degrees).to_radians() + tau * F64(i) / F64(sides)
      (rounded(40.0 * angle.cos()), rounded(40.0 * angle.sin()))
    })

    chain = Chain.closed(cells_through(points + [points[0]], connectivity), connectivity)
    expect_one_near_each(corner_cells(chain), points.map(((x, y)) => (F64(x), F64(y))), 1.0)
    expect chain.corners().all(corner => (corner.turn - tau / F64(sides)).abs().to_degrees() < 8.0)
  }
}

test "any chain's corners are in order" (points: [(Near, Near); 5], connectivity: Connectivity) {
  cells = cells_through(List.filled_by(6, i => (points[i % 5].0, points[i % 5].1)), connectivity)
  chain = chain_of(cells, connectivity, each(true, false))
  var previous = -1
  for corner in chain.corners() {
    expect previous < corner.index < chain.size() and 0.0 < corner.turn.abs() <= pi
    previous = corner.index
  }
}

expect Chain.closed([]).corners().is_empty()

// Expects one corner within `reach` of each vertex in x and in y, and no others. Each has to turn
// by within 20° of `degrees`.
fn expect_corners(chain: Chain, vertices: [(F64, F64)], degrees: F64, reach: F64 = 2.0) {
  expect_one_near_each(corner_cells(chain), vertices, reach)
  for corner in chain.corners() { expect (corner.turn.to_degrees() - degrees).abs() <= 20.0 }
}

test "a tilted square's outline has four corners, whichever way it goes" {
  (a, b, half, size, (x, y)) = each(
    (3, 2, 60, 108, (4.6, 23.1)),
    (4, 3, 90, 112, (3.6, 25.2)),
    (3, 2, 603, 1112, (46.4, 231.9)),
  )

  cells = tilted_outline(a, b, half, half)
  expect cells.size == size
  vertices = [(x, y), (-y, x), (-x, -y), (y, -x)]
  expect_corners(Chain.closed(cells), vertices, 90.0)
  expect_corners(Chain.closed(cells.reversed()), vertices, -90.0)
}

test "a tilted rectangle's outline has four corners, wherever it starts" {
  ring = Chain.closed(tilted_outline(3, 2, 75, 50))
  expect ring.size() == 114
  for start in 0..ring.size() {
    chain = Chain.closed(cells_from(ring, start))
    expect_corners(chain, [(25.0, 0.0), (9.6, 23.1), (-25.0, 0.0), (-9.6, -23.1)], 90.0)
  }
}

test "an open piece of a tilted square's outline has its corner" {
  cells = cells_at([(14, 8), (14, 9), (13, 10), (12, 11), (12, 12), (11, 13), (10, 14), (10, 15)])
    + cells_at([(9, 16), (8, 17), (8, 18), (7, 19), (6, 20), (6, 21), (5, 22), (4, 22), (3, 22)])
    + cells_at([(2, 21), (1, 20), (0, 20), (-1, 19), (-2, 18), (-3, 18), (-4, 17), (-5, 16)])
    + cells_at([(-6, 16), (-7, 15), (-8, 14), (-9, 14)])
  expect_corners(Chain.open(cells), [(4.6, 23.1)], 90.0)
}

test "a tilted square whose vertices are cells has its corners exactly there" {
  chain = Chain.closed(tilted_outline(3, 2, 65, 65))
  expect chain.size() == 120
  expect corner_cells(chain) == cells_at([(5, 25), (-25, 5), (-5, -25), (25, -5)])
}

test "a filled disc's outline has no corners" {
  connectivity = each(Connectivity.all)
  for radius in 2..=200 {
    cells = outline(connectivity, (x, y) => x * x + y * y <= radius * radius)
    expect Chain.closed(cells, connectivity).corners().is_empty()
  }
}

// The disc of radius 1 is too small to trace.
expect Chain.closed(cells_at([(1, 0), (0, 1), (-1, 0), (0, -1)])).corners().is_empty()

// These smooth shapes are past what's promised.
test "a disc whose center and radius aren't whole can have a corner, and so can an ellipse" {
  connectivity = each(Connectivity.all)
  disc = outline(connectivity, (x, y) => (10 * x - 3).pow(2) + (10 * y - 2).pow(2) <= 522 * 522)
  expect corner_cells(Chain.closed(disc, connectivity)) == [Cell(-14, -50)]

  ellipse = outline(connectivity, (x, y) => x * x + 36 * y * y <= 60 * 60)
  expect corner_cells(Chain.closed(ellipse, connectivity)) == [Cell(60, 0), Cell(-60, 0)]
}

test "a filled bar that's at least 10 thick and 20 long has two corners at each end" (seed: Int) {
  var rng = random.new(seed)
  for connectivity in Connectivity.all {
    for (longest, thickest) in [(20.0, 10.0), (30.0, 12.0), (200.0, 20.0)] {
      vertices = random_rectangle(edit rng, (20.0, longest), (10.0, thickest)).vertices()
      bar = Chain.closed(polygon_outline(vertices, connectivity), connectivity)
      expect_one_near_each(corner_cells(bar), vertices, 3.0)
    }
  }
}

test "a tilted bar that's two or six cells thick can have no corners" {
  (along, across) = each((96, 5), (90, 15))
  expect Chain.closed(tilted_outline(4, 3, along, across)).corners().is_empty()
}

// How far a corner may be from its vertex. That's 2 cells, and a hair more if the tilt is too
// slight to show in 14 cells of a side, since then the cells can't tell which way the tip leans.
fn reach_of(rectangle: Rectangle) -> F64 {
  tilt = min(rectangle.angle.tan().abs(), 1.0 / rectangle.angle.tan().abs())
  if tilt * 14.0 < 1.0 { 2.0 + tilt } else { 2.0 }
}

// Expects the corners of the loop and of the open piece around each vertex, both ways round.
fn expect_right_angles(rectangle: Rectangle, connectivity: Connectivity, start: Int) {
  vertices = rectangle.vertices()
  ring = Chain.closed(polygon_outline(vertices, connectivity), connectivity)
  for way in [1, -1] {
    degrees = 90.0 * F64(way)
    cells = cells_from(ring, start, way)
    expect_corners(Chain.closed(cells, connectivity), vertices, degrees, reach_of(rectangle))

    for vertex in vertices {
      middle = ring.cells.find_min_by(cell => distance(cell, vertex)) else panic("it has cells")
      piece = List.filled_by(29, i => ring.cell(middle + way * (i - 14)))
      expect_corners(Chain.open(piece, connectivity), [vertex], degrees, reach_of(rectangle))
    }
  }
}

test "any filled rectangle with sides of 20 cells or more has its four corners" (seed: Int) {
  var rng = random.new(seed)
  for connectivity in Connectivity.all {
    for longest in [20.0, 30.0, 120.0] {
      rectangle = random_rectangle(edit rng, (20.0, longest), (20.0, longest))
      expect_right_angles(rectangle, connectivity, rng.below(400))
    }
  }
}

test "an open piece has its corner with any number of cells from 14 up on each side" (seed: Int) {
  var rng = random.new(seed)
  square = random_rectangle(edit rng, (100.0, 100.0), (100.0, 100.0))
  vertices = square.vertices()
  for connectivity in Connectivity.all {
    ring = Chain.closed(polygon_outline(vertices, connectivity), connectivity)
    for vertex in vertices {
      middle = ring.cells.find_min_by(cell => distance(cell, vertex)) else panic("it has cells")

      // A side has at least 70 cells, so the piece stops short of the next vertex.
      (one, other) = (14 + rng.below(50), 14 + rng.below(50))
      for (before, after) in [(14, one), (one, 14), (one, other)] {
        piece = List.filled_by(before + after + 1, i => ring.cell(middle - before + i))
        expect_corners(Chain.open(piece, connectivity), [vertex], 90.0, reach_of(square))
      }
    }
  }
}

// These edges repeat every few cells, which a random angle seldom gives.
test "a filled square with a simple slope has its four corners" {
  connectivity = each(Connectivity.all)
  (dx, dy) = each((1, 0), (1, 1), (2, 1), (3, 1), (3, 2), (4, 3), (5, 2), (12, 5))
  for i in 0..16 {
    center = (F64(i % 4) / 4.0, F64(i / 4) / 4.0)
    square = Rectangle { center, angle: F64(dy).atan2(F64(dx)), width: 20.0, height: 20.0 }
    expect_right_angles(square, connectivity, i)
  }
}

// The outline is an upright square that lacks one tip, as it would if slightly tilted either way.
test "two rectangles can share an outline, though no cell is within 2 of both of their tips" {
  tilted = Rectangle { center: (-0.08, 0.02), angle: 0.04, width: 20.9, height: 21.2 }
  mirrored = Rectangle { center: (0.02, -0.08), angle: -0.04, width: 21.2, height: 20.9 }
  cells = polygon_outline(tilted.vertices(), :eight)
  expect polygon_outline(mirrored.vertices(), :eight) == cells

  (one, other) = (tilted.vertices()[0], mirrored.vertices()[0])
  expect not cells.any(cell => distance(cell, one) <= 2.0 and distance(cell, other) <= 2.0)
  expect_right_angles(tilted, :eight, 0)
  expect_right_angles(mirrored, :eight, 0)
}

test "a filled polygon has a corner near each vertex, however it's turned" {
  connectivity = each(Connectivity.all)
  sides = each(3, 5, 6, 8)
  for degrees in 0..90 {
    vertices = List.filled_by(sides, i => {
      angle = F64(degrees).to_radians() + tau * F64(i) / F64(sides)
      (0.3 + 40.0 * angle.cos(), 0.6 + 40.0 * angle.sin())
    })

    chain = Chain.closed(polygon_outline(vertices, connectivity), connectivity)
    expect_corners(chain, vertices, 360.0 / F64(sides), 3.0)
  }
}

test "a filled wedge has a corner at its sharp tip, however it's turned" {
  connectivity = each(Connectivity.all)
  for degrees in 0..90 {
    vertices = [(0, 60.0), (120, 25.0), (240, 25.0)].map(((offset, radius)) => {
      angle = F64(degrees + offset).to_radians()
      (radius * angle.cos(), radius * angle.sin())
    })

    wedge = Chain.closed(polygon_outline(vertices, connectivity), connectivity)
    expect_one_near_each(corner_cells(wedge), vertices, 5.0)
  }
}

// Returns a cell's image under one of the grid's eight turns and reflections.
fn image(cell: Cell, symmetry: Int) -> Cell {
  (x, y) = if symmetry < 4 { (cell.x, cell.y) } else { (cell.y, cell.x) }
  cells_at([(x, y), (-y, x), (-x, -y), (y, -x)])[symmetry % 4]
}

// Expects a stroke to have just these corners, each given as its x, its y and its turn to a tenth
// of a degree. That has to hold however the stroke is turned or mirrored, and from either end.
fn expect_exactly(points: [(Int, Int)], connectivity: Connectivity, expected: [(Int, Int, F64)]) {
  for symmetry in 0..8 {
    cells = cells_through(points, connectivity).map(cell => image(cell, symmetry))
    for is_forward in [true, false] {
      chain = Chain.open(if is_forward { cells } else { cells.reversed() }, connectivity)
      sign = if is_forward == (symmetry < 4) { 1.0 } else { -1.0 }
      found = chain.corners().map(corner => {
        (chain.cell(corner.index), (sign * corner.turn.to_degrees() * 10.0).round() / 10.0)
      })

      wanted = expected.map(((x, y, degrees)) => (image(Cell(x, y), symmetry), degrees))
      expect found == if is_forward { wanted } else { wanted.reversed() }
    }
  }
}

// The step is from (0, 0) to (1, 1). The second side leans back, so (1, 1) sticks out further.
test "two sides that are joined by a step have one corner, at the step's outer cell" {
  length = each(15, 40, 120)
  lean = each(5, 10, 20, 30)
  turn = (40.0).atan2(F64(-lean)) - (1.0).atan2(F64(length + 1))
  degrees = (turn.to_degrees() * 10.0).round() / 10.0
  expect_exactly([(-length, 0), (0, 0), (1, 1), (1 - lean, 41)], :eight, [(1, 1, degrees)])
}

// The vertex (4.6, 23.1) is over the step from (5, 22) to (4, 22).
test "a filled square whose vertices fall between cells has its corners at the outer cells" {
  cells = tilted_outline(3, 2, 60, 60)
  outer = cells_at([(5, 22), (-22, 5), (-5, -22), (22, -5)])
  expect corner_cells(Chain.closed(cells)) == outer
  expect corner_cells(Chain.closed(cells.reversed())) == outer.reversed()
}

test "a bar that's two cells thick has one corner at each end, wherever its loop starts" {
  connectivity = each(Connectivity.all)
  way = each(1, -1)
  for length in [5, 6, 7, 8, 12, 30, 100] {
    points = [(0, 0), (length, 0), (length, 1), (0, 1), (0, 0)]
    bar = Chain.closed(cells_through(points, connectivity), connectivity)
    for start in 0..bar.size() {
      cells = cells_from(bar, start, way).map(cell => image(cell, start % 8))
      corners = Chain.closed(cells, connectivity).corners()
      expect corners.map(corner => Int(bar.cell(start + way * corner.index).x)).sorted()
        == [0, length]
      expect corners.all(corner => corner.turn.abs().to_degrees() > 165.0)
    }
  }
}

// In each stroke, the sharpest bend is over a step, at (0, 0). A gentler one is at the next cell.
test "a corner over a step gives way to a gentler one only if it turns by more than 135°" {
  expect_exactly([(-18, -1), (0, 0), (0, -2), (-14, -16)], :four, [(0, 0, -134.4)])
  expect_exactly([(-30, -6), (0, 0), (0, 2), (-17, 10)], :four, [(0, 0, 135.0)])

  // These turn by 135.2° and 135.8° there.
  expect_exactly([(-21, -2), (0, 0), (0, -3), (-20, -21)], :four, [(0, -1, -121.0)])
  expect_exactly([(-24, -4), (0, 0), (0, 2), (-26, 16)], :four, [(0, 1, 132.4)])
}

test "a corner whose arms meet at a cell doesn't give way, however far it turns" {
  expect_exactly([(-12, -17), (0, 0), (4, 3), (-1, -24)], :four, [(4, 3, -148.5)])
}

// The stroke turns by 75.9° at (3, -1), but its shorter arm there makes that less sharp.
test "the sharper corner is the one that a smooth curve explains less of" {
  expect_exactly([(-18, -8), (0, 0), (4, -1), (18, 27)], :four, [(4, -1, 74.7)])
}

test "two corners are both reported if they're just over half of an arm apart" {
  // They're 4 steps apart, and each has an arm of 6 steps that passes the other.
  expect_exactly([(-31, -11), (0, 0), (3, -3), (-1, -22)], :four, [(1, 0, -82.4), (3, -2, -74.7)])

  // Here (2, -1) is 2 steps on, and the arms have 5.
  expect_exactly([(-22, -5), (0, 0), (2, -1), (-3, -29)], :four, [(1, 0, -88.2)])
}

test "a corner gives way if it's within half of a sharper one's arm" {
  // (0, 3) is 3 steps on. Its arm has only 5 steps, but that of (0, 0) has 8.
  expect_exactly([(-12, -4), (0, 0), (0, 3), (-21, 16)], :four, [(0, 0, 102.5)])
}

test "a corner gives way to a sharper one that's within half of its own arm" {
  // (2, 4) is 4 steps on. Its arm has 9 steps, though that of (1, 1) has only 7.
  expect_exactly([(-21, -11), (0, 0), (2, 4), (-2, 28)], :four, [(1, 1, 51.9)])

  // The hairpin at (0, -2) is 2 steps on. Its arm has 6 steps, though that of (0, 0) has only 3.
  expect_exactly([(-32, -4), (0, 0), (0, -2), (-10, 0)], :four, [(0, 0, -123.7)])
}

// Returns the steps in the longest straight stretch that leaves an index one way, by the model.
fn arm_length(chain: Chain, index: Int, way: Int) -> Int {
  var cells: List<Cell> = [chain.cell(index)]
  while chain.has_index(index + way * cells.size) {
    cells.push(chain.cell(index + way * cells.size))
    if narrowest_width(cells, chain.connectivity) is none { return cells.size - 2 }
  }

  cells.size - 1
}

test "no corner of a scribble is within half of another's arm, even across a loop's end" (
  seed: Int,
) {
  var rng = random.new(seed)
  points: List<(Int, Int)> = List.filled_by(12, _ => (rng.below(25), rng.below(25)))
  for connectivity in Connectivity.all {
    cells = cells_through(points + [points[0]], connectivity)
    for chain in [Chain.open(cells, connectivity), Chain.closed(cells, connectivity)] {
      indexes = chain.corners().map(corner => Int(corner.index))
      for index in indexes {
        for way in [1, -1] {
          for steps in 1..=arm_length(chain, index, way) / 2 {
            expect not indexes.has((index + way * steps).floor_mod(chain.size()))
          }
        }
      }
    }
  }
}
