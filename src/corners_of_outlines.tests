// The corners of outlines that are traced from filled shapes.

import math { tau }
import random
import ./chain { Chain }
import ./corner_helpers { corner_cells }
import ./grid { Connectivity }
import ./helpers { cells_at, cells_from }
import ./traced {
  Rectangle, distance, expect_one_near_each, polygon_outline, random_rectangle, tilted_outline,
}

// Expects one corner within `reach` of each vertex in x and in y, and no others. Each has to turn
// by within 20° of `degrees`.
fn expect_corners(chain: Chain, vertices: [(F64, F64)], degrees: F64, reach: F64 = 2.0) {
  expect_one_near_each(corner_cells(chain), vertices, reach)
  for corner in chain.corners() { expect (corner.turn.to_degrees() - degrees).abs() <= 20.0 }
}

// How far a corner may be from its vertex. That's 2 cells, and a hair more if the tilt is too
// slight to show in 14 cells of a side, since then the cells can't tell which way the tip leans.
fn reach_of(rectangle: Rectangle) -> F64 {
  tilt = min(rectangle.angle.tan().abs(), 1.0 / rectangle.angle.tan().abs())
  if tilt * 14.0 < 1.0 { 2.0 + tilt } else { 2.0 }
}

// Expects the corners of the loop and of the open piece around each vertex, both ways round.
fn expect_right_angles(rectangle: Rectangle, connectivity: Connectivity, start: Int) {
  vertices = rectangle.vertices()
  ring = Chain.closed(polygon_outline(vertices, connectivity), connectivity)
  for way in [1, -1] {
    degrees = 90.0 * F64(way)
    cells = cells_from(ring, start, way)
    expect_corners(Chain.closed(cells, connectivity), vertices, degrees, reach_of(rectangle))

    for vertex in vertices {
      middle = ring.cells.find_min_by(cell => distance(cell, vertex)) else panic("it has cells")
      piece = List.filled_by(29, i => ring.cell(middle + way * (i - 14)))
      expect_corners(Chain.open(piece, connectivity), [vertex], degrees, reach_of(rectangle))
    }
  }
}

// --- Whole rectangles ---

test "a tilted square's outline has four corners, whichever way it goes" {
  (a, b, half, size, (x, y)) = each(
    (3, 2, 60, 108, (4.6, 23.1)),
    (4, 3, 90, 112, (3.6, 25.2)),
    (3, 2, 603, 1112, (46.4, 231.9)),
  )

  cells = tilted_outline(a, b, half, half)
  expect cells.size == size
  vertices = [(x, y), (-y, x), (-x, -y), (y, -x)]
  expect_corners(Chain.closed(cells), vertices, 90.0)
  expect_corners(Chain.closed(cells.reversed()), vertices, -90.0)
}

test "a tilted rectangle's outline has four corners, wherever it starts" {
  ring = Chain.closed(tilted_outline(3, 2, 75, 50))
  expect ring.size() == 114
  for start in 0..ring.size() {
    chain = Chain.closed(cells_from(ring, start))
    expect_corners(chain, [(25.0, 0.0), (9.6, 23.1), (-25.0, 0.0), (-9.6, -23.1)], 90.0)
  }
}

test "a tilted square whose vertices are cells has its corners exactly there" {
  chain = Chain.closed(tilted_outline(3, 2, 65, 65))
  expect chain.size() == 120
  expect corner_cells(chain) == cells_at([(5, 25), (-25, 5), (-5, -25), (25, -5)])
}

test "any filled rectangle with sides of 20 cells or more has its four corners" (seed: Int) {
  var rng = random.new(seed)
  for connectivity in Connectivity.all {
    for longest in [20.0, 30.0, 120.0] {
      rectangle = random_rectangle(edit rng, (20.0, longest), (20.0, longest))
      expect_right_angles(rectangle, connectivity, rng.below(400))
    }
  }
}

// These edges repeat every few cells, which a random angle seldom gives.
test "a filled square with a simple slope has its four corners" {
  connectivity = each(Connectivity.all)
  (dx, dy) = each((1, 0), (1, 1), (2, 1), (3, 1), (3, 2), (4, 3), (5, 2), (12, 5))
  for i in 0..16 {
    center = (F64(i % 4) / 4.0, F64(i / 4) / 4.0)
    square = Rectangle { center, angle: F64(dy).atan2(F64(dx)), width: 20.0, height: 20.0 }
    expect_right_angles(square, connectivity, i)
  }
}

// The outline is an upright square that lacks one tip, as it would if slightly tilted either way.
test "two rectangles can share an outline, though no cell is within 2 of both of their tips" {
  tilted = Rectangle { center: (-0.08, 0.02), angle: 0.04, width: 20.9, height: 21.2 }
  mirrored = Rectangle { center: (0.02, -0.08), angle: -0.04, width: 21.2, height: 20.9 }
  cells = polygon_outline(tilted.vertices(), :eight)
  expect polygon_outline(mirrored.vertices(), :eight) == cells

  (one, other) = (tilted.vertices()[0], mirrored.vertices()[0])
  expect not cells.any(cell => distance(cell, one) <= 2.0 and distance(cell, other) <= 2.0)
  expect_right_angles(tilted, :eight, 0)
  expect_right_angles(mirrored, :eight, 0)
}

// --- Open pieces of rectangles ---

test "an open piece of a tilted square's outline has its corner" {
  cells = cells_at([(14, 8), (14, 9), (13, 10), (12, 11), (12, 12), (11, 13), (10, 14), (10, 15)])
    + cells_at([(9, 16), (8, 17), (8, 18), (7, 19), (6, 20), (6, 21), (5, 22), (4, 22), (3, 22)])
    + cells_at([(2, 21), (1, 20), (0, 20), (-1, 19), (-2, 18), (-3, 18), (-4, 17), (-5, 16)])
    + cells_at([(-6, 16), (-7, 15), (-8, 14), (-9, 14)])
  expect_corners(Chain.open(cells), [(4.6, 23.1)], 90.0)
}

test "an open piece has its corner with any number of cells from 14 up on each side" (seed: Int) {
  var rng = random.new(seed)
  square = random_rectangle(edit rng, (100.0, 100.0), (100.0, 100.0))
  vertices = square.vertices()
  for connectivity in Connectivity.all {
    ring = Chain.closed(polygon_outline(vertices, connectivity), connectivity)
    for vertex in vertices {
      middle = ring.cells.find_min_by(cell => distance(cell, vertex)) else panic("it has cells")

      // A side has at least 70 cells, so the piece stops short of the next vertex.
      (one, other) = (14 + rng.below(50), 14 + rng.below(50))
      for (before, after) in [(14, one), (one, 14), (one, other)] {
        piece = List.filled_by(before + after + 1, i => ring.cell(middle - before + i))
        expect_corners(Chain.open(piece, connectivity), [vertex], 90.0, reach_of(square))
      }
    }
  }
}

// --- Other polygons ---

test "a filled polygon has a corner near each vertex, however it's turned" {
  connectivity = each(Connectivity.all)
  sides = each(3, 5, 6, 8)
  for degrees in 0..90 {
    vertices = List.filled_by(sides, i => {
      angle = F64(degrees).to_radians() + tau * F64(i) / F64(sides)
      (0.3 + 40.0 * angle.cos(), 0.6 + 40.0 * angle.sin())
    })

    chain = Chain.closed(polygon_outline(vertices, connectivity), connectivity)
    expect_corners(chain, vertices, 360.0 / F64(sides), 3.0)
  }
}

test "a filled wedge has a corner at its sharp tip, however it's turned" {
  connectivity = each(Connectivity.all)
  for degrees in 0..90 {
    vertices = [(0, 60.0), (120, 25.0), (240, 25.0)].map(((offset, radius)) => {
      angle = F64(degrees + offset).to_radians()
      (radius * angle.cos(), radius * angle.sin())
    })

    wedge = Chain.closed(polygon_outline(vertices, connectivity), connectivity)
    expect_one_near_each(corner_cells(wedge), vertices, 5.0)
  }
}
