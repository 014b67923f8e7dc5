// Which bars have corners at their ends, from the thinnest to the thickest.

import random
import ./chain { Chain }
import ./corner_helpers { corner_cells, image }
import ./grid { Cell, Connectivity }
import ./helpers { cells_at, cells_from, cells_through }
import ./traced { expect_one_near_each, polygon_outline, random_rectangle, tilted_outline }

test "a bar that's two cells thick has one corner at each end, wherever its loop starts" {
  connectivity = each(Connectivity.all)
  way = each(1, -1)
  for length in [5, 6, 7, 8, 12, 30, 100] {
    points = [(0, 0), (length, 0), (length, 1), (0, 1), (0, 0)]
    bar = Chain.closed(cells_through(points, connectivity), connectivity)
    for start in 0..bar.size() {
      cells = cells_from(bar, start, way).map(cell => image(cell, start % 8))
      corners = Chain.closed(cells, connectivity).corners()
      expect corners.map(corner => Int(bar.cell(start + way * corner.index).x)).sorted()
        == [0, length]
      expect corners.all(corner => corner.turn.abs().to_degrees() > 165.0)
    }
  }
}

test "a tilted bar that's two or six cells thick can have no corners" {
  (along, across) = each((96, 5), (90, 15))
  expect Chain.closed(tilted_outline(4, 3, along, across)).corners().is_empty()
}

test "a level bar that's three cells thick has a corner at each end only without diagonal steps" {
  points = [(0, 0), (200, 0), (200, 2), (0, 2), (0, 0)]
  expect Chain.closed(cells_through(points, :eight)).corners().is_empty()
  expect corner_cells(Chain.closed(cells_through(points, :four), :four))
    == [Cell(200, 1), Cell(0, 1)]
}

test "without diagonal steps, a bar that's four cells thick has two corners at each end" {
  for length in 6..=30 {
    points = [(0, 0), (3, 0), (3, length), (0, length), (0, 0)]
    expect corner_cells(Chain.closed(cells_through(points, :four), :four)) == cells_at(points[..4])
  }
}

test "with diagonal steps, a bar that's four cells thick has its corners only if it's 29 long" {
  for length in 6..=60 {
    points = [(0, 0), (3, 0), (3, length - 1), (0, length - 1), (0, 0)]
    expect corner_cells(Chain.closed(cells_through(points, :eight)))
      == cells_at(points[..if length >= 29 { 4 } else { 0 }])
  }
}

test "a filled bar that's at least 10 thick and 20 long has two corners at each end" (seed: Int) {
  var rng = random.new(seed)
  for connectivity in Connectivity.all {
    for (longest, thickest) in [(20.0, 10.0), (30.0, 12.0), (200.0, 20.0)] {
      vertices = random_rectangle(edit rng, (20.0, longest), (10.0, thickest)).vertices()
      bar = Chain.closed(polygon_outline(vertices, connectivity), connectivity)
      expect_one_near_each(corner_cells(bar), vertices, 3.0)
    }
  }
}
