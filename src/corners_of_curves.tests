// Which smooth shapes have no corners.

import ./chain { Chain }
import ./circle { Circle }
import ./corner_helpers { corner_cells }
import ./grid { Cell, Connectivity }
import ./helpers { cells_at, outline }

test "a circle has no corners" {
  connectivity = each(Connectivity.all)
  for radius in 0..=200 {
    cells = Circle(Cell(0, 0), radius, connectivity).cells().list()
    expect Chain.closed(cells, connectivity).corners().is_empty()
  }
}

test "a filled disc's outline has no corners" {
  connectivity = each(Connectivity.all)
  for radius in 2..=200 {
    cells = outline(connectivity, (x, y) => x * x + y * y <= radius * radius)
    expect Chain.closed(cells, connectivity).corners().is_empty()
  }
}

// The disc of radius 1 is too small to trace.
expect Chain.closed(cells_at([(1, 0), (0, 1), (-1, 0), (0, -1)])).corners().is_empty()

// These smooth shapes are past what's promised.
test "a disc whose center and radius aren't whole can have a corner, and so can an ellipse" {
  connectivity = each(Connectivity.all)
  disc = outline(connectivity, (x, y) => (10 * x - 3).pow(2) + (10 * y - 2).pow(2) <= 522 * 522)
  expect corner_cells(Chain.closed(disc, connectivity)) == [Cell(-14, -50)]

  ellipse = outline(connectivity, (x, y) => x * x + 36 * y * y <= 60 * 60)
  expect corner_cells(Chain.closed(ellipse, connectivity)) == [Cell(60, 0), Cell(-60, 0)]
}
