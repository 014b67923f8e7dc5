import ./circle { Circle }
import ./clip { Rect }
import ./dashes { Dashes }
import ./grid { Cell, Connectivity, max_coordinate }
import ./helpers { Near, cells_at, only_inside, patterns }
import ./model { counted_off }

test "a dashed circle begins with a dash at its first cell" {
  circle = Circle(Cell(0, 0), 2)
  expect circle.dashed_cells(Dashes(3, 2)).list()
    == cells_at([(2, 0), (2, 1), (1, 2), (-2, 1), (-2, 0), (-2, -1), (1, -2), (2, -1)])
  expect circle.dashed_cells_in(Dashes(3, 2), Rect(Cell(1, -2), Cell(2, 1))).list()
    == cells_at([(2, 0), (2, 1), (1, -2), (2, -1)])
  expect circle.dashed_cells(Dashes(1, Int.max_value())).list() == [Cell(2, 0)]
}

test "any dashed circle is its cells counted off, and clipping only filters them" (
  center: (Near, Near),
  connectivity: Connectivity,
) {
  window = Rect(Cell(-7, -5), Cell(6, 9))
  for radius in 0..=12 {
    circle = Circle(Cell(center.0, center.1), radius, connectivity)
    for dashes in patterns() {
      cells = counted_off(circle.cells().list(), dashes)
      expect circle.dashed_cells(dashes).list() == cells
      expect circle.dashed_cells_in(dashes, window).list() == only_inside(cells, window)
    }
  }
}

test "the largest circle's gaps aren't walked, and nor is what's outside a window" {
  circle = Circle(Cell(0, 0), max_coordinate, each(Connectivity.all))
  period = 2_500_000_000
  expect circle.dashed_cells(Dashes(1, period - 1)).list()
    == List.filled_by(circle.size().ceil_div(period), i => circle.cell(i * period))

  last_dash = circle.size() / period * period
  window = Rect(circle.cell(last_dash - 5), circle.cell(last_dash + 5))
  expect circle.dashed_cells_in(Dashes(2, period - 2), window).list()
    == [circle.cell(last_dash), circle.cell(last_dash + 1)]
}
