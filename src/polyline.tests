import ./helpers {
  cells_at, cells_from, cells_through, chain_of, highest, lowest, only_inside, strip,
}

const hook = Polyline.open(cells_at([(0, 0), (5, 2), (5, 2), (5, 4)]))

test "an open polyline gives the cell at each join once" {
  expect hook.cells().list()
    == cells_at([(0, 0), (1, 0), (2, 1), (3, 1), (4, 2), (5, 2), (5, 3), (5, 4)])
  expect hook.size() == 8 and hook.cell(6) == Cell(5, 3)
}

test "a closed polyline doesn't give its first cell again, and keeps it when reversed" {
  triangle = Polyline.closed(cells_at([(0, 0), (4, 0), (0, 2)]), :four)
  expect triangle.size() == 12
  expect triangle.cells().list()
    == cells_at([(0, 0), (1, 0), (2, 0), (3, 0), (4, 0), (3, 0)])
      + cells_at([(3, 1), (2, 1), (1, 1), (1, 2), (0, 2), (0, 1)])
  expect triangle.reversed().cells().list()
    == cells_at([(0, 0), (0, 1), (0, 2), (1, 2), (1, 1)])
      + cells_at([(2, 1), (3, 1), (3, 0), (4, 0), (3, 0), (2, 0), (1, 0)])
}

test "a polyline that never leaves a cell is that cell, and one with no vertices is empty" {
  count = each(0..4)
  still = Polyline.through(List.filled(count, highest), each(Connectivity.all), each(true, false))
  expected = List.filled(min(count, 1), highest)
  expect still.size() == expected.size
  expect still.cells().list() == expected and still.reversed().cells().list() == expected
}

// Vertices this close often repeat, and sides often cross or turn back.
type Close = Int where -4 <= it <= 4

// Returns the cells by the rule's own words.
fn joined(points: [(Int, Int)], connectivity: Connectivity, is_closed: Bool) -> List<Cell> {
  if not is_closed { return cells_through(points, connectivity) }
  var cells = cells_through(points + points.first_items(1), connectivity)
  if cells.size > 1 { _ = cells.pop() }
  cells
}

test "any polyline is its sides' cells, makes a chain, and is the same backward" (
  picks: List<(Close, Close)>,
  connectivity: Connectivity,
  is_closed: Bool,
) {
  points: List<(Int, Int)> = picks.map(((x, y)) => (x, y))
  shape = Polyline.through(cells_at(points), connectivity, is_closed)
  cells = joined(points, connectivity, is_closed)
  expect shape.cells().list() == cells
  expect List.filled_by(shape.size(), i => shape.cell(i)) == cells

  chain = chain_of(cells, connectivity, is_closed)
  expect chain.cells == cells

  last = if is_closed { 0 } else { cells.size - 1 }
  expect shape.reversed().cells().list() == cells_from(chain, last, -1)
  expect shape.reversed().reversed() == shape
}

test "clipping keeps the cells that are inside, across a join" {
  expect hook.cells_in(Rect(Cell(3, 0), Cell(5, 3))).list()
    == cells_at([(3, 1), (4, 2), (5, 2), (5, 3)])
}

test "clipping any polyline is the same as filtering it" (
  picks: List<(Close, Close)>,
  connectivity: Connectivity,
  is_closed: Bool,
  corner: (Close, Close),
) {
  points: List<(Int, Int)> = picks.map(((x, y)) => (x, y))
  shape = Polyline.through(cells_at(points), connectivity, is_closed)
  cells = joined(points, connectivity, is_closed)
  for width in [0, 1, 3, 9] {
    for height in [0, 1, 4, 9] {
      (x, y) = (corner.0 - width / 2, corner.1 - height / 2)
      rect = Rect(Cell(x, y), Cell(x + width - 1, y + height - 1))
      expect shape.cells_in(rect).list() == only_inside(cells, rect)
    }
  }
}

test "a polyline of billions of cells isn't listed to find a few" {
  expect strip.size() == 8_000_000_002
  expect strip.cell(6_000_000_001) == Cell(0, 1)
  expect strip.reversed().cell(2_000_000_001) == Cell(0, 1)
  expect strip.cells_in(Rect(Cell(0, 0), Cell(1, 1))).list()
    == cells_at([(0, 0), (1, 0), (1, 1), (0, 1)])
}

test "a polyline can cross the whole grid and come back" {
  across = Polyline.open([lowest, highest, lowest], :four)
  steps = 2 * (highest.x - lowest.x)
  expect across.size() == 2 * steps + 1
  expect across.cell(steps) == highest and across.cell(2 * steps) == lowest
  expect across.cells_in(Rect(highest, highest)).list() == [highest]
  expect across.cells_in(Rect(lowest, lowest)).list() == [lowest, lowest]
}
