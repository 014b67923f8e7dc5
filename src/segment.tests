import ./helpers { Near, are_neighbors, cells_at, has_no_gap, highest, lowest, only_inside, square }

test "a short segment with diagonal steps has its cells in order" {
  cells = Segment(Cell(0, 0), Cell(5, 2)).cells().list()
  expect cells == cells_at([(0, 0), (1, 0), (2, 1), (3, 1), (4, 2), (5, 2)])
}

test "a short segment without diagonal steps has its cells in order" {
  cells = Segment(Cell(0, 0), Cell(-2, 3), :four).cells().list()
  expect cells == cells_at([(0, 0), (0, 1), (-1, 1), (-1, 2), (-2, 2), (-2, 3)])
}

test "a segment from a cell to itself is that cell" {
  expect Segment(highest, highest, each(Connectivity.all)).cells().list() == [highest]
}

test "a tie goes to the greater coordinate, and to the greater x without diagonal steps" {
  expect Segment(Cell(0, 0), Cell(2, 1)).cell(1) == Cell(1, 1)
  expect Segment(Cell(0, 0), Cell(-1, 2)).cell(1) == Cell(0, 1)
  expect Segment(Cell(0, 0), Cell(1, 1), :four).cell(1) == Cell(1, 0)
  expect Segment(Cell(0, 0), Cell(-1, 1), :four).cell(1) == Cell(0, 1)
}

// With diagonal steps, the true line passes within half a cell of the center, straight across or
// straight up. Without them, it touches the cell's square.
fn is_on_the_line(segment: Segment, cell: Cell) -> Bool {
  dx = i128(segment.to.x - segment.from.x)
  dy = i128(segment.to.y - segment.from.y)
  twice = 2 * (dx * (cell.y - segment.from.y) - dy * (cell.x - segment.from.x)).abs()
  match segment.connectivity {
    :eight => twice <= dx.abs() or twice <= dy.abs()
    :four => twice <= dx.abs() + dy.abs()
  }
}

test "every short segment follows its line from end to end, and is the same backward" {
  connectivity = each(Connectivity.all)
  for to in square(12) {
    segment = Segment(Cell(1, -2), to, connectivity)
    cells = segment.cells().list()
    expect cells.first() == segment.from and cells.last() == to
    expect has_no_gap(cells, connectivity)
    expect cells.all(cell => is_on_the_line(segment, cell))
    expect cells == List.filled_by(segment.size(), i => segment.cell(i))
    expect segment.reversed().cells().list() == cells.reversed()
  }
}

fn check_cell(segment: Segment, index: Int) {
  cell = segment.cell(index)
  expect is_on_the_line(segment, cell)
  expect segment.reversed().cell(segment.size() - 1 - index) == cell
  if index > 0 {
    expect are_neighbors(segment.cell(index - 1), cell, segment.connectivity)
  }
}

test "any cell of a long segment is on its line, and is the same backward" (
  segment: Segment,
  pick: Size,
) {
  check_cell(segment, pick % segment.size())
}

test "a segment can cross the whole grid" {
  segment = Segment(lowest, Cell(highest.x, highest.y - 1), each(Connectivity.all))
  for index in [0, 1, segment.size() / 2, segment.size() - 1] { check_cell(segment, index) }
  expect segment.cell(segment.size() - 1) == segment.to
}

test "clipping a segment keeps just the cells that are inside, for every small rectangle" {
  connectivity = each(Connectivity.all)
  for to in square(3) {
    segment = Segment(Cell(-to.x, 1 - to.y), to, connectivity)
    cells = segment.cells().list()
    for min in square(2) {
      for max in square(2) {
        expect segment.cells_in(Rect(min, max)).list() == only_inside(cells, Rect(min, max))
      }
    }
  }
}

test "a window on a long segment shows its own cells" (segment: Segment, pick: Size, reach: Near) {
  index = pick % segment.size()
  middle = segment.cell(index)
  window = Rect(
    Cell((middle.x - reach).clamp(lowest.x, highest.x), max(middle.y - 5, lowest.y)),
    Cell(min(middle.x + 3, highest.x), min(middle.y + 7, highest.y)),
  )

  first = max(index - 30, 0)
  nearby = List.filled_by(min(index + 30, segment.size()) - first, i => segment.cell(first + i))
  expect segment.cells_in(window).list() == only_inside(nearby, window)
}

test "clipping works at the edge of the grid" {
  segment = Segment(lowest, highest)
  expect segment.cells_in(Rect(highest, highest)).list() == [highest]
  expect segment.cells_in(Rect(lowest, lowest)).list() == [lowest]
  expect Segment(lowest, Cell(0, highest.y)).cells_in(Rect(highest, highest)).count() == 0
}
