import ./clip { Rect }
import ./dashes { Dashes }
import ./grid { Cell, Connectivity }
import ./helpers { Near, cells_at, highest, lowest, only_inside, patterns, square }
import ./model { counted_off }
import ./segment { Segment }

const origin = Cell(0, 0)

test "each cell of a dash or a gap counts as one, whether its step is diagonal or not" {
  expect Segment(origin, Cell(7, 3)).dashed_cells(Dashes(2, 1)).list()
    == cells_at([(0, 0), (1, 0), (3, 1), (4, 2), (6, 3), (7, 3)])
  expect Segment(origin, Cell(5, 2), :four).dashed_cells(Dashes(2, 1)).list()
    == cells_at([(0, 0), (1, 0), (2, 1), (3, 1), (4, 2), (5, 2)])
}

test "a segment is solid with no gap, or with a dash that's longer than it is" {
  segment = Segment(origin, Cell(7, 3))
  cells = segment.dashed_cells(each(Dashes(1, 0), Dashes(Int.max_value(), Int.max_value()))).list()
  expect cells.size == 8 and cells == segment.cells().list()
}

test "the pattern begins at the lesser end, whichever way a segment is drawn" {
  expect Segment(Cell(5, 0), origin).dashed_cells(Dashes(2, 2)).list()
    == cells_at([(5, 0), (4, 0), (1, 0), (0, 0)])
  expect Segment(Cell(4, -4), origin).dashed_cells(Dashes(2, 2)).list()
    == cells_at([(4, -4), (1, -1), (0, 0)])
  expect Segment(Cell(0, 3), origin).dashed_cells(Dashes(2, 2)).list() == cells_at([(0, 1), (0, 0)])
}

fn check_both_ways(a: Cell, b: Cell, connectivity: Connectivity, window: Rect) {
  segment = if (a.x, a.y) < (b.x, b.y) {
    Segment(a, b, connectivity)
  } else {
    Segment(b, a, connectivity)
  }

  for dashes in patterns() {
    cells = counted_off(segment.cells().list(), dashes)
    shown = only_inside(cells, window)
    expect segment.dashed_cells(dashes).list() == cells
    expect segment.dashed_cells_in(dashes, window).list() == shown
    expect segment.reversed().dashed_cells(dashes).list() == cells.reversed()
    expect segment.reversed().dashed_cells_in(dashes, window).list() == shown.reversed()
  }
}

test "every short dashed segment is its cells counted off, reversed or clipped" {
  connectivity = each(Connectivity.all)
  for to in square(6) {
    check_both_ways(origin, to, connectivity, Rect(Cell(-4, -3), Cell(3, 5)))
  }
}

test "a longer dashed segment is its cells counted off, reversed or clipped" (
  a: (Near, Near),
  b: (i8, i8),
  c: (Near, Near),
  four: Bool,
) {
  window = Rect(Cell(3 * c.0 - 20, 3 * c.1 - 20), Cell(3 * c.0 + 20, 3 * c.1 + 20))
  check_both_ways(Cell(a.0, a.1), Cell(b.0, b.1), if four { :four } else { :eight }, window)
}

test "a guide of billions of cells isn't listed to find a few dashes" {
  guide = Segment(Cell(-2_000_000_000, 0), Cell(2_000_000_000, 0))
  expect guide.dashed_cells_in(Dashes(4, 3), Rect(origin, Cell(9, 0))).list()
    == cells_at([(2, 0), (3, 0), (4, 0), (5, 0), (9, 0)])
}

test "a gap of billions of cells isn't walked" {
  segment = Segment(lowest, Cell(highest.x, highest.y - 12_345), each(Connectivity.all))
  period = 4_000_000_000
  dots = List.filled_by(segment.size().ceil_div(period), i => segment.cell(i * period))
  expect segment.dashed_cells(Dashes(1, period - 1)).list() == dots
  expect segment.reversed().dashed_cells(Dashes(1, period - 1)).list() == dots.reversed()
  expect segment.reversed().dashed_cells(Dashes(1, Int.max_value())).list() == [lowest]
}
