import ./circle { Circle }
import ./clip { Rect }
import ./dashes { Dashes }
import ./grid { Cell, Connectivity }
import ./helpers { Near, cells_at, far, highest, lowest, only_inside, patterns, strip }
import ./model { dashed_polyline }
import ./polyline { Polyline }
import ./segment { Segment }

const oblong = Polyline.closed(cells_at([(0, 0), (4, 0), (4, 2), (0, 2)]))

test "the pattern carries on through the joins" {
  hook = Polyline.open(cells_at([(0, 0), (3, 0), (3, 0), (3, 4)]))
  expect hook.dashed_cells(Dashes(3, 2)).list()
    == cells_at([(0, 0), (1, 0), (2, 0), (3, 2), (3, 3), (3, 4)])
  expect oblong.dashed_cells(Dashes(1, 2)).list() == cells_at([(0, 0), (3, 0), (4, 2), (1, 2)])
}

test "a polyline with no vertices has no dashed cells" {
  empty = Polyline.through([], :eight, each(true, false))
  expect empty.dashed_cells(Dashes(2, 1)).list() == []
  expect empty.dashed_cells_in(Dashes(2, 1), Rect(lowest, highest)).list() == []
}

test "a closed polyline's last dash may run into its first, and reversing it moves neither" {
  expect oblong.dashed_cells(Dashes(2, 3)).list()
    == cells_at([(0, 0), (1, 0), (4, 1), (4, 2), (0, 2), (0, 1)])
  expect oblong.reversed().dashed_cells(Dashes(2, 3)).list()
    == cells_at([(0, 0), (0, 1), (0, 2), (4, 2), (4, 1), (1, 0)])
}

test "an open polyline and a closed one can have the same cells, but other dashes" {
  vertices = cells_at([(4, 2), (0, 2), (0, 0), (4, 0)])
  (closed, open) = (Polyline.closed(vertices), Polyline.open(vertices + [Cell(4, 1)]))
  expect closed.size() == 12 and closed.cells().list() == open.cells().list()
  expect closed.dashed_cells(Dashes(2, 3)).list()
    == cells_at([(4, 2), (3, 2), (2, 2), (0, 0), (1, 0), (4, 1)])
  expect open.dashed_cells(Dashes(2, 3)).list()
    == cells_at([(4, 2), (3, 2), (0, 1), (0, 0), (4, 0), (4, 1)])
}

test "a cell that's passed twice counts each time" {
  out_and_back = Polyline.open(cells_at([(0, 0), (3, 0), (0, 0)]))
  expected = cells_at([(0, 0), (1, 0), (3, 0), (2, 0), (0, 0)])
  expect out_and_back.dashed_cells(Dashes(2, 1)).list() == expected
  expect out_and_back.reversed().dashed_cells(Dashes(2, 1)).list() == expected
}

test "a polyline that traces a segment or a circle has the same dashes" (end: (Near, Near)) {
  segment = Segment(Cell(0, 0), Cell(end.0, end.1))
  circle = Circle(Cell(0, 0), end.0.abs())
  (line, ring) = (Polyline.open([segment.from, segment.to]), Polyline.closed(circle.cells().list()))
  for dashes in patterns() {
    expect line.dashed_cells(dashes).list() == segment.dashed_cells(dashes).list()
    expect ring.dashed_cells(dashes).list() == circle.dashed_cells(dashes).list()
  }
}

test "a polyline with a circle's cells but fewer vertices has the circle's dashes" {
  points = [(2, 0), (1, 2), (-1, 2), (-2, 1), (-2, -1), (-1, -2), (1, -2), (2, -1)]
  (ring, circle) = (Polyline.closed(cells_at(points)), Circle(Cell(0, 0), 2))
  expected = cells_at([(2, 0), (2, 1), (-1, 2), (-2, 1), (-1, -2), (0, -2)])
  expect ring.cells().list() == circle.cells().list()
  expect ring.dashed_cells(Dashes(2, 2)).list() == expected
  expect circle.dashed_cells(Dashes(2, 2)).list() == expected
}

test "a new vertex in a triangle's side moves no dash" {
  shape = each(
    Polyline.closed(cells_at([(0, 0), (6, 0), (3, -3)])),
    Polyline.closed(cells_at([(0, 0), (2, 0), (6, 0), (3, -3)])),
    Polyline.open(cells_at([(0, 0), (2, 0), (6, 0), (3, -3), (0, 0)])),
  )

  expect shape.dashed_cells(Dashes(2, 3)).list()
    == cells_at([(0, 0), (1, 0), (5, 0), (6, 0), (2, -2), (1, -1)])
}

test "if the same cell is on both sides of a loop's first, the next two decide its dashes" {
  sliver = Polyline.closed(cells_at([(0, 0), (4, 1), (8, -1)]))
  expect sliver.dashed_cells(Dashes(2, 4)).list()
    == cells_at([(0, 0), (1, 0), (6, 0), (7, 0), (4, 0), (3, 0)])
}

test "a loop's two ways aren't followed if they're the same for a billion steps" {
  sliver = Polyline.closed(cells_at([(0, 0), (far, 1), (far, 0)]))
  expect sliver.dashed_cells_in(Dashes(2, 3), Rect(Cell(0, 0), Cell(6, 0))).list()
    == cells_at([(0, 0), (1, 0), (5, 0), (6, 0), (6, 0), (5, 0), (1, 0)])
}

fn sorted(cells: [Cell]) -> List<Cell> { cells.sorted_by(cell => (cell.x, cell.y)) }

fn check(shape: Polyline, dashes: Dashes, window: Rect) {
  cells = dashed_polyline(shape, dashes)
  expect shape.dashed_cells(dashes).list() == cells
  expect shape.dashed_cells_in(dashes, window).list() == only_inside(cells, window)
  expect sorted(shape.reversed().dashed_cells(dashes).list()) == sorted(cells)
}

test "any dashed polyline is its cells counted off, reversed or clipped" (
  picks: List<(Near, Near)>,
  connectivity: Connectivity,
  is_closed: Bool,
  corner: (Near, Near),
) {
  shape = Polyline.through(picks.map(((x, y)) => Cell(x, y)), connectivity, is_closed)
  window = Rect(Cell(corner.0 - 9, corner.1 - 9), Cell(corner.0 + 9, corner.1 + 9))
  for dashes in patterns() { check(shape, dashes, window) }
}

// These repeat vertices, end where they start and retrace themselves in every way.
test "every dashed polyline of up to six vertices among three places is its cells counted off" {
  places = cells_at([(0, 0), (3, 1), (1, -4)])
  (count, is_closed) = (each(1..=6), each(true, false))
  for route in 0..3.pow(count) {
    vertices = List.filled_by(count, i => places[route / 3.pow(i) % 3])
    shape = Polyline.through(vertices, :eight, is_closed)
    for dashes in [Dashes(2, 3), Dashes(1, 1)] {
      check(shape, dashes, Rect(Cell(1, -2), Cell(3, 1)))
    }
  }
}

// The way out turns toward greater y, but the way back has the greater vertex.
test "a loop's cells decide its dashes for 1,000 steps, and then its vertices do" {
  (shared, is_closed) = (each(998..=1001), each(true, false))
  points = [(0, 0), (shared, 0), (shared + 1, 1), (shared + 5, 0), (0, 0)]
  shape = Polyline.through(cells_at(points), :eight, is_closed)
  expect shape.is_dashed_backward() == (shared >= 1000)
  check(shape, Dashes(2, 5), Rect(Cell(990, 0), Cell(1010, 1)))
}

test "a polyline has the same dashes with every cell as a vertex, unless it retraces itself" (
  picks: List<(Near, Near)>,
  connectivity: Connectivity,
  is_closed: Bool,
) {
  vertices = cells_at(picks.first_items(6).map(((x, y)) => (Int(x), Int(y))))
  shape = Polyline.through(vertices + vertices.first_items(1), connectivity, is_closed)
  traced = Polyline.through(shape.cells().list(), connectivity, is_closed)
  if shape.reversed().cells().list() == traced.vertices { return }
  for dashes in patterns() {
    expect traced.dashed_cells(dashes).list() == shape.dashed_cells(dashes).list()
  }
}

test "a polyline of billions of cells isn't listed to find a few dashes" {
  window = Rect(Cell(0, 0), Cell(4, 1))
  expected = cells_at([(0, 0), (1, 0), (4, 0), (4, 1), (1, 1), (0, 1)])
  expect strip.dashed_cells_in(Dashes(2, 2), window).list() == expected
  expect strip.reversed().dashed_cells_in(Dashes(2, 2), window).list() == expected.reversed()
  expect strip.reversed().dashed_cells(Dashes(1, Int.max_value())).list() == [Cell(-far, 0)]
}
