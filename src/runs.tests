import ./chain { Chain }
import ./circle { Circle }
import ./grid { Cell, Connectivity, Offset }
import ./helpers { Near, are_neighbors, cells_at, cells_through, highest, lowest, square }
import ./model { narrowest_width }
import ./segment { Segment }

fn ends(chain: Chain) -> List<(Int, Int)> { chain.runs().map(run => (run.first, run.last)) }

test "runs overlap around a gentle bend" {
  chain = Chain.open(cells_through([(0, 0), (5, 0), (10, 5)], :eight))
  expect ends(chain) == [(0, 6), (4, 10)]
  expect chain.runs().map(run => run.slope()) == [Offset { dx: 6, dy: 1 }, Offset { dx: 6, dy: 5 }]
}

test "a chain that turns back has a run each way" {
  chain = Chain.open(cells_through([(0, 0), (3, 0), (0, 0)], each(Connectivity.all)))
  expect ends(chain) == [(0, 3), (3, 6)]
  expect chain.runs().map(run => run.slope()) == [Offset { dx: 1, dy: 0 }, Offset { dx: -1, dy: 0 }]
}

test "a closed chain's run can pass its end" {
  outline = cells_through([(2, 0), (4, 0), (4, 4), (0, 4), (0, 0), (2, 0)], :eight)
  expect ends(Chain.closed(outline)) == [(2, 6), (6, 10), (10, 14), (14, 18)]
}

test "an empty chain has no runs, a lone cell has one, and a loop of two cells has two" {
  expect ends(Chain.open([])).is_empty() and ends(Chain.closed([])).is_empty()
  expect ends(Chain.open([lowest])) == [(0, 0)] and ends(Chain.closed([lowest])) == [(0, 0)]
  expect ends(Chain.closed(cells_at([(0, 0), (1, 0)]))) == [(0, 1), (1, 2)]
}

test "a lone cell's run has the slope (1, 0)" {
  connectivity = each(Connectivity.all)
  for chain in [Chain.open([highest], connectivity), Chain.closed([highest], connectivity)] {
    expect chain.runs().map(run => (run.size(), run.slope())) == [(1, Offset { dx: 1, dy: 0 })]
  }
}

test "every short segment is one run" {
  connectivity = each(Connectivity.all)
  for to in square(25) {
    segment = Segment(Cell(0, 0), to, connectivity)
    expect ends(Chain.open(segment.cells().list(), connectivity)) == [(0, segment.size() - 1)]
  }
}

test "any piece of a long segment is one run" (segment: Segment, pick: Size) {
  first = pick % segment.size()
  piece = List.filled_by(min(500, segment.size() - first), i => segment.cell(first + i))
  expect ends(Chain.open(piece, segment.connectivity)) == [(0, piece.size - 1)]
}

// The model's answer for the cells from `first` to `last`, or none if they aren't all there.
fn width_of(chain: Chain, first: Int, last: Int) -> Int? {
  size = chain.cells.size
  if not chain.is_closed and (first < 0 or last >= size) { return none }
  cells = List.filled_by(last - first + 1, i => chain.cells[(first + i).floor_mod(size)])
  narrowest_width(cells, chain.connectivity)
}

fn check_runs(chain: Chain) {
  var expected = List<(Int, Int, Int)>()
  for first in 0..chain.cells.size {
    var last = first
    while width_of(chain, first, last) is some(width) {
      if width_of(chain, first - 1, last) is none and width_of(chain, first, last + 1) is none {
        expected.push((first, last, width))
      }

      last += 1
    }
  }

  runs = chain.runs()
  expect runs.map(run => (run.first, run.last, run.band.width())) == expected
  for run in runs {
    for index in run.first..=run.last { expect run.band.holds(chain.cell(index)) }
  }
}

fn check_every_walk(cells: [Cell], connectivity: Connectivity, limit: Size) {
  here = cells[cells.size - 1]
  check_runs(Chain.open(cells, connectivity))
  if here == cells[0] { check_runs(Chain.closed(cells, connectivity)) }
  if cells.size == limit { return }

  for step in square(1) {
    next = Cell(here.x + step.x, here.y + step.y)
    if are_neighbors(here, next, connectivity) {
      check_every_walk(cells + [next], connectivity, limit)
    }
  }
}

test "the runs of every short walk are the model's" {
  check_every_walk([Cell(0, 0)], :eight, 5)
  check_every_walk([Cell(0, 0)], :four, 7)
}

test "the runs of any polygon are the model's" (
  points: [(Near, Near); 5],
  connectivity: Connectivity,
) {
  vertices: List<(Int, Int)> = List.filled_by(6, i => (points[i % 5].0, points[i % 5].1))
  cells = cells_through(vertices, connectivity)
  check_runs(Chain.open(cells, connectivity))
  check_runs(Chain.closed(cells, connectivity))
}

test "the runs of a circle in a corner of the grid are the model's" {
  connectivity = each(Connectivity.all)
  circle = Circle(Cell(highest.x - 20, lowest.y + 20), each(0..=20), connectivity)
  check_runs(Chain.closed(circle.cells().list(), connectivity))
}
