import ./helpers { cells_at, highest, lowest, square }
import ./model { narrowest_width }
import ./segment { Segment }

fn tracked(cells: [Cell], connectivity: Connectivity = :eight) -> Tracker {
  var tracker = Tracker(cells[0], connectivity)
  for cell in cells[1..] { expect tracker.push(cell) }
  tracker
}

test "the band tilts as cells arrive" {
  var tracker = tracked(cells_at([(0, 0), (1, 0)]))
  expect tracker.band().slope == Offset { dx: 1, dy: 0 }
  expect tracker.push(Cell(2, 1)) and tracker.band().slope == Offset { dx: 2, dy: 1 }
  expect tracker.push(Cell(3, 1)) and tracker.push(Cell(4, 1))
  expect tracker.band() == Band { slope: Offset { dx: 3, dy: 1 }, low: -1, connectivity: :eight }
  expect tracker.first == Cell(0, 0) and tracker.last == Cell(4, 1) and tracker.size == 5
}

test "a repeat, a jump, a step back and a forbidden diagonal are refused" {
  var tracker = tracked(cells_at([(0, 0), (1, 0)]), :four)
  for cell in cells_at([(1, 0), (3, 0), (0, 0), (2, 1)]) { expect not tracker.push(cell) }
  expect not tracker.push(highest) and not tracker.push(lowest)
}

// Offers every nearby cell to a tracker, and goes on from each one that it takes.
fn explore(tracker: Tracker, cells: [Cell], steps: [Cell], limit: Size) {
  connectivity = tracker.band().connectivity
  for step in steps {
    cell = Cell(tracker.last.x + step.x, tracker.last.y + step.y)
    longer = cells + [cell]
    var next = tracker
    if next.push(cell) {
      expect narrowest_width(longer, connectivity) == next.band().width()
      expect longer.all(each => next.band().holds(each))
      expect next.band().slope.dx.gcd(next.band().slope.dy) == 1
      expect next.band().slope.dx * step.x + next.band().slope.dy * step.y > 0
      if longer.size < limit { explore(next, longer, steps, limit) }
    } else {
      expect narrowest_width(longer, connectivity) is none
      expect (next.first, next.last, next.size, next.envelope)
        == (tracker.first, tracker.last, tracker.size, tracker.envelope)
    }
  }
}

test "a tracker matches the model on every straight chain of up to 14 cells, and each next cell" {
  start = Cell(3, -7)
  explore(Tracker(start, each(Connectivity.all)), [start], square(1), 14)
}

test "a drawn segment is straight, anywhere on the grid" (
  dx: i8,
  dy: i8,
  connectivity: Connectivity,
) {
  from = each(Cell(0, 0), Cell(highest.x - 128, lowest.y + 128))
  cells = Segment(from, Cell(from.x + dx, from.y + dy), connectivity).cells().list()
  band = tracked(cells, connectivity).band()
  expect cells.all(cell => band.holds(cell))
}

test "a segment that repeats its pattern gives back its own slope" {
  connectivity = each(Connectivity.all)
  cells = Segment(Cell(0, 0), Cell(-3 * 89, 3 * 144), connectivity).cells().list()
  expect tracked(cells, connectivity).band().slope == Offset { dx: -89, dy: 144 }
}
