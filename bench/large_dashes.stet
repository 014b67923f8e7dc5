// Draws large shapes solid and dashed, and prints how long each takes.

import digital { Cell, Circle, Dashes, Polyline, Rect, Segment }
import ./timing { timed }

// Dashing takes up to about twice as long. The rest of this limit is for a busy machine.
const most_times_slower = 20

// Each closure draws the shape, and returns the weight of its cells.
fn compare(name: Str, draw_solid: fn() -> Int, draw_dashed: fn(Dashes) -> Int) {
  solid = timed("{name}, solid", draw_solid)
  for (dash, gap) in [(1, 0), (1, 1), (4, 3), (1, Int.max_value())] {
    dashed = timed("{name}, dash {dash} and gap {gap}", () => draw_dashed(Dashes(dash, gap)))
    dashed.check_answer((dashed.answer == solid.answer) == (gap == 0))
    dashed.check_time(solid.time * most_times_slower)
  }
}

// Each cell adds at least 1. Looking at it keeps the optimizer from skipping the work.
fn weight<Cells: Iterator>(take cells: Cells, y_of: fn(Cells.Item) -> Int) -> Int
    fails Cells.Failure {
  var total = 0
  for cell in take cells { total += y_of(cell).abs() + 1 }
  total
}

fn main() {
  segment = Segment(Cell(50_000_000, -31_236_067), Cell(0, 0))
  compare(
    "a long segment",
    () => weight(segment.cells(), cell => cell.y),
    dashes => weight(segment.dashed_cells(dashes), cell => cell.y),
  )

  circle = Circle(Cell(0, 0), 2_000_000)
  compare(
    "a large circle",
    () => weight(circle.cells(), cell => cell.y),
    dashes => weight(circle.dashed_cells(dashes), cell => cell.y),
  )

  zigzag = Polyline.closed(List.filled_by(2_000_000, i => Cell(3 * i, i % 2 * 7)))
  compare(
    "two million short sides",
    () => weight(zigzag.cells(), cell => cell.y),
    dashes => weight(zigzag.dashed_cells(dashes), cell => cell.y),
  )

  window = Rect(Cell(0, 0), Cell(63, 63))
  hatching = Polyline.open(List.filled_by(200_000, i => Cell((i % 2 * 2 - 1) * 2_147_483_647, i)))
  compare(
    "a window on sides that cross the grid",
    () => weight(hatching.cells_in(window), cell => cell.y),
    dashes => weight(hatching.dashed_cells_in(dashes, window), cell => cell.y),
  )

  widest = Circle(Cell(0, 0), 2_147_483_647)
  strips = List.filled_by(30_000, y => Rect(Cell(-2_147_483_647, y), Cell(0, y + 9)))
  compare(
    "windows on the widest circle",
    () => strips.sum(strip => weight(widest.cells_in(strip), cell => cell.y)),
    dashes => strips.sum(strip => weight(widest.dashed_cells_in(dashes, strip), cell => cell.y)),
  )
}
