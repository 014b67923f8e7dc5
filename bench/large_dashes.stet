// Draws large shapes solid and dashed, and prints how long each takes.

import digital { Cell, Circle, Dashes, Polyline, Rect, Segment }

// Dashing takes up to about twice as long. The rest of this limit is for a busy machine.
const most_times_slower = 20

data WrongAnswer { job: Text }
data TooSlow { job: Text }

// Each closure draws the shape, and returns the weight of its cells.
fn compare(name: Str, solid: fn() -> Int, dashed: fn(Dashes) -> Int) {
  var start = Clock.monotonic()
  solid_weight = solid()
  solid_time = Clock.monotonic() - start
  Console.print("{name}, solid: {solid_time}")

  for (dash, gap) in [(1, 0), (1, 1), (4, 3), (1, Int.max_value())] {
    start = Clock.monotonic()
    dashed_weight = dashed(Dashes(dash, gap))
    time = Clock.monotonic() - start
    job = "{name}, dash {dash} and gap {gap}"
    Console.print("{job}: {time}")
    if (dashed_weight == solid_weight) != (gap == 0) { fail WrongAnswer { job } }
    if time > solid_time * most_times_slower { fail TooSlow { job } }
  }
}

// Each cell adds at least 1. Looking at it keeps the optimizer from skipping the work.
fn weight<Cells: Iterator>(take cells: Cells, y_of: fn(Cells.Item) -> Int) -> Int
    fails Cells.Failure {
  var total = 0
  for cell in take cells { total += y_of(cell).abs() + 1 }
  total
}

fn main() {
  segment = Segment(Cell(50_000_000, -31_236_067), Cell(0, 0))
  compare(
    "a long segment",
    () => weight(segment.cells(), cell => cell.y),
    dashes => weight(segment.dashed_cells(dashes), cell => cell.y),
  )

  circle = Circle(Cell(0, 0), 2_000_000)
  compare(
    "a large circle",
    () => weight(circle.cells(), cell => cell.y),
    dashes => weight(circle.dashed_cells(dashes), cell => cell.y),
  )

  zigzag = Polyline.closed(List.filled_by(2_000_000, i => Cell(3 * i, i % 2 * 7)))
  compare(
    "two million short sides",
    () => weight(zigzag.cells(), cell => cell.y),
    dashes => weight(zigzag.dashed_cells(dashes), cell => cell.y),
  )

  window = Rect(Cell(0, 0), Cell(63, 63))
  hatching = Polyline.open(List.filled_by(200_000, i => Cell((i % 2 * 2 - 1) * 2_147_483_647, i)))
  compare(
    "a window on sides that cross the grid",
    () => weight(hatching.cells_in(window), cell => cell.y),
    dashes => weight(hatching.dashed_cells_in(dashes, window), cell => cell.y),
  )

  widest = Circle(Cell(0, 0), 2_147_483_647)
  strips = List.filled_by(30_000, y => Rect(Cell(-2_147_483_647, y), Cell(0, y + 9)))
  compare(
    "windows on the widest circle",
    () => strips.sum(strip => weight(widest.cells_in(strip), cell => cell.y)),
    dashes => strips.sum(strip => weight(widest.dashed_cells_in(dashes, strip), cell => cell.y)),
  )
}
