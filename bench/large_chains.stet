// Runs long chains through the package, and prints how long each job takes.

import digital { Cell, Chain, Circle, Connectivity, Rect, Segment }
import ./timing { timed }

const size = 2_000_000

fn time_job(job: Str, is_right: fn() -> Bool) {
  run = timed(job, is_right)
  run.check_answer(run.answer)
}

// A chain that changes direction all the time has the most runs.
fn zigzag(connectivity: Connectivity) -> Chain {
  Chain.open(List.filled_by(size, i => Cell(i / 2, (i + 1) / 2 % 2)), connectivity)
}

// Stairs that turn every 10 steps have a great many corners.
fn stairs(connectivity: Connectivity) -> Chain {
  cells = List.filled_by(size, i => {
    x = i / 20 * 10 + min(i % 20, 10)
    Cell(x, i - x)
  })

  Chain.open(cells, connectivity)
}

fn main() {
  for connectivity in Connectivity.all {
    segment = Segment(Cell(0, 0), Cell(size, -1_236_067), connectivity)
    circle = Circle(Cell(0, 0), size / 6, connectivity)
    Console.print("{connectivity} neighbors, {segment.size()} and {circle.size()} cells")
    time_job("draw the segment", () => segment.cells().last() == segment.to)
    time_job("draw the circle", () => circle.cells().last() == Cell(size / 6, -1))

    line = Chain.open(segment.cells().list(), connectivity)
    ring = Chain.closed(circle.cells().list(), connectivity)
    jagged = zigzag(connectivity)
    flight = stairs(connectivity)
    time_job("the segment's run", () => line.runs().size == 1)
    time_job("the circle's runs", () => ring.runs().size % 4 == 0)
    time_job("the circle's tangents", () => ring.tangents().all(tangent => tangent is not none))
    time_job("the circle's corners", () => ring.corners().is_empty())
    time_job("a zigzag's corners", () => jagged.corners().is_empty())
    time_job("the stairs' corners", () => flight.corners().size == size / 10 - 1)

    widest = Circle(Cell(0, 0), 2_147_483_647, connectivity)
    time_job("clip the widest circle 10,000 times", () => {
      for y in 0..10_000 {
        if widest.cells_in(Rect(Cell(0, y), Cell(2_147_483_647, y + 9))).count() != 10 {
          return false
        }
      }

      true
    })
  }
}
