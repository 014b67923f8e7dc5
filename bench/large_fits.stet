// Fits chains of two million cells, and prints how long each fit takes.

import digital { Cell, Chain, Circle, Connectivity, Polyline }
import math { tau }
import ./timing { timed }

const size = 2_000_000

// Each fit should take a few seconds at most. One that's quadratic would take minutes.
const time_limit = 20s

fn time_fits(name: Str, chain: Chain, tolerances: [Int]) {
  for tolerance in tolerances {
    run = timed("{name} within {tolerance}", () => chain.fit(tolerance))
    fitting = run.answer
    Console.print("  {chain.size()} cells, {fitting.indexes.size} vertices")
    run.check_time(time_limit)
    if tolerance == 0 {
      cells = List.filled_by(chain.size(), i => chain.cell(fitting.indexes[0] + i))
      run.check_answer(fitting.polyline.cells().list() == cells)
    }
  }
}

// Joins one vertex to the next until there are enough cells.
fn stroke(connectivity: Connectivity, vertex_at: fn(Int) -> Cell) -> Chain {
  var vertices: List<Cell> = [vertex_at(0)], steps = 0
  while steps < size {
    vertex = vertex_at(vertices.size)
    steps += connectivity.distance(vertices[vertices.size - 1], vertex)
    vertices.push(vertex)
  }

  Chain.open(Polyline.open(vertices, connectivity).cells().list(), connectivity)
}

fn polar(radius: F64, angle: F64) -> Cell {
  Cell(rounded(radius * angle.sin()), rounded(radius * angle.cos()))
}

fn rounded(x: F64) -> Int { x.round().to_int() else panic("it's a small number") }

fn main() {
  segment = stroke(:eight, i => Cell(i * size, i * -1_236_067))
  time_fits("a segment", segment, [0, 2, 1_000_000])

  circle = Chain.closed(Circle(Cell(0, 0), 353_554).cells().list())
  time_fits("a circle", circle, [0, 2, 100_000])

  // This is one straight run, but not the segment between its ends.
  time_fits("most of a segment", Chain.open(segment.cells[17..]), [0])

  // At tolerance 0, a loop with no sharp corner is searched from the most starts.
  ring = Chain.closed(Circle(Cell(0, 0), size / 8, :four).cells().list(), :four)
  time_fits("a circle with no diagonal steps", ring, [0])

  round_spiral = stroke(:eight, i => polar(F64(i) / 120.0, F64(i) * tau / 360.0))
  time_fits("a round spiral", round_spiral, [0, 2, 300])

  square_spiral = stroke(:four, i => polar(F64(i), (F64(i) + 0.5) * tau / 4.0))
  time_fits("a square spiral", square_spiral, [0, 2])

  time_fits("a fine zigzag", stroke(:four, i => Cell(i, i % 2)), [0, 1])
  time_fits("a coarse zigzag", stroke(:eight, i => Cell(3 * i, i % 2 * 7)), [2, 5])

  // Dropping one vertex of this makes just the next one spare, again and again.
  coil = stroke(:eight, i => polar(3.2 + F64(i) / 2_000_000.0, F64(i) * 2.5))
  time_fits("a coil that hardly grows", coil, [3])

  // Every start of this loop reads the same as a quarter of the others.
  laps = Chain.closed(List.filled_by(size, i => Cell(i / 2 % 2, (i + 1) / 2 % 2)), :four)
  time_fits("laps of a tiny square", laps, [0, 1])
}
