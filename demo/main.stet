// Draws a few shapes, and then analyzes an outline as if it had been traced from a picture.

import digital { Cell, Chain, Circle, Polyline, Rect, Segment }

const window = Rect(Cell(0, 0), Cell(35, 14))

type Canvas { marks: Map<Cell, Char> = Map() }

fn Canvas.print(self) {
  for y in window.min.y..=window.max.y {
    var line = ""
    for x in window.min.x..=window.max.x { line.add("{@marks.get(Cell(x, y)) else '.'} ") }
    Console.print(line.trim_end())
  }
}

fn draw_shapes() {
  var canvas = Canvas {}
  for cell in Circle(Cell(8, 7), 6).cells() { canvas.marks[cell] = 'o' }
  for cell in Circle(Cell(31, 5), 7, :four).cells_in(window) { canvas.marks[cell] = '#' }

  // This has a billion cells, but only those in the window are visited.
  long = Segment(Cell(19 - 200_000_000, 7 + 500_000_000), Cell(19 + 200_000_000, 7 - 500_000_000))
  for cell in long.cells_in(window) { canvas.marks[cell] = '/' }

  Console.print("A circle (o), a clipped one with no diagonal steps (#), and a long segment (/):")
  canvas.print()
}

fn analyze(chain: Chain) {
  var canvas = Canvas {}
  for i, tangent in chain.tangents() {
    canvas.marks[chain.cells[i]] = if tangent is some(t) { stroke(t.dx, t.dy) } else { '?' }
  }

  for corner in chain.corners() { canvas.marks[chain.cells[corner.index]] = '@' }

  Console.print("An outline's tangents and corners (@):")
  canvas.print()
  for run in chain.runs() {
    (from, to) = (chain.cell(run.first), chain.cell(run.last))
    (dx, dy) = (run.slope().dx, run.slope().dy)
    Console.print("({from.x}, {from.y}) to ({to.x}, {to.y}) is straight, heading ({dx}, {dy})")
  }
}

// The character that's closest to a direction. On the screen, y points down.
fn stroke(dx: F64, dy: F64) -> Char {
  if dx.abs() > 2.4 * dy.abs() { return '-' }
  if dy.abs() > 2.4 * dx.abs() { return '|' }
  if dx * dy > 0.0 { '\\' } else { '/' }
}

fn main() {
  draw_shapes()
  Console.print("")
  outline = Polyline.closed([Cell(2, 1), Cell(23, 1), Cell(33, 13), Cell(2, 9)])
  analyze(Chain.closed(outline.cells().list()))
}
