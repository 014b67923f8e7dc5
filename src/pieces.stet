// Decides whether a piece of a chain is close enough to the segment between its ends.

part of chain

// A piece runs forward from one index to another, both in `0..size`. In a loop it may pass the end,
// and from an index to itself it's the whole loop.
internal fn Chain.has_piece(self, from: Int, to: Int) -> Bool {
  0 <= from < @size() and 0 <= to < @size() and (from < to or @is_closed)
}

internal fn Chain.steps_between(self, from: Size, to: Size) -> Int {
  if from < to { to - from } else { to + @size() - from }
}

// Returns the index that's some steps on, going round at most once.
internal fn Chain.onward(self, from: Size, steps: Size) -> Size {
  require from < @size(), steps <= @size()

  if from + steps < @size() { from + steps } else { from + steps - @size() }
}

// Whether a piece and its segment can be walked together within the tolerance.
//
// A segment never turns back, so those of its cells that are near any one cell are consecutive. So
// it's never wrong for the segment to wait as long as it can, and one walk settles the question,
// however large the tolerance is.
internal fn Chain.fits(self, from: Int, to: Int, tolerance: Int) -> Bool {
  require @has_piece(from, to), tolerance >= 0

  var segment = Segment(@cells[from], @cells[to], @connectivity).cells()
  var drawn = segment.next() else panic("a segment has a first cell")
  var previous = @cells[from]
  for step in 0..@steps_between(from, to) {
    cell = @cells[@onward(from, step + 1)]
    while not is_near(cell, drawn, tolerance) {
      // The segment has to move on, and the chain has to wait for it.
      if not is_near(previous, drawn, tolerance) { return false }
      drawn = segment.next() else return false
    }

    previous = cell
  }

  // What's left of the segment only gets nearer to the piece's last cell.
  true
}

fn is_near(a: Cell, b: Cell, tolerance: Int) -> Bool {
  (a.x - b.x).abs() <= tolerance and (a.y - b.y).abs() <= tolerance
}
