// Decides whether a piece of a chain is close enough to the segment between its ends, and finds
// where it bends most.

part of chain

// A piece runs forward from one index to another, both in `0..size`. In a loop it may pass the end,
// and from an index to itself it's the whole loop.
internal fn Chain.has_piece(self, from: Int, to: Int) -> Bool {
  0 <= from < @size() and 0 <= to < @size() and (from < to or @is_closed)
}

internal fn Chain.steps_between(self, from: Size, to: Size) -> Int {
  if from < to { to - from } else { to + @size() - from }
}

// Returns the index that's some steps on, going round at most once.
internal fn Chain.onward(self, from: Size, steps: Size) -> Size {
  require from < @size(), steps <= @size()

  if from + steps < @size() { from + steps } else { from + steps - @size() }
}

pub spec fn Chain.piece(self, from: Int, to: Int) -> List<Cell> {
  if not (0 <= from < @cells.size and 0 <= to < @cells.size) { return [] }
  if from < to { @cells[from..to + 1] } else { @cells[from..] + @cells[..to + 1] }
}

// Whether a piece and the drawn segment between its ends can be walked together.
pub spec fn Chain.piece_fits(self, from: Int, to: Int, tolerance: Int) -> Bool {
  opaque

  0 <= from < @cells.size
    and 0 <= to < @cells.size
    and walk_together(
      @piece(from, to),
      Segment(@cells[from], @cells[to], @connectivity).drawn(),
      tolerance,
    )
}

// Whether a piece fits. A segment never turns back, so those of its cells that are near any one
// cell are consecutive. That makes it safe for the segment to wait as long as it can, so one walk
// settles the question, however large the tolerance is.
internal fn Chain.fits(self, from: Int, to: Int, tolerance: Int) -> Bool {
  require @has_piece(from, to), tolerance >= 0
  claim result == @piece_fits(from, to, tolerance)
  claim never panics
  claim terminates

  spec side = Segment(@cells[from], @cells[to], @connectivity)
  spec (ours, theirs, heading) = (@piece(from, to), side.drawn(), side.from.offset_to(side.to))
  proof joins_its_ends(side)
  proof goes_one_way(side)

  spec var at = 0
  var segment = Segment(@cells[from], @cells[to], @connectivity).cells()
  var drawn = segment.next() else panic("a segment has a first cell")
  var previous = @cells[from]
  for step in 0..@steps_between(from, to) {
    invariant 0 <= at < theirs.size
      and drawn == theirs[at]
      and segment.remaining() == theirs[at + 1..]
    invariant previous == ours[step] and can_reach(ours, theirs, tolerance, step, at)

    // The segment is as far behind as any walk could have left it.
    invariant is_cut_off(ours, theirs, tolerance, step, at)

    cell = @cells[@onward(from, step + 1)]
    prove cell == ours[step + 1]
    spec near = at
    proof stays_cut_off(ours, theirs, tolerance, step, step + 1, at)
    while not is_near(cell, drawn, tolerance) {
      invariant near <= at < theirs.size
        and drawn == theirs[at]
        and segment.remaining() == theirs[at + 1..]
      invariant at == near or can_reach(ours, theirs, tolerance, step, at - 1)
      invariant is_cut_off(ours, theirs, tolerance, step + 1, at)
      decreases theirs.size - at

      prove is_cut_off(ours, theirs, tolerance, step + 1, at + 1)

      // The segment has to move on, and the chain has to wait for it.
      if not is_near(previous, drawn, tolerance) {
        proof is_left_behind(ours, theirs, heading, tolerance, step, near, at)
        proof stays_cut_off(ours, theirs, tolerance, step + 1, ours.size - 1, theirs.size)
        return false
      }

      drawn = segment.next() else {
        proof stays_cut_off(ours, theirs, tolerance, step + 1, ours.size - 1, theirs.size)
        return false
      }

      spec at += 1
    }

    previous = cell
  }

  // What's left of the segment only gets nearer to the piece's last cell.
  proof catches_up(ours, theirs, heading, tolerance, at)
  true
}

fn is_near(a: Cell, b: Cell, tolerance: Int) -> Bool {
  (a.x - b.x).abs() <= tolerance and (a.y - b.y).abs() <= tolerance
}

// Returns the cell inside a piece that makes the longest detour between its ends, of those within
// `limit` steps of both. Unlike the cell that's furthest from the segment, that's at the corner
// even if one side is far longer than the other, and at the tip where the piece goes back.
internal fn Chain.sharpest_bend(self, from: Size, to: Size, limit: Size) -> Size {
  require @has_piece(from, to), 2 <= @steps_between(from, to) <= 2 * limit
  claim result < @size() and is_between(from, result, to)
  claim @steps_between(from, result) <= limit and @steps_between(result, to) <= limit
  claim never panics

  steps = @steps_between(from, to)
  (start, end) = (@cells[from], @cells[to])
  (first, last) = (max(steps - limit, 1), min(limit, steps - 1))
  var best = first, longest = 0.0
  for step in first..last + 1 {
    cell = @cells[@onward(from, step)]
    detour = FloatVector.between(start, cell).length() + FloatVector.between(cell, end).length()
    if detour > longest { (best, longest) = (step, detour) }
  }

  @onward(from, best)
}
