// The cells of a dashed polyline.

part of polyline

// All of the dashed cells, for claims to speak of.
pub spec fn Polyline.drawn_dashed(self, dashes: Dashes) -> List<Cell> {
  if @runs_backward() {
    backward(dashes.counted_from(0, backward(@drawn(), @is_closed)), @is_closed)
  } else {
    dashes.counted_from(0, @drawn())
  }
}

// Yields those of `cells()` that are in a dash. The pattern carries on through the joins, and a
// reversed polyline has the same cells.
//
// It begins at the end with the smaller x, or else the smaller y. If the polyline ends where it
// starts, it begins at the first cell, and sets off toward the greater of the two cells beside
// that, by x and then y. If they're the same, the next two decide, and so on. If none differ in
// 1,000 steps, the vertices decide in the same way.
pub fn Polyline.dashed_cells(self, dashes: Dashes) -> DashedPolylineCells {
  claim result.remaining() == @drawn_dashed(dashes)
  claim is_picked_from(result.remaining(), @drawn())
  claim if dashes.gap == 0 { result.remaining() == @drawn() }
  claim never panics

  proof never_adds_or_moves_a_cell(dashes, @drawn(), 0)
  proof if dashes.gap == 0 { no_gap_is_solid(dashes, @drawn(), 0) }
  proof if @vertices.size > 0 {
    backward_is_forward(dashes, @drawn(), @is_closed, dashes.dash - @drawn().size - Int(@is_closed))
  }

  @dashed_cells_through(none, dashes)
}

// Yields those of `dashed_cells(dashes)` that are in the rectangle. Each side takes a binary
// search.
pub fn Polyline.dashed_cells_in(self, dashes: Dashes, rect: Rect) -> DashedPolylineCells {
  claim result.remaining() == @drawn_dashed(dashes).filter(cell => rect.holds(cell))
  claim never panics

  @dashed_cells_through(rect, dashes)
}

fn Polyline.dashed_cells_through(self, window: Rect?, dashes: Dashes) -> DashedPolylineCells {
  claim result.remaining() == shown(@drawn_dashed(dashes), window)

  proof sides_add_up(self, @vertices.size)
  var position = 0, first: Cell? = none
  if @is_dashed_backward() {
    // A closed polyline's pattern begins one step past its last cell, which is at its first. So
    // that one is drawn even if it's in a gap when the pattern comes round to it again.
    position = dashes.position_to_end_at(steps_along(@size(), @is_closed))
    proof backward_is_forward(dashes, @drawn(), @is_closed, position)
    proof joined_has_its_ends(@route(), @connectivity)
    is_shown = window is not some(rect) or rect.holds(@vertices[0])
    if @is_closed and dashes.ahead_of(position).gap > 0 and is_shown { first = @vertices[0] }
  }

  DashedPolylineCells {
    polyline: self,
    window,
    dashes,
    position,
    first,
    current: none,
    next_side: 0,
  }
}

pub type DashedPolylineCells {
  polyline: read Polyline,
  window: Rect?,
  dashes: Dashes,
  // Where the polyline's first cell is in the pattern.
  position: Int,
  // That cell, if it's still to come and its side won't give it.
  first: Cell?,
  // What's left of the side before `next_side`.
  current: DashedSegmentCells?,
  next_side: Size,
}
  claim @next_side <= @polyline.vertices.size
  claim @position + @polyline.starts[@polyline.vertices.size] <= Int.max_value()

pub spec fn DashedPolylineCells.remaining(self) -> List<Cell> {
  dashed_rest_of(@current)
    + (if @first is some(cell) { [cell] } else { [] })
    + shown(@polyline.dashed_from(@next_side, @dashes, @position), @window)
}

pub DashedPolylineCells is Iterator {
  fn next(edit self) -> Cell? {
    claim match result {
      some(cell) => (old self).remaining() == [cell] + @remaining()
      none => (old self).remaining().is_empty() and @remaining().is_empty()
    }

    claim never panics

    loop {
      invariant @next_side <= @polyline.vertices.size and @remaining() == (old self).remaining()
      decreases @polyline.vertices.size - @next_side

      if edit @current is some(cells) and cells.next() is some(cell) { return cell }
      if @first.take() is some(cell) { return cell }
      proof sides_add_up(@polyline, @polyline.vertices.size)
      if @next_side == @polyline.vertices.size { return none }
      proof dashed_side_comes_first(@polyline, @next_side, @window, @dashes, @position)
      @current = @polyline.dashed_cells_of(@next_side, @window, @dashes, @position)
      @next_side += 1
    }
  }
}

fn Polyline.dashed_cells_of(
  self,
  side: Int,
  window: Rect?,
  dashes: Dashes,
  position: Int,
) -> DashedSegmentCells {
  require 0 <= side < @vertices.size
  proved require position + @starts[@vertices.size] <= Int.max_value()
  claim result.remaining()
    == shown(dashes.counted_from(position + @starts[side], @own_cells(side)), window)

  count = @starts[side + 1] - @starts[side]
  @segment(side).first_dashed_cells(count, window, dashes, position + @starts[side])
}
