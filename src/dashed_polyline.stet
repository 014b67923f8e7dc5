// The cells of a dashed polyline.

part of polyline

// All of the dashed cells, for claims to speak of.
pub spec fn Polyline.drawn_dashed(self, dashes: Dashes) -> List<Cell> {
  if @runs_backward() {
    backward(dashes.counted_from(0, backward(@drawn(), @is_closed)), @is_closed)
  } else {
    dashes.counted_from(0, @drawn())
  }
}

// Yields those of `cells()` that are in a dash. The pattern carries on through the joins. It begins
// at the end with the smaller x, or else the smaller y, or at the first cell if the polyline comes
// back to that. Either way, a reversed polyline has the same cells.
pub fn Polyline.dashed_cells(self, dashes: Dashes) -> DashedPolylineCells {
  claim result.remaining() == @drawn_dashed(dashes)
  claim is_picked_from(result.remaining(), @drawn())
  claim if dashes.gap == 0 { result.remaining() == @drawn() }
  claim never panics

  proof never_adds_or_moves_a_cell(dashes, @drawn(), 0)
  proof if dashes.gap == 0 { no_gap_is_solid(dashes, @drawn(), 0) }
  proof if @vertices.size > 0 {
    backward_is_forward(dashes, @drawn(), @is_closed, dashes.dash - @drawn().size - Int(@is_closed))
  }

  @dashed_cells_through(none, dashes)
}

// Yields those of `dashed_cells(dashes)` that are in the rectangle. Each side takes a binary
// search.
pub fn Polyline.dashed_cells_in(self, dashes: Dashes, rect: Rect) -> DashedPolylineCells {
  claim result.remaining() == @drawn_dashed(dashes).filter(cell => rect.holds(cell))
  claim never panics

  @dashed_cells_through(rect, dashes)
}

fn Polyline.dashed_cells_through(self, window: Rect?, dashes: Dashes) -> DashedPolylineCells {
  claim result.remaining() == shown(@drawn_dashed(dashes), window)

  proof sides_add_up(self, @vertices.size)
  var position = 0, first: Cell? = none
  if @is_dashed_backward() {
    // A closed polyline's pattern begins one step past its last cell, which is at its first. So
    // that one is drawn even if it's in a gap when the pattern comes round to it again.
    position = dashes.position_to_end_at(steps_along(@size(), @is_closed))
    proof backward_is_forward(dashes, @drawn(), @is_closed, position)
    proof joined_has_its_ends(@route(), @connectivity)
    is_shown = window is not some(rect) or rect.holds(@vertices[0])
    if @is_closed and dashes.ahead_of(position).gap > 0 and is_shown { first = @vertices[0] }
  }

  DashedPolylineCells {
    polyline: self,
    window,
    dashes,
    position,
    first,
    current: none,
    next_side: 0,
  }
}

// How far the two ways round are compared. They can be the same for billions of steps.
const max_compared_steps = 1000

// Whether the pattern runs against the order of the cells. Reversing a polyline changes the answer,
// unless it passes the same vertices either way.
fn Polyline.is_dashed_backward(self) -> Bool {
  claim result == @runs_backward()

  if @vertices.is_empty() { return false }
  proof joined_has_its_ends(@route(), @connectivity)
  (first, last) = (@vertices[0], @vertices[@vertices.size - 1])
  if not @is_closed and first != last { return last.precedes(first) }

  // It ends where it starts, so it sets off toward the greater cell, as a circle does.
  spec (there, back) = (@drawn(), backward(@drawn(), @is_closed))
  steps = steps_along(@size(), @is_closed)
  for step in 1..min(@size(), max_compared_steps + 1) {
    invariant parting(there, back, step) == parting(there, back, 1)

    (ahead, behind) = (@cell(step), @cell(steps - step))
    if ahead != behind { return ahead.precedes(behind) }
  }

  @leaves_for_the_lesser_vertex()
}

// Compares the two ways round by their vertices, at the first that differ.
fn Polyline.leaves_for_the_lesser_vertex(self) -> Bool {
  require @vertices.size > 0
  proved require @route().first() == @route().last()
  claim result == (setting_off(@route()) < 0)

  // The sides from `front` up to `back` are still to be compared.
  var front = 0, back = steps_along(@vertices.size, @is_closed)
  while front < back {
    invariant 0 <= front <= back + 1 <= @route().size
      and setting_off(@route()[front..back + 1]) == setting_off(@route())
    invariant front > back or @route()[front] == @route()[back]
    decreases back + 1 - front

    (first, last) = (@segment(front), @segment(back - 1))
    (ahead, behind) = (first.to, last.from)
    (front_repeats, back_repeats) = (ahead == first.from, behind == last.to)
    if ahead != behind and not front_repeats and not back_repeats { return ahead.precedes(behind) }

    // Each end waits for the other to get past a repeated vertex.
    if front_repeats or not back_repeats { front += 1 }
    if back_repeats or not front_repeats { back -= 1 }
  }

  false
}

pub type DashedPolylineCells {
  polyline: read Polyline,
  window: Rect?,
  dashes: Dashes,
  // Where the polyline's first cell is in the pattern.
  position: Int,
  // That cell, if it's still to come and its side won't give it.
  first: Cell?,
  // What's left of the side before `next_side`.
  current: DashedSegmentCells?,
  next_side: Size,
}
  claim @next_side <= @polyline.vertices.size
  claim @position + @polyline.starts[@polyline.vertices.size] <= Int.max_value()

pub spec fn DashedPolylineCells.remaining(self) -> List<Cell> {
  dashed_rest_of(@current)
    + (if @first is some(cell) { [cell] } else { [] })
    + shown(@polyline.dashed_from(@next_side, @dashes, @position), @window)
}

pub DashedPolylineCells is Iterator {
  fn next(edit self) -> Cell? {
    claim match result {
      some(cell) => (old self).remaining() == [cell] + @remaining()
      none => (old self).remaining().is_empty() and @remaining().is_empty()
    }

    claim never panics

    loop {
      invariant @next_side <= @polyline.vertices.size and @remaining() == (old self).remaining()
      decreases @polyline.vertices.size - @next_side

      if edit @current is some(cells) and cells.next() is some(cell) { return cell }
      if @first.take() is some(cell) { return cell }
      proof sides_add_up(@polyline, @polyline.vertices.size)
      if @next_side == @polyline.vertices.size { return none }
      proof dashed_side_comes_first(@polyline, @next_side, @window, @dashes, @position)
      @current = @polyline.dashed_cells_of(@next_side, @window, @dashes, @position)
      @next_side += 1
    }
  }
}

fn Polyline.dashed_cells_of(
  self,
  side: Int,
  window: Rect?,
  dashes: Dashes,
  position: Int,
) -> DashedSegmentCells {
  require 0 <= side < @vertices.size
  proved require position + @starts[@vertices.size] <= Int.max_value()
  claim result.remaining()
    == shown(dashes.counted_from(position + @starts[side], @own_cells(side)), window)

  count = @starts[side + 1] - @starts[side]
  @segment(side).first_dashed_cells(count, window, dashes, position + @starts[side])
}
