// The cells of a dashed segment.

part of segment

// Yields those of `cells()` that are in a dash. The first dash begins at the end with the smaller
// x, or else the smaller y, so that a reversed segment has the same cells.
pub fn Segment.dashed_cells(self, dashes: Dashes) -> DashedSegmentCells {
  @first_dashed_cells(@size(), none, dashes, @position_in(dashes))
}

// Yields those of `dashed_cells(dashes)` that are in the rectangle. The others take almost no time.
pub fn Segment.dashed_cells_in(self, dashes: Dashes, rect: Rect) -> DashedSegmentCells {
  @first_dashed_cells(@size(), rect, dashes, @position_in(dashes))
}

// Returns where `from` is in a pattern.
fn Segment.position_in(self, dashes: Dashes) -> Int {
  if @to.precedes(@from) { dashes.position_to_end_at(@size() - 1) } else { 0 }
}

// Dashes the first few cells, where `from` is at `position` in the pattern.
internal fn Segment.first_dashed_cells(
  self,
  count: Size,
  window: Rect?,
  dashes: Dashes,
  position: Int,
) -> DashedSegmentCells {
  require count <= @size()

  span = if window is some(rect) { @span_in(count, rect) } else { Span { start: 0, end: count } }
  ahead = dashes.ahead_of(position + span.start)
  var solid = @cells_of(span)
  solid.skip(ahead.gap)
  DashedSegmentCells { solid, dashes, dash_left: ahead.dash }
}

// The next gap comes after `dash_left` more of the solid cells.
pub type DashedSegmentCells { solid: SegmentCells, dashes: Dashes, dash_left: Int }

pub DashedSegmentCells is Iterator {
  fn next(edit self) -> Cell? {
    if @dash_left == 0 {
      @solid.skip(@dashes.gap)
      @dash_left = @dashes.dash
    }

    @dash_left -= 1
    @solid.next()
  }
}

// Passes over some cells, or all that are left, in constant time.
fn SegmentCells.skip(edit self, count: Int) {
  require count >= 0

  if count < @left {
    @x = @x.advanced_by(count)
    @y = @y.advanced_by(count)
  }

  skipped = min(count, @left)
  @left -= skipped
  @index = proof_only(@index + skipped)
}

fn Ramp.advanced_by(self, count: Size) -> Ramp {
  if count == 0 { return self }
  sum = i128(count) * @rise + @remainder
  carry = sum.floor_div(@steps)
  Ramp { ..self, value: @value + Int(carry), remainder: Int(sum - carry * @steps) }
}
