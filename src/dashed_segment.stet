// The cells of a dashed segment.

part of segment

// All of the dashed cells, for claims to speak of.
pub spec fn Segment.drawn_dashed(self, dashes: Dashes) -> List<Cell> {
  if @to.x < @from.x or (@to.x == @from.x and @to.y < @from.y) {
    dashes.counted_from(0, @drawn().reversed()).reversed()
  } else {
    dashes.counted_from(0, @drawn())
  }
}

// Yields those of `cells()` that are in a dash. The first dash begins at the end with the smaller
// x, or else the smaller y, so that a reversed segment has the same cells.
pub fn Segment.dashed_cells(self, dashes: Dashes) -> DashedSegmentCells {
  claim result.remaining() == @drawn_dashed(dashes)
  claim is_picked_from(result.remaining(), @drawn())
  claim if dashes.gap == 0 { result.remaining() == @drawn() }
  claim never panics

  proof never_adds_or_moves_a_cell(dashes, @drawn(), @position_in(dashes))
  proof if dashes.gap == 0 { no_gap_is_solid(dashes, @drawn(), @position_in(dashes)) }
  @first_dashed_cells(@size(), none, dashes, @position_in(dashes))
}

// Yields those of `dashed_cells(dashes)` that are in the rectangle. The others take almost no time.
pub fn Segment.dashed_cells_in(self, dashes: Dashes, rect: Rect) -> DashedSegmentCells {
  claim result.remaining() == @drawn_dashed(dashes).filter(cell => rect.holds(cell))
  claim never panics

  @first_dashed_cells(@size(), rect, dashes, @position_in(dashes))
}

// Returns where `from` is in a pattern.
fn Segment.position_in(self, dashes: Dashes) -> Int {
  claim dashes.counted_from(result, @drawn()) == @drawn_dashed(dashes)
  claim result + @size() <= Int.max_value()

  proof pattern_reverses(dashes, 0, @drawn())
  if @to.precedes(@from) { dashes.position_to_end_at(@size() - 1) } else { 0 }
}

// Dashes the first few cells, where `from` is at `position` in the pattern.
internal fn Segment.first_dashed_cells(
  self,
  count: Size,
  window: Rect?,
  dashes: Dashes,
  position: Int,
) -> DashedSegmentCells {
  require count <= @size()
  proved require position + count <= Int.max_value()
  claim result.remaining() == shown(dashes.counted_from(position, @drawn()[..count]), window)

  span = @span_in(count, window)
  ahead = dashes.ahead_of(position + span.start)
  var solid = @cells_of(span)
  proof if window is some(rect) {
    clipping_keeps_the_pattern(dashes, position, @drawn()[..count], rect, span)
  }

  proof gap_draws_nothing(dashes, position + span.start, ahead.gap, ahead.dash, solid.remaining())
  solid.skip(ahead.gap)
  DashedSegmentCells { solid, dashes, dash_left: ahead.dash }
}

// The next gap comes after `dash_left` more of the solid cells.
pub type DashedSegmentCells { solid: SegmentCells, dashes: Dashes, dash_left: Int }
  claim 0 <= @dash_left <= @dashes.dash

pub spec fn DashedSegmentCells.remaining(self) -> List<Cell> {
  @dashes.counted_from(@dashes.dash - @dash_left, @solid.remaining())
}

pub DashedSegmentCells is Iterator {
  fn next(edit self) -> Cell? {
    claim match result {
      some(cell) => (old self).remaining() == [cell] + @remaining()
      none => (old self).remaining().is_empty() and @remaining().is_empty()
    }

    claim never panics

    if @dash_left == 0 {
      proof gap_draws_nothing(@dashes, @dashes.dash, @dashes.gap, @dashes.dash, @solid.remaining())
      @solid.skip(@dashes.gap)
      @dash_left = @dashes.dash
    }

    @dash_left -= 1
    @solid.next()
  }
}

// Passes over some cells, or all that are left, in constant time.
fn SegmentCells.skip(edit self, count: Int) {
  require count >= 0
  claim @remaining() == (old self).remaining()[min(count, old @left)..]

  if count < @left {
    proof jumping_keeps_rounding(@segment.from.x, @segment.to.x, @x.steps, :up, @index, count)
    proof jumping_keeps_rounding(
      @segment.from.y,
      @segment.to.y,
      @y.steps,
      @segment.y_tie(),
      @index,
      count,
    )
    @x = @x.advanced_by(count)
    @y = @y.advanced_by(count)
  }

  skipped = min(count, @left)
  @left -= skipped
  @index = proof_only(@index + skipped)
}

fn Ramp.advanced_by(self, count: Size) -> Ramp {
  proved require @can_advance_by(count)

  if count == 0 { return self }
  sum = i128(count) * @rise + @remainder
  carry = sum.floor_div(@steps)
  Ramp { ..self, value: @value + Int(carry), remainder: Int(sum - carry * @steps) }
}
