// The cells of a dashed circle.

part of circle

// Yields those of `cells()` that are in a dash. The first dash begins at the first cell.
pub fn Circle.dashed_cells(self, dashes: Dashes) -> DashedCircleCells {
  claim result.remaining() == dashes.counted_from(0, @drawn())
  claim is_picked_from(result.remaining(), @drawn())
  claim if dashes.gap == 0 { result.remaining() == @drawn() }
  claim never panics

  proof quadrants_carry_on(self, dashes)
  proof never_adds_or_moves_a_cell(dashes, @drawn(), 0)
  proof if dashes.gap == 0 { no_gap_is_solid(dashes, @drawn(), 0) }
  DashedCircleCells { solid: @cells(), dashes }
}

// Yields those of `dashed_cells(dashes)` that are in the rectangle. The others take almost no time.
pub fn Circle.dashed_cells_in(self, dashes: Dashes, rect: Rect) -> DashedCircleCells {
  claim result.remaining() == dashes.counted_from(0, @drawn()).filter(cell => rect.holds(cell))
  claim never panics

  solid = @cells_in(rect)
  proof quadrants_carry_on(self, dashes)
  proof clipping_keeps_the_pattern(dashes, 0, @arc(0), rect, solid.spans[0])
  proof clipping_keeps_the_pattern(dashes, @quarter, @arc(1), rect, solid.spans[1])
  proof clipping_keeps_the_pattern(dashes, 2 * @quarter, @arc(2), rect, solid.spans[2])
  proof clipping_keeps_the_pattern(dashes, 3 * @quarter, @arc(3), rect, solid.spans[3])
  DashedCircleCells { solid, dashes }
}

pub type DashedCircleCells { solid: CircleCells, dashes: Dashes }

pub spec fn DashedCircleCells.remaining(self) -> List<Cell> {
  @rest_of(0) + @rest_of(1) + @rest_of(2) + @rest_of(3)
}

spec fn DashedCircleCells.rest_of(self, quadrant: Quadrant) -> List<Cell> {
  position = quadrant * @solid.circle.quarter + @solid.spans[quadrant].start
  @dashes.counted_from(position, @solid.rest_of(quadrant))
}

pub DashedCircleCells is Iterator {
  fn next(edit self) -> Cell? {
    claim match result {
      some(cell) => (old self).remaining() == [cell] + @remaining()
      none => (old self).remaining().is_empty() and @remaining().is_empty()
    }

    claim never panics

    for quadrant in 0..4 {
      invariant every q in 0..4 {
        @rest_of(q) == (old self).rest_of(q) and (q >= quadrant or @rest_of(q).is_empty())
      }

      Span { start, end } = @solid.spans[quadrant]
      if start == end { continue }
      position = quadrant * @solid.circle.quarter + start
      Ahead { gap, dash } = @dashes.ahead_of(position)
      proof dash_follows_the_gap(@dashes, position, gap, dash, @solid.rest_of(quadrant))
      if gap < end - start {
        @solid.spans[quadrant].start = start + gap + 1
        return @solid.circle.quadrant_cell(quadrant, start + gap)
      }

      @solid.spans[quadrant].start = end
    }

    none
  }
}
