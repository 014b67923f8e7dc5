// The cells of a dashed circle.

part of circle

// Yields those of `cells()` that are in a dash. The first dash begins at the first cell.
pub fn Circle.dashed_cells(self, dashes: Dashes) -> DashedCircleCells {
  DashedCircleCells { solid: @cells(), dashes }
}

// Yields those of `dashed_cells(dashes)` that are in the rectangle. The others take almost no time.
pub fn Circle.dashed_cells_in(self, dashes: Dashes, rect: Rect) -> DashedCircleCells {
  DashedCircleCells { solid: @cells_in(rect), dashes }
}

pub type DashedCircleCells { solid: CircleCells, dashes: Dashes }

pub DashedCircleCells is Iterator {
  fn next(edit self) -> Cell? {
    for quadrant in 0..4 {
      Span { start, end } = @solid.spans[quadrant]
      if start == end { continue }
      gap = @dashes.ahead_of(quadrant * @solid.circle.quarter + start).gap
      if gap < end - start {
        @solid.spans[quadrant].start = start + gap + 1
        return @solid.circle.quadrant_cell(quadrant, start + gap)
      }

      @solid.spans[quadrant].start = end
    }

    none
  }
}
