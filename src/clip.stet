// Finds the part of a shape that's inside a rectangle, without visiting the rest.

import ./grid { Cell, Offset }

// The cells from `min` to `max`, including both. It's empty if `min` is past `max` in x or y.
pub data Rect { min: Cell, max: Cell }

pub fn Rect.new(min: Cell, max: Cell) -> Rect { Rect { min, max } }

pub fn Rect.holds(self, cell: Cell) -> Bool {
  @min.x <= cell.x <= @max.x and @min.y <= cell.y <= @max.y
}

// The indexes from `start` up to `end`.
internal data Span { start: Size, end: Size }

// Returns the indexes of a path's cells that are in the rectangle. The path has `size` cells, and
// may never move against `heading` in x or y. So it enters the rectangle at most once.
internal fn visible_span(
  rect: Rect,
  heading: Offset,
  size: Size,
  cell_at: fn(Int) -> Cell,
) -> Span {
  start = bisect(0, size, i => rect.is_ahead_of(cell_at(i), heading))
  end = bisect(start, size, i => not rect.is_behind(cell_at(i), heading))
  Span { start, end }
}

fn Rect.is_ahead_of(self, cell: Cell, heading: Offset) -> Bool {
  (if heading.dx >= 0 { cell.x < @min.x } else { cell.x > @max.x })
    or (if heading.dy >= 0 { cell.y < @min.y } else { cell.y > @max.y })
}

fn Rect.is_behind(self, cell: Cell, heading: Offset) -> Bool {
  (if heading.dx >= 0 { cell.x > @max.x } else { cell.x < @min.x })
    or (if heading.dy >= 0 { cell.y > @max.y } else { cell.y < @min.y })
}

// Returns the index in `start..=end` where `is_early` stops being true.
fn bisect(start: Size, end: Size, is_early: fn(Int) -> Bool) -> Size {
  var low = start, high = end
  while low < high {
    middle = low + (high - low) / 2
    if is_early(middle) { low = middle + 1 } else { high = middle }
  }

  low
}
