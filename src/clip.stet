// Finds the part of a shape that's inside a rectangle, without visiting the rest.

import ./grid { Cell, Offset }

// The cells from `min` to `max`, including both. It's empty if `min` is past `max` in x or y.
pub data Rect { min: Cell, max: Cell }

pub fn Rect.new(min: Cell, max: Cell) -> Rect { Rect { min, max } }

pub fn Rect.holds(self, cell: Cell) -> Bool {
  @min.x <= cell.x <= @max.x and @min.y <= cell.y <= @max.y
}

// The indexes from `start` up to `end`.
internal data Span { start: Size, end: Size }

// Returns the indexes of a path's cells that are in the rectangle. The path has `size` cells, and
// may never move against `heading` in x or y. So it enters the rectangle at most once.
internal fn visible_span(
  rect: Rect,
  heading: Offset,
  size: Size,
  cell_at: fn(Int) -> Cell,
) -> Span {
  start = bisect(0, size, i => rect.is_ahead_of(cell_at(i), heading))
  end = bisect(start, size, i => not rect.is_behind(cell_at(i), heading))
  Span { start, end }
}

fn Rect.is_ahead_of(self, cell: Cell, heading: Offset) -> Bool {
  (if heading.dx >= 0 { cell.x < @min.x } else { cell.x > @max.x })
    or (if heading.dy >= 0 { cell.y < @min.y } else { cell.y > @max.y })
}

fn Rect.is_behind(self, cell: Cell, heading: Offset) -> Bool {
  (if heading.dx >= 0 { cell.x > @max.x } else { cell.x < @min.x })
    or (if heading.dy >= 0 { cell.y > @max.y } else { cell.y < @min.y })
}

// Returns the index in `start..=end` where `is_early` stops being true.
fn bisect(start: Size, end: Size, is_early: fn(Int) -> Bool) -> Size {
  require start <= end

  var low = start, high = end
  while low < high {
    invariant (low == start or is_early(low - 1)) and (high == end or not is_early(high))

    middle = low + (high - low) / 2
    if is_early(middle) { low = middle + 1 } else { high = middle }
  }

  low
}

// Whether a path never moves against a heading, in x or in y.
internal spec fn keeps_heading(path: [Cell], heading: Offset) -> Bool {
  every j in 0..path.size {
    every i in 0..=j { is_onward(path[i], path[j], heading) }
  }
}

internal spec fn is_onward(from: Cell, to: Cell, heading: Offset) -> Bool {
  (if heading.dx >= 0 { from.x <= to.x } else { from.x >= to.x })
    and (if heading.dy >= 0 { from.y <= to.y } else { from.y >= to.y })
}

// The cells that are in a window, or all of them if there is none.
internal spec fn shown(cells: [Cell], window: Rect?) -> List<Cell> {
  if window is some(rect) { cells.filter(cell => rect.holds(cell)) } else { cells }
}

// Whether a span has just those of a path's cells that are in the rectangle.
internal spec fn Rect.shows_just(self, path: [Cell], span: Span) -> Bool {
  span.start <= span.end <= path.size
    and every i in 0..path.size { @holds(path[i]) == (span.start <= i < span.end) }
}

// What the two searches find at the span's ends is enough to place every cell.
internal proof fn span_is_what_shows(rect: Rect, heading: Offset, path: [Cell], span: Span) {
  require keeps_heading(path, heading), span.start <= span.end <= path.size
  require span.start == 0 or rect.is_ahead_of(path[span.start - 1], heading)
  require span.start == path.size or not rect.is_ahead_of(path[span.start], heading)
  require span.end == span.start or not rect.is_behind(path[span.end - 1], heading)
  require span.end == path.size or rect.is_behind(path[span.end], heading)
  claim rect.shows_just(path, span)
  claim path.filter(cell => rect.holds(cell)) == path[span.start..span.end]

  prove path[..span.start].filter(cell => rect.holds(cell)).is_empty()
  prove path[span.end..].filter(cell => rect.holds(cell)).is_empty()
}
