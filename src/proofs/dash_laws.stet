// What holds for any list of cells when it's dashed.

part of dashes

pub proof fn never_adds_or_moves_a_cell(dashes: Dashes, cells: [Cell], position: Int) {
  claim is_picked_from(dashes.counted_from(position, cells), cells)

  if cells.size > 0 { never_adds_or_moves_a_cell(dashes, cells[1..], position + 1) }
}

pub proof fn no_gap_is_solid(dashes: Dashes, cells: [Cell], position: Int) {
  require dashes.gap == 0
  claim dashes.counted_from(position, cells) == cells

  if cells.size > 0 { no_gap_is_solid(dashes, cells[1..], position + 1) }
}

// Whether a list is what's left of another when some of its cells are struck out.
pub spec fn is_picked_from(picked: [Cell], cells: [Cell]) -> Bool {
  if picked.size == 0 { return true }
  if cells.size == 0 { return false }
  (picked[0] == cells[0] and is_picked_from(picked[1..], cells[1..]))
    or is_picked_from(picked, cells[1..])
}

internal proof fn pattern_carries_on(dashes: Dashes, position: Int, a: [Cell], b: [Cell]) {
  claim dashes.counted_from(position, a + b)
    == dashes.counted_from(position, a) + dashes.counted_from(position + a.size, b)

  if a.size > 0 { pattern_carries_on(dashes, position + 1, a[1..], b) }
}

proof fn phase_moves_on(dashes: Dashes, position: Int, count: Int) {
  claim dashes.phase(position + count) == dashes.phase(dashes.phase(position) + count)
}

proof fn pattern_repeats(dashes: Dashes, a: Int, b: Int, cells: [Cell]) {
  require dashes.phase(a) == dashes.phase(b)
  claim dashes.counted_from(a, cells) == dashes.counted_from(b, cells)

  if cells.size > 0 {
    phase_moves_on(dashes, a, 1)
    phase_moves_on(dashes, b, 1)
    pattern_repeats(dashes, a + 1, b + 1, cells[1..])
  }
}

// Whether it's true that, from a position, `gap` cells are skipped and then `dash` are drawn.
internal spec fn Dashes.has_ahead(self, position: Int, gap: Int, dash: Int) -> Bool {
  if @phase(position) < @dash {
    gap == 0 and dash == @dash - @phase(position)
  } else {
    gap == @dash + @gap - @phase(position) and dash == @dash
  }
}

internal proof fn gap_draws_nothing(
  dashes: Dashes,
  position: Int,
  gap: Int,
  dash: Int,
  cells: [Cell],
) {
  require dashes.has_ahead(position, gap, dash)
  claim dashes.counted_from(position, cells)
    == dashes.counted_from(dashes.dash - dash, cells[min(gap, cells.size)..])
  claim dashes.phase(position + gap) == dashes.dash - dash

  if gap == 0 {
    pattern_repeats(dashes, position, dashes.dash - dash, cells)
  } else if cells.size > 0 {
    gap_draws_nothing(dashes, position + 1, gap - 1, dash, cells[1..])
  }
}

internal proof fn dash_follows_the_gap(
  dashes: Dashes,
  position: Int,
  gap: Int,
  dash: Int,
  cells: [Cell],
) {
  require dashes.has_ahead(position, gap, dash)
  claim dashes.counted_from(position, cells)
    == if 0 <= gap < cells.size {
      [cells[gap]] + dashes.counted_from(position + gap + 1, cells[gap + 1..])
    } else {
      []
    }

  gap_draws_nothing(dashes, position, gap, dash, cells)
  pattern_repeats(dashes, position + gap, dashes.dash - dash, cells[min(gap, cells.size)..])
}

proof fn phase_is_mirrored(dashes: Dashes, position: Int) {
  claim dashes.draws(dashes.dash - 1 - position) == dashes.draws(position)
}

// A pattern reads the same backward from the end of a dash as forward from the start of one.
internal proof fn pattern_reverses(dashes: Dashes, position: Int, cells: [Cell]) {
  claim dashes.counted_from(position, cells.reversed()).reversed()
    == dashes.counted_from(dashes.dash - position - cells.size, cells)

  if cells.size > 0 {
    pattern_reverses(dashes, position, cells[1..])
    pattern_carries_on(dashes, position, cells[1..].reversed(), [cells[0]])
    phase_is_mirrored(dashes, position + cells.size - 1)
  }
}

// Clipping a dashed path leaves the dashed cells of the part that shows.
internal proof fn clipping_keeps_the_pattern(
  dashes: Dashes,
  position: Int,
  path: [Cell],
  rect: Rect,
  span: Span,
) {
  require rect.shows_just(path, span)
  claim dashes.counted_from(position, path).filter(cell => rect.holds(cell))
    == dashes.counted_from(position + span.start, path[span.start..span.end])

  (before, inside, after) = (path[..span.start], path[span.start..span.end], path[span.end..])
  pattern_carries_on(dashes, position, before, inside + after)
  pattern_carries_on(dashes, position + span.start, inside, after)
  all_or_none_show(dashes, position, before, rect, false)
  all_or_none_show(dashes, position + span.start, inside, rect, true)
  all_or_none_show(dashes, position + span.end, after, rect, false)
}

proof fn all_or_none_show(dashes: Dashes, position: Int, cells: [Cell], rect: Rect, shows: Bool) {
  spec dashed = dashes.counted_from(position, cells)

  require every cell in cells { rect.holds(cell) == shows }

  claim dashed.filter(cell => rect.holds(cell)) == if shows { dashed } else { [] }

  if cells.size > 0 {
    all_or_none_show(dashes, position + 1, cells[1..], rect, shows)
  }
}
