// Why a tracker's four contact cells are enough to decide whether a chain is straight.

part of tracker

type Side = low | high

spec fn opposite(side: Side) -> Side {
  if side == :low { :high } else { :low }
}

spec fn Envelope.edge(self, side: Side) -> Edge {
  if side == :low { @low } else { @high }
}

// How far inside one of the band's edges a cell is.
spec fn inset(band: Band, side: Side, cell: Cell) -> Int {
  depth = cross(vector(band.slope), Vector { x: cell.x, y: cell.y }) - band.low
  if side == :low { depth } else { band.width() - 1 - depth }
}

// The inset that a cell would have if that edge ran through `from` and `to`.
spec fn tilted_inset(from: Cell, to: Cell, side: Side, cell: Cell) -> Int {
  depth = cross(between(from, to), between(from, cell))
  if side == :low { depth } else { -depth }
}

// Where a cell is in a direct chain, if it's there.
spec fn position(cells: [Cell], cell: Cell, connectivity: Connectivity) -> Int {
  if cells.size == 0 { 0 } else { norm(between(cells[0], cell), connectivity) }
}

spec fn is_contact(band: Band, side: Side, cells: [Cell], cell: Cell) -> Bool {
  at = position(cells, cell, band.connectivity)
  at < cells.size and cells[at] == cell and inset(band, side, cell) == 0
}

// An edge is touched within a period of each end, and first touched before the other's last time.
spec fn is_touched(envelope: Envelope, side: Side, cells: [Cell]) -> Bool {
  (band, edge) = (envelope.band, envelope.edge(side))
  first = position(cells, edge.first, band.connectivity)
  is_contact(band, side, cells, edge.first)
    and is_contact(band, side, cells, edge.last)
    and first < band.width()
    and cells.size - position(cells, edge.last, band.connectivity) <= band.width()
    and first < position(cells, envelope.edge(opposite(side)).last, band.connectivity)
}

// Whether the slope could be the start of a shortest path between the chain's ends.
spec fn points_along(band: Band, cells: [Cell]) -> Bool {
  if cells.size == 0 { return false }
  whole = between(cells[0], cells[cells.size - 1])
  rest = Vector { x: whole.x - band.slope.dx, y: whole.y - band.slope.dy }
  band.width() + norm(rest, band.connectivity) == cells.size - 1
}

spec fn is_snug(envelope: Envelope, cells: [Cell]) -> Bool {
  is_touched(envelope, :low, cells)
    and is_touched(envelope, :high, cells)
    and points_along(envelope.band, cells)
}

proof fn onward_is_direct(cells: [Cell], cell: Cell, connectivity: Connectivity) {
  require cells.size >= 1, is_direct(cells, connectivity)

  spec is_onward = norm(between(cells[cells.size - 1], cell), connectivity) == 1
    and norm(between(cells[0], cell), connectivity) == cells.size
  claim is_direct(cells + [cell], connectivity) == is_onward
}

proof fn still_points_along(band: Band, cells: [Cell], cell: Cell) {
  require points_along(band, cells), is_direct(cells + [cell], band.connectivity)
  claim points_along(band, cells + [cell])
}

proof fn each_step_gains_one(cells: [Cell], i: Int, connectivity: Connectivity) {
  require 0 <= i < cells.size, is_direct(cells, connectivity)

  spec whole = between(cells[0], cells[cells.size - 1])
  claim progress(between(cells[0], cells[i]), whole, connectivity) == i
}

// Relates a cell's inset to the one that it would have if the edge tilted about the cell at
// `pivot`, to reach the chain's last cell.
proof fn tilt_equation(band: Band, side: Side, cells: [Cell], pivot: Int, i: Int) {
  spec end = cells.size - 1

  require 0 <= pivot <= end, 0 <= i <= end, inset(band, side, cells[pivot]) == 0
  require is_direct(cells, band.connectivity), points_along(band, cells)

  claim band.width() * tilted_inset(cells[pivot], cells[end], side, cells[i])
    == (end - pivot) * inset(band, side, cells[i]) - (i - pivot) * inset(band, side, cells[end])

  connectivity = band.connectivity
  whole = between(cells[0], cells[end])
  (slope, chord, arm) =
    (vector(band.slope), between(cells[pivot], cells[end]), between(cells[pivot], cells[i]))

  // Progress counts steps, so each of the three is a known length.
  each_step_gains_one(cells, i, connectivity)
  prove progress(slope, whole, connectivity) == band.width()
  prove progress(chord, whole, connectivity) == end - pivot
  prove progress(arm, whole, connectivity) == i - pivot
  three_vectors(slope, chord, arm, whole, connectivity)
  prove band.width() * cross(chord, arm)
    == (end - pivot) * cross(slope, arm) - (i - pivot) * cross(slope, chord)
}

// What's known when a cell is offered to an envelope.
spec fn is_offered(envelope: Envelope, cells: [Cell], cell: Cell) -> Bool {
  is_snug(envelope, cells)
    and is_narrowest(envelope.band, cells)
    and is_direct(cells + [cell], envelope.band.connectivity)
}

proof fn staying_is_snug(envelope: Envelope, next: Envelope, cells: [Cell], cell: Cell) {
  require is_offered(envelope, cells, cell), envelope.band.holds(cell), next.band == envelope.band
  require next.low
    == if inset(envelope.band, :low, cell) == 0 {
      envelope.low.ending_at(cell)
    } else {
      envelope.low
    }

  require next.high
    == if inset(envelope.band, :high, cell) == 0 {
      envelope.high.ending_at(cell)
    } else {
      envelope.high
    }

  claim is_snug(next, cells + [cell]) and is_narrowest(next.band, cells + [cell])

  longer = cells + [cell]
  still_points_along(envelope.band, cells, cell)
  touches_each_period(envelope, :low, cells, cell)
  touches_each_period(envelope, :high, cells, cell)
  prove position(longer, cell, envelope.band.connectivity) == cells.size
  prove is_touched(next, :low, longer)
  prove is_touched(next, :high, longer)
}

proof fn touches_each_period(envelope: Envelope, side: Side, cells: [Cell], cell: Cell) {
  spec last = position(cells, envelope.edge(side).last, envelope.band.connectivity)

  require is_offered(envelope, cells, cell), envelope.band.holds(cell)

  claim if cells.size - last == envelope.band.width() { inset(envelope.band, side, cell) == 0 }

  longer = cells + [cell]
  still_points_along(envelope.band, cells, cell)
  if cells.size - last == envelope.band.width() {
    tilt_equation(envelope.band, side, longer, last, last + 1)
    scaling_keeps_order(
      inset(envelope.band, side, longer[last + 1]),
      tilted_inset(longer[last], cell, side, longer[last + 1]),
      envelope.band.width(),
    )
  }
}

// The near edge's first contact, the far edge's last one and a cell outside the near edge make a
// triangle. This is its height, against the steps in its base.
proof fn bulge_of_outside_cell(envelope: Envelope, cells: [Cell], cell: Cell, side: Side) {
  spec (near, far) = (envelope.edge(side).first, envelope.edge(opposite(side)).last)
  spec steps = cells.size - position(cells, near, envelope.band.connectivity)
  spec bulge = tilted_inset(near, cell, side, far)

  require is_offered(envelope, cells, cell), inset(envelope.band, side, cell) < 0

  claim if inset(envelope.band, side, cell) == -1 {
    bulge == steps - 1
      and cells.size - position(cells, far, envelope.band.connectivity) == envelope.band.width()
  } else {
    bulge >= steps
  }

  claim every strip: Strip {
    if strip.holds_all(cells + [cell], envelope.band.connectivity) {
      norm(strip.slope, envelope.band.connectivity) * (steps - bulge) >= steps
    }
  }

  (connectivity, longer) = (envelope.band.connectivity, cells + [cell])
  (pivot, at) = (position(cells, near, connectivity), position(cells, far, connectivity))
  still_points_along(envelope.band, cells, cell)
  prove longer[pivot] == near and longer[at] == far and longer[cells.size] == cell
  prove inset(envelope.band, side, far) == envelope.band.width() - 1
  tilt_equation(envelope.band, side, longer, pivot, at)
  solve_bulge(envelope.band.width(), bulge, steps, at - pivot, inset(envelope.band, side, cell))
  prove norm(between(near, far), connectivity) + norm(between(far, cell), connectivity) == steps
  prove every strip: Strip {
    if strip.holds_all(longer, connectivity) {
      norm(strip.slope, connectivity) * (steps - bulge) >= steps
    }
  } by {
    bulge_needs_width(strip, near, far, cell, connectivity)
  }
}

proof fn solve_bulge(width: Int, bulge: Int, steps: Int, far: Int, outside: Int) {
  require 1 <= far, 1 <= steps - far <= width, outside < 0
  require width * bulge == steps * (width - 1) - far * outside
  claim if outside == -1 { bulge == steps - 1 and steps - far == width } else { bulge >= steps }
}

proof fn far_cell_is_bent(envelope: Envelope, cells: [Cell], cell: Cell, side: Side) {
  require is_offered(envelope, cells, cell), inset(envelope.band, side, cell) < -1
  claim not is_straight(cells + [cell], envelope.band.connectivity)

  bulge_of_outside_cell(envelope, cells, cell, side)
}

proof fn tilting_keeps_a_cell(envelope: Envelope, cells: [Cell], cell: Cell, side: Side, i: Int) {
  spec near = envelope.edge(side).first
  spec pivot = position(cells, near, envelope.band.connectivity)

  require is_offered(envelope, cells, cell),
    inset(envelope.band, side, cell) == -1,
    0 <= i < cells.size

  claim 0 <= tilted_inset(near, cell, side, cells[i]) < cells.size - pivot

  still_points_along(envelope.band, cells, cell)
  tilt_equation(envelope.band, side, cells + [cell], pivot, i)
  prove envelope.band.holds(cells[i])
  solve_inset(
    envelope.band.width(),
    tilted_inset(near, cell, side, cells[i]),
    cells.size - pivot,
    i - pivot,
    inset(envelope.band, side, cells[i]),
  )
}

proof fn solve_inset(width: Int, tilted: Int, steps: Int, at: Int, inset: Int) {
  require -width < at < steps, 0 <= steps, 0 <= inset < width, width * tilted == steps * inset + at
  claim 0 <= tilted < steps
}

proof fn tilting_is_snug(
  envelope: Envelope,
  next: Envelope,
  cells: [Cell],
  cell: Cell,
  side: Side,
) {
  spec (near, far) = (envelope.edge(side), envelope.edge(opposite(side)))

  require is_offered(envelope, cells, cell), inset(envelope.band, side, cell) == -1
  require next.edge(side) == near.ending_at(cell), next.edge(opposite(side)) == far.only_last()
  require next.band
    == band_from(next.low.first, near.first.offset_to(cell), envelope.band.connectivity)

  claim is_snug(next, cells + [cell]) and is_narrowest(next.band, cells + [cell])

  (connectivity, longer) = (envelope.band.connectivity, cells + [cell])
  pivot = position(cells, near.first, connectivity)
  bulge_of_outside_cell(envelope, cells, cell, side)
  prove longer[pivot] == near.first and longer[cells.size] == cell
  prove next.band.width() == cells.size - pivot
  prove every other: Cell {
    inset(next.band, side, other) == tilted_inset(near.first, cell, side, other)
  }

  prove every i in 0..cells.size { next.band.holds(cells[i]) } by {
    tilting_keeps_a_cell(envelope, cells, cell, side, i)
  }

  prove inset(next.band, side, cell) == 0 and inset(next.band, side, near.first) == 0
  prove is_touched(next, opposite(side), longer)

  // The near edge's two contacts and the far edge's one are what no narrower band could hold.
  prove needs_width(longer, connectivity, next.band.width())
}
