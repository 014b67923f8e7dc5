// What holds for every dashed polyline.

part of polyline

// One that has the same cells either way can't tell which way it's drawn, so nothing changes.
pub proof fn reversing_keeps_the_dashes(polyline: Polyline, dashes: Dashes) {
  spec (ours, theirs) = (polyline.drawn_dashed(dashes), polyline.reversed().drawn_dashed(dashes))
  claim theirs == backward(ours, polyline.is_closed)
    or (theirs == ours and polyline.reversed().drawn() == polyline.drawn())

  (reversed, route, is_closed) = (polyline.reversed(), polyline.route(), polyline.is_closed)
  if polyline.vertices.size > 0 {
    prove reversed.route() == route.reversed()
    backward_twice(polyline.drawn(), is_closed)
    joined_has_its_ends(route, polyline.connectivity)
    parting_reverses(polyline.drawn(), reversed.drawn(), 1)
    if route[0] == route[route.size - 1] {
      setting_off_reverses(route)
      if setting_off(route) == 0 { retraces_itself(route, polyline.connectivity) }
    }
  }
}

// It doesn't matter which vertices drew the cells, unless the cells read the same both ways for
// all of the deciding steps, or all the way.
pub proof fn same_cells_have_the_same_dashes(one: Polyline, other: Polyline, dashes: Dashes) {
  spec (there, back) = (one.drawn(), backward(one.drawn(), one.is_closed))

  require other.drawn() == there, other.is_closed == one.is_closed
  require any step in 0..there.size { step <= deciding_steps and there[step] != back[step] }

  claim other.drawn_dashed(dashes) == one.drawn_dashed(dashes)

  if parting(there, back, 1) == 0 { parting_misses_nothing(there, back, 1) }
}

proof fn backward_twice(cells: [Cell], is_closed: Bool) {
  claim backward(backward(cells, is_closed), is_closed) == cells
}

proof fn parting_reverses(there: [Cell], back: [Cell], step: Int) {
  claim parting(back, there, step) == -parting(there, back, step)
  decreases deciding_steps + 1 - step

  if step <= deciding_steps { parting_reverses(there, back, step + 1) }
}

proof fn parting_misses_nothing(there: [Cell], back: [Cell], step: Int) {
  require step >= 0, back.size == there.size, parting(there, back, step) == 0
  claim every later in step..there.size { later > deciding_steps or there[later] == back[later] }
  decreases there.size - step

  if step <= deciding_steps and step < there.size { parting_misses_nothing(there, back, step + 1) }
}

proof fn setting_off_reverses(route: [Cell]) {
  claim setting_off(route.reversed()) == -setting_off(route)

  last = route.size - 1
  if last >= 2 {
    setting_off_reverses(route[1..])
    setting_off_reverses(route[..last])
    setting_off_reverses(route[1..last])
    prove route.reversed()[..last] == route[1..].reversed()
  }
}

proof fn retraces_itself(route: [Cell], connectivity: Connectivity) {
  require route.size > 0, route[0] == route[route.size - 1], setting_off(route) == 0
  claim joined(route.reversed(), connectivity) == joined(route, connectivity)

  (last, back) = (route.size - 1, route.reversed())
  if last < 2 { return }
  if route[1] == route[0] and route[last - 1] != route[last] {
    retraces_itself(route[1..], connectivity)
    repeats_add_nothing(route, connectivity)
    repeats_add_nothing(back, connectivity)
  } else if route[1] != route[0] and route[last - 1] == route[last] {
    retraces_itself(route[..last], connectivity)
    repeats_add_nothing(route, connectivity)
    repeats_add_nothing(back, connectivity)
    prove back[1..] == route[..last].reversed()
  } else {
    retraces_itself(route[1..last], connectivity)
    prove back[1..last] == route[1..last].reversed()
    joined_from_the_front(route[0], route[1..last], connectivity)
    joined_from_the_front(back[0], back[1..last], connectivity)
  }
}

proof fn repeats_add_nothing(route: [Cell], connectivity: Connectivity) {
  spec (last, cells) = (route.size - 1, joined(route, connectivity))

  require route.size >= 2

  claim if route[0] == route[1] { cells == joined(route[1..], connectivity) }
  claim if route[last - 1] == route[last] { cells == joined(route[..last], connectivity) }
}

// A pattern that runs backward is one that runs forward from some other position, except at a
// closed polyline's first cell.
proof fn backward_is_forward(dashes: Dashes, cells: [Cell], is_closed: Bool, position: Int) {
  spec dashed = backward(dashes.counted_from(0, backward(cells, is_closed)), is_closed)
  spec first = if is_closed and not dashes.draws(position) { cells[..1] } else { [] }

  require cells.size > 0, position == dashes.dash - cells.size - Int(is_closed)

  claim dashed == first + dashes.counted_from(position, cells)
  claim is_picked_from(dashed, cells) and (dashes.gap > 0 or dashed == cells)

  if is_closed {
    pattern_reverses(dashes, 1, cells[1..])
    never_adds_or_moves_a_cell(dashes, cells[1..], position + 1)
    prove dashed == [cells[0]] + dashes.counted_from(position + 1, cells[1..])
  } else {
    pattern_reverses(dashes, 0, cells)
  }
}

// The dashed cells of a side and of those after it, where the first cell of all is at `position`.
spec fn Polyline.dashed_from(self, side: Int, dashes: Dashes, position: Int) -> List<Cell> {
  require 0 <= side <= @vertices.size

  dashes.counted_from(position + @starts[side], @drawn_from(side))
}

spec fn dashed_rest_of(side: DashedSegmentCells?) -> List<Cell> {
  if side is some(cells) { cells.remaining() } else { [] }
}

proof fn dashed_side_comes_first(
  polyline: Polyline,
  side: Int,
  window: Rect?,
  dashes: Dashes,
  position: Int,
) {
  require 0 <= side < polyline.vertices.size

  spec own = dashes.counted_from(position + polyline.starts[side], polyline.own_cells(side))
  claim shown(polyline.dashed_from(side, dashes, position), window)
    == shown(own, window) + shown(polyline.dashed_from(side + 1, dashes, position), window)

  side_comes_first(polyline, side, none)
  pattern_carries_on(
    dashes,
    position + polyline.starts[side],
    polyline.own_cells(side),
    polyline.drawn_from(side + 1),
  )
}
