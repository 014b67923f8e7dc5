// The rule for which way a polyline's pattern runs, which the claims about its dashes rest on.
// dash_direction.stet is proved to follow it, and shares none of these definitions.

part of polyline

// The cells decide for this many steps. After that, the vertices do.
const deciding_steps = 1000

// Whether the pattern runs from a polyline's end to its start. With two different ends, it begins
// at the lesser. With one, it sets off toward the greater cell, or else the greater vertex.
pub spec fn Polyline.runs_backward(self) -> Bool {
  (there, back) = (@drawn(), backward(@drawn(), @is_closed))
  if there.size == 0 { return false }
  if there[0] != back[0] { return order(there[0], back[0]) > 0 }
  by_cells = parting(there, back, 1)
  if by_cells != 0 { by_cells < 0 } else { setting_off(@route()) < 0 }
}

// Compares two ways at the first cells that differ, from some step up to the last that decides.
pub spec fn parting(there: [Cell], back: [Cell], step: Int) -> Int {
  decreases deciding_steps + 1 - step

  if not (0 <= step <= deciding_steps and step < there.size and step < back.size) { return 0 }
  if there[step] != back[step] {
    order(there[step], back[step])
  } else {
    parting(there, back, step + 1)
  }
}

// Compares how a route sets off from its start and from its end, at the first vertices that differ.
pub spec fn setting_off(route: [Cell]) -> Int {
  last = route.size - 1
  if last < 2 { return 0 }
  (front_repeats, back_repeats) = (route[1] == route[0], route[last - 1] == route[last])
  if front_repeats and not back_repeats { return setting_off(route[1..]) }
  if back_repeats and not front_repeats { return setting_off(route[..last]) }
  if route[1] == route[last - 1] {
    setting_off(route[1..last])
  } else {
    order(route[1], route[last - 1])
  }
}

// Compares cells by x, and then by y. It's negative if `a` is the lesser.
pub spec fn order(a: Cell, b: Cell) -> Int {
  if a.x != b.x { a.x - b.x } else { a.y - b.y }
}
