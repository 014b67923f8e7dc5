// Chooses which way a polyline's pattern runs, by the rule in dash_rule.stet.

part of polyline

// How far the two ways round are compared. They can be the same for billions of steps.
const max_compared_steps = 1000

// Whether the pattern runs against the order of the cells. Reversing a polyline changes the answer,
// unless it passes the same vertices either way.
fn Polyline.is_dashed_backward(self) -> Bool {
  claim result == @runs_backward()

  if @vertices.is_empty() { return false }
  proof joined_has_its_ends(@route(), @connectivity)
  (first, last) = (@vertices[0], @vertices[@vertices.size - 1])
  if not @is_closed and first != last { return last.precedes(first) }

  // It ends where it starts, so it sets off toward the greater cell, as a circle does.
  spec (there, back) = (@drawn(), backward(@drawn(), @is_closed))
  steps = steps_along(@size(), @is_closed)
  for step in 1..min(@size(), max_compared_steps + 1) {
    invariant parting(there, back, step) == parting(there, back, 1)

    (ahead, behind) = (@cell(step), @cell(steps - step))
    if ahead != behind { return ahead.precedes(behind) }
  }

  @leaves_for_the_lesser_vertex()
}

// Compares the two ways round by their vertices, at the first that differ.
fn Polyline.leaves_for_the_lesser_vertex(self) -> Bool {
  require @vertices.size > 0
  proved require @route().first() == @route().last()
  claim result == (setting_off(@route()) < 0)

  // The sides from `front` up to `back` are still to be compared.
  var front = 0, back = steps_along(@vertices.size, @is_closed)
  while front < back {
    invariant 0 <= front <= back + 1 <= @route().size
      and setting_off(@route()[front..back + 1]) == setting_off(@route())
    invariant front > back or @route()[front] == @route()[back]
    decreases back + 1 - front

    (first, last) = (@segment(front), @segment(back - 1))
    (ahead, behind) = (first.to, last.from)
    (front_repeats, back_repeats) = (ahead == first.from, behind == last.to)
    if ahead != behind and not front_repeats and not back_repeats { return ahead.precedes(behind) }

    // Each end waits for the other to get past a repeated vertex.
    if front_repeats or not back_repeats { front += 1 }
    if back_repeats or not front_repeats { back -= 1 }
  }

  false
}
