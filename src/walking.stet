// What it means to walk two lists of cells together, for claims to use. Nothing here is compiled.

import ./clip { keeps_heading }
import ./grid { Cell, Offset }

// Whether two lists can be walked from start to end, always within the tolerance of each other.
pub spec fn walk_together(ours: [Cell], theirs: [Cell], tolerance: Int) -> Bool {
  can_reach(ours, theirs, tolerance, ours.size - 1, theirs.size - 1)
}

// Whether such a walk can get to our cell `i` and their cell `j` at once. Each move is a step of
// one or of both.
pub spec fn can_reach(ours: [Cell], theirs: [Cell], tolerance: Int, i: Int, j: Int) -> Bool {
  decreases max(i, -1) + max(j, -1) + 2

  0 <= i < ours.size
    and 0 <= j < theirs.size
    and is_within(ours[i], theirs[j], tolerance)
    and ((i == 0 and j == 0)
      or can_reach(ours, theirs, tolerance, i - 1, j)
      or can_reach(ours, theirs, tolerance, i, j - 1)
      or can_reach(ours, theirs, tolerance, i - 1, j - 1))
}

pub spec fn is_within(a: Cell, b: Cell, tolerance: Int) -> Bool {
  -tolerance <= a.x - b.x <= tolerance and -tolerance <= a.y - b.y <= tolerance
}

// Whether no walk gets to our cell `i` beside any of their first `count`.
internal spec fn is_cut_off(
  ours: [Cell],
  theirs: [Cell],
  tolerance: Int,
  i: Int,
  count: Int,
) -> Bool {
  every j in 0..count { not can_reach(ours, theirs, tolerance, i, j) }
}

// Neither list goes back, so what's out of reach at one of our cells is at the later ones too.
internal proof fn stays_cut_off(
  ours: [Cell],
  theirs: [Cell],
  tolerance: Int,
  i: Int,
  later: Int,
  count: Int,
) {
  require 0 <= i <= later, 0 <= count, is_cut_off(ours, theirs, tolerance, i, count)
  claim is_cut_off(ours, theirs, tolerance, later, count)
  decreases later + count

  if i < later and count > 0 {
    stays_cut_off(ours, theirs, tolerance, i, later - 1, count)
    stays_cut_off(ours, theirs, tolerance, i, later, count - 1)
    prove not can_reach(ours, theirs, tolerance, later, count - 1)
  }
}

// If a path that never turns back has left our cell `i` behind at its cell `j`, and no walk has got
// to our next cell by then, none ever will.
internal proof fn is_left_behind(
  ours: [Cell],
  theirs: [Cell],
  heading: Offset,
  tolerance: Int,
  i: Int,
  near: Int,
  j: Int,
) {
  require keeps_heading(theirs, heading), 0 <= i < ours.size - 1, 0 <= near <= j < theirs.size
  require is_within(ours[i], theirs[near], tolerance), not is_within(ours[i], theirs[j], tolerance)
  require is_cut_off(ours, theirs, tolerance, i + 1, j + 1)
  claim is_cut_off(ours, theirs, tolerance, i + 1, theirs.size)
  decreases theirs.size - j

  if j + 1 < theirs.size {
    prove not is_within(ours[i], theirs[j + 1], tolerance)
    prove not can_reach(ours, theirs, tolerance, i, j)
    prove not can_reach(ours, theirs, tolerance, i, j + 1)
    prove not can_reach(ours, theirs, tolerance, i + 1, j + 1)
    is_left_behind(ours, theirs, heading, tolerance, i, near, j + 1)
  }
}

// We can wait at our last cell for a path that never turns back, and ends there.
internal proof fn catches_up(
  ours: [Cell],
  theirs: [Cell],
  heading: Offset,
  tolerance: Int,
  j: Int,
) {
  require keeps_heading(theirs, heading), can_reach(ours, theirs, tolerance, ours.size - 1, j)
  require ours.last() == theirs.last()
  claim walk_together(ours, theirs, tolerance)
  decreases theirs.size - j

  if j + 1 < theirs.size {
    prove is_within(ours[ours.size - 1], theirs[j + 1], tolerance)
    catches_up(ours, theirs, heading, tolerance, j + 1)
  }
}
