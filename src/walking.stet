// What it means to walk two lists of cells together, for claims to use. Nothing here is compiled.

import ./clip { keeps_heading }
import ./grid { Cell, Offset }

// Whether two lists can be walked from start to end, always within the tolerance of each other.
pub spec fn walk_together(ours: [Cell], theirs: [Cell], tolerance: Int) -> Bool {
  can_reach(ours, theirs, tolerance, ours.size - 1, theirs.size - 1)
}

// Whether such a walk can get to our cell `i` and their cell `j` at once. Each move is a step of
// one or of both.
pub spec fn can_reach(ours: [Cell], theirs: [Cell], tolerance: Int, i: Int, j: Int) -> Bool {
  decreases max(i, -1) + max(j, -1) + 2

  0 <= i < ours.size
    and 0 <= j < theirs.size
    and is_within(ours[i], theirs[j], tolerance)
    and ((i == 0 and j == 0)
      or can_reach(ours, theirs, tolerance, i - 1, j)
      or can_reach(ours, theirs, tolerance, i, j - 1)
      or can_reach(ours, theirs, tolerance, i - 1, j - 1))
}

pub spec fn is_within(a: Cell, b: Cell, tolerance: Int) -> Bool {
  -tolerance <= a.x - b.x <= tolerance and -tolerance <= a.y - b.y <= tolerance
}

// Whether no walk gets to our cell `i` beside any of their first `count`.
internal spec fn is_cut_off(
  ours: [Cell],
  theirs: [Cell],
  tolerance: Int,
  i: Int,
  count: Int,
) -> Bool {
  every j in 0..count { not can_reach(ours, theirs, tolerance, i, j) }
}

// Neither list goes back, so what's out of reach at one of our cells is at the later ones too.
internal proof fn stays_cut_off(
  ours: [Cell],
  theirs: [Cell],
  tolerance: Int,
  i: Int,
  later: Int,
  count: Int,
) {
  require 0 <= i <= later, 0 <= count, is_cut_off(ours, theirs, tolerance, i, count)
  claim is_cut_off(ours, theirs, tolerance, later, count)
  decreases later + count

  if i < later and count > 0 {
    stays_cut_off(ours, theirs, tolerance, i, later - 1, count)
    stays_cut_off(ours, theirs, tolerance, i, later, count - 1)
  }
}

// If a path that never turns back has left our cell `i` behind at its cell `j`, and no walk has got
// to our next cell by then, none ever will.
internal proof fn is_left_behind(
  ours: [Cell],
  theirs: [Cell],
  heading: Offset,
  tolerance: Int,
  i: Int,
  near: Int,
  j: Int,
) {
  require keeps_heading(theirs, heading), 0 <= i < ours.size - 1, 0 <= near <= j < theirs.size
  require is_within(ours[i], theirs[near], tolerance), not is_within(ours[i], theirs[j], tolerance)
  require is_cut_off(ours, theirs, tolerance, i + 1, j + 1)
  claim is_cut_off(ours, theirs, tolerance, i + 1, theirs.size)
  decreases theirs.size - j

  if j + 1 < theirs.size {
    is_left_behind(ours, theirs, heading, tolerance, i, near, j + 1)
  }
}

// We can wait at our last cell for a path that never turns back, and ends there.
internal proof fn catches_up(
  ours: [Cell],
  theirs: [Cell],
  heading: Offset,
  tolerance: Int,
  j: Int,
) {
  require keeps_heading(theirs, heading), can_reach(ours, theirs, tolerance, ours.size - 1, j)
  require ours.last() == theirs.last()
  claim walk_together(ours, theirs, tolerance)
  decreases theirs.size - j

  if j + 1 < theirs.size { catches_up(ours, theirs, heading, tolerance, j + 1) }
}

internal proof fn walks_backward_too(ours: [Cell], theirs: [Cell], tolerance: Int) {
  claim walk_together(ours.reversed(), theirs.reversed(), tolerance)
    == walk_together(ours, theirs, tolerance)

  if walk_together(ours, theirs, tolerance) {
    retraces(ours, theirs, tolerance, ours.size - 1, theirs.size - 1)
  }

  if walk_together(ours.reversed(), theirs.reversed(), tolerance) {
    retraces(ours.reversed(), theirs.reversed(), tolerance, ours.size - 1, theirs.size - 1)
    prove ours.reversed().reversed() == ours and theirs.reversed().reversed() == theirs
  }
}

// A walk from the ends that meets one from the starts can follow it home.
proof fn retraces(ours: [Cell], theirs: [Cell], tolerance: Int, i: Int, j: Int) {
  require can_reach(ours, theirs, tolerance, i, j)
  require can_reach(
    ours.reversed(),
    theirs.reversed(),
    tolerance,
    ours.size - 1 - i,
    theirs.size - 1 - j,
  )
  claim walk_together(ours.reversed(), theirs.reversed(), tolerance)
  decreases i + j

  if can_reach(ours, theirs, tolerance, i - 1, j) {
    retraces(ours, theirs, tolerance, i - 1, j)
  } else if can_reach(ours, theirs, tolerance, i, j - 1) {
    retraces(ours, theirs, tolerance, i, j - 1)
  } else if can_reach(ours, theirs, tolerance, i - 1, j - 1) {
    retraces(ours, theirs, tolerance, i - 1, j - 1)
  }
}

// One walk can carry on from where another ends.
internal proof fn walks_join(
  ours: [Cell],
  theirs: [Cell],
  our_next: [Cell],
  their_next: [Cell],
  tolerance: Int,
) {
  spec (our_all, their_all) = (ours + our_next[1..], theirs + their_next[1..])

  require our_next.size > 0, their_next.size > 0
  require walk_together(ours, theirs, tolerance), walk_together(our_next, their_next, tolerance)
  require ours.last() == our_next[0], theirs.last() == their_next[0]

  claim walk_together(our_all, their_all, tolerance)

  (i, j) = (ours.size - 1, theirs.size - 1)
  first_cells_are_near(ours, theirs, tolerance, i, j)
  carries_on(our_all, their_all, 0, 0, ours, theirs, tolerance, i, j)
  carries_on(
    our_all,
    their_all,
    i,
    j,
    our_next,
    their_next,
    tolerance,
    our_next.size - 1,
    their_next.size - 1,
  )
}

proof fn first_cells_are_near(ours: [Cell], theirs: [Cell], tolerance: Int, i: Int, j: Int) {
  require can_reach(ours, theirs, tolerance, i, j)
  claim is_within(ours[0], theirs[0], tolerance)
  decreases i + j

  if can_reach(ours, theirs, tolerance, i - 1, j) {
    first_cells_are_near(ours, theirs, tolerance, i - 1, j)
  } else if can_reach(ours, theirs, tolerance, i, j - 1) {
    first_cells_are_near(ours, theirs, tolerance, i, j - 1)
  } else if can_reach(ours, theirs, tolerance, i - 1, j - 1) {
    first_cells_are_near(ours, theirs, tolerance, i - 1, j - 1)
  }
}

// A walk along parts of two lists is a walk along the lists, if one gets to where the parts start.
proof fn carries_on(
  our_all: [Cell],
  their_all: [Cell],
  our_start: Int,
  their_start: Int,
  ours: [Cell],
  theirs: [Cell],
  tolerance: Int,
  i: Int,
  j: Int,
) {
  require is_part_at(our_all, our_start, ours), is_part_at(their_all, their_start, theirs)
  require can_reach(our_all, their_all, tolerance, our_start, their_start)
  require can_reach(ours, theirs, tolerance, i, j)
  claim can_reach(our_all, their_all, tolerance, our_start + i, their_start + j)
  decreases i + j

  if can_reach(ours, theirs, tolerance, i - 1, j) {
    carries_on(our_all, their_all, our_start, their_start, ours, theirs, tolerance, i - 1, j)
  } else if can_reach(ours, theirs, tolerance, i, j - 1) {
    carries_on(our_all, their_all, our_start, their_start, ours, theirs, tolerance, i, j - 1)
  } else if can_reach(ours, theirs, tolerance, i - 1, j - 1) {
    carries_on(our_all, their_all, our_start, their_start, ours, theirs, tolerance, i - 1, j - 1)
  }
}

spec fn is_part_at(all: [Cell], start: Int, cells: [Cell]) -> Bool {
  0 <= start <= all.size - cells.size and every i in 0..cells.size { all[start + i] == cells[i] }
}

// With no tolerance, neither list can wait, unless the other has a cell twice running.
internal proof fn keeps_in_step(ours: [Cell], theirs: [Cell], i: Int, j: Int) {
  require can_reach(ours, theirs, 0, i, j), always_moves(ours), always_moves(theirs)
  claim i == j and every k in 0..=i { ours[k] == theirs[k] }
  decreases i + j

  if can_reach(ours, theirs, 0, i - 1, j - 1) { keeps_in_step(ours, theirs, i - 1, j - 1) }
}

internal spec fn always_moves(cells: [Cell]) -> Bool {
  every i in 1..cells.size { cells[i - 1] != cells[i] }
}
