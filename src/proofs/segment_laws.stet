// What holds for every segment.

part of segment

pub proof fn reversing_keeps_the_cells(segment: Segment, index: Int) {
  require 0 <= index < segment.size()
  claim segment.reversed().size() == segment.size()
  claim segment.reversed().cell(segment.size() - 1 - index) == segment.cell(index)

  steps = segment.size() - 1
  (from, to) = (segment.from, segment.to)
  cell = segment.cell(index)
  mirror = segment.reversed().cell(steps - index)
  rounding_is_reversible(cell.x - from.x, mirror.x - to.x, to.x - from.x, steps, :up, index)
  if from.x != to.x and from.y != to.y {
    rounding_is_reversible(
      cell.y - from.y,
      mirror.y - to.y,
      to.y - from.y,
      steps,
      segment.y_tie(),
      index,
    )
  }
}

pub proof fn segment_is_reversible(segment: Segment) {
  claim segment.reversed().drawn() == segment.drawn().reversed()

  prove every i in 0..segment.size() {
    segment.reversed().drawn()[i] == segment.drawn()[segment.size() - 1 - i]
  } by {
    reversing_keeps_the_cells(segment, segment.size() - 1 - i)
  }
}

pub proof fn reversing_keeps_the_dashes(segment: Segment, dashes: Dashes) {
  claim segment.reversed().drawn_dashed(dashes) == segment.drawn_dashed(dashes).reversed()

  segment_is_reversible(segment)
}

pub proof fn joins_its_ends(segment: Segment) {
  claim segment.cell(0) == segment.from and segment.cell(segment.size() - 1) == segment.to
}

// In particular, each cell is a neighbor of the next, and none comes twice.
pub proof fn is_a_shortest_path(segment: Segment, i: Int, j: Int) {
  require 0 <= i <= j < segment.size()
  claim segment.connectivity.distance(segment.cell(i), segment.cell(j)) == j - i

  never_turns_back(segment, i, j)
  counts_its_steps(segment, i)
  counts_its_steps(segment, j)
}

// A cell's center is within half of a band's width of the true line.
pub proof fn follows_the_line(segment: Segment, index: Int) {
  require 0 <= index < segment.size()
  claim 2 * deviation(segment, segment.cell(index)).abs() <= segment.size() - 1

  counts_its_steps(segment, index)
}

// Of the cells that are as many steps along, a segment takes the one nearest to the true line. A
// tie goes to the greater x or y, and to the greater x without diagonal steps.
pub proof fn takes_the_nearest_cell(segment: Segment, index: Int, other: Cell) {
  spec cell = segment.cell(index)

  require 0 < index < segment.size(), is_steps_away(segment, other, index)

  claim deviation(segment, cell).abs() <= deviation(segment, other).abs()
  claim if deviation(segment, cell).abs() == deviation(segment, other).abs() {
    cell.x >= other.x and (cell.y >= other.y or segment.connectivity == :four)
  }

  counts_its_steps(segment, index)
  deviation_is_in_its_margin(segment, index)
  rival_is_no_nearer(segment, index, cell, other)
}

pub proof fn is_drawn_straight(segment: Segment) {
  claim is_straight(segment.drawn(), segment.connectivity)

  (cells, connectivity) = (segment.drawn(), segment.connectivity)
  prove every j in 0..cells.size {
    every i in 0..=j { connectivity.distance(cells[i], cells[j]) == j - i }
  } by {
    is_a_shortest_path(segment, i, j)
  }

  prove is_direct(cells, connectivity)
  prove every i in 0..cells.size { strip_of(segment).holds(cells[i], connectivity) } by {
    stays_in_its_strip(segment, i)
  }
}

// The strip that's centered on the true line. It has just the edge that ties are rounded toward.
spec fn strip_of(segment: Segment) -> Strip {
  if segment.from == segment.to {
    return Strip { slope: Vector { x: 1, y: 0 }, low: segment.from.y }
  }

  slope = between(segment.from, segment.to)
  Strip {
    slope,
    low: cross(slope, Vector { x: segment.from.x, y: segment.from.y }) - margin(segment),
  }
}

spec fn margin(segment: Segment) -> Int {
  slope = between(segment.from, segment.to)
  rounds_y = segment.connectivity == :eight and slope.x.abs() >= slope.y.abs()
  ties_go_high = if rounds_y { slope.x > 0 } else { slope.y < 0 }
  half(segment.size() - 1, if ties_go_high { :down } else { :up })
}

proof fn stays_in_its_strip(segment: Segment, index: Int) {
  require 0 <= index < segment.size()
  claim strip_of(segment).holds(segment.cell(index), segment.connectivity)

  if segment.from != segment.to {
    deviation_is_in_its_margin(segment, index)
    margin_is_the_strip(segment, segment.cell(index))
  }
}

proof fn margin_is_the_strip(segment: Segment, cell: Cell) {
  require is_in_margin(segment, cell)
  claim strip_of(segment).holds(cell, segment.connectivity)
}

spec fn is_in_margin(segment: Segment, cell: Cell) -> Bool {
  0 <= deviation(segment, cell) + margin(segment) < segment.size() - 1
}

proof fn deviation_is_in_its_margin(segment: Segment, index: Int) {
  require 0 <= index < segment.size(), segment.from != segment.to
  claim is_in_margin(segment, segment.cell(index))

  counts_its_steps(segment, index)
  rounded_is_in_its_margin(segment, index, segment.cell(index))
}

proof fn rounded_is_in_its_margin(segment: Segment, index: Int, cell: Cell) {
  spec (slope, offset) = (between(segment.from, segment.to), between(segment.from, cell))

  require segment.from != segment.to, is_steps_away(segment, cell, index)
  require is_rounded(offset.x, slope.x, segment.size() - 1, :up, index)
  require is_rounded(offset.y, slope.y, segment.size() - 1, segment.y_tie(), index)

  claim is_in_margin(segment, cell)
}

// Cells that are as many steps along are whole widths apart.
proof fn rival_is_no_nearer(segment: Segment, index: Int, cell: Cell, other: Cell) {
  require is_steps_away(segment, cell, index), is_steps_away(segment, other, index)
  require is_in_margin(segment, cell)
  claim deviation(segment, cell).abs() <= deviation(segment, other).abs()
  claim if deviation(segment, cell).abs() == deviation(segment, other).abs() {
    cell.x >= other.x and (cell.y >= other.y or segment.connectivity == :four)
  }

  (slope, shift) = (between(segment.from, segment.to), between(cell, other))
  rounds_y = segment.connectivity == :eight and slope.x.abs() >= slope.y.abs()
  widths = if rounds_y {
    if slope.x > 0 { shift.y } else { -shift.y }
  } else {
    if slope.y < 0 { shift.x } else { -shift.x }
  }

  prove cross(slope, shift) == widths * (segment.size() - 1)
}

spec fn deviation(segment: Segment, cell: Cell) -> Int {
  (segment.to.x - segment.from.x) * (cell.y - segment.from.y)
    - (segment.to.y - segment.from.y) * (cell.x - segment.from.x)
}

proof fn never_turns_back(segment: Segment, i: Int, j: Int) {
  require 0 <= i <= j < segment.size()
  claim goes_along(segment.cell(j).x - segment.cell(i).x, segment.to.x - segment.from.x, j - i)
  claim goes_along(segment.cell(j).y - segment.cell(i).y, segment.to.y - segment.from.y, j - i)

  steps = segment.size() - 1
  (from, to) = (segment.from, segment.to)
  (a, b) = (segment.cell(i), segment.cell(j))
  rounding_keeps_order(a.x - from.x, b.x - from.x, to.x - from.x, steps, :up, i, j)
  rounding_keeps_order(a.y - from.y, b.y - from.y, to.y - from.y, steps, segment.y_tie(), i, j)
}

// Whether a change has the sign of `rise`, and takes at most some steps.
spec fn goes_along(change: Int, rise: Int, steps: Int) -> Bool {
  (rise < 0 or change >= 0) and (rise > 0 or change <= 0) and -steps <= change <= steps
}

proof fn counts_its_steps(segment: Segment, index: Int) {
  require 0 <= index < segment.size()
  claim is_steps_away(segment, segment.cell(index), index)

  (from, to, cell) = (segment.from, segment.to, segment.cell(index))
  if segment.connectivity == :four {
    roundings_add_up(
      cell.x - from.x,
      cell.y - from.y,
      to.x - from.x,
      to.y - from.y,
      segment.y_tie(),
      index,
    )
  }
}

// Without diagonal steps, each step changes x or y. With them, each changes the longer of the two.
spec fn is_steps_away(segment: Segment, cell: Cell, steps: Int) -> Bool {
  (dx, dy) = (segment.to.x - segment.from.x, segment.to.y - segment.from.y)
  x = if dx >= 0 { cell.x - segment.from.x } else { segment.from.x - cell.x }
  y = if dy >= 0 { cell.y - segment.from.y } else { segment.from.y - cell.y }
  match segment.connectivity {
    :four => x + y == steps
    :eight => (dx.abs() < dy.abs() or x == steps) and (dy.abs() < dx.abs() or y == steps)
  }
}

spec fn half(steps: Int, tie: Tie) -> Int {
  if tie == :up { steps / 2 } else { (steps - 1) / 2 }
}

// Whether `change` is rise * index / steps, to the nearest whole number.
spec fn is_rounded(change: Int, rise: Int, steps: Int, tie: Tie, index: Int) -> Bool {
  if steps == 0 { return change == 0 }
  0 <= index * rise + half(steps, tie) - change * steps < steps
}

proof fn rounding_is_reversible(
  there: Int,
  back: Int,
  rise: Int,
  steps: Int,
  tie: Tie,
  index: Int,
) {
  require 0 <= index <= steps, rise.abs() <= steps
  require is_rounded(there, rise, steps, tie, index),
    is_rounded(back, -rise, steps, tie, steps - index)
  claim there == rise + back
}

proof fn rounding_keeps_order(a: Int, b: Int, rise: Int, steps: Int, tie: Tie, i: Int, j: Int) {
  require 0 <= i <= j <= steps, rise.abs() <= steps
  require is_rounded(a, rise, steps, tie, i), is_rounded(b, rise, steps, tie, j)
  claim goes_along(b - a, rise, j - i)
}

proof fn roundings_add_up(x: Int, y: Int, dx: Int, dy: Int, tie: Tie, index: Int) {
  spec steps = dx.abs() + dy.abs()

  require 0 <= index <= steps, (tie == :down) == ((dx > 0) == (dy > 0))
  require is_rounded(x, dx, steps, :up, index), is_rounded(y, dy, steps, tie, index)

  claim (if dx >= 0 { x } else { -x }) + (if dy >= 0 { y } else { -y }) == index
}

proof fn advancing_keeps_rounding(
  from: Coordinate,
  to: Coordinate,
  steps: Size,
  tie: Tie,
  index: Size,
) {
  require index < steps, (to - from).abs() <= steps
  claim Ramp(from, to, steps, tie, index).advanced() == Ramp(from, to, steps, tie, index + 1)
}

// Whether a ramp is still on the grid after some more steps.
spec fn Ramp.can_advance_by(self, count: Int) -> Bool {
  count == 0
    or (@steps > 0
      and min_coordinate
        <= @value + (count * @rise + @remainder).floor_div(@steps)
        <= max_coordinate)
}

proof fn jumping_keeps_rounding(
  from: Coordinate,
  to: Coordinate,
  steps: Size,
  tie: Tie,
  index: Size,
  count: Size,
) {
  require index + count <= steps, (to - from).abs() <= steps
  claim Ramp(from, to, steps, tie, index).can_advance_by(count)
  claim Ramp(from, to, steps, tie, index).advanced_by(count)
    == Ramp(from, to, steps, tie, index + count)

  (before, after) = (Ramp(from, to, steps, tie, index), Ramp(from, to, steps, tie, index + count))
  if count > 0 {
    division_is_unique(
      count * (to - from) + before.remainder,
      steps,
      after.value - before.value,
      after.remainder,
    )
  }
}

proof fn division_is_unique(sum: Int, steps: Int, quotient: Int, remainder: Int) {
  require sum == quotient * steps + remainder, 0 <= remainder < steps
  claim sum.floor_div(steps) == quotient
}

internal proof fn goes_one_way(segment: Segment) {
  claim keeps_heading(segment.drawn(), segment.from.offset_to(segment.to))

  prove every j in 0..segment.size() {
    every i in 0..=j {
      is_onward(segment.drawn()[i], segment.drawn()[j], segment.from.offset_to(segment.to))
    }
  } by {
    never_turns_back(segment, i, j)
  }
}
