// What holds for every circle.

part of circle

pub proof fn is_drawn_in_order(circle: Circle, index: Int) {
  require 0 <= index < circle.size()
  claim circle.drawn().size == circle.size() and circle.drawn()[index] == circle.cell(index)
}

// The last cell is a neighbor of the first, too.
pub proof fn is_a_closed_chain(circle: Circle, index: Int) {
  require circle.radius > 0, 0 <= index < circle.size()

  spec next = if index + 1 < circle.size() { index + 1 } else { 0 }
  claim circle.connectivity.distance(circle.cell(index), circle.cell(next)) == 1

  arc_takes_one_step(circle, index % circle.quarter)
  arc_joins_the_axes(circle)
}

// The true circle passes through every cell. With diagonal steps, each is a midpoint cell.
pub proof fn follows_the_circle(circle: Circle, index: Int) {
  require 0 <= index < circle.size()

  spec cell = circle.cell(index)
  spec (x, y) = ((cell.x - circle.center.x).abs(), (cell.y - circle.center.y).abs())
  claim crosses_square(circle.radius, x, y) and belongs(circle.radius, x, y, circle.connectivity)

  prove belongs(circle.radius, x, y, circle.connectivity) by {
    has_just_its_own_cells(circle, cell)
  }
}

// No cell is left out, and there are no others.
pub proof fn has_just_its_own_cells(circle: Circle, cell: Cell) {
  spec (x, y) = ((cell.x - circle.center.x).abs(), (cell.y - circle.center.y).abs())
  claim circle.drawn().has(cell) == belongs(circle.radius, x, y, circle.connectivity)

  prove every quadrant in 0..4 {
    if circle.arc(quadrant).has(cell) { belongs(circle.radius, x, y, circle.connectivity) }
  } by {
    if circle.arc(quadrant).find(cell) is some(step) { arc_stays_on_the_circle(circle, step) }
  }

  if belongs(circle.radius, x, y, circle.connectivity) {
    only_the_ends_are_on_an_axis(circle.radius, x, y, circle.connectivity)
    quadrant = quadrant_of(between(circle.center, cell))
    (dx, dy) = if quadrant % 2 == 0 { (x, y) } else { (y, x) }
    arc_misses_no_cell(circle, dx, dy)
    arc_joins_the_axes(circle)
    prove circle.arc(quadrant)[step_to(circle, dx, dy)] == cell
  }
}

// Whether a circle should have the cell that's (x, y) from its center, where neither is negative.
// With diagonal steps, it's the midpoint rule: in the direction in which the cell is further from
// the center, the true circle passes between the middles of its two sides.
spec fn belongs(radius: Int, x: Int, y: Int, connectivity: Connectivity) -> Bool {
  (near, far) = (min(x, y), max(x, y))
  match connectivity {
    :four => crosses_square(radius, x, y)
    :eight => square_of(2 * near) + square_of(max(2 * far - 1, 0)) <= square_of(2 * radius)
      and square_of(2 * radius) < square_of(2 * near) + square_of(2 * far + 1)
  }
}

// A quadrant has the axis that it starts from, and the first one has the center too.
spec fn quadrant_of(v: Vector) -> Quadrant {
  if v.x <= 0 and v.y > 0 { return 1 }
  if v.x < 0 and v.y <= 0 { return 2 }
  if v.x >= 0 and v.y < 0 { 3 } else { 0 }
}

// Whether the square around (x, y), where neither is negative, has a point inside the true circle
// and one outside. Lengths are doubled, to keep them whole.
spec fn crosses_square(radius: Int, x: Int, y: Int) -> Bool {
  square_of(max(2 * x - 1, 0)) + square_of(max(2 * y - 1, 0)) <= square_of(2 * radius)
    and square_of(2 * radius) < square_of(2 * x + 1) + square_of(2 * y + 1)
}

spec fn square_of(n: Int) -> Int { n * n }

spec fn is_on_grid(center: Int, radius: Int) -> Bool {
  min_coordinate <= center - radius and center + radius <= max_coordinate
}

spec fn is_height(y: Int, radius: Int, x: Int) -> Bool {
  y >= 0
    and (y == 0 or y * y - y < radius * radius - x * x)
    and radius * radius - x * x <= y * y + y
}

// With diagonal steps, the two halves of a quadrant meet on the diagonal, or step across it if it
// has none of the circle's cells.
spec fn is_quarter(steps: Int, radius: Int, connectivity: Connectivity) -> Bool {
  match connectivity {
    :four => steps == 2 * radius
    :eight => steps <= 2 * radius
      and is_height(steps - steps / 2, radius, steps / 2)
      and not is_height(steps / 2 + 1, radius, steps / 2 + 1)
  }
}

spec fn Circle.arc(self, quadrant: Quadrant) -> List<Cell> {
  claim result.size == @quadrant_size(quadrant)
  claim every step in 0..result.size { result[step] == @quadrant_cell(quadrant, step) }

  range_list(0, @quadrant_size(quadrant)).map(step => @quadrant_cell(quadrant, step))
}

spec fn CircleCells.rest_of(self, quadrant: Quadrant) -> [Cell] {
  @circle.arc(quadrant)[@spans[quadrant].start..@spans[quadrant].end]
}

proof fn arc_joins_the_axes(circle: Circle) {
  claim circle.arc_offset(0) == Offset { dx: circle.radius, dy: 0 }
  claim circle.arc_offset(circle.quarter) == Offset { dx: 0, dy: circle.radius }
}

proof fn arc_takes_one_step(circle: Circle, step: Int) {
  require 0 <= step < circle.quarter

  spec left = circle.arc_offset(step).dx - circle.arc_offset(step + 1).dx
  spec up = circle.arc_offset(step + 1).dy - circle.arc_offset(step).dy
  claim 0 <= left <= 1 and 0 <= up <= 1
  claim left + up == 1 or (left + up == 2 and circle.connectivity == :eight)

  (radius, quarter) = (circle.radius, circle.quarter)
  (a, b) = (circle.arc_offset(step), circle.arc_offset(step + 1))
  if circle.connectivity == :four {
    crossed_cells_touch(radius, a.dx, a.dy, b.dx, b.dy)
  } else if 2 * (step + 1) <= quarter {
    height_falls_gently(radius, quarter, step, a.dx, b.dx)
  } else if 2 * step >= quarter {
    height_falls_gently(radius, quarter, b.dx, b.dy, height(radius, b.dx + 1))
  } else {
    height_is_unique(radius, step, a.dx, step + 1)
  }
}

proof fn crossed_cells_touch(radius: Int, ax: Int, ay: Int, bx: Int, by: Int) {
  require ax >= 0, ay >= 0, bx >= 0, by >= 0, bx - by == ax - ay - 1
  require crosses_square(radius, ax, ay), crosses_square(radius, bx, by)
  claim ax - 1 <= bx <= ax
}

proof fn height_falls_gently(radius: Int, quarter: Int, x: Int, y: Int, next_y: Int) {
  require is_quarter(quarter, radius, :eight), 0 <= x < quarter / 2
  require is_height(y, radius, x), is_height(next_y, radius, x + 1)
  claim y - 1 <= next_y <= y
}

proof fn arc_never_turns_back(circle: Circle, i: Int, j: Int) {
  require 0 <= i <= j <= circle.quarter
  decreases j
  claim circle.arc_offset(j).dx <= circle.arc_offset(i).dx
  claim circle.arc_offset(j).dy >= circle.arc_offset(i).dy

  if i < j {
    arc_never_turns_back(circle, i, j - 1)
    arc_takes_one_step(circle, j - 1)
  }
}

proof fn goes_one_way(circle: Circle, quadrant: Quadrant) {
  claim keeps_heading(circle.arc(quadrant), heading_in(quadrant))

  arc = circle.arc(quadrant)
  prove every j in 0..arc.size {
    every i in 0..=j { is_onward(arc[i], arc[j], heading_in(quadrant)) }
  } by {
    arc_never_turns_back(circle, i, j)
  }
}

proof fn height_is_unique(radius: Int, x: Int, y: Int, other_y: Int) {
  require is_height(y, radius, x), is_height(other_y, radius, x)
  claim y == other_y
}

proof fn only_the_ends_are_on_an_axis(radius: Int, x: Int, y: Int, connectivity: Connectivity) {
  require radius >= 0, x >= 0, y >= 0, belongs(radius, x, y, connectivity)
  claim x <= radius and y <= radius and (x > 0 or y == radius) and (y > 0 or x == radius)
}

proof fn arc_stays_on_the_circle(circle: Circle, step: Int) {
  require 0 <= step <= circle.quarter

  spec offset = circle.arc_offset(step)
  claim belongs(circle.radius, offset.dx, offset.dy, circle.connectivity)
}

// The step at which the first quadrant reaches one of its cells.
spec fn step_to(circle: Circle, x: Int, y: Int) -> Int {
  match circle.connectivity {
    :four => circle.radius - x + y
    :eight => if y <= x { y } else { circle.quarter - x }
  }
}

proof fn arc_misses_no_cell(circle: Circle, x: Int, y: Int) {
  require x >= 0, y >= 0, belongs(circle.radius, x, y, circle.connectivity)

  spec step = step_to(circle, x, y)
  claim 0 <= step <= circle.quarter and vector(circle.arc_offset(step)) == Vector { x, y }

  (radius, quarter) = (circle.radius, circle.quarter)
  if circle.connectivity == :four {
    drawn = circle.arc_offset(step)
    diagonal_is_crossed_once(radius, x, y, drawn.dx, drawn.dy)
  } else {
    (near, far) = (min(x, y), max(x, y))
    octant_ends_at_the_diagonal(radius, quarter, near, far)
    height_is_unique(radius, near, far, height(radius, near))
  }
}

proof fn diagonal_is_crossed_once(radius: Int, ax: Int, ay: Int, bx: Int, by: Int) {
  require ax >= 0, ay >= 0, bx >= 0, by >= 0, bx - by == ax - ay
  require crosses_square(radius, ax, ay), crosses_square(radius, bx, by)
  claim ax == bx
}

proof fn octant_ends_at_the_diagonal(radius: Int, quarter: Int, x: Int, y: Int) {
  require quarter >= 0, is_quarter(quarter, radius, :eight), 0 <= x <= y, is_height(y, radius, x)
  claim if x == y { 2 * x <= quarter } else { 2 * x < quarter }
}

proof fn quadrants_carry_on(circle: Circle, dashes: Dashes) {
  claim dashes.counted_from(0, circle.drawn())
    == dashes.counted_from(0, circle.arc(0))
      + dashes.counted_from(circle.quarter, circle.arc(1))
      + dashes.counted_from(2 * circle.quarter, circle.arc(2))
      + dashes.counted_from(3 * circle.quarter, circle.arc(3))

  // The pattern carries on across each axis in turn.
  pattern_carries_on(dashes, 0, circle.arc(0), circle.arc(1))

  // This is the axis that's halfway round.
  pattern_carries_on(dashes, 0, circle.arc(0) + circle.arc(1), circle.arc(2))
  pattern_carries_on(dashes, 0, circle.arc(0) + circle.arc(1) + circle.arc(2), circle.arc(3))
}
