// What holds for every circle.

part of circle

pub proof fn is_drawn_in_order(circle: Circle, index: Int) {
  require 0 <= index < circle.size()
  claim circle.drawn().size == circle.size() and circle.drawn()[index] == circle.cell(index)
}

// The last cell is a neighbor of the first, too.
pub proof fn is_a_closed_chain(circle: Circle, index: Int) {
  require circle.radius > 0, 0 <= index < circle.size()

  spec next = if index + 1 < circle.size() { index + 1 } else { 0 }
  claim circle.connectivity.distance(circle.cell(index), circle.cell(next)) == 1

  arc_takes_one_step(circle, index % circle.quarter)
  arc_joins_the_axes(circle)
}

// The true circle passes through every cell.
pub proof fn follows_the_circle(circle: Circle, index: Int) {
  require 0 <= index < circle.size()

  spec cell = circle.cell(index)
  claim crosses_square(
    circle.radius,
    (cell.x - circle.center.x).abs(),
    (cell.y - circle.center.y).abs(),
  )
}

// Whether the square around (x, y), where neither is negative, has a point inside the true circle
// and one outside. Lengths are doubled, to keep them whole.
spec fn crosses_square(radius: Int, x: Int, y: Int) -> Bool {
  square_of(max(2 * x - 1, 0)) + square_of(max(2 * y - 1, 0)) <= square_of(2 * radius)
    and square_of(2 * radius) < square_of(2 * x + 1) + square_of(2 * y + 1)
}

spec fn square_of(n: Int) -> Int { n * n }

spec fn is_on_grid(center: Int, radius: Int) -> Bool {
  min_coordinate <= center - radius and center + radius <= max_coordinate
}

spec fn is_height(y: Int, radius: Int, x: Int) -> Bool {
  y >= 0
    and (y == 0 or y * y - y < radius * radius - x * x)
    and radius * radius - x * x <= y * y + y
}

// With diagonal steps, the two halves of a quadrant meet on the diagonal or across it.
spec fn is_quarter(steps: Int, radius: Int, connectivity: Connectivity) -> Bool {
  match connectivity {
    :four => steps == 2 * radius
    :eight => steps <= 2 * radius and is_height(steps - steps / 2, radius, steps / 2)
  }
}

spec fn Circle.arc(self, quadrant: Quadrant) -> List<Cell> {
  claim result.size == @quadrant_size(quadrant)
  claim every step in 0..result.size { result[step] == @quadrant_cell(quadrant, step) }

  range_list(0, @quadrant_size(quadrant)).map(step => @quadrant_cell(quadrant, step))
}

spec fn CircleCells.rest_of(self, quadrant: Quadrant) -> [Cell] {
  @circle.arc(quadrant)[@spans[quadrant].start..@spans[quadrant].end]
}

proof fn arc_joins_the_axes(circle: Circle) {
  claim circle.arc_offset(0) == Offset { dx: circle.radius, dy: 0 }
  claim circle.arc_offset(circle.quarter) == Offset { dx: 0, dy: circle.radius }
}

proof fn arc_takes_one_step(circle: Circle, step: Int) {
  require 0 <= step < circle.quarter

  spec left = circle.arc_offset(step).dx - circle.arc_offset(step + 1).dx
  spec up = circle.arc_offset(step + 1).dy - circle.arc_offset(step).dy
  claim 0 <= left <= 1 and 0 <= up <= 1
  claim left + up == 1 or (left + up == 2 and circle.connectivity == :eight)

  (radius, quarter) = (circle.radius, circle.quarter)
  (a, b) = (circle.arc_offset(step), circle.arc_offset(step + 1))
  if circle.connectivity == :four {
    crossed_cells_touch(radius, a.dx, a.dy, b.dx, b.dy)
  } else if 2 * (step + 1) <= quarter {
    height_falls_gently(radius, quarter, step, a.dx, b.dx)
  } else if 2 * step >= quarter {
    height_falls_gently(radius, quarter, b.dx, b.dy, height(radius, b.dx + 1))
  } else {
    height_is_unique(radius, step, a.dx, step + 1)
  }
}

proof fn crossed_cells_touch(radius: Int, ax: Int, ay: Int, bx: Int, by: Int) {
  require ax >= 0, ay >= 0, bx >= 0, by >= 0, bx - by == ax - ay - 1
  require crosses_square(radius, ax, ay), crosses_square(radius, bx, by)
  claim ax - 1 <= bx <= ax
}

proof fn height_falls_gently(radius: Int, quarter: Int, x: Int, y: Int, next_y: Int) {
  require is_quarter(quarter, radius, :eight), 0 <= x < quarter / 2
  require is_height(y, radius, x), is_height(next_y, radius, x + 1)
  claim y - 1 <= next_y <= y
}

proof fn arc_never_turns_back(circle: Circle, i: Int, j: Int) {
  require 0 <= i <= j <= circle.quarter
  decreases j
  claim circle.arc_offset(j).dx <= circle.arc_offset(i).dx
  claim circle.arc_offset(j).dy >= circle.arc_offset(i).dy

  if i < j {
    arc_never_turns_back(circle, i, j - 1)
    arc_takes_one_step(circle, j - 1)
  }
}

proof fn goes_one_way(circle: Circle, quadrant: Quadrant) {
  claim keeps_heading(circle.arc(quadrant), heading_in(quadrant))

  arc = circle.arc(quadrant)
  prove every j in 0..arc.size {
    every i in 0..=j { is_onward(arc[i], arc[j], heading_in(quadrant)) }
  } by {
    arc_never_turns_back(circle, i, j)
  }
}

proof fn height_is_unique(radius: Int, x: Int, y: Int, other_y: Int) {
  require is_height(y, radius, x), is_height(other_y, radius, x)
  claim y == other_y
}
