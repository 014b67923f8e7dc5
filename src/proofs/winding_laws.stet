// Why a circle goes round its center just once.

part of circle

pub proof fn starts_at_its_greatest_x(circle: Circle) {
  claim circle.size() >= 1 and (circle.size() == 1) == (circle.radius == 0)
  claim between(circle.center, circle.cell(0)) == Vector { x: circle.radius, y: 0 }

  arc_joins_the_axes(circle)
}

// Each cell is at a greater angle than all of the earlier ones, so none comes twice.
pub proof fn goes_round_once(circle: Circle, i: Int, j: Int) {
  require 0 <= i < j < circle.size()

  spec (earlier, later) = (circle.cell(i), circle.cell(j))
  claim has_smaller_angle(between(circle.center, earlier), between(circle.center, later))
  claim earlier != later

  quarter = circle.quarter
  steps_come_in_order(i, j, quarter)
  later_step_is_further_round(circle, i / quarter, i % quarter, j / quarter, j % quarter)
}

// An angle is measured from the x axis toward the y axis, and is less than a full turn.
spec fn has_smaller_angle(a: Vector, b: Vector) -> Bool {
  quadrant_of(a) < quadrant_of(b) or (quadrant_of(a) == quadrant_of(b) and cross(a, b) > 0)
}

proof fn steps_come_in_order(i: Int, j: Int, quarter: Int) {
  require 0 <= i < j < 4 * quarter
  claim 0 <= i / quarter <= j / quarter < 4
  claim i / quarter < j / quarter or i % quarter < j % quarter
}

proof fn later_step_is_further_round(
  circle: Circle,
  quadrant: Quadrant,
  step: Size,
  later_quadrant: Quadrant,
  later_step: Size,
) {
  require step < circle.quarter, later_step < circle.quarter
  require quadrant < later_quadrant or (quadrant == later_quadrant and step < later_step)
  claim has_smaller_angle(
    between(circle.center, circle.quadrant_cell(quadrant, step)),
    between(circle.center, circle.quadrant_cell(later_quadrant, later_step)),
  )

  (a, b) = (circle.arc_offset(step), circle.arc_offset(later_step))
  arc_keeps_off_the_axes(circle, step)
  arc_keeps_off_the_axes(circle, later_step)
  if quadrant == later_quadrant { arc_sweeps_forward(circle, step, later_step) }
  turning_keeps_the_order(a, quadrant, b, later_quadrant)
}

proof fn turning_keeps_the_order(
  a: Offset,
  quadrant: Quadrant,
  b: Offset,
  later_quadrant: Quadrant,
) {
  require a.dx > 0, a.dy >= 0, b.dx > 0, b.dy >= 0, quadrant <= later_quadrant
  require quadrant < later_quadrant or cross(vector(a), vector(b)) > 0
  claim has_smaller_angle(vector(turned(a, quadrant)), vector(turned(b, later_quadrant)))
}

proof fn arc_keeps_off_the_axes(circle: Circle, step: Int) {
  require 0 <= step < circle.quarter

  spec offset = circle.arc_offset(step)
  claim offset.dx > 0 and (step == 0 or offset.dy > 0)

  arc_stays_on_the_circle(circle, step)
  only_the_ends_are_on_an_axis(circle.radius, offset.dx, offset.dy, circle.connectivity)
  arc_takes_one_step(circle, step)
  if step > 0 { arc_takes_one_step(circle, step - 1) }
}

proof fn arc_sweeps_forward(circle: Circle, i: Int, j: Int) {
  require 0 <= i < j < circle.quarter

  spec (a, b) = (vector(circle.arc_offset(i)), vector(circle.arc_offset(j)))
  claim cross(a, b) > 0

  arc_keeps_off_the_axes(circle, j)
  arc_takes_one_step(circle, i)
  arc_never_turns_back(circle, i + 1, j)
  moving_on_raises_the_angle(a, b)
}

proof fn moving_on_raises_the_angle(a: Vector, b: Vector) {
  require 0 < b.x <= a.x, 0 <= a.y <= b.y, b.y > 0, a != b
  claim cross(a, b) > 0
}
