// Why a circle goes round its center just once.

part of circle

pub proof fn starts_at_its_greatest_x(circle: Circle) {
  claim circle.size() >= 1 and (circle.size() == 1) == (circle.radius == 0)
  claim between(circle.center, circle.cell(0)) == Vector { x: circle.radius, y: 0 }
}

// Each cell is at a greater angle than all of the earlier ones, so none comes twice.
pub proof fn goes_round_once(circle: Circle, i: Int, j: Int) {
  require 0 <= i < j < circle.size()

  spec (earlier, later) = (circle.cell(i), circle.cell(j))
  claim has_smaller_angle(between(circle.center, earlier), between(circle.center, later))
  claim earlier != later

  quarter = circle.quarter
  later_step_is_further_round(circle, i / quarter, i % quarter, j / quarter, j % quarter)
}

// An angle is measured from the x axis toward the y axis, and is less than a full turn.
spec fn has_smaller_angle(a: Vector, b: Vector) -> Bool {
  quadrant_of(a) < quadrant_of(b) or (quadrant_of(a) == quadrant_of(b) and cross(a, b) > 0)
}

proof fn later_step_is_further_round(
  circle: Circle,
  quadrant: Quadrant,
  step: Size,
  later_quadrant: Quadrant,
  later_step: Size,
) {
  require step < circle.quarter, later_step < circle.quarter
  require quadrant < later_quadrant or (quadrant == later_quadrant and step < later_step)
  claim has_smaller_angle(
    between(circle.center, circle.quadrant_cell(quadrant, step)),
    between(circle.center, circle.quadrant_cell(later_quadrant, later_step)),
  )

  arc_keeps_off_the_axes(circle, step)
  if quadrant == later_quadrant { arc_sweeps_forward(circle, step, later_step) }
}

proof fn arc_keeps_off_the_axes(circle: Circle, step: Int) {
  require 0 <= step < circle.quarter

  spec offset = circle.arc_offset(step)
  claim offset.dx > 0 and (step == 0 or offset.dy > 0)

  arc_stays_on_the_circle(circle, step)
}

proof fn arc_sweeps_forward(circle: Circle, i: Int, j: Int) {
  require 0 <= i < j < circle.quarter

  spec (a, b) = (vector(circle.arc_offset(i)), vector(circle.arc_offset(j)))
  claim cross(a, b) > 0

  arc_keeps_off_the_axes(circle, j)
  arc_takes_one_step(circle, i)
  arc_never_turns_back(circle, i + 1, j)

  // Within a quadrant, less x and more y both mean a greater angle.
  moving_on_raises_the_angle(a, b)
}

proof fn moving_on_raises_the_angle(a: Vector, b: Vector) {
  require 0 < b.x <= a.x, 0 <= a.y <= b.y, b.y > 0, a != b
  claim cross(a, b) > 0
}
