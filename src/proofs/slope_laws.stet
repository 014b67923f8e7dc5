// Why a tracker's slope is in lowest terms, and points the way that its chain goes.

part of tracker

pub proof fn slope_is_the_heading(tracker: Tracker) {
  claim is_heading_of(tracker.band().slope, tracker.cells)

  (band, cells) = (tracker.band(), tracker.cells)
  if tracker.size > 1 {
    snug_is_in_lowest_terms(tracker.envelope, cells)
    prove every j in 0..cells.size {
      every i in 0..j { dot(vector(band.slope), between(cells[i], cells[j])) > 0 }
    } by {
      later_is_further_along(band, cells, i, j)
    }
  }
}

// A factor of both dx and dy divides the width. It also divides the gap between the two edges'
// contacts, which is one less.
proof fn snug_is_in_lowest_terms(envelope: Envelope, cells: [Cell]) {
  require is_snug(envelope, cells)
  claim envelope.band.slope.dx.gcd(envelope.band.slope.dy) == 1

  (slope, connectivity) = (vector(envelope.band.slope), envelope.band.connectivity)
  factor = envelope.band.slope.dx.gcd(envelope.band.slope.dy)
  reduced = Vector { x: slope.x / factor, y: slope.y / factor }
  across = between(envelope.low.first, envelope.high.first)
  prove cross(slope, across) == norm(slope, connectivity) - 1
  only_one_divides_both(factor, reduced, across, connectivity)
}

proof fn only_one_divides_both(
  factor: Int,
  reduced: Vector,
  across: Vector,
  connectivity: Connectivity,
) {
  spec slope = Vector { x: factor * reduced.x, y: factor * reduced.y }

  require factor > 0, cross(slope, across) == norm(slope, connectivity) - 1

  claim factor == 1

  // A factor of both parts of the slope divides its width too.
  prove norm(slope, connectivity) == factor * norm(reduced, connectivity)

  // So the factor divides 1.
  prove factor * (norm(reduced, connectivity) - cross(reduced, across)) == 1
}

proof fn later_is_further_along(band: Band, cells: [Cell], i: Int, j: Int) {
  require is_direct(cells, band.connectivity), points_along(band, cells)
  require 0 <= i < j < cells.size, band.holds(cells[i]), band.holds(cells[j])
  claim dot(vector(band.slope), between(cells[i], cells[j])) > 0

  each_step_gains_one(cells, i, band.connectivity)
  each_step_gains_one(cells, j, band.connectivity)
  whole = between(cells[0], cells[cells.size - 1])
  meet_at_an_acute_angle(vector(band.slope), between(cells[i], cells[j]), whole, band.connectivity)
}

// Two vectors that waste no step on the way to one goal are at most a right angle apart. At exactly
// that, the chord would leave the band.
proof fn meet_at_an_acute_angle(
  slope: Vector,
  chord: Vector,
  goal: Vector,
  connectivity: Connectivity,
) {
  require progress(slope, goal, connectivity) == norm(slope, connectivity)
  require progress(chord, goal, connectivity) == norm(chord, connectivity)
  require norm(chord, connectivity) > 0, cross(slope, chord).abs() < norm(slope, connectivity)
  claim dot(slope, chord) > 0
}
