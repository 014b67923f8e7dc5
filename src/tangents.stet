// Estimates which way a chain is heading at each cell, by blending the slopes of the runs through
// it. This follows Lachaud, Vialard and de Vieilleville's "Fast, accurate and convergent tangent
// estimation on digital contours".

part of chain

// A direction of travel, as a vector of length 1.
pub data Tangent { dx: F64, dy: F64 }

// Returns the angle in radians, from -pi to pi, measured from the x axis toward the y axis.
pub fn Tangent.angle(self) -> F64 { @dy.atan2(@dx) }

// Returns a tangent for each cell. It's none where the chain has no direction, which is at a lone
// cell, and where the chain turns exactly back on itself.
pub fn Chain.tangents(self) -> List<Tangent?> {
  claim result.size == @size()
  claim never panics

  if @size() == 1 { return [none] }

  runs = @runs()
  zero = FloatVector { dx: 0.0, dy: 0.0 }
  var sums = List.filled(@size(), zero)
  for run in runs {
    direction = unit(FloatVector(run.slope())) else panic("a slope isn't (0, 0)")
    for index in run.first..=run.last {
      // A run counts most at its middle, so the tangent turns gradually as runs come and go.
      weight = F64(min(index - run.first, run.last - index) + 1)
      edit sum = sums[@wrapped(index)]
      sum.dx += weight * direction.dx
      sum.dy += weight * direction.dy
    }
  }

  // Part of a run can have another slope than the whole, so the two runs at a tip may not cancel,
  // even though one only goes back over the other.
  for run in runs {
    proof straight_is_under_a_lap(self, run.first, run.last)
    for end in [run.first, run.last] {
      if is_retraced(self, end, run.size() - 1) { sums[@wrapped(end)] = zero }
    }
  }

  sums.map(sum => unit(sum))
}

// Whether the chain leaves an index by the same cells that it came by, for a number of steps.
fn is_retraced(chain: Chain, tip: Int, steps: Int) -> Bool {
  if not (chain.has_index(tip - steps) and chain.has_index(tip + steps)) { return false }
  for step in 1..=steps {
    if chain.cell(tip - step) != chain.cell(tip + step) { return false }
  }

  true
}

fn unit(vector: FloatVector) -> Tangent? {
  length = vector.length()
  if length == 0.0 { none } else { Tangent { dx: vector.dx / length, dy: vector.dy / length } }
}
