// Estimates where a chain has corners. A cell's two arms are the longest straight runs that end and
// start at it, and it's a corner if they meet at a sharper angle than a smooth curve would give. A
// filled shape's vertex can fall between two cells, so the arms may also be a step apart.

part of chain

// The turn is the change of heading in radians, from -pi to pi. It's positive from the x axis
// toward the y axis.
pub data Corner { index: Size, turn: F64 }

// Where two arms meet: at a cell, or at the two ends of a step.
//
// A smooth arc can pass for straight while it's within a cell of its chord. Such an arc meets a
// chord of length n at an angle of up to about 4 / n radians. The extra quarter keeps corners off
// the smallest circles. A step between the arms lets an arc stray further, so it's allowed more.
table Joint | smooth_turn: F64 {
  cell      | 4.25
  step      | 6.5
}

// Returns the corners in order. An open chain's ends aren't corners.
pub fn Chain.corners(self) -> List<Corner> {
  claim every corner in result {
    corner.index < @size() and (@is_closed or 0 < corner.index < @size() - 1)
  }

  claim every i in 1..result.size { result[i - 1].index < result[i].index }
  claim never panics

  var bends = sharp_bends(self)
  bends.sort_by(bend => (bend.is_hairpin(), -bend.excess))

  // The cells beside a corner bend sharply too, so the sharpest one claims half of each arm. A
  // later bend's arms may be longer, so it can be near a corner that didn't claim it.
  var marks = List.filled(@size(), Mark.free), corners = List<Corner>()
  for bend in bends {
    invariant marks.size == @size()
    invariant every corner in corners {
      corner.index < @size()
        and marks[corner.index] != :free
        and (@is_closed or 0 < corner.index < @size() - 1)
    }

    invariant every j in 0..corners.size {
      every i in 0..j { corners[i].index != corners[j].index }
    }

    index = bend.corner.index
    if marks[index] != :free or is_near_a_corner(self, marks, bend) { continue }
    corners.push(bend.corner)
    for near in bend.first_near()..=bend.last_near() { marks[@wrapped(near)] = :claimed }
    marks[index] = :corner
  }

  corners.sort_by(corner => corner.index)
  corners
}

type Mark = free | claimed | corner

fn is_near_a_corner(chain: Chain, marks: [Mark], bend: Bend) -> Bool {
  for near in bend.first_near()..=bend.last_near() {
    if marks[chain.wrapped(near)] == :corner { return true }
  }

  false
}

// A possible corner, with the steps in its arms, and how much of its turn no smooth curve explains.
type Bend { corner: Corner, behind: Size, ahead: Size, joint: Joint, excess: F64 }

// The cells that are near a bend are those in the nearer half of each arm.
fn Bend.first_near(self) -> Int { @corner.index - @behind / 2 }
fn Bend.last_near(self) -> Int { @corner.index + @ahead / 2 }

// Whether the arms are a step apart and double back, by a turn of over 135°. That may be the end of
// a narrow bar, so it gives way to any corners that the bar has.
fn Bend.is_hairpin(self) -> Bool { @joint == :step and @corner.turn.abs().to_degrees() > 135.0 }

fn sharp_bends(chain: Chain) -> List<Bend> {
  claim every bend in result { has_bend(chain, bend) }
  claim never panics

  var bends = List<Bend>()
  all = arm_steps(chain)
  for index, arms in all {
    if arms.behind == 0 or arms.ahead == 0 { continue }
    bend = bend_at(chain, index, arms, :cell)
    if bend.excess > 0.0 { bends.push(squared(chain, bend)) }

    // A vertex may lie on the next step, if the arms before and after it both stop short of it.
    next = all[chain.wrapped(index + 1)]
    if next.behind <= arms.behind and arms.ahead <= next.ahead {
      blunt = bend_over_step(chain, index, Arms { behind: arms.behind, ahead: next.ahead })
      if blunt.excess > 0.0 { bends.push(blunt) }
    }
  }

  bends
}

type Arms { behind: Size, ahead: Size }

// Whether arms stay on the chain, and in a loop, go less than once round it.
spec fn has_arms(chain: Chain, index: Int, behind: Int, ahead: Int) -> Bool {
  max(index, max(behind, ahead)) < chain.size()
    and chain.reaches(index - behind)
    and chain.reaches(index + ahead)
}

spec fn has_bend(chain: Chain, bend: Bend) -> Bool {
  index = bend.corner.index
  index < chain.size()
    and bend.behind > 0
    and bend.ahead > 0
    and chain.reaches(index - bend.behind)
    and chain.reaches(index + bend.ahead)
}

fn arm_steps(chain: Chain) -> List<Arms> {
  claim result.size == chain.size()
  claim every index, arms in result { has_arms(chain, index, arms.behind, arms.ahead) }
  claim never panics

  var all = List.filled(chain.size(), Arms { behind: 0, ahead: 0 })
  for run in chain.runs() {
    proof straight_is_under_a_lap(chain, run.first, run.last)
    for index in run.first..=run.last {
      edit arms = all[chain.wrapped(index)]
      arms.behind = max(arms.behind, index - run.first)
      arms.ahead = max(arms.ahead, run.last - index)
    }
  }

  all
}

// A level or upright stretch that's any shorter than this isn't taken for a side.
const min_square_side = 6

// Without diagonal steps, an arm along a level or upright side is still straight one step round the
// next corner, and that step tilts it. So a turn between two such sides is measured without it. The
// excess is left alone, since the allowances for smooth curves are for whole arms.
fn squared(chain: Chain, bend: Bend) -> Bend {
  if chain.connectivity != :four or min(bend.behind, bend.ahead) < min_square_side { return bend }

  index = bend.corner.index
  sides = Arms {
    behind: max(bend.behind - 1, min_square_side),
    ahead: max(bend.ahead - 1, min_square_side),
  }

  (from, cell, to) =
    (chain.cell(index - sides.behind), chain.cell(index), chain.cell(index + sides.ahead))
  is_square = (from.y == cell.y and cell.x == to.x) or (from.x == cell.x and cell.y == to.y)
  if is_square {
    Bend { ..bend, corner: bend_at(chain, index, sides, :cell).corner }
  } else {
    bend
  }
}

// Returns the bend between an arm that ends at an index and one that starts at the next. The step
// between them joins the arm that it's more in line with, so the outer cell is the corner.
fn bend_over_step(chain: Chain, index: Size, arms: Arms) -> Bend {
  (from, to) = (chain.cell(index), chain.cell(index + 1))
  step = FloatVector.between(from, to)
  behind = FloatVector.between(chain.cell(index - arms.behind), from)
  ahead = FloatVector.between(to, chain.cell(index + 1 + arms.ahead))
  if step.length_along(behind) < step.length_along(ahead) {
    bend_at(chain, index, Arms { ..arms, ahead: arms.ahead + 1 }, :step)
  } else {
    bend_at(chain, chain.wrapped(index + 1), Arms { ..arms, behind: arms.behind + 1 }, :step)
  }
}

fn bend_at(chain: Chain, index: Size, arms: Arms, joint: Joint) -> Bend {
  cell = chain.cell(index)
  behind = FloatVector.between(chain.cell(index - arms.behind), cell)
  ahead = FloatVector.between(cell, chain.cell(index + arms.ahead))
  turn = behind.turn_to(ahead)
  smooth = joint.smooth_turn / behind.length() + joint.smooth_turn / ahead.length()
  Bend {
    corner: Corner { index, turn },
    behind: arms.behind,
    ahead: arms.ahead,
    joint,
    excess: turn.abs() - smooth,
  }
}
