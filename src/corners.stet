// Estimates where a chain has corners. A cell's two *arms* are the longest straight stretches that
// end and start at it, and it's a corner if they meet at a sharper angle than a smooth curve would
// give. A filled shape's vertex can fall between two cells, so the arms may also be a step apart.
//
// A *side* is part of the shape that the chain outlines. An arm can go a little past a side's end.

part of chain

// The turn is the change of heading in radians, from -pi to pi. It's positive from the x axis
// toward the y axis.
pub data Corner { index: Size, turn: F64 }

// Where two arms meet: at a cell, or at the two ends of a step.
//
// A smooth arc can pass for straight while it's within a cell of its chord. Such an arc meets a
// chord of length n at an angle of up to about 4 / n radians. The extra quarter keeps corners off
// the smallest circles. A step between the arms lets an arc stray further, so it's allowed more.
table Joint | smooth_turn: F64 {
  cell      | 4.25
  step      | 6.5
}

// Returns the corners in order. An open chain's ends aren't corners.
pub fn Chain.corners(self) -> List<Corner> {
  claim every corner in result {
    corner.index < @size() and (@is_closed or 0 < corner.index < @size() - 1)
  }

  claim every i in 1..result.size { result[i - 1].index < result[i].index }
  claim never panics

  var bends = sharp_bends(self)
  bends.sort_by(bend => (bend.is_hairpin(), -bend.excess))

  // The cells beside a corner bend sharply too, so the sharpest one claims half of each arm. A
  // later bend's arms may be longer, so it can be near a corner that didn't claim it.
  var marks = List.filled(@size(), Mark.free), corners = List<Corner>()
  for bend in bends {
    invariant marks.size == @size()
    invariant every corner in corners {
      corner.index < @size()
        and marks[corner.index] != :free
        and (@is_closed or 0 < corner.index < @size() - 1)
    }

    invariant every j in 0..corners.size {
      every i in 0..j { corners[i].index != corners[j].index }
    }

    if marks[bend.index] != :free or is_near_a_corner(self, marks, bend) { continue }
    corners.push(Corner { index: bend.index, turn: reported_turn(self, bend) })
    for near in bend.first_near()..=bend.last_near() { marks[@wrapped(near)] = :claimed }
    marks[bend.index] = :corner
  }

  corners.sort_by(corner => corner.index)
  corners
}

type Mark = free | claimed | corner

fn is_near_a_corner(chain: Chain, marks: [Mark], bend: Bend) -> Bool {
  for near in bend.first_near()..=bend.last_near() {
    if marks[chain.wrapped(near)] == :corner { return true }
  }

  false
}

// The number of steps in each of a cell's arms.
type Arms { behind: Size, ahead: Size }

// Whether a cell and its arms are all on the chain.
spec fn has_arms(chain: Chain, index: Size, arms: Arms) -> Bool {
  index < chain.size() and chain.reaches(index - arms.behind) and chain.reaches(index + arms.ahead)
}

// A possible corner, with the turn between its arms, and how much of that no smooth curve explains.
type Bend { index: Size, arms: Arms, joint: Joint, turn: F64, excess: F64 }

// The cells that are near a bend are those in the nearer half of each arm.
fn Bend.first_near(self) -> Int { @index - @arms.behind / 2 }
fn Bend.last_near(self) -> Int { @index + @arms.ahead / 2 }

// Whether the arms are a step apart and double back, by a turn of over 135°. That may be the end of
// a narrow bar, so it gives way to any corners that the bar has.
fn Bend.is_hairpin(self) -> Bool { @joint == :step and @turn.abs().to_degrees() > 135.0 }

fn sharp_bends(chain: Chain) -> List<Bend> {
  claim every bend in result {
    has_arms(chain, bend.index, bend.arms) and bend.arms.behind > 0 and bend.arms.ahead > 0
  }

  claim never panics

  var bends = List<Bend>()
  all = arm_steps(chain)
  for index, arms in all {
    if arms.behind == 0 or arms.ahead == 0 { continue }
    bend = bend_at(chain, index, arms, :cell)
    if bend.excess > 0.0 { bends.push(bend) }

    // A vertex may lie on the next step, if the arms before and after it both stop short of it.
    next = all[chain.wrapped(index + 1)]
    if next.behind <= arms.behind and arms.ahead <= next.ahead {
      blunt = bend_over_step(chain, index, Arms { behind: arms.behind, ahead: next.ahead })
      if blunt.excess > 0.0 { bends.push(blunt) }
    }
  }

  bends
}

fn arm_steps(chain: Chain) -> List<Arms> {
  claim result.size == chain.size()
  claim every index, arms in result { has_arms(chain, index, arms) }

  // In a loop, an arm goes less than once round.
  claim every arms in result { max(arms.behind, arms.ahead) < chain.size() }
  claim never panics

  var all = List.filled(chain.size(), Arms { behind: 0, ahead: 0 })
  for run in chain.runs() {
    proof straight_is_under_a_lap(chain, run.first, run.last)
    for index in run.first..=run.last {
      edit arms = all[chain.wrapped(index)]
      arms.behind = max(arms.behind, index - run.first)
      arms.ahead = max(arms.ahead, run.last - index)
    }
  }

  all
}

// Returns the bend between an arm that ends at an index and one that starts at the next. The step
// between them joins the arm that it's more in line with, so the outer cell is the corner.
fn bend_over_step(chain: Chain, index: Size, arms: Arms) -> Bend {
  (from, to) = (chain.cell(index), chain.cell(index + 1))
  step = FloatVector.between(from, to)
  behind = FloatVector.between(chain.cell(index - arms.behind), from)
  ahead = FloatVector.between(to, chain.cell(index + 1 + arms.ahead))
  if step.length_along(behind) < step.length_along(ahead) {
    bend_at(chain, index, Arms { ..arms, ahead: arms.ahead + 1 }, :step)
  } else {
    bend_at(chain, chain.wrapped(index + 1), Arms { ..arms, behind: arms.behind + 1 }, :step)
  }
}

fn bend_at(chain: Chain, index: Size, arms: Arms, joint: Joint) -> Bend {
  (behind, ahead) = arm_vectors(chain, index, arms)
  turn = behind.turn_to(ahead)
  smooth = joint.smooth_turn / behind.length() + joint.smooth_turn / ahead.length()
  Bend { index, arms, joint, turn, excess: turn.abs() - smooth }
}

// Returns the way along one arm to a cell, and the way on along the other.
fn arm_vectors(chain: Chain, index: Size, arms: Arms) -> (FloatVector, FloatVector) {
  cell = chain.cell(index)
  (
    FloatVector.between(chain.cell(index - arms.behind), cell),
    FloatVector.between(cell, chain.cell(index + arms.ahead)),
  )
}

// A level or upright stretch that's any shorter than this isn't taken for a side.
const min_side_steps = 6

// Returns the turn that a bend is given once it's been chosen as a corner.
//
// Without diagonal steps, an arm along a level or upright side is still straight one step round the
// next corner, and that step tilts it. So a turn between two such sides is measured without it.
// Corners are still chosen by their whole arms, which the allowances for smooth curves are for.
fn reported_turn(chain: Chain, bend: Bend) -> F64 {
  Arms { behind, ahead } = bend.arms
  if chain.connectivity != :four or bend.joint != :cell or min(behind, ahead) < min_side_steps {
    return bend.turn
  }

  trimmed = Arms { behind: max(behind - 1, min_side_steps), ahead: max(ahead - 1, min_side_steps) }
  (before, after) = arm_vectors(chain, bend.index, trimmed)
  is_level_and_upright =
    (before.dy == 0.0 and after.dx == 0.0) or (before.dx == 0.0 and after.dy == 0.0)
  if is_level_and_upright { before.turn_to(after) } else { bend.turn }
}
