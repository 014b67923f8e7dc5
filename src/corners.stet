// Estimates where a chain has corners. A cell's two arms are the longest straight runs that end and
// start at it, and it's a corner if they meet at a sharper angle than a smooth curve would give.

part of chain

// The turn is the change of heading in radians, from -pi to pi. It's positive from the x axis
// toward the y axis.
pub data Corner { index: Size, turn: F64 }

// A smooth arc can pass for straight while it's within a cell of its chord. Such an arc meets a
// chord of length n at an angle of up to about 4 / n radians. The extra quarter keeps corners off
// the smallest circles.
const smooth_turn = 4.25

// Returns the corners in order. An open chain's ends aren't corners.
pub fn Chain.corners(self) -> List<Corner> {
  var bends = sharp_bends(self)
  bends.sort_by(bend => -bend.excess)

  // The cells beside a corner bend sharply too, so the sharpest one claims half of each arm.
  var is_claimed = List.filled(@size(), false), corners = List<Corner>()
  for bend in bends {
    index = bend.corner.index
    if is_claimed[index] { continue }
    corners.push(bend.corner)
    for near in index - bend.behind / 2..=index + bend.ahead / 2 {
      is_claimed[@wrapped(near)] = true
    }
  }

  corners.sort_by(corner => corner.index)
  corners
}

// A possible corner, with the steps in its arms, and how much of its turn no smooth curve explains.
type Bend { corner: Corner, behind: Size, ahead: Size, excess: F64 }

fn sharp_bends(chain: Chain) -> List<Bend> {
  var bends = List<Bend>()
  for index, arms in arm_steps(chain) {
    if arms.behind == 0 or arms.ahead == 0 { continue }
    bend = bend_at(chain, index, arms)
    if bend.excess > 0.0 { bends.push(bend) }
  }

  bends
}

type Arms { behind: Size, ahead: Size }

fn arm_steps(chain: Chain) -> List<Arms> {
  var all = List.filled(chain.size(), Arms { behind: 0, ahead: 0 })
  for run in chain.runs() {
    for index in run.first..=run.last {
      edit arms = all[chain.wrapped(index)]
      arms.behind = max(arms.behind, index - run.first)
      arms.ahead = max(arms.ahead, run.last - index)
    }
  }

  all
}

fn bend_at(chain: Chain, index: Size, arms: Arms) -> Bend {
  cell = chain.cell(index)
  (ax, ay) = as_floats(chain.cell(index - arms.behind).offset_to(cell))
  (bx, by) = as_floats(cell.offset_to(chain.cell(index + arms.ahead)))
  turn = (ax * by - ay * bx).atan2(ax * bx + ay * by)
  smooth = smooth_turn / (ax * ax + ay * ay).sqrt() + smooth_turn / (bx * bx + by * by).sqrt()
  Bend {
    corner: Corner { index, turn },
    behind: arms.behind,
    ahead: arms.ahead,
    excess: turn.abs() - smooth,
  }
}

fn as_floats(offset: Offset) -> (F64, F64) { (F64(offset.dx), F64(offset.dy)) }
