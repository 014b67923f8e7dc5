// Which corner is reported, of those that are near each other.

import random
import ./chain { Chain }
import ./corner_helpers { corner_cells, expect_exactly }
import ./grid { Cell, Connectivity }
import ./helpers { cells_at, cells_through }
import ./model { narrowest_width }
import ./traced { tilted_outline }

// Returns the steps in the longest straight stretch that leaves an index one way, by the model.
fn arm_length(chain: Chain, index: Int, way: Int) -> Int {
  var cells: List<Cell> = [chain.cell(index)]
  while chain.has_index(index + way * cells.size) {
    cells.push(chain.cell(index + way * cells.size))
    if narrowest_width(cells, chain.connectivity) is none { return cells.size - 2 }
  }

  cells.size - 1
}

// --- Within half of an arm, only the sharper is reported ---

// The stroke turns by 75.9° at (3, -1), but its shorter arm there makes that less sharp.
test "the sharper corner is the one that a smooth curve explains less of" {
  expect_exactly([(-18, -8), (0, 0), (4, -1), (18, 27)], :four, [(4, -1, 74.7)])
}

test "two corners are both reported if they're just over half of an arm apart" {
  // They're 4 steps apart, and each has an arm of 6 steps that passes the other.
  expect_exactly([(-31, -11), (0, 0), (3, -3), (-1, -22)], :four, [(1, 0, -82.4), (3, -2, -74.7)])

  // Here (2, -1) is 2 steps on, and the arms have 5.
  expect_exactly([(-22, -5), (0, 0), (2, -1), (-3, -29)], :four, [(1, 0, -88.2)])
}

test "a corner gives way if it's within half of a sharper one's arm" {
  // (0, 3) is 3 steps on. Its arm has only 5 steps, but that of (0, 0) has 8.
  expect_exactly([(-12, -4), (0, 0), (0, 3), (-21, 16)], :four, [(0, 0, 102.5)])
}

test "a corner gives way to a sharper one that's within half of its own arm" {
  // (2, 4) is 4 steps on. Its arm has 9 steps, though that of (1, 1) has only 7.
  expect_exactly([(-21, -11), (0, 0), (2, 4), (-2, 28)], :four, [(1, 1, 51.9)])

  // The hairpin at (0, -2) is 2 steps on. Its arm has 6 steps, though that of (0, 0) has only 3.
  expect_exactly([(-32, -4), (0, 0), (0, -2), (-10, 0)], :four, [(0, 0, -123.7)])
}

test "no corner of a scribble is within half of another's arm, even across a loop's end" (
  seed: Int,
) {
  var rng = random.new(seed)
  points: List<(Int, Int)> = List.filled_by(12, _ => (rng.below(25), rng.below(25)))
  for connectivity in Connectivity.all {
    cells = cells_through(points + [points[0]], connectivity)
    for chain in [Chain.open(cells, connectivity), Chain.closed(cells, connectivity)] {
      indexes = chain.corners().map(corner => Int(corner.index))
      for index in indexes {
        for way in [1, -1] {
          for steps in 1..=arm_length(chain, index, way) / 2 {
            expect not indexes.has((index + way * steps).floor_mod(chain.size()))
          }
        }
      }
    }
  }
}

// --- A step has one corner, at its outer cell ---

// The step is from (0, 0) to (1, 1). The second side leans back, so (1, 1) sticks out further.
test "two sides that are joined by a step have one corner, at the step's outer cell" {
  length = each(15, 40, 120)
  lean = each(5, 10, 20, 30)
  turn = (40.0).atan2(F64(-lean)) - (1.0).atan2(F64(length + 1))
  degrees = (turn.to_degrees() * 10.0).round() / 10.0
  expect_exactly([(-length, 0), (0, 0), (1, 1), (1 - lean, 41)], :eight, [(1, 1, degrees)])
}

// The vertex (4.6, 23.1) is over the step from (5, 22) to (4, 22).
test "a filled square whose vertices fall between cells has its corners at the outer cells" {
  cells = tilted_outline(3, 2, 60, 60)
  outer = cells_at([(5, 22), (-22, 5), (-5, -22), (22, -5)])
  expect corner_cells(Chain.closed(cells)) == outer
  expect corner_cells(Chain.closed(cells.reversed())) == outer.reversed()
}

// --- A corner over a step gives way if it turns by more than 135° ---

// In each stroke, the sharpest bend is over a step, at (0, 0). A gentler one is at the next cell.
test "a corner over a step gives way to a gentler one only if it turns by more than 135°" {
  expect_exactly([(-18, -1), (0, 0), (0, -2), (-14, -16)], :four, [(0, 0, -134.4)])
  expect_exactly([(-30, -6), (0, 0), (0, 2), (-17, 10)], :four, [(0, 0, 135.0)])

  // These turn by 135.2° and 135.8° there.
  expect_exactly([(-21, -2), (0, 0), (0, -3), (-20, -21)], :four, [(0, -1, -121.0)])
  expect_exactly([(-24, -4), (0, 0), (0, 2), (-26, 16)], :four, [(0, 1, 132.4)])
}

test "a corner whose arms meet at a cell doesn't give way, however far it turns" {
  expect_exactly([(-12, -17), (0, 0), (4, 3), (-1, -24)], :four, [(4, 3, -148.5)])
}
