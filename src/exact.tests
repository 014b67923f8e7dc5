import random
import ./grid { Cell, Connectivity }
import ./helpers { scribble }
import ./segment { Segment }

// Expects a fan to find each index at which the cells so far are a drawn segment, and no other.
fn expect_exact_ends(cells: [Cell], connectivity: Connectivity) {
  var fan = Fan(cells[0], connectivity), is_open = true
  for steps in 1..cells.size {
    is_open = is_open and fan.narrow(cells[steps], steps)
    drawn = Segment(cells[0], cells[steps], connectivity).cells().list()
    expect (is_open and fan.can_end()) == (drawn == cells[..=steps])
  }
}

test "a fan finds the exact ends from any cell of a short segment, in any direction" {
  connectivity = each(Connectivity.all)
  for x in -12..=12 {
    for y in -12..=12 {
      cells = Segment(Cell(0, 0), Cell(x, y), connectivity).cells().list()
      for from in 0..cells.size { expect_exact_ends(cells[from..], connectivity) }
    }
  }
}

test "a fan finds the exact ends from any cell of a scribble" (seed: Int) {
  var rng = random.new(seed)
  chain = scribble(edit rng, 6)
  for from in 0..chain.size() { expect_exact_ends(chain.cells[from..], chain.connectivity) }
}

test "a route goes once along the chain, by pieces that all fit" (seed: Int) {
  var rng = random.new(seed)
  chain = scribble(edit rng, 12)
  if chain.size() < 2 { return }

  route = exact_route(chain)
  var steps = 0
  for k in 1..route.size {
    expect chain.fits(route[k - 1], route[k], 0)
    steps += chain.steps_between(route[k - 1], route[k])
  }

  expect steps == if chain.is_closed { chain.size() } else { chain.size() - 1 }
}
