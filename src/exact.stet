// Cuts a chain into as few pieces as it can find that are exactly segments. The search only
// proposes their ends, so a slip in it could cost vertices, but couldn't shift a cell.

import ./chain { Chain }
import ./cuts { Cuts, every_step_fits, fits_whole, is_uncut }
import ./grid { Cell, Connectivity, steps_along }

// How many ways of drawing the chain are followed at once. Few segments go on past a true vertex
// and stay exact, so that vertex is nearly always among the furthest few ends.
const max_leaders = 8

// How many of a loop's cells are tried as its first vertex.
const max_starts = 4

// Begins with every cell as a vertex, and drops those inside each piece that the search proposes.
internal fn cut_exactly(chain: Chain) -> Cuts {
  require chain.size() >= 2
  claim result.chain == chain and result.tolerance == 0
  claim if fits_whole(chain, 0) { is_uncut(chain, result.is_vertex) }
  claim never panics
  claim terminates

  proof every_step_fits(chain)
  var cuts = Cuts(chain, 0, List.filled(chain.size(), true))
  if not chain.is_closed and cuts.drop_between(0, chain.size() - 1) { return cuts }

  // The search works in floats, so a huge piece might not fit after all. Nothing need be done about
  // that, since the piece then keeps all of its vertices, and still fits.
  route = exact_route(chain)
  for k in 1..route.size { _ = cuts.drop_between(route[k - 1], route[k]) }
  cuts
}

// Returns the indexes of the vertices in the order that they're passed, so a loop's first comes
// twice.
fn exact_route(chain: Chain) -> List<Size> {
  require chain.size() >= 2
  claim never panics
  claim terminates

  if not chain.is_closed { return route_from(chain, 0) }

  (first, last) = narrowest_overlap(chain)
  var best = route_from(chain, first)
  for step in 1..min(last - first + 1, max_starts) {
    route = route_from(chain, (first + step) % chain.size())
    if route.size < best.size { best = route }
  }

  best
}

// Returns the first and last of the fewest cells that one of a loop's runs shares with the next.
// No segment goes past both, so every exact fit has a vertex among them.
fn narrowest_overlap(chain: Chain) -> (Size, Int) {
  require chain.is_closed, chain.size() >= 2
  claim result.0 < chain.size()
  claim never panics

  runs = chain.runs()
  var first = 0, last: Int = chain.size()
  for k, run in runs {
    end = if k > 0 { runs[k - 1].last } else { runs[runs.size - 1].last - chain.size() }
    if end - run.first < last - first { (first, last) = (run.first, end) }
  }

  (first, last)
}

// Searches breadth first, with one more segment in each round. Just the few positions that got
// furthest lead the next round, so each cell is only read a few times. A position is a number of
// steps from the start.
fn route_from(chain: Chain, start: Size) -> List<Size> {
  require start < chain.size()
  claim never panics
  claim terminates

  last = steps_along(chain.size(), chain.is_closed)

  // The vertex before each position. Until a longer segment is found, that's one step back.
  var previous = List.filled_by(last + 1, position => max(position - 1, 0))
  var leaders: List<Size> = [0], passed = 0
  while passed < last {
    invariant every position in 1..previous.size { 0 <= previous[position] < position }
    decreases last - passed

    var furthest = passed + 1
    for from in leaders {
      var fan = Fan(chain.cells[chain.onward(start, from)], chain.connectivity)
      for to in from + 1..last + 1 {
        if not fan.narrow(chain.cells[chain.onward(start, to)], to - from) { break }
        if to > passed and fan.can_end() { (previous[to], furthest) = (from, max(furthest, to)) }
      }
    }

    leaders.clear()
    for position in reverse passed + 1..furthest + 1 {
      if previous[position] <= passed { leaders.push(position) }
      if leaders.size == max_leaders { break }
    }

    passed = furthest
  }

  var route: List<Size> = [chain.onward(start, last)], position = last
  while position > 0 {
    decreases position

    position = previous[position]
    route.push(chain.onward(start, position))
  }

  route.reversed()
}

// The segments from one cell that begin with some cells of the chain.
//
// Along a segment, x grows at a steady rate and is rounded, with halves going up. Without diagonal
// steps, that settles y too. With them, one of x and y changes at every step, so x + y is rounded
// in just that way and settles both. So a segment is known by one rate, and each cell narrows the
// range of those. Floats tell the rates apart for tens of millions of steps.
type Fan { origin: Cell, connectivity: Connectivity, low: F64, high: F64, rate_to_last: F64 }

fn Fan.new(origin: Cell, connectivity: Connectivity) -> Fan {
  Fan { origin, connectivity, low: -F64.infinity(), high: F64.infinity(), rate_to_last: 0.0 }
}

// Keeps the segments that have the chain's next cell after some steps. Returns whether any may.
fn Fan.narrow(edit self, cell: Cell, steps: Int) -> Bool {
  offset = @origin.offset_to(cell)
  growth = F64(if @connectivity == :eight { offset.dx + offset.dy } else { offset.dx })
  @low = max(@low, (growth - 0.5) / F64(steps))
  @high = min(@high, (growth + 0.5) / F64(steps))
  @rate_to_last = growth / F64(steps)
  @low < @high and @connectivity.length(offset) == steps
}

// Whether the cells so far are exactly the segment to the last of them.
fn Fan.can_end(self) -> Bool { @low <= @rate_to_last < @high }
