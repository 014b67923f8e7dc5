// Finds a chain's longest straight runs.

part of chain

// The cells from index `first` to `last`, including both, and the narrowest band that holds them.
// If a run passes the end of a closed chain, its `last` goes on counting, as `Chain.cell` expects.
pub data Run { first: Int, last: Int, band: Band }

pub fn Run.size(self) -> Int { @last - @first + 1 }

// Returns the slope in lowest terms, pointing from the run's first cell toward its last.
pub fn Run.slope(self) -> Offset { @band.slope }

// Whether the chain has cells from index `first` to `last`, and they're straight.
pub spec fn Chain.is_straight_from(self, first: Int, last: Int) -> Bool {
  first <= last
    and @reaches(first)
    and @reaches(last)
    and is_straight(@stretch(first, last), @connectivity)
}

// Whether they're also no longer straight with the next cell at either end.
pub spec fn Chain.is_longest(self, first: Int, last: Int) -> Bool {
  @is_straight_from(first, last)
    and not @is_straight_from(first - 1, last)
    and not @is_straight_from(first, last + 1)
}

pub spec fn Chain.has_run(self, run: Run) -> Bool {
  0 <= run.first < @size()
    and @is_longest(run.first, run.last)
    and run.band.connectivity == @connectivity
    and is_narrowest(run.band, @stretch(run.first, run.last))
    and run.slope() == run.band.slope
    and is_heading_of(run.slope(), @stretch(run.first, run.last))
}

// Returns every straight run that can't be extended at either end, in order. Each shares at least
// one cell with the next.
pub fn Chain.runs(self) -> List<Run> {
  claim every run in result { @has_run(run) }
  claim every i in 1..result.size { result[i - 1].first < result[i].first }
  claim every first in 0..@size() {
    every last: Int {
      if @is_longest(first, last) { is_listed(result, first, last) }
    }
  }

  claim terminates
  claim never panics

  var runs = List<Run>()
  if @size() == 0 { return runs }

  // The first cell that no earlier run reaches. A closed chain's earlier runs are those that start
  // before 0, which are reported at the end.
  var next = if @is_closed { run_from(self, -1).last + 1 } else { 0 }
  spec var previous = -1
  while @has_index(next) {
    invariant -1 <= previous < next and previous < @size() and not @is_straight_from(previous, next)
    invariant every run in runs { @has_run(run) and run.first <= previous }

    // A loop's indexes stay far from overflowing.
    invariant next <= @size() + (1 << 56)

    // No run that ends before `next` has been missed.
    invariant lists_all_before(self, runs, next)
    decreases @size() - previous

    first = earliest_start(self, next)
    proof starts_further_on(self, previous, first, next)
    if first >= @size() { break }
    run = run_from(self, first)
    proof is_the_next_run(self, runs, run, next)
    runs.push(run)
    next = run.last + 1
    spec previous = first
  }

  runs
}

// Returns the longest straight run that starts at an index.
fn run_from(chain: Chain, first: Int) -> Run {
  require chain.has_index(first)
  proved require is_far_from_overflow(first)
  claim result.first == first and chain.is_straight_from(first, result.last)
  claim not chain.is_straight_from(first, result.last + 1)
  claim result.band.connectivity == chain.connectivity
  claim is_narrowest(result.band, chain.stretch(first, result.last))
  claim is_heading_of(result.slope(), chain.stretch(first, result.last))

  tracker = follow(chain, first, :forward)
  proof slope_is_the_heading(tracker)
  Run { first, last: first + tracker.size - 1, band: tracker.band() }
}

// Returns the start of the longest straight run that ends at an index.
fn earliest_start(chain: Chain, last: Int) -> Int {
  require chain.has_index(last)
  proved require is_far_from_overflow(last)
  claim chain.is_straight_from(result, last) and not chain.is_straight_from(result - 1, last)

  size = follow(chain, last, :backward).size
  proof is_straight_either_way(chain, last, size)

  // The cell that was refused going backward would be refused going forward too.
  proof is_straight_either_way(chain, last, size + 1)
  last - size + 1
}

internal table Way | step: Int {
  forward          | 1
  backward         | -1
}

// Follows the chain from an index for as long as it's straight.
fn follow(chain: Chain, start: Int, way: Way) -> Tracker {
  require chain.has_index(start)
  proved require is_far_from_overflow(start)
  claim never panics
  claim result.band().connectivity == chain.connectivity
  claim result.cells == chain.walk(start, way, result.size)
    and is_straight(result.cells, chain.connectivity)
  claim chain.reaches(moved(start, way, result.size - 1))
  claim not (chain.reaches(moved(start, way, result.size))
    and is_straight(chain.walk(start, way, result.size + 1), chain.connectivity))

  var tracker = Tracker(chain.cell(start), chain.connectivity)
  var next = start + way.step
  while chain.has_index(next) {
    invariant tracker.cells == chain.walk(start, way, tracker.size)
    invariant next == moved(start, way, tracker.size)
      and chain.reaches(moved(start, way, tracker.size - 1))
    decreases (1 << 56) - tracker.size

    prove tracker.cells + [chain.cell(next)] == chain.walk(start, way, tracker.size + 1)
    if not tracker.push(chain.cell(next)) { break }
    next += way.step
  }

  tracker
}
