// Finds a chain's longest straight runs.

part of chain

// The cells from index `first` to `last`, including both, and the narrowest band that holds them.
// If a run passes the end of a closed chain, its `last` goes on counting, as `Chain.cell` expects.
pub data Run { first: Int, last: Int, band: Band }

pub fn Run.size(self) -> Int { @last - @first + 1 }

// Returns the slope in lowest terms, pointing from the run's first cell toward its last.
pub fn Run.slope(self) -> Offset { @band.slope }

// Returns every straight run that can't be extended at either end, in order. Each shares at least
// one cell with the next.
pub fn Chain.runs(self) -> List<Run> {
  var runs = List<Run>()
  if @size() == 0 { return runs }

  // The first cell that no earlier run reaches. A closed chain's earlier runs are those that start
  // before 0, which are reported at the end.
  var next = if @is_closed { run_from(self, -1).last + 1 } else { 0 }
  while @has_index(next) {
    first = earliest_start(self, next)
    if first >= @size() { break }
    run = run_from(self, first)
    runs.push(run)
    next = run.last + 1
  }

  runs
}

// Returns the longest straight run that starts at an index.
fn run_from(chain: Chain, first: Int) -> Run {
  tracker = follow(chain, first, :forward)
  Run { first, last: first + tracker.size - 1, band: tracker.band() }
}

// Returns the start of the longest straight run that ends at an index.
fn earliest_start(chain: Chain, last: Int) -> Int { last - follow(chain, last, :backward).size + 1 }

table Way  | step: Int {
  forward  | 1
  backward | -1
}

// Follows the chain from an index for as long as it's straight.
fn follow(chain: Chain, start: Int, way: Way) -> Tracker {
  var tracker = Tracker(chain.cell(start), chain.connectivity)
  var next = start + way.step
  while chain.has_index(next) and tracker.push(chain.cell(next)) { next += way.step }
  tracker
}
