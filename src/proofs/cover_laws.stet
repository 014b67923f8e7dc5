// Why every straight stretch of a chain is inside one of its runs.

part of chain

pub proof fn no_stretch_is_missed(chain: Chain, first: Int, last: Int) {
  require 0 <= first < chain.size(), chain.is_straight_from(first, last)
  claim is_covered(chain, chain.runs(), first, last)

  grows_into_a_run(chain, chain.runs(), first, last)
}

// Whether a run has all of a stretch. In a loop, it may be one that reaches it by passing the end.
spec fn is_covered(chain: Chain, runs: [Run], first: Int, last: Int) -> Bool {
  lap = if chain.is_closed { chain.size() } else { 0 }
  any run in runs {
    (run.first <= first and last <= run.last)
      or (run.first <= first + lap and last + lap <= run.last)
  }
}

// A stretch can only grow for so long, and then it's one of the longest.
proof fn grows_into_a_run(chain: Chain, runs: [Run], first: Int, last: Int) {
  require first < chain.size(), last >= 0, chain.is_straight_from(first, last)
  require lists_all_before(chain, runs, 2 * chain.size())
  decreases chain.size() - (last - first)
  claim is_covered(chain, runs, first, last)

  straight_is_under_a_lap(chain, first, last)
  if chain.is_straight_from(first - 1, last) {
    grows_into_a_run(chain, runs, first - 1, last)
  } else if chain.is_straight_from(first, last + 1) {
    grows_into_a_run(chain, runs, first, last + 1)
  } else if first < 0 {
    next_lap_is_the_same(chain, first, last)
    next_lap_is_the_same(chain, first - 1, last)
    next_lap_is_the_same(chain, first, last + 1)
  }
}

proof fn straight_is_under_a_lap(chain: Chain, first: Int, last: Int) {
  require chain.is_straight_from(first, last)
  claim last - first < chain.size()

  if last - first >= chain.size() {
    prove chain.stretch(first, last)[0] == chain.stretch(first, last)[chain.size()]
  }
}

proof fn next_lap_is_the_same(chain: Chain, first: Int, last: Int) {
  require chain.is_closed
  claim chain.stretch(first + chain.size(), last + chain.size()) == chain.stretch(first, last)
}
