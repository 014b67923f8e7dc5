// The rule that joins drawing to recognition, proved of the calls that a user would make.

import ./src/chain { Chain, Run, inside_is_straight, is_linked }
import ./src/segment { Segment, is_drawn_straight }

// Every drawn segment is recognized as one straight run.
pub fn runs_of_segment(segment: Segment) -> List<Run> {
  claim succeeds
    and result.size == 1
    and result[0].first == 0
    and result[0].last == segment.size() - 1

  cells = segment.cells().list()
  proof is_drawn_straight(segment)
  chain = Chain.open(cells, segment.connectivity)
  spec last = chain.size() - 1
  prove chain.stretch(0, last) == segment.drawn()

  runs = chain.runs()
  prove every run in runs { run.first == 0 and run.last == last } by {
    inside_is_straight(chain, 0, run.first - 1, run.last, last)
  }

  runs
}
