// Finds one order for a chain's cells that's the same whichever way the chain goes, and wherever a
// loop starts.

part of chain

// One order of a chain's cells. An open chain can be read from either end, and a loop from any
// cell.
type Reading { start: Size, way: Way }

// Returns the index of the cell that's read at a position.
fn Reading.index(self, chain: Chain, position: Size) -> Size {
  require @start < chain.size(), position < chain.size()

  chain.onward(@start, if @way == :forward { position } else { chain.size() - position })
}

// Returns the position at which the cell at an index is read.
fn Reading.position(self, chain: Chain, index: Size) -> Size {
  require @start < chain.size(), index < chain.size()

  ahead = if @way == :forward { index - @start } else { @start - index }
  if ahead >= 0 { ahead } else { ahead + chain.size() }
}

// Returns the reading whose cells would come first in a dictionary. If there are several, they have
// the same cells.
fn least_reading(chain: Chain) -> Reading {
  require chain.size() > 0
  claim result.suits(chain)
  claim never panics
  claim terminates

  forward = Reading { start: least_start(chain, :forward), way: :forward }
  backward = Reading { start: least_start(chain, :backward), way: :backward }
  for position in 0..chain.size() {
    ahead = chain.cells[forward.index(chain, position)]
    behind = chain.cells[backward.index(chain, position)]
    if ahead != behind {
      return if ahead.precedes(behind) { forward } else { backward }
    }
  }

  forward
}

// Returns where the least reading one way starts, in linear time even if a loop repeats itself.
fn least_start(chain: Chain, way: Way) -> Size {
  require chain.size() > 0
  claim Reading { start: result, way }.suits(chain)
  claim never panics
  claim terminates

  if not chain.is_closed {
    return if way == :forward { 0 } else { chain.size() - 1 }
  }

  var best = 0, rival = 1, matched = 0
  while rival < chain.size() and matched < chain.size() {
    invariant 0 <= best < rival <= 2 * chain.size() + 1 and 0 <= matched <= chain.size()
    decreases (2 * chain.size() + 1 - rival, chain.size() - matched)

    ours = chain.cell(way.step * (best + matched))
    theirs = chain.cell(way.step * (rival + matched))
    if ours == theirs {
      matched += 1
      continue
    }

    // Each start within the loser's matched cells would lose too, to its twin among the winner's.
    if ours.precedes(theirs) {
      rival += matched + 1
    } else {
      best = max(best + matched + 1, rival)
      rival = best + 1
    }

    matched = 0
  }

  chain.wrapped(way.step * best)
}

// Returns the chain with its cells in a reading's order.
fn Reading.of(self, chain: Chain) -> Chain {
  proved require @suits(chain)
  claim @gives(chain, result)
  claim never panics

  cells = List.filled_by(chain.size(), position => chain.cells[@index(chain, position)])
  Chain { cells, connectivity: chain.connectivity, is_closed: chain.is_closed }
}
