// Why growing a run from each cell that the last one refused finds all of them.

part of chain

// These two are `has_index` and `cell`, for an index of any size.
pub spec fn Chain.reaches(self, index: Int) -> Bool {
  0 <= index < @cells.size or (@is_closed and @cells.size > 0)
}

spec fn Chain.cell_at(self, index: Int) -> Cell {
  if @cells.size == 0 { return Cell(0, 0) }
  if 0 <= index < @cells.size { @cells[index] } else { @cells[index.floor_mod(@cells.size)] }
}

// The cells from index `first` to `last`.
pub spec fn Chain.stretch(self, first: Int, last: Int) -> List<Cell> {
  @walk(first, :forward, last - first + 1)
}

spec fn Chain.walk(self, start: Int, way: Way, size: Int) -> List<Cell> {
  claim result.size == max(size, 0)
  claim every i in 0..result.size { result[i] == @cell_at(moved(start, way, i)) }

  range_list(0, size).map(i => @cell_at(moved(start, way, i)))
}

spec fn moved(start: Int, way: Way, steps: Int) -> Int {
  if way == :forward { start + steps } else { start - steps }
}

// A tracker has fewer than 2^56 cells, so it can follow a loop either way from such an index.
spec fn is_far_from_overflow(index: Int) -> Bool { index.abs() <= 1 << 58 }

pub spec fn is_listed(runs: [Run], first: Int, last: Int) -> Bool {
  any run in runs { run.first == first and run.last == last }
}

spec fn lists_all_before(chain: Chain, runs: [Run], next: Int) -> Bool {
  every first in 0..chain.size() {
    every last in 0..next {
      if chain.is_longest(first, last) { is_listed(runs, first, last) }
    }
  }
}

proof fn is_straight_either_way(chain: Chain, last: Int, size: Int) {
  require size >= 1

  spec (forward, backward) =
    (chain.stretch(last - size + 1, last), chain.walk(last, :backward, size))
  claim is_straight(forward, chain.connectivity) == is_straight(backward, chain.connectivity)

  if is_straight(forward, chain.connectivity) {
    part_is_straight(forward, backward, 0, true, chain.connectivity)
  }

  if is_straight(backward, chain.connectivity) {
    part_is_straight(backward, forward, 0, true, chain.connectivity)
  }
}

pub proof fn inside_is_straight(chain: Chain, first: Int, from: Int, to: Int, last: Int) {
  claim if chain.is_straight_from(first, last) and first <= from <= to <= last {
    chain.is_straight_from(from, to)
  }

  if chain.is_straight_from(first, last) and first <= from <= to <= last {
    part_is_straight(
      chain.stretch(first, last),
      chain.stretch(from, to),
      from - first,
      false,
      chain.connectivity,
    )
  }
}

// Every run that's still to come starts at `start` or later.
proof fn starts_further_on(chain: Chain, previous: Int, start: Int, next: Int) {
  require previous < next, not chain.is_straight_from(previous, next)
  require chain.is_straight_from(start, next), not chain.is_straight_from(start - 1, next)
  claim previous < start
  claim every first in 0..start {
    every last: Int {
      if chain.is_longest(first, last) { last < next }
    }
  }

  inside_is_straight(chain, start, previous, next, next)
}

proof fn is_the_next_run(chain: Chain, runs: [Run], run: Run, next: Int) {
  require lists_all_before(chain, runs, next)
  require chain.is_straight_from(run.first, next), not chain.is_straight_from(run.first - 1, next)
  require chain.is_straight_from(run.first, run.last),
    not chain.is_straight_from(run.first, run.last + 1)
  claim run.last >= next and chain.is_longest(run.first, run.last)
  claim lists_all_before(chain, runs + [run], run.last + 1)

  inside_is_straight(chain, run.first, run.first, run.last + 1, next)

  // Any other run that ended here would lie inside this one, or start before it and reach `next`.
  prove every first in 0..chain.size() {
    every last in next..=run.last {
      if chain.is_longest(first, last) { first == run.first and last == run.last }
    }
  } by {
    // If it began earlier, the run could be extended backward.
    inside_is_straight(chain, first, run.first - 1, next, last)

    // If it began later, it could be extended backward itself.
    inside_is_straight(chain, run.first, first - 1, last, run.last)

    // If it ended sooner, it could be extended forward.
    inside_is_straight(chain, run.first, first, last + 1, run.last)
  }
}
