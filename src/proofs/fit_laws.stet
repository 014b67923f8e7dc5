// Why vertices that were chosen for one reading of a chain fit the chain itself.

part of chain

internal proof fn one_step_fits(chain: Chain, from: Int, to: Int, tolerance: Int) {
  require chain.has_piece(from, to), tolerance >= 0
  claim if chain.steps_between(from, to) == 1 { chain.piece_fits(from, to, tolerance) }

  if chain.steps_between(from, to) == 1 {
    segment = Segment(chain.cells[from], chain.cells[to], chain.connectivity)
    joins_its_ends(segment)
    prove chain.piece(from, to) == [segment.from, segment.to]
    prove segment.size() <= 2
    prove can_reach(chain.piece(from, to), segment.drawn(), tolerance, 0, 0)
    prove walk_together(chain.piece(from, to), segment.drawn(), tolerance)
  }
}
