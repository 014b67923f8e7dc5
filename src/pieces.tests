import random
import ./chain { Chain }
import ./helpers { cells_at, cells_through, scribble }
import ./model { piece_fits }

test "a straight run needn't be the segment between its ends" {
  chain = Chain.open(cells_at([(0, 0), (1, 0), (2, 0), (3, 0), (4, 1)]))
  expect chain.fits(0, 3, 0) and not chain.fits(0, 4, 0) and chain.fits(0, 4, 1)
}

test "a piece that goes back along its segment needs half of that as its tolerance" {
  chain = Chain.open(cells_through([(0, 0), (10, 0), (4, 0), (14, 0)], :eight))
  expect not chain.fits(0, 26, 2) and chain.fits(0, 26, 3)
}

test "a piece from a cell to itself is the whole loop" {
  diamond = Chain.closed(cells_at([(1, 0), (0, 1), (-1, 0), (0, -1)]))
  index = each(0..4)
  expect not diamond.fits(index, index, 1) and diamond.fits(index, index, 2)
}

test "one walk tells whether a piece fits, just as trying every walk does" (seed: Int) {
  var rng = random.new(seed)
  chain = scribble(edit rng, 8)
  for _ in 0..40 {
    (from, to) = (rng.below(chain.size()), rng.below(chain.size()))
    if not chain.has_piece(from, to) { continue }
    for tolerance in [0, 1, 2, 3, 5, 9] {
      expect chain.fits(from, to, tolerance) == piece_fits(chain, from, to, tolerance)
    }
  }
}
