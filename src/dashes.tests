test "a dash of less than 1 is refused, and so is a negative gap" {
  expect Dashes(each(0, -1, Int.min_value()), 1) fails :dash_too_short
  expect Dashes(1, each(-1, Int.min_value())) fails :negative_gap
  expect Dashes(0, -1) fails :dash_too_short
}

test "neither a dash nor a gap has an upper limit" {
  (dash, gap) = (each(1, Int.max_value()), each(0, Int.max_value()))
  dashes = Dashes(dash, gap)
  expect dashes.dash == dash and dashes.gap == gap
}
