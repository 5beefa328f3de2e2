fn blame_with(shares: [F64]) -> List<Blame> {
  shares.map(share => Blame { part: :number(0.1), share })
}

test "the check refuses shares that are missing or too large" {
  expect adds_up(blame_with([0.75, 0.25]))
  expect not adds_up([])
  expect not adds_up(blame_with([0.75, each(0.2499, 0.2501, F64.nan())]))
}
