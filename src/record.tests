const first = BallId(:easy, 1)

test "fewer swaps replace more, and more never replace fewer" {
  var record = Record()
  for swaps in [7, 5, 9] { record.enter(first, swaps) }
  expect record.wins.get(first) == Win { swaps: 5, has_hints: false }
}

test "a win without hints beats a shorter one with hints" {
  var record = Record()
  record.enter(first, 9)
  record.mark_hinted(first)
  record.enter(first, 3)
  expect record.wins.get(first) == Win { swaps: 9, has_hints: false }
}

test "among wins with hints, fewer swaps is better" {
  var record = Record()
  record.mark_hinted(first)
  for swaps in [7, 5, 9] { record.enter(first, swaps) }
  expect record.wins.get(first) == Win { swaps: 5, has_hints: true }
}

test "a ball stays skipped until it's won, and a won ball can't be skipped" {
  var record = Record()
  record.skip(first)
  record.skip(first)
  record.mark_hinted(first)
  expect record.skipped.keys() == [first]

  record.enter(first, 5)
  expect record.skipped.is_empty()

  record.skip(first)
  expect record.skipped.is_empty() and record.wins.get(first) == Win { swaps: 5, has_hints: true }
}

test "a skipped ball is passed over at its own level only" {
  var record = Record()
  record.skip(first)
  current = BallId(:medium, 1)
  expect record.next_ball(:easy, current) == BallId(:easy, 2)
  expect record.next_ball(:hard, current) == BallId(:hard, 1)
}
