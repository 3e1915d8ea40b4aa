const first = BallId { level: :easy, number: 1 }

test "fewer swaps replace more, and more never replace fewer" {
  var record = Record()
  for swaps in [7, 5, 9] { record.enter(first, swaps) }
  expect record.wins.get(first) == Win { swaps: 5, has_hints: false }
}

test "a win without hints beats a shorter one with hints" {
  var record = Record()
  record.enter(first, 9)
  record.mark_hinted(first)
  record.enter(first, 3)
  expect record.wins.get(first) == Win { swaps: 9, has_hints: false }
}

test "among wins with hints, fewer swaps is better" {
  var record = Record()
  record.mark_hinted(first)
  for swaps in [7, 5, 9] { record.enter(first, swaps) }
  expect record.wins.get(first) == Win { swaps: 5, has_hints: true }
}
