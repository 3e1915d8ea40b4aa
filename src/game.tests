test "a refused swap changes nothing, and isn't counted" {
  var game = Game(:easy, 1)
  dealt = game.ball()
  glued = dealt.glued.find(true) else panic("an easy ball has glued units")
  color = each(ball.Color.all)
  expect game.swap(Swap { unit: glued, color }) fails _
  expect game.ball() == dealt
  expect game.swap_count() == 0
}

test "a legal swap is made and counted" {
  var game = Game(:easy, 1)
  dealt = game.ball()
  swap = dealt.legal_swaps()[0]
  game.swap(swap)
  expect dealt.after(swap) == game.ball()
  expect game.swap_count() == 1
}

test "undo goes back through every earlier ball" (level: Level, swaps: List<Swap>) {
  var game = Game(level, 1), earlier = List<Ball>()
  for swap in swaps {
    before = game.ball()
    game.swap(swap) catch _ { continue }
    earlier.push(before)
  }

  while earlier.pop() is some(before) {
    expect game.undo()
    expect game.ball() == before and game.swap_count() == earlier.size
  }

  expect not game.undo()
}
