test "a refused swap changes nothing, and isn't counted" {
  var game = Game(:easy, 1)
  dealt = game.ball()
  glued = dealt.glued.find(true) else panic("an easy ball has glued units")
  color = each(ball.Color.all)
  expect game.swap(Swap { unit: glued, color }) fails _
  expect game.ball() == dealt
  expect game.swap_count() == 0
}

test "a legal swap is made and counted" {
  var game = Game(:easy, 1)
  dealt = game.ball()
  swap = dealt.legal_swaps()[0]
  game.swap(swap)
  expect dealt.after(swap) == game.ball()
  expect game.swap_count() == 1
}
