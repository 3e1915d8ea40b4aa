import random

test "a refused swap changes nothing, and isn't counted" {
  var game = Game(:easy, 1)
  dealt = game.ball()
  glued = dealt.glued.find(true) else panic("an easy ball has glued units")
  color = each(ball.Color.all)
  expect game.swap(Swap { unit: glued, color }) fails _
  expect game.ball() == dealt
  expect game.swap_count() == 0
}

test "a legal swap is made and counted" {
  var game = Game(:easy, 1)
  dealt = game.ball()
  swap = dealt.legal_swaps()[0]
  game.swap(swap)
  expect dealt.after(swap) == game.ball()
  expect game.swap_count() == 1
}

test "undo goes back through every earlier ball" (level: Level, swaps: List<Swap>) {
  set_time_limit(120s)  // Dealing a hard ball takes several searches.
  var game = Game(level, 1), earlier = List<Ball>()
  for swap in swaps {
    before = game.ball()
    game.swap(swap) catch _ { continue }
    earlier.push(before)
  }

  while earlier.pop() is some(before) {
    expect game.undo()
    expect game.ball() == before and game.swap_count() == earlier.size
  }

  expect not game.undo()
}

test "following hints solves the ball in no more swaps than they promise" {
  var game = Game(each(Level.all), 2), rng = random.new(3)
  for _ in 0..each(0, 2, 60) {
    game.swap(rng.choice(game.ball().legal_swaps()) else panic("a swap can at least be taken back"))
  }

  var promised = 30
  while game.hint() is some(hint) {
    expect hint.swaps_left <= promised
    promised = hint.swaps_left - 1
    game.swap(hint.swap)
  }

  expect game.ball().is_solved()
}
