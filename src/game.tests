import random
import ./dealing { Level }
import ./helpers { pick }

test "a refused swap changes nothing, and isn't counted" {
  var game = Game(BallId(:easy, 1))
  dealt = game.ball()
  glued = dealt.glued.find(true) else panic("an easy ball has glued units")
  color = each(ball.Color.all)
  expect game.swap(Swap { unit: glued, color }) fails _
  expect game.ball() == dealt
  expect game.swap_count() == 0
}

test "a legal swap is made and counted" {
  var game = Game(BallId(:easy, 1))
  dealt = game.ball()
  swap = dealt.legal_swaps()[0]
  game.swap(swap)
  expect dealt.after(swap) == game.ball()
  expect game.swap_count() == 1
}

test "undo goes back through every earlier ball" (level: Level, swaps: List<Swap>) {
  set_time_limit(120s)  // Dealing a hard ball takes several searches.
  var game = Game(BallId(level, 1)), earlier = List<Ball>()
  for swap in swaps {
    before = game.ball()
    game.swap(swap) catch _ { continue }
    earlier.push(before)
  }

  while earlier.pop() is some(before) {
    expect game.undo()
    expect game.ball() == before and game.swap_count() == earlier.size
  }

  expect not game.undo()
}

test "following hints solves the ball in no more swaps than they promise" {
  var game = Game(BallId(each(Level.all), 2)), rng = random.new(3)
  for _ in 0..each(0, 2, 60) {
    game.swap(rng.choice(game.ball().legal_swaps()) else panic("a swap can at least be taken back"))
  }

  var promised = 30
  while game.hint() is some(hint) {
    expect hint.swaps_left <= promised
    promised = hint.swaps_left - 1
    game.swap(hint.swap)
  }

  expect game.ball().is_solved()
}

type Move = swap(Swap) | undo | restart | hint
type Moves = List<Move> where it.size <= 20

test "a saved game is restored with its swaps and all the solutions behind its hints" (
  moves: Moves,
) {
  set_time_limit(120s)  // Each hint is a search.
  var game = Game(BallId(:easy, 1))
  for move in moves {
    match move {
      :swap(swap) => game.swap(swap) catch _ {}
      :undo => _ = game.undo()
      :restart => game.restart()
      :hint => _ = game.hint()
    }
  }

  restored = Game.restore(game.saved()) else panic("a game that was played can be restored")
  expect restored.id == game.id and restored.reversals == game.reversals
  expect restored.dealt == game.dealt and restored.current == game.current
  expect restored.hints == game.hints
}

test "a game that legal swaps couldn't have reached isn't restored" {
  var game = Game(BallId(:easy, 1))
  game.swap(pick(2, :green))
  _ = game.hint()
  var saved = game.saved()
  expect Game.restore(saved) is not none

  match each(0..9) {
    0 => saved.id.number = 2
    1 => saved.id.level = :medium
    2 => saved.reversals.clear()
    3 => saved.reversals.push(pick(1, :red))  // Unit 1 is glued.
    4 => saved.current.swaps.clear()          // That's a solved ball, after one swap.
    5 => saved.current.glued[0] = false
    6 => saved.current.colors[1] = saved.current.colors[0]
    7 => saved.hints[0].swaps.push(pick(1, :red))
    else => saved.hints[0].colors = game.ball().colors  // This solution doesn't solve it.
  }

  expect Game.restore(saved) is none
}
