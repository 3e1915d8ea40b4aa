test "a dealt ball is wrong, has its level's glue, and its way back solves it" (
  level: Level,
  number: Size,
) {
  set_time_limit(120s)  // Dealing a hard ball takes several searches.
  var scramble = deal(level, number)
  expect not scramble.ball().is_solved()
  expect scramble.ball().glued.count(is_glued => is_glued) == level.glued_units

  for _ in 0..level.par {
    swap = scramble.way_back() else panic("the way back is too short")
    expect scramble.swap(swap)
  }

  expect scramble.ball().is_solved()
}

test "a number always gives the same ball, and other numbers give other balls" {
  expect deal(:easy, 7).ball() == deal(:easy, 7).ball()
  expect Set.of(List.filled_by(20, number => deal(:easy, number).ball().colors)).size == 20
}

test "no easy ball is solved by one or two swaps" {
  ball = deal(:easy, each(0..10)).ball()
  for first in ball.legal_swaps() {
    next = ball.after(first) else panic("the swap is legal")
    expect not next.is_solved()
    expect next.legal_swaps().all(second => next.after(second)?.is_solved() == false)
  }
}
