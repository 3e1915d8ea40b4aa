import ./helpers { letters }

test "a dealt ball is wrong, has its level's glue, and its way back solves it" (
  level: Level,
  number: Size,
) {
  set_time_limit(120s)  // Dealing a hard ball takes several searches.
  var scramble = deal(BallId(level, number))
  expect not scramble.ball().is_solved()
  expect scramble.ball().glued.count(is_glued => is_glued) == level.glued_units

  for _ in 0..level.par {
    swap = scramble.way_back() else panic("the way back is too short")
    expect scramble.swap(swap)
  }

  expect scramble.ball().is_solved()
}

test "a number always gives the same ball, and other numbers give other balls" {
  expect deal(BallId(:easy, 7)).ball() == deal(BallId(:easy, 7)).ball()
  expect Set.of(List.filled_by(20, number => deal(BallId(:easy, number)).ball().colors)).size == 20
}

test "no easy ball is solved by one or two swaps" {
  ball = deal(BallId(:easy, each(0..10))).ball()
  for first in ball.legal_swaps() {
    next = ball.after(first) else panic("the swap is legal")
    expect not next.is_solved()
    expect next.legal_swaps().all(second => next.after(second)?.is_solved() == false)
  }
}

// A dealt ball's colors, the numbers of its glued units, and how many swaps scrambled it.
fn describe_deal(level: Level, number: Size) -> Text {
  scramble = deal(BallId(level, number))
  ball = scramble.ball()
  glued = shape.all_units.filter(unit => ball.glued[unit]).map(unit => unit + 1)
  "{letters(ball)} {glued} {scramble.size()}"
}

// Players share balls by their numbers, so these must never change. The solver decides which
// scrambles are kept, so an edit there can change them too. A beam of 150 would change hard 55,
// and one of 300 would change hard 102 and 264.
test describe_deal {
  :easy, 1       => "PBRBYRYYPGGBPRBGYRPBRGPPYBYRGP [1, 18, 30] 3"
  :easy, 99_999  => "GRBYBPBGPRYPYPYRGBYRRGBPBBRYGP [1, 11, 24] 3"
  :medium, 0     => "RBGYPYGPBRGRYBRYRPGRPGPBYRYGPB [16, 21, 24, 25, 26] 5"
  :medium, 42    => "RYPGPBGGRYGYPRBYBPGPPGPRYRYBGB [10, 12, 14, 23, 24] 5"
  :hard, 42      => "GYRGBRBBPYBYPGRYGPGPPRBRYBGYGR [5, 8, 12, 14, 16, 19, 24] 8"
  :hard, 55      => "YGBPRBPRGYYGRPBPRBGPPBGPRGYBYB [4, 7, 18, 22, 23, 24, 25] 8"
  :hard, 102     => "GYBRYRRGPPYPBPRBYRYPRYYBGGBRPB [2, 3, 12, 14, 15, 29, 30] 8"
  :hard, 264     => "YPGRBGBBYYPRGYRPBPGRGPGYBYBRGP [3, 5, 6, 10, 13, 15, 17] 8"
  :hard, 1 << 56 => "GYRYBPRPPPYPBRYGRYRGGGPBYRBYPB [3, 5, 8, 15, 18, 26, 30] 8"
}
