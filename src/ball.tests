import ./helpers { letters, pick, played, solved_ball, solved_letters, try_ball }
import ./shape { ends, number_of }

test "two units of one color can't meet at a corner" {
  expect try_ball(solved_letters) is not none
  expect try_ball("RR" + solved_letters[2..]) is none
}

test "a unit with no neighbor of the second color changes alone" {
  ball = solved_ball()
  expect ball.chain(pick(1, :yellow)).map(number_of) == [1]
  expect ball.after(pick(1, :yellow)).map(letters) == "Y" + solved_letters[1..]
}

test "a chain runs both ways from the picked unit" {
  ball = solved_ball()
  expect ball.chain(pick(2, :red)).map(number_of).sorted() == [1, 2, 6, 8]
  expect ball.after(pick(2, :red)).map(letters) == "GRBYPRBG" + solved_letters[8..]
}

test "a swap is refused for the unit's own color, or a glued unit anywhere in its chain" {
  ball = solved_ball([6])
  expect ball.refusal(pick(2, :green)) == :same_color
  expect ball.refusal(pick(6, :red)) == :glued(5)
  expect ball.refusal(pick(8, :green)) == :glued(5)
  expect ball.refusal(pick(1, :yellow)) is none
}

// The spec's words, done slowly: change the picked unit, and while two units clash at a corner,
// change the one that hasn't changed yet.
fn modeled_swap(ball: Ball, swap: Swap) -> Colors? {
  first = ball.colors[swap.unit]
  if first == swap.color { return none }

  var colors = ball.colors
  colors[swap.unit] = swap.color
  for _ in 0..30 {
    for corner in 0..20 {
      trio = List
        .filled_by(30, unit => unit)
        .filter(unit => ends[unit].0 == corner or ends[unit].1 == corner)
      for unit in trio {
        clashes = trio.count(other => colors[other] == colors[unit]) > 1
        if clashes and colors[unit] == ball.colors[unit] {
          colors[unit] = if colors[unit] == first { swap.color } else { first }
        }
      }
    }
  }

  for unit in 0..30 {
    if ball.glued[unit] and colors[unit] != ball.colors[unit] { return none }
  }

  colors
}

test "a swap matches a slow model" (glued: [Unit; 3], earlier: List<Swap>, swap: Swap) {
  ball = played(glued, earlier)
  expect ball.after(swap).map(next => next.colors) == modeled_swap(ball, swap)
}

test "changing one unit of a solved ball spoils the two faces beside it" {
  expect solved_ball().is_solved()

  ball = played([], [pick(1, :yellow)])
  expect not ball.is_solved()
  expect ball.wrong_faces() == [:a, :b]
  expect ball.missing_colors(:a) == [:red]
  expect ball.missing_colors(:c).is_empty()
}

test "a face is wrong exactly when it repeats a color" (swaps: List<Swap>) {
  ball = played([], swaps)
  expect ball.wrong_faces()
    == Face.all.filter(face => Set.of(face.numbers.map(number => ball.colors[number - 1])).size < 5)
}
