// Makes a new puzzle. The same level and number always give the same one.
import random { Rng }
import ./ball { Ball, Color, Colors, Swap }
import ./scramble { Scramble }
import ./shape { Face, Unit, unit_count }
import ./solver

// A level's par is the number of swaps that scramble its balls.
pub table Level | par: Size | glued_units: Size {
  easy          | 3         | 3
  medium        | 5         | 5
  hard          | 8         | 7
}

// Says which ball is meant, since a level and a number always deal the same one.
pub data BallId { level: Level, number: Size }

pub fn BallId.new(level: Level, number: Size) -> BallId { BallId { level, number } }

// As in "easy 2".
pub fn BallId.name(self) -> Text { "{@level.name} {@number}" }

// The ball with this number, or else a random one, whose number is short enough to type again.
pub fn choose(level: Level, number: Size?) -> BallId {
  BallId(level, number else (1 + Random.below(99_999)))
}

pub fn deal(id: BallId) -> Scramble {
  claim not result.ball().is_solved() and result.size() == id.level.par

  level = id.level
  var rng = random.stream(id.number, Int(level))
  loop {
    scramble = scrambled(solved_ball(level.glued_units, edit rng), level.par, edit rng)
    ball = scramble.ball()
    if scramble.size() != level.par or ball.is_solved() { continue }

    // Random swaps often leave a shortcut, which would make the ball too easy for its level.
    if solver.solve(ball, level.par - 1) is none { return scramble }
  }
}

fn solved_ball(glued_units: Size, edit rng: Rng) -> Ball {
  var colors = [Color.red; unit_count], glued = [false; unit_count]
  if not color_from(0, edit colors, edit rng) { panic("the ball has 93,600 solved colorings") }
  for unit in rng.sample(shape.all_units, glued_units) { glued[unit] = true }
  Ball.of(colors, glued) else panic("units that meet share a face, so their colors differ")
}

// Colors the units from `first` on at random, so that no face repeats a color. Returns false if the
// colors of the earlier units leave no way to.
fn color_from(first: Size, edit colors: Colors, edit rng: Rng) -> Bool {
  unit = Unit.of(first) else return true
  var choices = Color.all.filter(color => fits(colors[..unit], unit, color))
  rng.shuffle(edit choices)
  for color in choices {
    colors[unit] = color
    if color_from(first + 1, edit colors, edit rng) { return true }
  }

  false
}

// Whether none of the units that are colored so far has this color on either of the unit's faces.
fn fits(colored: [Color], unit: Unit, color: Color) -> Bool {
  not Face.all.any(
    face => face.units().has(unit) and face.units().any(other => colored.get(other) == color)
  )
}

// Makes up to `count` random swaps. The result has fewer if one took another back, or none was
// legal.
fn scrambled(solved: Ball, count: Size, edit rng: Rng) -> Scramble {
  var scramble = Scramble(solved)
  for _ in 0..count {
    swap = rng.choice(scramble.ball().legal_swaps()) else break
    _ = scramble.swap(swap)
  }

  scramble
}
