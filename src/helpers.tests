import ./ball { Ball, Color, Swap }
import ./shape { Unit, unit_count }

// The colors of one solved ball, from unit 1 to unit 30.
pub const solved_letters = "RGBYPGBRGRYPYPYPBPYBRBGRGGRYBP"

pub fn try_ball(letters: Str, glued_numbers: [Int] = []) -> Ball? {
  var colors = [Color.red; unit_count], glued = [false; unit_count]
  for unit in 0..unit_count {
    colors[unit] = Color.all.first_where(color => color.letter == letters[unit])
      else panic("not a color's letter")
    glued[unit] = glued_numbers.has(unit + 1)
  }

  Ball.of(colors, glued)
}

// The ball's colors, written as `try_ball` reads them.
pub fn letters(ball: Ball) -> Text { ball.colors.map(color => "{Char(color.letter)}").join("") }

pub fn solved_ball(glued_numbers: [Int] = []) -> Ball {
  try_ball(solved_letters, glued_numbers) else panic("the sample has distinct corners")
}

// A swap of the unit that the player knows by this number.
pub fn pick(number: Int, color: Color) -> Swap { Swap { unit: Unit(number - 1), color } }

// The solved sample with these units glued, after those of the swaps that are legal.
pub fn played(glued: [Unit], swaps: [Swap]) -> Ball {
  var ball = solved_ball(glued.map(unit => unit + 1))
  for swap in swaps { ball = ball.after(swap) else ball }
  ball
}
