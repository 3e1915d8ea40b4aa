// Draws a ball as a flattened diagram, by filling in the layout's cells.
import colors { ColorSupport }
import ./ball { Ball, Color }
import ./glyphs { Glyph, Printable, format_row, visible }
import ./layout { Cell, Row }
import ./shape { Face, Unit }

// Whether the lines, as the player sees them, are a diagram of this ball with just these units
// marked.
pub spec fn depicts(lines: [Text], ball: Ball, marked: [Unit]) -> Bool {
  lines.size == layout.rows.size and every at, row in layout.rows {
    shows_row(visible(lines[at]), row, ball, marked) and has_true_labels(visible(lines[at]), ball)
  }
}

spec fn shows_row(line: [u8], row: Row, ball: Ball, marked: [Unit]) -> Bool {
  line.size <= row.cells.size
    and every at, cell in row.cells { shows_cell(line.get(at) else ' ', cell, ball, marked) }
}

spec fn shows_cell(byte: u8, cell: Cell, ball: Ball, marked: [Unit]) -> Bool {
  match cell {
    :letter(unit) => byte == ball.colors[unit].letter
    :digit(_, digit) => byte == digit
    :stroke(unit, _) => not byte.is_digit() and (byte == '#') == marked.has(unit)
    :beside_label(unit, _, _) => not byte.is_digit() and (byte != '#' or marked.has(unit))
    :fixed(_) | :caption(_, _) => not byte.is_digit() and byte != '#'
  }
}

// Whether every number in the line is a unit's, and is followed by the letter of that unit's color.
// This reads the text alone, so however a unit comes to be shown twice, both places agree.
spec fn has_true_labels(line: [u8], ball: Ball) -> Bool {
  every end in 1..=line.size { is_true_label(line, end, ball) }
}

spec fn is_true_label(line: [u8], end: Int, ball: Ball) -> Bool {
  if not has_digit_at(line, end - 1) or has_digit_at(line, end) { return true }
  number = number_before(line, end)
  1 <= number <= 30 and line.get(end) == ball.colors[number - 1].letter
}

spec fn has_digit_at(line: [u8], at: Int) -> Bool { 0 <= at < line.size and line[at].is_digit() }

spec fn number_before(line: [u8], end: Int) -> Int {
  decreases end

  if not has_digit_at(line, end - 1) { return 0 }
  10 * number_before(line, end - 1) + line[end - 1] - '0'
}

// The `marked` units are drawn with # in place of their lines.
pub fn draw(ball: Ball, marked: [Unit] = [], palette: ColorSupport = :plain) -> List<Text> {
  claim depicts(result, ball, marked)

  is_colored = palette is not :plain | :no_color
  layout.rows.map(row => draw_row(row, ball, marked, is_colored))
}

fn draw_row(row: Row, ball: Ball, marked: [Unit], is_colored: Bool) -> Text {
  claim shows_row(visible(result), row, ball, marked) and has_true_labels(visible(result), ball)

  // The labels are true because only a digit's cell prints a digit, and a Row's labels are intact.
  format_row(paint(row.cells, ball, marked), is_colored)
}

fn paint(cells: [Cell], ball: Ball, marked: [Unit]) -> List<Glyph> {
  // Every place that shows a unit shows that unit's color, so two places can't disagree.
  claim result.size == cells.size
  claim every at, cell in cells {
    if cell is :letter(unit) { result[at].byte == ball.colors[unit].letter }
  }

  claim every at, cell in cells {
    if cell is :letter(unit) | :digit(unit, _) | :stroke(unit, _) {
      result[at].color == ball.colors[unit]
    }
  }

  cells.map(cell => Glyph { byte: character(cell, ball, marked), color: color_of(cell, ball) })
}

fn color_of(cell: Cell, ball: Ball) -> Color? {
  match cell {
    :letter(unit) | :digit(unit, _) | :stroke(unit, _) | :beside_label(unit, _, _) =>
      ball.colors[unit]
    :fixed(_) | :caption(_, _) => none
  }
}

fn character(cell: Cell, ball: Ball, marked: [Unit]) -> Printable {
  claim shows_cell(result, cell, ball, marked)

  match cell {
    :fixed(symbol) => symbol
    :digit(_, digit) => digit
    :letter(unit) => ball.colors[unit].letter
    :beside_label(unit, :left, _) if ball.glued[unit] => '['
    :beside_label(unit, :right, _) if ball.glued[unit] => ']'
    :stroke(unit, byte) | :beside_label(unit, _, byte) => if marked.has(unit) { '#' } else { byte }
    :caption(face, column) => caption(ball, face).pad_end(layout.caption_width)[column]
  }
}

// Says which colors the face lacks, as in "no RG". It always fits, since a ring of five units whose
// neighbors differ has at least three colors.
fn caption(ball: Ball, face: Face) -> Text {
  claim every byte in result.bytes { byte == ' ' or byte.is_letter() }
  claim every color: Color {
    result.bytes.has(color.letter) == not ball.shows(face, color)
  }

  var letters = ""
  for color in ball.missing_colors(face) { letters.push(color.letter) }
  if letters.is_empty() { "" } else { "no {letters}" }
}
