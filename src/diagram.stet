// Draws a ball as a flattened diagram, by filling in the layout's cells.
import colors { ColorSupport }
import ./ball { Ball, Color }
import ./glyphs { Glyph, Printable, format_row }
import ./layout { Cell }
import ./shape { Face, Unit }

// The `marked` units are drawn with # in place of their lines.
pub fn draw(ball: Ball, marked: [Unit] = [], palette: ColorSupport = :plain) -> List<Text> {
  is_colored = palette is not :plain | :no_color
  layout.rows.map(row => format_row(paint(row.cells, ball, marked), is_colored))
}

fn paint(cells: [Cell], ball: Ball, marked: [Unit]) -> List<Glyph> {
  // Every place that shows a unit shows that unit's color, so two places can't disagree.
  claim result.size == cells.size
  claim every at, cell in cells {
    if cell is :letter(unit) { result[at].byte == ball.colors[unit].letter }
  }

  claim every at, cell in cells {
    if cell is :letter(unit) | :digit(unit, _) | :stroke(unit, _) {
      result[at].color == ball.colors[unit]
    }
  }

  cells.map(cell => Glyph { byte: character(cell, ball, marked), color: color_of(cell, ball) })
}

fn color_of(cell: Cell, ball: Ball) -> Color? {
  match cell {
    :letter(unit) | :digit(unit, _) | :stroke(unit, _) | :beside_label(unit, _, _) =>
      ball.colors[unit]
    :fixed(_) | :caption(_, _) => none
  }
}

fn character(cell: Cell, ball: Ball, marked: [Unit]) -> Printable {
  match cell {
    :fixed(symbol) => symbol
    :digit(_, digit) => digit
    :letter(unit) => ball.colors[unit].letter
    :beside_label(unit, :left, _) if ball.glued[unit] => '['
    :beside_label(unit, :right, _) if ball.glued[unit] => ']'
    :stroke(unit, byte) | :beside_label(unit, _, byte) => if marked.has(unit) { '#' } else { byte }
    :caption(face, column) => caption(ball, face).pad_end(layout.caption_width)[column]
  }
}

// Says which colors the face lacks, as in "no RG". It always fits, since a ring of five units whose
// neighbors differ has at least three colors.
fn caption(ball: Ball, face: Face) -> Text {
  letters = ball.missing_colors(face).map(color => "{Char(color.letter)}").join("")
  if letters.is_empty() { "" } else { "no {letters}" }
}
