// Draws a ball as a flattened diagram, by filling in the layout's cells.
import ./ball { Ball }
import ./layout { Cell }
import ./shape { Face, Unit }

// The `marked` units are drawn with # in place of their lines.
pub fn draw(ball: Ball, marked: [Unit] = []) -> List<Text> {
  paint(layout.cells, ball, marked)
    .chunks(layout.width)
    .map(row => copy row.utf8_lossy().trim_end())
}

fn paint(cells: [Cell], ball: Ball, marked: [Unit]) -> List<u8> {
  // Every place that shows a unit shows that unit's color, so two places can't disagree.
  claim result.size == cells.size
  claim every at, cell in cells {
    if cell is :letter(unit) { result[at] == ball.colors[unit].letter }
  }

  cells.map(cell => character(cell, ball, marked))
}

fn character(cell: Cell, ball: Ball, marked: [Unit]) -> u8 {
  match cell {
    :fixed(byte) | :digit(_, byte) => byte
    :letter(unit) => ball.colors[unit].letter
    :beside_label(unit, :left, _) if ball.glued[unit] => '['
    :beside_label(unit, :right, _) if ball.glued[unit] => ']'
    :stroke(unit, byte) | :beside_label(unit, _, byte) => if marked.has(unit) { '#' } else { byte }
    :caption(face, column) => caption(ball, face).pad_end(layout.caption_width)[column]
  }
}

// Says which colors the face lacks, as in "no RG". It always fits, since a ring of five units whose
// neighbors differ has at least three colors.
fn caption(ball: Ball, face: Face) -> Text {
  letters = ball.missing_colors(face).map(color => "{Char(color.letter)}").join("")
  if letters.is_empty() { "" } else { "no {letters}" }
}
