// Turns a row of colored characters into a line to print. It writes the color codes itself, because
// extra/tui makes no claim about which text a line shows.
import ./ball { Color }

pub type Printable = u8 where ' ' <= it <= '~'

// One character of the diagram. It has a color if it's part of a unit.
pub data Glyph { byte: Printable, color: Color? }

const escape: u8 = 27

// Whether the text stops inside a color code, which runs from an escape to the next m.
spec fn ends_in_code(text: [u8]) -> Bool {
  last = text.last() else return false
  last == escape or (last != 'm' and ends_in_code(text[..text.size - 1]))
}

// What the player sees of a line, which is all but its color codes.
pub spec fn visible(text: [u8]) -> [u8] {
  last = text.last() else return []
  before = text[..text.size - 1]
  if last == escape or ends_in_code(before) { visible(before) } else { visible(before) + [last] }
}

pub fn format_row(row: [Glyph], is_colored: Bool) -> Text {
  // Each glyph is seen in its own column, and only blanks at the end are left off.
  claim visible(result).size <= row.size
  claim every at, glyph in row { (visible(result).get(at) else ' ') == glyph.byte }

  last = row.find_last_where(glyph => glyph.byte != ' ') else return ""
  var line = "", pen: Color? = none
  for at, glyph in row[..last + 1] {
    // The line shows just the glyphs so far.
    invariant not ends_in_code(line) and visible(line).size == at

    // Each of them is in its own column.
    invariant every done in 0..at { visible(line)[done] == row[done].byte }

    if is_colored and glyph.color != pen {
      pen = glyph.color
      change_ink(edit line, pen)
    }

    line.push(glyph.byte)
  }

  if pen is not none { change_ink(edit line, none) }
  line
}

fn change_ink(edit line: Text, color: Color?) {
  claim visible(line) == visible(old line) and not ends_in_code(line)

  line.push(escape)
  for byte in ink(color).bytes {
    invariant visible(line) == visible(old line) and ends_in_code(line)

    line.push(byte)
  }

  line.push('m')
}

// The inside of a color code. Plain blue is hard to read on a dark screen, so this uses the bright
// one.
table ink(color: Color?) -> Str {
  none          => "[0"
  some(:red)    => "[0;31"
  some(:green)  => "[0;32"
  some(:blue)   => "[0;94"
  some(:yellow) => "[0;33"
  some(:purple) => "[0;35"
}
