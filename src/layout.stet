// Where everything goes in the flattened diagram, whatever the ball's colors.
//
// The ball is cut around its rim and opened like a locket: the front half on the left, and the back
// half on the right. So the ten units of the rim appear in both halves, in mirror image.
import ./shape { Corner, Face, Unit }

const width = 79
const height = 17
pub const caption_width = 5

// What one character of the diagram is for.
pub type Cell =
  | fixed(Symbol)
  | stroke(Unit, Symbol)
  | digit(Unit, Digit)
  | letter(Unit)                      // the unit's color
  | beside_label(Unit, Side, Symbol)  // a mark if the unit has one, and otherwise this character
  | caption(Face, CaptionColumn)      // part of the line that says which colors the face lacks

pub type Digit = u8 where '0' <= it <= '9'

// A character that can't be mistaken for part of a number, or for a preview's mark.
pub type Symbol = u8 where ' ' <= it <= '~' and not it.is_digit() and it != '#'

pub type Side = left | right
pub type CaptionColumn = Int where 0 <= it < caption_width

// A column and a row, counted from the middle of a half.
type Point = (Int, Int)

table Half | middle_column: Int {
  front    | 19
  back     | 59
}

// The rim's corners as the front half shows them, clockwise from the top.
const rim: [Point; 10] = [
  (0, -8),
  (11, -8),
  (17, -2),
  (17, 2),
  (11, 8),
  (0, 8),
  (-11, 8),
  (-17, 2),
  (-17, -2),
  (-11, -8),
]

const front_pentagon: [Point; 5] = [(0, -4), (9, -2), (5, 2), (-5, 2), (-9, -2)]
const back_pentagon: [Point; 5] = [(-5, -2), (-9, 2), (0, 4), (9, 2), (5, -2)]

// Returns none if the corner is on the other half only.
fn Half.place_of(self, corner: Corner) -> Point? {
  match (self, corner) {
    (:front, 0..=4) => front_pentagon[corner]
    (:front, 5..=14) => rim[corner - 5]
    (:back, 5..=14) => (-rim[corner - 5].0, rim[corner - 5].1)
    (:back, 15..=19) => back_pentagon[corner - 15]
    else => none
  }
}

// Where a face's name goes. Its caption is just below.
table place_of_name(face: Face) -> (Half, Point) {
  :a => (:front, (0, -1))
  :b => (:front, (7, -6))
  :c => (:front, (12, 1))
  :d => (:front, (0, 5))
  :e => (:front, (-12, 1))
  :f => (:front, (-7, -6))
  :g => (:back, (-12, -2))
  :h => (:back, (-7, 5))
  :i => (:back, (7, 5))
  :j => (:back, (12, -2))
  :k => (:back, (0, -6))
  :l => (:back, (0, 0))
}

// The diagram's cells, row by row.
const cells: List<Cell> = lay_out()

// This is a constant, so a layout with a damaged label fails the build.
pub const rows: List<Row> = cells.chunks(width).map(row => Row { cells: row })

pub data Row { cells: List<Cell> } where every at in 0..@cells.size { is_label_intact(@cells, at) }

// Whether a digit here leads on to a letter, and a letter here follows just its own unit's number.
fn is_label_intact(row: [Cell], at: Size) -> Bool {
  match row.get(at) {
    some(:digit(_, _)) => row.get(at + 1) is some(:digit(_, _) | :letter(_))
    some(:letter(unit)) => {
      number = shape.number_of(unit)
      digit_at(row, at - 1) == number % 10
        and if number < 10 {
          digit_at(row, at - 2) is none
        } else {
          digit_at(row, at - 2) == number / 10 and digit_at(row, at - 3) is none
        }
    }
    else => true
  }
}

fn digit_at(row: [Cell], at: Int) -> Int? {
  if row.get(at) is some(:digit(_, digit)) { Int(digit - '0') } else { none }
}

fn lay_out() -> List<Cell> {
  var sheet = Sheet { cells: List.filled(width * height, Cell.fixed(' ')) }
  for half in Half.all {
    sheet.write(half, (-19, -8), half.name)
    for unit in shape.all_units {
      (first, second) = shape.ends[unit]
      from = half.place_of(first) else continue
      to = half.place_of(second) else continue
      sheet.draw_line(half, unit, from, to)
      sheet.draw_label(half, unit, ((from.0 + to.0) / 2, (from.1 + to.1) / 2))
    }
  }

  for face in Face.all {
    (half, (x, y)) = place_of_name(face)
    sheet.write(half, (x - 1, y), "({face.name})")
    for column in 0..caption_width {
      sheet.put(half, (x - 2 + column, y + 1), :caption(face, column))
    }
  }

  sheet.cells
}

type Sheet { cells: List<Cell> }

fn index_of(half: Half, point: Point) -> Int {
  (height / 2 + point.1) * width + half.middle_column + point.0
}

fn Sheet.put(edit self, half: Half, point: Point, cell: Cell) {
  @cells[index_of(half, point)] = cell
}

fn Sheet.write(edit self, half: Half, start: Point, text: Str) {
  for offset, byte in text.bytes { @put(half, (start.0 + offset, start.1), :fixed(byte)) }
}

fn Sheet.draw_line(edit self, half: Half, unit: Unit, from: Point, to: Point) {
  (x, y) = from
  (dx, dy) = (to.0 - x, to.1 - y)
  if dx.abs() > dy.abs() {
    // A shallow line moves in thirds of a row, which are drawn high, midway or low in the cell.
    for step in 1..dx.abs() {
      thirds = 3 * y + 1 + (6 * dy * step + dx.abs()).floor_div(2 * dx.abs())
      stroke = "'-."[thirds.floor_mod(3)]
      @put(half, (x + step * dx.sign(), thirds.floor_div(3)), :stroke(unit, stroke))
    }
  } else {
    // The corners are placed so that every other line is upright or exactly diagonal.
    stroke = "/|\\"[dx.sign() * dy.sign() + 1]
    for step in 1..dy.abs() {
      @put(half, (x + step * dx.sign(), y + step * dy.sign()), :stroke(unit, stroke))
    }
  }

  @put(half, from, :fixed('o'))
  @put(half, to, :fixed('o'))
}

// A label is the unit's number and its color's letter, as in 12R, with room for a mark on each
// side.
fn Sheet.draw_label(edit self, half: Half, unit: Unit, middle: Point) {
  (x, y) = middle
  digits = "{shape.number_of(unit)}"
  start = x + 1 - digits.size
  for offset, digit in digits.bytes { @put(half, (start + offset, y), :digit(unit, digit)) }
  @put(half, (x + 1, y), :letter(unit))
  @leave_room(half, unit, :left, (start - 1, y))
  @leave_room(half, unit, :right, (x + 2, y))
}

fn Sheet.leave_room(edit self, half: Half, unit: Unit, side: Side, point: Point) {
  under = match @cells[index_of(half, point)] {
    :stroke(_, byte) | :fixed(byte) => byte
    else => panic("a label runs into another")
  }

  @put(half, point, :beside_label(unit, side, under))
}
