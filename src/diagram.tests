import ./ball { Swap }
import ./helpers { pick, played }
import ./shape { Unit }

test "a ball with glued units and two wrong faces" {
  expect draw(played([3, 12], [pick(1, :yellow)])).join("\n") == """
    front   o----20B---o---11Y----o         back    o----11Y---o---20B----o
           /           |           \\               / \\                   / \\
          /    (f)     6G    (b)    \\             /   \\       (k)       /   \\
        19Y            |    no R    12P         12P   21R             25G   19Y
        /            ..o..            \\         /       \\             /       \\
       /         .-5P     '1Y.         \\       /         \\           /         \\
      o--10R--o''             ''o---7B--o     o   (g)     o---30P---o     (j)   o
      |        \\      (a)      /        |     |          /           \\          |
     18P       [4Y]  no R     2G      [13Y] [13Y]      26G    (l)    29B       18P
      |   (e)    \\           /    (c)   |     |        /               \\        |
      o           o----3B---o           o     o--22B--o..             ..o--24R--o
       \\         /           \\         /       \\         '27R     28Y'         /
        \\       /             \\       /         \\            ''o''            /
        17B    9G     (d)      8R   14P         14P    (h)     |     (i)    17B
          \\   /                 \\   /             \\           23G           /
           \\ /                   \\ /               \\           |           /
            o----16P---o---15Y----o                 o----15Y---o---16P----o
    """
}

// Reads labels such as 12R back from the printed text.
fn labels_in(rows: [Text]) -> List<Text> {
  rows
    .flat_map(row => row.split_in(not_in_label).map(word => copy word))
    .filter(word => not word.is_empty() and word[0].is_digit())
}

const not_in_label = ascii_set_where(byte => byte is not '0'..='9' | 'A'..='Z')

test "every label shows its unit's color, and the rim's appear twice" (
  glued: [Unit; 4],
  swaps: List<Swap>,
) {
  ball = played(glued, swaps)
  var expected = List<Text>()
  for number in 1..=30 {
    label = "{number}{Char(ball.colors[number - 1].letter)}"
    expected.push(label)
    if 11 <= number <= 20 { expected.push(label) }
  }

  expect labels_in(draw(ball)).sorted() == expected.sorted()
}

test "a marked unit is marked everywhere that it's shown, and no other is" {
  marked = each(shape.all_units)
  picture = draw(played([], []), [marked]).join("\n")
  for unit in shape.all_units {
    label = "{unit + 1}{Char(helpers.solved_letters[unit])}"
    times_shown = if 10 <= unit < 20 { 2 } else { 1 }
    expect picture.count("#{label}#") == if unit == marked { times_shown } else { 0 }
  }
}

test "on a color terminal, both copies of a unit are in its color" {
  picture = draw(played([], []), palette: :ansi16).join("\n")
  expect picture.count("35m 14P") == 2
  expect picture.count("33m---11Y----") + picture.count("33m----11Y---") == 2
}

test "a caption has room for two missing colors" {
  picture = draw(played([], [pick(1, :yellow), pick(3, :purple)])).join("\n")
  expect picture.contains("4Y   no RB    2G")
}

test "each of the five colors has its own ink, on every kind of color terminal" {
  picture = draw(played([], []), palette: each(:ansi16, :ansi256, :true_color)).join("\n")
  expect picture.contains("\u{1b}[0;31m 8R ")
  expect picture.contains("\u{1b}[0;32m 2G ")
  expect picture.contains("\u{1b}[0;94m 29B ")
  expect picture.contains("\u{1b}[0;33m 4Y ")
  expect picture.contains("\u{1b}[0;35m 14P ")
}

test "the caption below each face's name has just the colors that it lacks" (swaps: List<Swap>) {
  ball = played([], swaps)
  lines = draw(ball)
  for face in Face.all {
    name = "({face.name})"
    row = lines.find_where(line => line.contains(name)) else panic("every face is named")
    column = lines[row].cut_text(name).0.size
    shown = face.numbers.map(number => ball.colors[number - 1].letter)
    lacking = "RGBYP".bytes.filter(letter => not shown.has(letter)).utf8_lossy()
    expect lines[row + 1].pad_end(79)[column - 1..column + 4].trim_end()
      == if lacking.is_empty() { "" } else { "no {lacking}" }
  }
}

test "a glued unit has brackets everywhere that it's shown, and no other has" {
  glued = each(shape.all_units)
  picture = draw(played([glued], []), shape.all_units[..each(0, 30)]).join("\n")
  times_shown = if 10 <= glued < 20 { 2 } else { 1 }
  expect picture.count("[{glued + 1}{Char(helpers.solved_letters[glued])}]") == times_shown
  expect picture.count("[") == times_shown and picture.count("]") == times_shown
}
