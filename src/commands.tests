import ./helpers { pick }

test "a swap can be written in several ways" {
  line = each("12 red", "12 r", "12r", "12R", "  swap  12   RED ", "swap 12r", "12\tr")
  expect parse(line) == :swap(pick(12, :red))
}

test "each color goes by its name, and by its letter in the diagram" {
  color = each(Color.all)
  expect parse("30 {color.name}") == :swap(pick(30, color))
  expect parse("1{Char(color.letter)}") == :swap(pick(1, color))
}

test "every swap and preview is read as the unit and the color that were typed" {
  (number, color) = (each(1..=30), each(Color.all))
  expect parse("{number} {color.name}") == :swap(pick(number, color))
  expect parse("preview {number} {color.name}") == :preview(pick(number, color))
}

test parse {
  "show"    => :show
  "hint"    => :hint
  "undo"    => :undo
  "u"       => :undo
  "restart" => :restart
  "record"  => :record
  "faces"   => :faces
  "help"    => :help
  "?"       => :help
  "q"       => :quit
  "exit"    => :quit
}

test "a unit has to be on the ball" {
  line = each("0 red", "31 red", "swap", "swap red", "swap -1 red", "99999999999999999999 red")
  expect parse(line) fails :bad_unit
}

test "a swap needs exactly one color" {
  expect parse(each("12", "12 pink", "12 red blue", "1 2 red", "12é")) fails :bad_color
}

test "new takes a level, a number, both or neither" {
  expect parse("new") == :new(none, none)
  expect parse("new hard") == :new(:hard, none)
  expect parse("new 42") == :new(none, 42)
  expect parse(each("new medium 42", "new 42 medium")) == :new(:medium, 42)
}

expect parse(each("new brutal", "new -1", "new 1 2", "new easy hard")) fails :bad_new
expect parse("NEXT") == :next(none)
expect parse("next hard") == :next(:hard)
expect parse(each("next 3", "next brutal", "next hard 3", "next easy hard")) fails :bad_next
expect parse(each("skip", "SKIP")) == :skip
expect parse(each("skip hard", "skip 3")) fails :unknown_command
expect parse("preview 3 blue") == :preview(pick(3, :blue))
expect parse("p 3p") == :preview(pick(3, :purple))
expect parse("p 3") == :preview_all(2)
expect parse("preview") fails :bad_unit
expect parse("") == :show
expect parse("Quit") == :quit
expect parse("fold") fails :unknown_command
expect parse("faces please") fails :unknown_command

test "no line makes the parser panic" (line: Text) {
  _ = parse(line) catch _ { return }
}
