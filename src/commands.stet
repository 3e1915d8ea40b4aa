// Reads one line of the player's input.
import ./ball { Color, Swap }
import ./dealing { Level }
import ./shape { Unit }

pub type Command =
  | swap(Swap)
  | preview(Swap)
  | preview_all(Unit)
  | hint
  | undo
  | restart
  | new(Level?, Size?)
  | next(Level?)
  | skip
  | record
  | show
  | faces
  | help
  | quit

pub table Mistake | message: Str {
  unknown_command | "That isn't a command. Type help to see them all."
  bad_unit        | "Pick a unit by its number, from 1 to 30."
  bad_color       | "Name one color after the unit: red, green, blue, yellow or purple, or its letter."
  bad_new         | "After new, you can name a level (easy, medium or hard) and a ball's number."
  bad_next        | "After next, you can name a level (easy, medium or hard)."
}

pub fn parse(line: Str) -> Command {
  lowered = line.lower_ascii()
  words = lowered.words().list()
  match words {
    [] | ["show"] => :show
    ["hint"] => :hint
    ["undo"] | ["u"] => :undo
    ["restart"] => :restart
    ["new", ..] => parse_new(words[1..])
    ["next"] => :next(none)
    ["next", word] if Level.from_name(word) is some(level) => :next(level)
    ["next", ..] => fail Mistake.bad_next
    ["skip"] => :skip
    ["record"] => :record
    ["faces"] => :faces
    ["help"] | ["?"] => :help
    ["quit"] | ["q"] | ["exit"] => :quit
    ["swap", ..] => :swap(parse_swap(words[1..]))
    ["preview", ..] | ["p", ..] => match parse_pick(words[1..]) {
      (unit, some(color)) => :preview(Swap { unit, color })
      (unit, none) => :preview_all(unit)
    }
    [first, ..] if first[0].is_digit() => :swap(parse_swap(words))
    else => fail Mistake.unknown_command
  }
}

// Reads a level and a ball's number, in either order. Both are optional.
fn parse_new(words: [Str]) -> Command {
  var level: Level? = none, number: Size? = none
  for word in words {
    if level is none and Level.from_name(word) is some(named) {
      level = named
    } else if number is none and word.to_int() is some(value) {
      number = Size.of(value) else fail Mistake.bad_new
    } else {
      fail Mistake.bad_new
    }
  }

  :new(level, number)
}

fn parse_swap(words: [Str]) -> Swap {
  (unit, color) = parse_pick(words)
  Swap { unit, color: color else fail Mistake.bad_color }
}

const digits = ascii_set("0123456789")

// Reads a unit and perhaps a color, as in "12", "12 red", "12 r" or "12r".
fn parse_pick(words: [Str]) -> (Unit, Color?) {
  text = words.join(" ")
  number_end = text.skip(0, digits)
  number = text[..number_end].to_int() else fail Mistake.bad_unit
  unit = shape.unit_numbered(number) else fail Mistake.bad_unit
  name = text[number_end..].trim()
  if name.is_empty() { return (unit, none) }

  color = Color.all.first_where(
    each_color => name == each_color.name or name == each_color.name[..1]
  ) else fail Mistake.bad_color
  (unit, color)
}
