// The sentences of the game's answers. Nothing here changes the game or draws the diagram. Only a
// failure's message is elsewhere, beside its type, as a mistyped command's is in commands.stet.
import ./ball { Ball, Color, Refusal, Swap }
import ./dealing { BallId }
import ./game { Game, Hint }
import ./play_state { PlayState }
import ./record { Record }
import ./shape { Face, Unit, meet, number_of }

pub const help = """
  Make every face show all five colors: Red, Green, Blue, Yellow and Purple.

  Pick a unit and a second color. The chain through that unit runs from corner
  to corner for as long as those two colors alternate, and all of it swaps.
  A glued unit, shown as [12R], never changes, so its chains can't swap.
  Units 11 to 20 lie on the rim, and appear in both halves of the diagram.

    12 red, or 12r    swap the chain through unit 12, so that 12 becomes red
    preview 12 red    mark that chain with #, and say what it would do (p 12r)
    preview 12        list all four chains through unit 12
    faces             list what each wrong face lacks and repeats
    hint              suggest a swap that leads toward a solution; from then
                      on, a win on this ball counts as one with hints
    undo              take back your last swap (u)
    restart           go back to the ball as it was dealt
    new hard 42       start another ball; the level (easy, medium or hard) and
                      the ball's number are both optional
    next hard         start the lowest-numbered other ball that isn't in your
                      record; the level is optional
    skip              put this ball in your record as skipped, until you solve
                      it, and start the next; a ball with a win keeps its win
    record            list your best win for each ball; one without hints beats
                      any with hints, and otherwise fewer swaps is better
    show              draw the ball again (an empty line does too)
    help, quit

  Start with --save FILE to keep your game, your record and which balls are
  hinted. The same option resumes them. Without it, they last until you quit.
  """

pub const undone = "Took back a swap."
pub const nothing_to_undo = "There's no swap to take back."
pub const restarted = "Back to the ball as it was dealt."
pub const new_ball = "Here's a new ball."
pub const already_solved = "The ball is already solved."
pub const goodbye = "Goodbye."

pub fn greeting(is_resumed: Bool) -> Str {
  if is_resumed { return "Welcome back." }
  "Make every face show all five colors. Type a unit and a color, or help."
}

pub fn skipped(id: BallId) -> Text { "Skipped {id.name()}. {new_ball}" }

// Joins words as in "a, b and c".
fn listed(words: [Text]) -> Text {
  if words.size < 2 { return words.join("") }
  "{words[..words.size - 1].join(", ")} and {words[words.size - 1]}"
}

fn label(ball: Ball, unit: Unit) -> Text { "{number_of(unit)}{Char(ball.colors[unit].letter)}" }

// The swap's chain from one end to the other, as in "6G-1R-2G-8R".
fn chain(ball: Ball, swap: Swap) -> Text {
  members = ball.chain(swap)

  // A chain is found outward from the picked unit, so its last member is an end, if it has ends.
  var tip = members[members.size - 1]
  var path: List<Unit> = [tip]
  while members.first_where(unit => meet(tip, unit) and not path.has(unit)) is some(next) {
    path.push(next)
    tip = next
  }

  labels = path.map(unit => label(ball, unit)).join("-")
  if path.size > 2 and meet(path[0], tip) { "{labels} (a loop)" } else { labels }
}

pub fn swapped(before: Ball, swap: Swap) -> Text {
  "Swapped {before.colors[swap.unit].name} and {swap.color.name} along {chain(before, swap)}."
}

pub fn refusal(ball: Ball, swap: Swap, reason: Refusal) -> Text {
  match reason {
    :same_color => "Unit {number_of(swap.unit)} is already {swap.color.name}."
    :glued(unit) if unit == swap.unit => "Unit {number_of(unit)} is glued."
    :glued(unit) => "Unit {number_of(unit)} is glued, so the chain {chain(ball, swap)} can't swap."
  }
}

// Says what a swap would do, as in "would fix a and b, but spoil k".
fn outcome(ball: Ball, after: Ball) -> Text {
  if after.is_solved() { return "would solve the ball" }

  fixed = ball.wrong_faces().filter(face => after.shows_all_colors(face))
  spoiled = after.wrong_faces().filter(face => ball.shows_all_colors(face))
  match (fixed.is_empty(), spoiled.is_empty()) {
    (true, true) => "would leave the same faces wrong"
    (false, true) => "would fix {face_names(fixed)}"
    (true, false) => "would spoil {face_names(spoiled)}"
    (false, false) => "would fix {face_names(fixed)}, but spoil {face_names(spoiled)}"
  }
}

// Describes the swap without making it.
pub fn preview(ball: Ball, swap: Swap) -> Text {
  if ball.refusal(swap) is some(reason) { return refusal(ball, swap, reason) }
  after = ball.after(swap) else panic("a swap that isn't refused is legal")
  "The chain {chain(ball, swap)} {outcome(ball, after)}."
}

pub fn preview_all(ball: Ball, unit: Unit) -> Text {
  Color.all
    .filter(color => color != ball.colors[unit])
    .map(color => "{color.name.pad_start(6)}: {preview(ball, Swap { unit, color })}")
    .join("\n")
}

pub fn advice(ball: Ball, hint: Hint) -> Text {
  suggestion = "Try {number_of(hint.swap.unit)} {hint.swap.color.name}."
  promise = "The ball can be solved in {hint.swaps_left.with_noun("swap", "swaps")} from here."
  "{suggestion} {promise}\n{preview(ball, hint.swap)}"
}

// Names faces as in "a, c and k".
fn face_names(faces: [Face]) -> Text { listed(faces.map(face => copy face.name)) }

// Says what's wrong with a face, as in "(a) 1Y 2G 3B 4Y 5P  lacks red; repeats yellow".
fn face_fault(ball: Ball, face: Face) -> Text {
  units = face.units()
  lacking = ball.missing_colors(face).map(color => copy color.name)
  repeated = Color.all
    .filter(color => units.count(unit => ball.colors[unit] == color) > 1)
    .map(color => copy color.name)
  labels = units.map(unit => label(ball, unit).pad_start(3)).join(" ")
  "({face.name}) {labels}  lacks {listed(lacking)}; repeats {listed(repeated)}"
}

pub fn face_list(ball: Ball) -> Text {
  if ball.is_solved() { return "Every face shows all five colors." }
  ball.wrong_faces().map(face => face_fault(ball, face)).join("\n")
}

// As in "4 swaps, 1 over par, with hints".
fn score(swaps: Size, par: Size, is_hinted: Bool = false) -> Text {
  standing = match (swaps - par).sign() {
    0 => "right on par"
    1 => "{swaps - par} over par"
    else => "{par - swaps} under par"
  }

  "{swaps.with_noun("swap", "swaps")}, {standing}{if is_hinted { ", with hints" } else { "" }}"
}

// Names the wrong faces, or announces the win.
pub fn verdict(state: PlayState) -> Text {
  game = state.game
  ball = game.ball()
  if not ball.is_solved() {
    return "Faces still wrong: {face_names(ball.wrong_faces())}."
  }

  is_hinted = state.record.hinted.has(game.id)
  "Solved in {score(game.swap_count(), game.id.level.par, is_hinted)}! Type new for another ball."
}

pub fn status(game: Game) -> Text {
  id = game.id
  "Ball {id.number}, {id.level.name}. Swaps: {game.swap_count()}. Par: {id.level.par}."
}

// A line for each won or skipped ball, by level and then by number, and a line of totals.
pub fn record_list(record: Record) -> Text {
  ids = record.wins.keys() + record.skipped.keys()
  var text = ""
  for id in ids.sorted_by(ball => (Int(ball.level), ball.number)) {
    match record.wins.get(id) {
      some(win) => text.add("{id.name()}: {score(win.swaps, id.level.par, win.has_hints)}\n")
      none => text.add("{id.name()}: skipped\n")
    }
  }

  unaided = record.wins.count((_, win) => not win.has_hints)
  text.add("Balls solved: {record.wins.size}. Without hints: {unaided}.")
  text
}
