// The sentences that describe chains and faces to the player.
import ./ball { Ball, Color, Refusal, Swap }
import ./record { Record }
import ./shape { Face, Unit, meet, number_of }

// Joins words as in "a, b and c".
fn listed(words: [Text]) -> Text {
  if words.size < 2 { return words.join("") }
  "{words[..words.size - 1].join(", ")} and {words[words.size - 1]}"
}

fn label(ball: Ball, unit: Unit) -> Text { "{number_of(unit)}{Char(ball.colors[unit].letter)}" }

// The swap's chain from one end to the other, as in "6G-1R-2G-8R".
pub fn chain(ball: Ball, swap: Swap) -> Text {
  members = ball.chain(swap)

  // A chain is found outward from the picked unit, so its last member is an end, if it has ends.
  var tip = members[members.size - 1]
  var path: List<Unit> = [tip]
  while members.first_where(unit => meet(tip, unit) and not path.has(unit)) is some(next) {
    path.push(next)
    tip = next
  }

  labels = path.map(unit => label(ball, unit)).join("-")
  if path.size > 2 and meet(path[0], tip) { "{labels} (a loop)" } else { labels }
}

pub fn refusal(ball: Ball, swap: Swap, reason: Refusal) -> Text {
  match reason {
    :same_color => "Unit {number_of(swap.unit)} is already {swap.color.name}."
    :glued(unit) if unit == swap.unit => "Unit {number_of(unit)} is glued."
    :glued(unit) => "Unit {number_of(unit)} is glued, so the chain {chain(ball, swap)} can't swap."
  }
}

// Says what a swap would do, as in "would fix a and b, but spoil k".
fn outcome(ball: Ball, after: Ball) -> Text {
  if after.is_solved() { return "would solve the ball" }

  fixed = ball.wrong_faces().filter(face => after.shows_all_colors(face))
  spoiled = after.wrong_faces().filter(face => ball.shows_all_colors(face))
  match (fixed.is_empty(), spoiled.is_empty()) {
    (true, true) => "would leave the same faces wrong"
    (false, true) => "would fix {face_names(fixed)}"
    (true, false) => "would spoil {face_names(spoiled)}"
    (false, false) => "would fix {face_names(fixed)}, but spoil {face_names(spoiled)}"
  }
}

// Describes the swap without making it.
pub fn preview(ball: Ball, swap: Swap) -> Text {
  if ball.refusal(swap) is some(reason) { return refusal(ball, swap, reason) }
  after = ball.after(swap) else panic("a swap that isn't refused is legal")
  "The chain {chain(ball, swap)} {outcome(ball, after)}."
}

// Names faces as in "a, c and k".
pub fn face_names(faces: [Face]) -> Text { listed(faces.map(face => copy face.name)) }

// Says what's wrong with a face, as in "(a) 1Y 2G 3B 4Y 5P  lacks red; repeats yellow".
pub fn face_fault(ball: Ball, face: Face) -> Text {
  units = face.units()
  lacking = ball.missing_colors(face).map(color => copy color.name)
  repeated = Color.all
    .filter(color => units.count(unit => ball.colors[unit] == color) > 1)
    .map(color => copy color.name)
  labels = units.map(unit => label(ball, unit).pad_start(3)).join(" ")
  "({face.name}) {labels}  lacks {listed(lacking)}; repeats {listed(repeated)}"
}

// As in "4 swaps, 1 over par, with hints".
pub fn score(swaps: Size, par: Size, is_hinted: Bool = false) -> Text {
  standing = match (swaps - par).sign() {
    0 => "right on par"
    1 => "{swaps - par} over par"
    else => "{par - swaps} under par"
  }

  "{swaps.with_noun("swap", "swaps")}, {standing}{if is_hinted { ", with hints" } else { "" }}"
}

// A line for each won or skipped ball, by level and then by number, and a line of totals.
pub fn record_list(record: Record) -> Text {
  ids = record.wins.keys() + record.skipped.keys()
  var text = ""
  for id in ids.sorted_by(ball => (Int(ball.level), ball.number)) {
    best = record.wins.get(id).map(win => score(win.swaps, id.level.par, win.has_hints))
    text.add("{id.name()}: {best else "skipped"}\n")
  }

  unaided = record.wins.count((_, win) => not win.has_hints)
  "{text}Balls solved: {record.wins.size}. Without hints: {unaided}."
}
