// These check what the proofs leave out: reading the typed line, and the words around the diagram.
import ./dealing { BallId }
import ./save
import ./shape { Face }

type Turn = swap(Swap) | preview(Swap) | undo | restart | faces | mistake

// Five units show all five colors unless they repeat one.
fn modeled_wrong_faces(ball: Ball) -> List<Face> {
  Face.all.filter(face => Set.of(face.numbers.map(number => ball.colors[number - 1])).size < 5)
}

const not_in_word = ascii_set_where(byte => byte is not 'a'..='z')

// The faces that are named after `heading`, up to the end of its clause.
fn faces_after(heading: Str, reply: Str) -> List<Face> {
  rest = reply.cut_text(heading).1 else return []
  rest.cut('.').0.cut_text("but").0.split_in(not_in_word).filter_map(word => Face.from_name(word))
}

fn typed(swap: Swap) -> Text { "{swap.unit + 1} {swap.color.name}" }

test "the printed faces and counts agree with a plain list of balls" (turns: List<Turn>) {
  state = PlayState(BallId(:easy, 1))
  var session = Session(state, :plain), balls: List<Ball> = [state.game.ball()]
  for turn in turns {
    ball = balls[balls.size - 1]
    wrong = modeled_wrong_faces(ball)
    match turn {
      :swap(swap) => {
        reply = session.answer(typed(swap))
        news = "Swapped {ball.colors[swap.unit].name} and {swap.color.name} along"
        expect reply.contains(news) == (ball.after(swap) is not none)
        if ball.after(swap) is some(next) { balls.push(next) }
      }
      :preview(swap) => {
        reply = session.answer("preview {typed(swap)}")
        then = modeled_wrong_faces(ball.after(swap) else ball)
        solves = then.is_empty() and not wrong.is_empty()
        expect reply.contains("would solve the ball") == solves
        expect solves or faces_after("fix", reply) == wrong.filter(face => not then.has(face))
        expect faces_after("spoil", reply) == then.filter(face => not wrong.has(face))
      }
      :undo => {
        expect session.answer("undo").contains("Took back a swap.") == (balls.size > 1)
        balls.truncate(max(balls.size - 1, 1))
      }
      :restart => {
        _ = session.answer("restart")
        balls.truncate(1)
      }
      :faces => {
        listed = session.answer("faces").lines().filter_map(line => Face.from_name(line[1..2]))
        expect listed == wrong
      }
      :mistake => { expect session.answer("31 red").starts_with("Pick a unit") }
    }

    board = session.answer("show")
    now = balls[balls.size - 1]
    expect board.contains(diagram.draw(now).join("\n"))
    expect faces_after("Faces still wrong:", board) == modeled_wrong_faces(now)
    expect board.contains("Solved") == modeled_wrong_faces(now).is_empty()
    expect board.ends_with("Ball 1, easy. Swaps: {balls.size - 1}. Par: 3.")
  }
}

test "the README's three swaps win, and a further one takes the win away" {
  var session = Session(PlayState(BallId(:easy, 1)), :plain)
  expect not session.answer("2 green").contains("Solved")
  expect not session.answer("12 yellow").contains("Solved")
  expect session.answer("24 blue").contains("Solved in 3 swaps, right on par!")
  expect session.answer("24 purple")
    .contains("Faces still wrong: i and j.\nBall 1, easy. Swaps: 4.")
}

test "a hint on the dealt ball meets par, even after a detour with a hint of its own" {
  var session = Session(PlayState(BallId(:hard, 278)), :plain)
  for line in ["28 yellow", "21 yellow", "hint", "undo", "undo"] { _ = session.answer(line) }

  reply = session.answer("hint")
  expect reply.ends_with("Swaps: 0. Par: 8.")
  expect reply.contains("can be solved in 8 swaps")
}

test "each printed hint previews its own swap, and counts down from par to the win" {
  level = each(dealing.Level.all)
  var session = Session(PlayState(BallId(level, 42)), :plain)
  for left in reverse 1..=level.par {
    reply = session.answer("hint")
    suggestion = (reply.cut_text("Try ").1 else panic("an unsolved ball has a hint")).cut('.').0
    promise = if left == 1 { "1 swap" } else { "{left} swaps" }
    advice = "Try {suggestion}. The ball can be solved in {promise} from here.\n"
    expect reply.replace(advice, "") == session.answer("preview {suggestion}")
    expect session.answer(suggestion).contains("Solved") == (left == 1)
  }
}

// The answer to the last of these lines, in a game that starts on easy ball 1.
fn last_answer(lines: Str) -> Text {
  var session = Session(PlayState(BallId(:easy, 1)), :plain), reply = ""
  for line in lines.split(',') { reply = session.answer(line) }
  reply
}

const win = "2g,12y,24b"

test "a ball stays hinted through undo, restart, and leaving it and coming back" {
  before = each("hint", "6g,hint,undo", "hint,6g,restart", "hint,new 1", "hint,new 2,new 1")
  expect last_answer("{before},{win}")
    .contains("\nSolved in 3 swaps, right on par, with hints! Type new for another ball.\n")
}

test "a hint on another ball or on a solved one doesn't count, and nor does a preview" {
  before = each("new 2,hint,new 1", "new medium 1,hint,new easy 1", "{win},hint,restart", "p 2g")
  expect last_answer("{before},{win}").contains("Solved in 3 swaps, right on par! Type new")
}

test "a win is entered when it's made, and later hints and swaps leave it alone" {
  after = each("show", "24p", "undo", "restart", "new 2", "24p,hint,undo", "undo,hint,24b")
  expect last_answer("{win},{after},record")
    == "easy 1: 3 swaps, right on par\nBalls solved: 1. Without hints: 1."
}

test "a ball that's only been played or hinted isn't in the record" {
  expect last_answer("hint,2g,12y,p 24b,record") == "Balls solved: 0. Without hints: 0."
}

test "a long sitting keeps the best win for each of its four balls" {
  hard = "new hard 102,7b,4y,19b,10g,16y,4p,23g"
  twice = "new 1,2g,2b,2g,24b,12y,restart,hint,2g,24b,12y"
  expect last_answer("{hard},new easy 10,14b,29g,2p,{twice},new 2,19y,21y,22p,record") == """
    easy 1: 5 swaps, 2 over par
    easy 2: 3 swaps, right on par
    easy 10: 3 swaps, right on par
    hard 102: 7 swaps, 1 under par
    Balls solved: 4. Without hints: 4.
    """
}

// The level and the number of the ball that's in play after these lines.
fn ball_after(lines: Str) -> Text {
  title = last_answer("{lines},show").cut_text("\nBall ").1 else panic("a board has a title")
  copy title.cut('.').0
}

test ball_after {
  "next"                         => "2, easy"
  "next,next"                    => "1, easy"
  "new 0,next"                   => "1, easy"
  "hint,new 7,next"              => "1, easy"
  "2g,12y,24b,new 7,next"        => "2, easy"
  "2g,12y,24b,next,next"         => "3, easy"
  "2g,12y,24b,next medium"       => "1, medium"
  "next medium,next"             => "2, medium"
  "new 2,19y,21y,22p,next"       => "1, easy"
  "new 2,19y,21y,22p,new 1,next" => "3, easy"
  "next 3"                       => "1, easy"
  "skip,next"                    => "3, easy"
  "skip,next medium,next easy"   => "2, easy"
  "skip,next medium"             => "1, medium"
  "skip,new 1"                   => "1, easy"
  "new 2,skip,skip"              => "3, easy"
  "skip hard"                    => "1, easy"
}

expect last_answer("2g,next hard") == last_answer("2g,new hard 1")
expect last_answer("next 3") == "After next, you can name a level (easy, medium or hard)."

test "skip answers as next does, and names the ball that was left" {
  before = each("show", "2g,hint", win, "skip,new 1")
  expect last_answer("{before},skip")
    == last_answer("{before},next").replace("Here's", "Skipped easy 1. Here's")
}

test "skipping a ball that has a win leaves the win in the record, whatever the ball looks like" {
  after = each("show", "24p", "restart", "new 1", "skip,new 1")
  expect last_answer("{win},{after},skip,record")
    == "easy 1: 3 swaps, right on par\nBalls solved: 1. Without hints: 1."
}

type Visit = skip | next | new(SmallNumber) | solve
type SmallNumber = Int where 0 <= it <= 4
type Visits = List<Visit> where it.size <= 12
type Standing = skipped | won

test "skip, next and record agree with a plain list of easy balls" (visits: Visits) {
  set_time_limit(120s)  // Most lines deal a ball.
  var session = Session(PlayState(BallId(:easy, 1)), :plain), number = 1
  var standings = List<Standing?>.filled(20, none)
  for visit in visits {
    match visit {
      :skip | :next => {
        if visit == :skip and standings[number] is none { standings[number] = :skipped }
        _ = session.answer(if visit == :skip { "skip" } else { "next" })
        var lowest = 1
        while lowest == number or standings[lowest] is not none { lowest += 1 }
        number = lowest
      }
      :new(named) => {
        _ = session.answer("new {named}")
        number = named
      }
      :solve => {
        var scout = copy session.state.game
        while scout.hint() is some(hint) {
          scout.swap(hint.swap)
          _ = session.answer(typed(hint.swap))
        }

        standings[number] = :won
      }
    }

    var listed = ""
    for at, standing in standings {
      if standing == :skipped { listed.add("easy {at}: skipped\n") }
      if standing == :won { listed.add("easy {at}: 3 swaps, right on par\n") }
    }

    solved = standings.count(standing => standing == :won)
    expect session.answer("record") == "{listed}Balls solved: {solved}. Without hints: {solved}."
    expect session.answer("show").contains("\nBall {number}, easy.")
  }
}

// A hinted swap makes wins likely. A random `new` is left out, since it needn't repeat.
type Play =
  | swap(Swap)
  | follow_hint
  | hint
  | undo
  | restart
  | new(Bool)
  | next
  | skip
  | record
  | win

type Plays = List<Play> where it.size <= 10

fn lines_of(play: Play, session: Session) -> Text {
  match play {
    :swap(swap) => typed(swap)
    :follow_hint => {
      var scout = copy session.state.game
      if scout.hint() is some(hint) { "hint,{typed(hint.swap)}" } else { "hint" }
    }
    :new(is_first) => if is_first { "new 1" } else { "new 2" }
    :win => "new 1,{win}"
    :hint | :undo | :restart | :next | :skip | :record => copy play.name
  }
}

test "a session that's saved and resumed before every line answers as one that isn't" (
  plays: Plays,
) {
  set_time_limit(120s)  // Each line deals the ball again.
  var stayed = Session(PlayState(BallId(:easy, 1)), :plain)
  var contents = save.encode(stayed.state)
  for play in plays + [:record] {
    lines = lines_of(play, stayed)
    for line in lines.split(',') {
      var resumed = Session(save.decode(contents), :plain)
      expect resumed.answer(line) == stayed.answer(line)
      contents = save.encode(resumed.state)
    }
  }
}
