// Answers each of the player's commands with the lines to print.
import colors { ColorSupport }
import ./ball { Ball, Color, Swap }
import ./commands { Command }
import ./dealing { BallId, Level }
import ./diagram
import ./game { Game }
import ./play_state { PlayState }
import ./shape { Unit }
import ./wording

pub type Session {
  pub readonly state: PlayState,
  palette: ColorSupport,
  pub readonly has_ended: Bool = false,
}
  // No command loses a win, makes one worse, takes back a hint or forgets a skipped ball.
  claim every method { @state.record.keeps(old @state.record) }

const help = """
  Make every face show all five colors: Red, Green, Blue, Yellow and Purple.

  Pick a unit and a second color. The chain through that unit runs from corner
  to corner for as long as those two colors alternate, and all of it swaps.
  A glued unit, shown as [12R], never changes, so its chains can't swap.
  Units 11 to 20 lie on the rim, and appear in both halves of the diagram.

    12 red, or 12r    swap the chain through unit 12, so that 12 becomes red
    preview 12 red    mark that chain with #, and say what it would do (p 12r)
    preview 12        list all four chains through unit 12
    faces             list what each wrong face lacks and repeats
    hint              suggest a swap that leads toward a solution; from then
                      on, a win on this ball counts as one with hints
    undo              take back your last swap (u)
    restart           go back to the ball as it was dealt
    new hard 42       start another ball; the level (easy, medium or hard) and
                      the ball's number are both optional
    next hard         start the lowest-numbered other ball that isn't in your
                      record; the level is optional
    skip              put this ball in your record as skipped, until you solve
                      it, and start the next; a ball with a win keeps its win
    record            list your best win for each ball; one without hints beats
                      any with hints, and otherwise fewer swaps is better
    show              draw the ball again (an empty line does too)
    help, quit

  Start with --save FILE to keep your game, your record and which balls are
  hinted. The same option resumes them. Without it, they last until you quit.
  """

pub fn Session.new(take state: PlayState, palette: ColorSupport) -> Session {
  Session { state, palette }
}

pub fn Session.greeting(self, is_resumed: Bool) -> Text {
  claim has_diagram(result, @state.game.ball(), [])

  if is_resumed { return @board("Welcome back.") }
  @board("Make every face show all five colors. Type a unit and a color, or help.")
}

pub fn Session.answer(edit self, line: Str) -> Text {
  // A command does to the game what it says, and a mistake does nothing. Parsing is only tested.
  claim if commands.parse(line) returns command {
    is_effect_of(command, old @state.game, @state.game)
      and @has_ended == (old @has_ended or command == :quit)
  } else {
    identical(self, old self)
  }

  claim if commands.parse(line) returns command {
    is_reply_to(command, old @state.game, @state.game, result)
  }

  claim if commands.parse(line) returns command { is_recorded(command, old @state, @state) }

  // A win that's entered is the one on the screen, and it doesn't hide a hint.
  claim every id, win in @state.record.wins {
    (old @state.record).wins.get(id) == win
      or (id == @state.game.id
        and @state.game.ball().is_solved()
        and win.swaps == @state.game.swap_count()
        and win.has_hints == @state.record.hinted.has(id))
  }

  // The player isn't sent back to a ball that was set aside, or left on the same one.
  claim if commands.parse(line) returns command and command is :next(_) | :skip {
    not @state.record.skipped.has(@state.game.id) and @state.game.id != (old @state.game).id
  }

  command = commands.parse(line) catch mistake { return mistake.message }
  @run(command)
}

// Whether `now` is what the command should make of the game.
spec fn is_effect_of(command: Command, was: Game, now: Game) -> Bool {
  match command {
    :preview(_) | :preview_all(_) | :record | :show | :faces | :help | :quit => identical(now, was)
    :swap(swap) => if was.ball().after(swap) is some(next) {
      now.has_deal_of(was) and now.history() == was.history() + [next]
    } else {
      identical(now, was)
    }
    :hint => now.has_deal_of(was) and now.history() == was.history()
    :undo => if was.swap_count() > 0 {
      now.has_deal_of(was) and now.history() + [was.ball()] == was.history()
    } else {
      identical(now, was)
    }
    :restart => now.has_deal_of(was) and now.history() == [was.dealt_ball()]
    :new(level, number) =>
      is_fresh(now, level else was.id.level) and (number is none or number == now.id.number)
    :next(level) => is_fresh(now, level else was.id.level)
    :skip => is_fresh(now, was.id.level)
  }
}

spec fn is_fresh(game: Game, level: Level) -> Bool {
  game.id.level == level
    and game.swap_count() == 0
    and not game.ball().is_solved()
    and game.ball().is_solvable_in(level.par)
}

// Whether the command has done to the record what it should, and `next` or `skip` has gone by it.
spec fn is_recorded(command: Command, was: PlayState, now: PlayState) -> Bool {
  (ball, id) = (was.game.ball(), was.game.id)
  match command {
    :swap(swap) if ball.after(swap) is some(next) and next.is_solved() =>
      now.record.has_entered(was.record, id, was.game.swap_count() + 1)
    :hint if not ball.is_solved() => now.record.has_marked(was.record, id)
    :next(_) => identical(now.record, was.record) and was.record.is_next(now.game.id, id)
    :skip => now.record.has_skipped(was.record, id) and was.record.is_next(now.game.id, id)
    else => identical(now.record, was.record)
  }
}

// Whether the reply draws what it should: the ball as it now is, with marks on just the chain that
// the previewed or hinted swap would change. The words below the diagram are only tested.
spec fn is_reply_to(command: Command, was: Game, now: Game, reply: Str) -> Bool {
  ball = now.ball()
  match command {
    :preview(swap) =>
      swap.color == ball.colors[swap.unit] or has_diagram(reply, ball, ball.chain(swap))
    :hint => ball.is_solved()
      or (now.suggested_swap() is some(swap) and has_diagram(reply, ball, ball.chain(swap)))
    :swap(_) | :undo => now.swap_count() == was.swap_count() or has_diagram(reply, ball, [])
    :restart | :new(_, _) | :next(_) | :skip | :show => has_diagram(reply, ball, [])
    :preview_all(_) | :record | :faces | :help | :quit => true
  }
}

spec fn has_diagram(reply: Str, ball: Ball, marked: [Unit]) -> Bool {
  any lines: List<Text> {
    diagram.depicts(lines, ball, marked)
      and reply.bytes.starts_with(['\n'] + lines.join("\n") + ['\n'])
  }
}

fn Session.run(edit self, command: Command) -> Text {
  claim is_reply_to(command, old @state.game, @state.game, result)
  claim is_effect_of(command, old @state.game, @state.game)
  claim is_recorded(command, old @state, @state)
  claim @has_ended == (old @has_ended or command == :quit)

  match command {
    :swap(swap) => @swap(swap)
    :preview(swap) => @preview(swap)
    :preview_all(unit) => @preview_all(unit)
    :hint => @hint()
    :undo => if @state.game.undo() {
      @board("Took back a swap.")
    } else {
      "There's no swap to take back."
    }
    :restart => {
      @state.game.restart()
      @board("Back to the ball as it was dealt.")
    }
    :new(level, number) => @deal(dealing.choose(level else @state.game.id.level, number))
    :next(level) => @deal(@state.record.next_ball(level else @state.game.id.level, @state.game.id))
    :skip => @skip()
    :record => wording.record_list(@state.record)
    :show => @board("")
    :faces => @faces()
    :help => help
    :quit => {
      @has_ended = true
      "Goodbye."
    }
  }
}

fn Session.deal(edit self, id: BallId, preface: Str = "") -> Text {
  @state.game = Game(id)
  @board("{preface}Here's a new ball.")
}

fn Session.skip(edit self) -> Text {
  id = @state.game.id
  @state.record.skip(id)
  @deal(@state.record.next_ball(id.level, id), "Skipped {id.name()}. ")
}

fn Session.swap(edit self, swap: Swap) -> Text {
  before = @state.game.ball()
  @state.game.swap(swap) catch reason { return wording.refusal(before, swap, reason) }
  if @state.game.ball().is_solved() {
    @state.record.enter(@state.game.id, @state.game.swap_count())
  }

  first = before.colors[swap.unit]
  @board("Swapped {first.name} and {swap.color.name} along {wording.chain(before, swap)}.")
}

fn Session.preview(self, swap: Swap) -> Text {
  ball = @state.game.ball()
  news = wording.preview(ball, swap)
  if ball.refusal(swap) == :same_color { news } else { @board(news, marked: ball.chain(swap)) }
}

fn Session.preview_all(self, unit: Unit) -> Text {
  ball = @state.game.ball()
  Color.all
    .filter(color => color != ball.colors[unit])
    .map(color => "{color.name.pad_start(6)}: {wording.preview(ball, Swap { unit, color })}")
    .join("\n")
}

fn Session.hint(edit self) -> Text {
  hint = @state.game.hint() else return "The ball is already solved."
  @state.record.mark_hinted(@state.game.id)
  ball = @state.game.ball()
  advice = "Try {shape.number_of(hint.swap.unit)} {hint.swap.color.name}."
  promise = "The ball can be solved in {hint.swaps_left.with_noun("swap", "swaps")} from here."
  @board("{advice} {promise}\n{wording.preview(ball, hint.swap)}", marked: ball.chain(hint.swap))
}

fn Session.faces(self) -> Text {
  ball = @state.game.ball()
  if ball.is_solved() { return "Every face shows all five colors." }
  ball.wrong_faces().map(face => wording.face_fault(ball, face)).join("\n")
}

// The diagram, with the news and the state of the game below it, where the player is typing.
fn Session.board(self, news: Str, marked: [Unit] = []) -> Text {
  claim has_diagram(result, @state.game.ball(), marked)

  picture = diagram.draw(@state.game.ball(), marked, @palette)
  var lines = List<Text>()
  if not news.is_empty() { lines.push(news) }
  lines.push(@verdict())
  lines.push(
    "Ball {@state.game.id.number}, {@state.game.id.level.name}. Swaps: {@state.game.swap_count()}. Par: {@state.game.id.level.par}."
  )
  "\n{picture.join("\n")}\n\n{lines.join("\n")}"
}

fn Session.verdict(self) -> Text {
  ball = @state.game.ball()
  if ball.is_solved() {
    score = wording.score(
      @state.game.swap_count(),
      @state.game.id.level.par,
      @state.record.hinted.has(@state.game.id),
    )
    return "Solved in {score}! Type new for another ball."
  }

  "Faces still wrong: {wording.face_names(ball.wrong_faces())}."
}
