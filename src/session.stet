// Carries out each of the player's commands, and decides what its answer draws and says. The
// sentences themselves are in wording.stet.
import colors { ColorSupport }
import ./ball { Ball, Swap }
import ./commands { Command }
import ./dealing { Level }
import ./diagram
import ./game { Game }
import ./play_state { PlayState }
import ./shape { Unit }
import ./wording

pub type Session {
  pub readonly state: PlayState,
  palette: ColorSupport,
  pub readonly has_ended: Bool = false,
}
  // No command loses a win, makes one worse, takes back a hint or forgets a skipped ball.
  claim every method { @state.record.keeps(old @state.record) }

pub fn Session.new(take state: PlayState, palette: ColorSupport) -> Session {
  Session { state, palette }
}

pub fn Session.greeting(self, is_resumed: Bool) -> Text {
  claim has_diagram(result, @state.game.ball(), [])

  @board(wording.greeting(is_resumed))
}

pub fn Session.answer(edit self, line: Str) -> Text {
  // A command does to the game what it says, and a mistake does nothing. Parsing is only tested.
  claim if commands.parse(line) returns command {
    is_effect_of(command, old @state.game, @state.game)
      and @has_ended == (old @has_ended or command == :quit)
  } else {
    identical(self, old self)
  }

  claim if commands.parse(line) returns command {
    is_reply_to(command, old @state.game, @state.game, result)
  }

  claim if commands.parse(line) returns command { is_recorded(command, old @state, @state) }

  // A win that's entered is the one on the screen, and it doesn't hide a hint.
  claim every id, win in @state.record.wins {
    (old @state.record).wins.get(id) == win
      or (id == @state.game.id
        and @state.game.ball().is_solved()
        and win.swaps == @state.game.swap_count()
        and win.has_hints == @state.record.hinted.has(id))
  }

  // The player isn't sent back to a ball that was set aside, or left on the same one.
  claim if commands.parse(line) returns command and command is :next(_) | :skip {
    not @state.record.skipped.has(@state.game.id) and @state.game.id != (old @state.game).id
  }

  command = commands.parse(line) catch mistake { return mistake.message }
  @run(command)
}

fn Session.run(edit self, command: Command) -> Text {
  claim is_reply_to(command, old @state.game, @state.game, result)
  claim is_effect_of(command, old @state.game, @state.game)
  claim is_recorded(command, old @state, @state)
  claim @has_ended == (old @has_ended or command == :quit)

  match command {
    :swap(swap) => @swap(swap)
    :preview(swap) => @preview(swap)
    :preview_all(unit) => wording.preview_all(@state.game.ball(), unit)
    :hint => @hint()
    :undo => if @state.game.undo() { @board(wording.undone) } else { wording.nothing_to_undo }
    :restart => {
      @state.game.restart()
      @board(wording.restarted)
    }
    :new(level, number) => {
      @state.game = Game(dealing.choose(level else @state.game.id.level, number))
      @board(wording.new_ball)
    }
    :next(level) => {
      @deal_next(level)
      @board(wording.new_ball)
    }
    :skip => @skip()
    :record => wording.record_list(@state.record)
    :show => @board("")
    :faces => wording.face_list(@state.game.ball())
    :help => wording.help
    :quit => {
      @has_ended = true
      wording.goodbye
    }
  }
}

fn Session.deal_next(edit self, level: Level? = none) {
  current = @state.game.id
  @state.game = Game(@state.record.next_ball(level else current.level, current))
}

fn Session.skip(edit self) -> Text {
  id = @state.game.id
  @state.record.skip(id)
  @deal_next()
  @board(wording.skipped(id))
}

fn Session.swap(edit self, swap: Swap) -> Text {
  edit game = @state.game
  before = game.ball()
  game.swap(swap) catch reason { return wording.refusal(before, swap, reason) }
  if game.ball().is_solved() { @state.record.enter(game.id, game.swap_count()) }
  @board(wording.swapped(before, swap))
}

fn Session.preview(self, swap: Swap) -> Text {
  ball = @state.game.ball()
  news = wording.preview(ball, swap)
  if ball.refusal(swap) == :same_color { news } else { @board(news, marked: ball.chain(swap)) }
}

fn Session.hint(edit self) -> Text {
  hint = @state.game.hint() else return wording.already_solved
  @state.record.mark_hinted(@state.game.id)
  ball = @state.game.ball()
  @board(wording.advice(ball, hint), marked: ball.chain(hint.swap))
}

// The diagram, with the news and the state of the game below it, where the player is typing.
fn Session.board(self, news: Str, marked: [Unit] = []) -> Text {
  claim has_diagram(result, @state.game.ball(), marked)

  picture = diagram.draw(@state.game.ball(), marked, @palette)
  var lines = List<Text>()
  if not news.is_empty() { lines.push(news) }
  lines.push(wording.verdict(@state))
  lines.push(wording.status(@state.game))
  "\n{picture.join("\n")}\n\n{lines.join("\n")}"
}

// The rest of this file defines the terms of the claims above, apart from the code that they check.

// Whether `now` is what the command should make of the game.
spec fn is_effect_of(command: Command, was: Game, now: Game) -> Bool {
  match command {
    :preview(_) | :preview_all(_) | :record | :show | :faces | :help | :quit => identical(now, was)
    :swap(swap) => if was.ball().after(swap) is some(next) {
      now.has_deal_of(was) and now.history() == was.history() + [next]
    } else {
      identical(now, was)
    }
    :hint => now.has_deal_of(was) and now.history() == was.history()
    :undo => if was.swap_count() > 0 {
      now.has_deal_of(was) and now.history() + [was.ball()] == was.history()
    } else {
      identical(now, was)
    }
    :restart => now.has_deal_of(was) and now.history() == [was.dealt_ball()]
    :new(level, number) =>
      is_fresh(now, level else was.id.level) and (number is none or number == now.id.number)
    :next(level) => is_fresh(now, level else was.id.level)
    :skip => is_fresh(now, was.id.level)
  }
}

spec fn is_fresh(game: Game, level: Level) -> Bool {
  game.id.level == level
    and game.swap_count() == 0
    and not game.ball().is_solved()
    and game.ball().is_solvable_in(level.par)
}

// Whether the command has done to the record what it should, and `next` or `skip` has gone by it.
spec fn is_recorded(command: Command, was: PlayState, now: PlayState) -> Bool {
  (ball, id) = (was.game.ball(), was.game.id)
  match command {
    :swap(swap) if ball.after(swap) is some(next) and next.is_solved() =>
      now.record.has_entered(was.record, id, was.game.swap_count() + 1)
    :hint if not ball.is_solved() => now.record.has_marked(was.record, id)
    :next(_) => identical(now.record, was.record) and was.record.is_next(now.game.id, id)
    :skip => now.record.has_skipped(was.record, id) and was.record.is_next(now.game.id, id)
    else => identical(now.record, was.record)
  }
}

// Whether the reply draws what it should: the ball as it now is, with marks on just the chain that
// the previewed or hinted swap would change. The words below the diagram are only tested.
spec fn is_reply_to(command: Command, was: Game, now: Game, reply: Str) -> Bool {
  ball = now.ball()
  match command {
    :preview(swap) =>
      swap.color == ball.colors[swap.unit] or has_diagram(reply, ball, ball.chain(swap))
    :hint => ball.is_solved()
      or (now.suggested_swap() is some(swap) and has_diagram(reply, ball, ball.chain(swap)))
    :swap(_) | :undo => now.swap_count() == was.swap_count() or has_diagram(reply, ball, [])
    :restart | :new(_, _) | :next(_) | :skip | :show => has_diagram(reply, ball, [])
    :preview_all(_) | :record | :faces | :help | :quit => true
  }
}

spec fn has_diagram(reply: Str, ball: Ball, marked: [Unit]) -> Bool {
  any lines: List<Text> {
    diagram.depicts(lines, ball, marked)
      and reply.bytes.starts_with(['\n'] + lines.join("\n") + ['\n'])
  }
}
