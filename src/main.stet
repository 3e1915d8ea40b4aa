// Reads the player's commands a line at a time, and prints the answer to each.
import cli
import io
import system
import terminal
import ./dealing { BallId, Level }
import ./play_state { PlayState }
import ./record { Record }
import ./save_file { SaveFile }
import ./session { Session }

const closed_pipe_code = 141  // what a shell reports of any tool whose reader has left

// A coloring puzzle on a paper ball. Type help in the game for its rules and commands. There,
// record lists your best wins and which had hints, and next deals a ball that you haven't solved.
data Options {
  // how well the ball is scrambled and glued; easy by default, or as in the saved game
  level: Level?,
  // play this numbered ball, and not a random one
  ball: Size?,
  // keep the game, the record and which balls are hinted in FILE, and resume the game if FILE
  // exists. A different --level or --ball starts a fresh game, and keeps the rest. That's refused
  // if the saved game is in progress: it has swaps, and its ball isn't solved. At each change and
  // when you leave, FILE is made again if it's gone, empty or cut short. If it holds anything else,
  // or another game has opened it, this game stops and leaves it alone
  save: cli.File?,
}

Options is cli.Cli {
  level as "-l --level", ball as "-b --ball NUMBER", save as "-s --save FILE"
}

fn Options.names_another_ball(self, id: BallId) -> Bool {
  (@level is not none and @level != id.level) or (@ball is not none and @ball != id.number)
}

// How play starts.
data Opening { state: PlayState, is_resumed: Bool }

// The refusal of options that would throw away a game in progress.
data GameInProgress { path: Text, id: BallId }

GameInProgress is Shown {
  fn text(self) -> LogLine {
    advice: LogLine = "Leave out --level and --ball to resume it"
    "{@path}: it has a game in progress on {system.unquoted_line(@id.name())}. {advice}"
  }
}

// Opens the file, and decides whether to resume its game, start afresh or refuse the options.
fn choose_opening(options: Options, edit file: SaveFile?) -> Opening {
  // No option loses the record, and a game that's resumed is the saved one.
  claim every SaveFile.open(_) returned saved {
    if succeeds and saved is some(was) {
      identical(result.state.record, was.record)
        and (not result.is_resumed or identical(result.state, was))
    }
  }

  edit named = file else return fresh_opening(options)
  saved = named.open() else return fresh_opening(options)
  id = saved.game.id
  if not options.names_another_ball(id) { return Opening { state: saved, is_resumed: true } }
  if saved.game.is_in_progress() { fail GameInProgress { path: named.path.display(), id } }
  fresh_opening(options, default_level: id.level, record: saved.record)
}

fn fresh_opening(
  options: Options,
  default_level: Level = :easy,
  take record: Record = Record(),
) -> Opening {
  id = dealing.choose(options.level else default_level, options.ball)
  Opening { state: PlayState(id, record), is_resumed: false }
}

fn play(options: Options) {
  // No option throws away a game in progress: if play starts at all, it starts from that game.
  claim before Session.new(state, _) {
    every SaveFile.open(_) returned saved {
      if saved is some(was) and was.game.swap_count() > 0 and not was.game.ball().is_solved() {
        identical(state, was)
      }
    }
  }

  // What the session's claims describe is what's printed.
  claim before io.write_stdout(text) {
    if Session.answer called {
      last Session.answer returned reply and text == "{reply}\n".bytes
    } else {
      last Session.greeting returned greeting and text == "{greeting}\n".bytes
    }
  }

  // Each line is answered as it was typed, and the answer is printed before the next is read.
  claim before Session.answer(_, typed) {
    last io.Reader.read_line returned some(line) and typed == line.utf8_lossy()
  }

  claim before io.Reader.read_line(_, _) {
    Session.answer.calls.size == io.Reader.read_line.calls.size
      and io.write_stdout.calls.size == 1 + Session.answer.calls.size
      and last io.write_stdout returned _
  }

  // What's saved is the session as it is after its latest answer.
  claim before SaveFile.save_if_changed(_, state) { options.save is not none and is_current(state) }
  claim before SaveFile.ensure_saved(_, state) { options.save is not none and is_current(state) }

  // With a file, the greeting and each answer are printed only once their own save has succeeded.
  claim before SaveFile.save_if_changed(_, _) { save_count() == Session.answer.calls.size }
  claim before io.write_stdout(_) {
    options.save is none
      or (save_count() == 1 + Session.answer.calls.size and not has_failed_save())
  }

  // Play ends well only with a last save that looks at the file. After quit, that's the save for
  // its answer. At the end of the input, it's one more than the greeting and the answers had.
  claim before Session.answer(_, _) { SaveFile.ensure_saved never called }
  claim before SaveFile.save_if_changed(_, _) { SaveFile.ensure_saved never called }
  claim before SaveFile.ensure_saved(_, _) {
    save_count() == Session.answer.calls.size or last io.Reader.read_line returned none
  }

  claim if succeeds and options.save is not none { last SaveFile.ensure_saved returned _ }

  var file = options.save.map(name => SaveFile(name.path()))
  Opening { state, is_resumed } = choose_opening(options, edit file)
  var session = Session(state, terminal.palette(:output))
  var input = io.stdin(), reply = session.greeting(is_resumed)
  while not session.has_ended {
    invariant (file is none) == (options.save is none)
    invariant file is none or save_count() == Session.answer.calls.size

    if edit file is some(opened) { opened.save_if_changed(session.state) }
    io.write_stdout("{reply}\n")
    line = input.read_line() else break
    reply = session.answer(line.utf8_lossy())
  }

  // Leaving is the last chance to make the file again, so the answer to quit waits for that.
  if edit file is some(opened) { opened.ensure_saved(session.state) }
  if session.has_ended { io.write_stdout("{reply}\n") }
}

// Whether this is the session's state after its latest answer, or else at its start.
spec fn is_current(state: PlayState) -> Bool {
  if Session.answer called {
    last Session.answer(answered, _) returned _ and identical(state, answered.state)
  } else {
    last Session.new returned started and identical(state, started.state)
  }
}

spec fn save_count() -> Int {
  SaveFile.save_if_changed.calls.size + SaveFile.ensure_saved.calls.size
}

spec fn has_failed_save() -> Bool {
  SaveFile.save_if_changed failed or SaveFile.ensure_saved failed
}

fn main() -> u8 {
  options = cli.read<Options>("folds") catch e { return cli.report(e) }
  play(options) catch e {
    return match e {
      io.Error(error) if error.reason is :closed => closed_pipe_code
      else => io.report(1, "folds: {e}")
    }
  }

  0
}
