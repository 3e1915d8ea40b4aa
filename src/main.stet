// Reads the player's commands a line at a time, and prints the answer to each.
import cli
import io
import terminal
import ./dealing { Level }
import ./game { Game }
import ./session { Session }

const closed_pipe_code = 141  // what a shell reports of any tool whose reader has left

// A coloring puzzle on a paper ball. Type help in the game for its rules and commands.
data Options {
  level: Level = :easy,  // how well the ball is scrambled and glued
  ball: Size?,           // play this numbered ball, and not a random one
}

Options is cli.Cli { level as "-l --level", ball as "-b --ball NUMBER" }

fn play(options: Options) {
  // What the session's claims describe is what's printed.
  claim before io.write_stdout(text) {
    if Session.answer called {
      last Session.answer returned reply and text == "{reply}\n".bytes
    } else {
      last Session.greeting returned greeting and text == "{greeting}\n".bytes
    }
  }

  // Each line is answered as it was typed, and the answer is printed before the next is read.
  claim before Session.answer(_, typed) {
    last io.Reader.read_line returned some(line) and typed == line.utf8_lossy()
  }

  claim before io.Reader.read_line(_, _) {
    Session.answer.calls.size == io.Reader.read_line.calls.size
      and io.write_stdout.calls.size == 1 + Session.answer.calls.size
      and last io.write_stdout returned _
  }

  game = Game(options.level, options.ball else dealing.random_number())
  var session = Session(game, terminal.palette(:output))
  var input = io.stdin()
  io.write_stdout("{session.greeting()}\n")
  while not session.has_ended and input.read_line() is some(line) {
    io.write_stdout("{session.answer(line.utf8_lossy())}\n")
  }
}

fn main() -> u8 {
  options = cli.read<Options>("folds") catch e { return cli.report(e) }
  play(options) catch e {
    return if e.reason is :closed { closed_pipe_code } else { io.report(1, "folds: {e}") }
  }

  0
}
