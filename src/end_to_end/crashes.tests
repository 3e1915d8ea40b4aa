// A game is killed, its disk fails, or another game wants its file.
import tasks
import server/scenarios { power_loss, read_file_bytes, run_command, set_disk_fault }
import /src/main { expect_refusal, playing, with_tool, without_diagrams }

test "a running game keeps others from its file, and a killed one doesn't" with scenarios {
  with_tool(() => {
    first = playing("-s game.sav -b 1", "2g\n", "Swaps: 1.")
    before = read_file_bytes("game.sav")
    expect_refusal("-s game.sav {each("", "-b 2")}", `"game.sav": another game is using it`)
    expect read_file_bytes("game.sav") == before
    expect without_diagrams("-s other.sav -b 1").contains("Swaps: 0.")

    first.signal(:kill)
    expect first.wait_for_exit(5s) is not none
    expect without_diagrams("-s game.sav").ends_with("Ball 1, easy. Swaps: 1. Par: 3.")
  })
}

test "a change that can't be saved isn't answered, and the last good save stays" with scenarios {
  with_tool(() => {
    game = playing("-s game.sav -b 1", "2g\n12y\n", "Swaps: 2.")
    seen = game.stdout()
    set_disk_fault(:full)
    game.type_text(each("24b\n", "hint\n", "undo\n", "restart\n", "new 2\n", "next\n", "skip\n"))
    expect game.wait_for_exit(5s) == 1
    expect game.stdout() == seen and game.stderr().contains(`"game.sav": can't save it`)

    set_disk_fault(:ok)
    expect without_diagrams("-s game.sav", "24b\n").contains("Solved in 3 swaps, right on par!")
  })
}

test "whatever stops the game, its file opens again with every change that was answered"
    with scenarios {
  set_time_limit(120s)
  with_tool(() => {
    lines = ["2g\n", "12y\n", "hint\n", "24b\n"]
    stopped = simulate(() => run_command("-s game.sav -b 1", input: lines.join("")))
    if each(false, true) { power_loss() }

    // The greeting and each answer draw one board. The change after those may have been saved too.
    boards = stopped.stdout.count("Ball 1, easy.")
    probe = "show\nrecord\nrestart\n2g\n12y\n24b\n"
    resumed = without_diagrams("-s game.sav -b 1", probe)
    expect boards == 0 or resumed.starts_with("Welcome back.")
    expect [max(boards - 1, 0), min(boards, lines.size)].any(done => {
      before = without_diagrams("-b 1", lines[..done].join(""))
      unbroken = without_diagrams("-b 1", lines[..done].join("") + probe)
      resumed.ends_with(unbroken[before.size..])
    })
  })
}

test "games that race for one file lose no win" with scenarios {
  set_time_limit(120s)
  with_tool(() => {
    if each(false, true) { _ = without_diagrams("-s game.sav -b 3") }
    inputs = ["2g\n12y\n24b\n", "19y\n21y\n22p\n"]
    outcomes = simulate(only: [], () => tasks.map_index(2, at => {
      run_command("-s game.sav -b {at + 1}", input: inputs[at])
    }))

    // A game either plays to its end or is refused before its greeting.
    record = without_diagrams("-s game.sav", "record\n")
    expect outcomes.any(outcome => outcome.exit_code == 0)
    for at, outcome in outcomes {
      expect outcome.exit_code == 0 or (outcome.exit_code == 1 and outcome.stdout == "")
      expect record.contains("easy {at + 1}: 3 swaps") == (outcome.exit_code == 0)
    }
  })
}
