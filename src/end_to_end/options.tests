// The command line, and whether it resumes a saved game, starts a fresh one or is refused.
import server/scenarios { read_file_bytes, run_command }
import /src/main { expect_refusal, with_tool, without_diagrams, without_greeting }

test "a bad option is named, and exits with 2" with scenarios {
  with_tool(() => {
    (option, value) = each(("--level", "brutal"), ("--ball", "-1"), ("--ball", "x"))
    outcome = run_command("{option} {value}", input: "quit\n")
    expect outcome.exit_code == 2 and outcome.stdout == "" and outcome.stderr.contains(option)
  })
}

test "both kinds of help cover hints, the record, next and saving" with scenarios {
  with_tool(() => {
    help = if each(true, false) { without_greeting("help\n") } else { without_diagrams("--help") }
    for topic in ["hints", "record", "next", "--save FILE"] { expect help.contains(topic) }
  })
}

test "--help says when a game is refused, makes its file again or stops" with scenarios {
  with_tool(() => {
    help = without_diagrams("--help")
    for rule in ["in progress", "made again", "leaves it alone"] { expect help.contains(rule) }
  })
}

test "options that agree with the saved game resume it" with scenarios {
  with_tool(() => {
    _ = without_diagrams("-s game.sav -l medium -b 42")
    options = each("", "-l medium", "-b 42", "-l medium -b 42")
    expect without_diagrams("-s game.sav {options}").starts_with("Welcome back.\n")
  })
}

test "options that differ start the ball that new would deal, and that's saved at once"
    with scenarios {
  with_tool(() => {
    _ = without_diagrams("-s game.sav -b 1", "2g\n12y\n24b\nnew medium 42\n")
    (options, title) = each(
      ("-b 7", "Ball 7, medium."),
      ("-l medium -b 7", "Ball 7, medium."),
      ("-l easy -b 42", "Ball 42, easy."),
      ("-l easy", ", easy."),
    )
    fresh = without_diagrams("-s game.sav {options}")
    expect fresh.starts_with("Make every face") and fresh.contains("{title} Swaps: 0.")
    expect without_diagrams("-s game.sav", "record\n") == """
      Welcome back.
      {fresh.cut('\n').1 else ""}
      easy 1: 3 swaps, right on par
      Balls solved: 1. Without hints: 1.
      """
  })
}

test "another level alone deals a random ball, and not the saved number" with scenarios {
  with_tool(() => {
    _ = without_diagrams("-s game.sav -l medium -b 0")
    expect not without_diagrams("-s game.sav -l easy").contains("Ball 0,")
  })
}

fn in_progress(ball: Str) -> Text {
  "\"game.sav\": it has a game in progress on {ball}. Leave out --level and --ball to resume it"
}

test "a game in progress outlasts the same command, another level and a mistyped ball"
    with scenarios {
  with_tool(() => {
    _ = without_diagrams("--ball 1 --save game.sav", "skip\n18g\n")
    expect_refusal("--ball 1 --save game.sav", in_progress("easy 2"))
    expect_refusal("--level hard --save game.sav", in_progress("easy 2"))
    expect without_diagrams("--level easy --ball 2 --save game.sav", "record\nundo\nquit\n") == """
      Welcome back.
      Faces still wrong: b, g, h and l.
      Ball 2, easy. Swaps: 1. Par: 3.
      easy 1: skipped
      Balls solved: 0. Without hints: 0.
      Took back a swap.
      Faces still wrong: b, e, f, g, h and l.
      Ball 2, easy. Swaps: 0. Par: 3.
      Goodbye.
      """

    // A count of 0 and a solved ball can be left, but a ball that's swapped after its win can't.
    expect without_diagrams("--ball 1 --save game.sav", "2g\n12y\n24b\n")
      == without_diagrams("-b 1", "2g\n12y\n24b\n")
    past_win = "19y\n21y\n22p\n22g\n"
    expect without_diagrams("--ball 2 --save game.sav", past_win)
      == without_diagrams("-b 2", past_win)
    expect_refusal("--ball 22 --save game.sav", in_progress("easy 2"))
    expect without_diagrams("--save game.sav", "undo\nrecord\nquit\n") == """
      Welcome back.
      Faces still wrong: g and h.
      Ball 2, easy. Swaps: 4. Par: 3.
      Took back a swap.
      Solved in 3 swaps, right on par! Type new for another ball.
      Ball 2, easy. Swaps: 3. Par: 3.
      easy 1: 3 swaps, right on par
      easy 2: 3 swaps, right on par
      Balls solved: 2. Without hints: 2.
      Goodbye.
      """
  })
}

test "options that differ from a game in progress are refused, and leave its file alone"
    with scenarios {
  with_tool(() => {
    _ = without_diagrams("-s game.sav -b 1", "2g\n")
    before = read_file_bytes("game.sav")
    for options in ["-b 0", "-l easy -b 11", "-l medium", "-l medium -b 1"] {
      expect_refusal("-s game.sav {options}", in_progress("easy 1"))
      expect read_file_bytes("game.sav") == before
    }

    for options in ["", "-b 1", "-l easy", "-l easy -b 1"] {
      expect without_diagrams("-s game.sav {options}").starts_with("Welcome back.\n")
    }

    expect without_diagrams("-s game.sav", each("new 2\n", "next\n", "skip\n"))
      .contains("Ball 2, easy.")
  })
}
