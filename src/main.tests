// These tests run the real main on a simulated machine.
import server/scenarios { run_command }

fn with_tool(scene: fn()) { scenarios.run(main, autostart: false, scene) }

// What the game prints for these lines of input, after its greeting.
fn answers(input: Str, arguments: Str = "--ball 1") -> Text {
  greeting = run_command(arguments).stdout
  outcome = run_command(arguments, input: input)
  expect outcome.exit_code == 0 and outcome.stderr == ""
  copy (outcome.stdout.strip_prefix(greeting) else panic("the greeting comes first"))
}

test "the greeting shows the ball and its wrong faces" with scenarios {
  with_tool(() => {
    greeting = run_command("--ball 1").stdout
    expect greeting.contains("[19G]  no R")
    expect greeting.contains("Faces still wrong: f, g, k and l.\nBall 1, easy. Swaps: 0.")
    expect run_command("--level hard").stdout.contains(", hard. Swaps: 0.")
  })
}

test "a swap is drawn, described and counted" with scenarios {
  with_tool(() => {
    output = answers("1 red\n")
    expect output.contains("'1R.")
    expect output.contains(
      "Swapped purple and red along 1P.\nFaces still wrong: a, b, f, g, k and l."
    )
    expect output.contains("Swaps: 1.")
  })
}

test "a refused swap or a mistake gets one line, and the game goes on" with scenarios {
  with_tool(() => {
    expect answers("7y\n12r\n1p\n31r\nfold\n") == """
      Unit 12 is glued, so the chain 12Y-7B can't swap.
      Unit 12 is glued.
      Unit 1 is already purple.
      Pick a unit by its number, from 1 to 30.
      That isn't a command. Type help to see them all.

      """
  })
}

test "faces lists the wrong faces in full" with scenarios {
  with_tool(() => {
    expect answers("faces") == """
      (f)  5Y 10P 19G 20B  6G  lacks red; repeats green
      (g) 26G 21P 12Y 13P 22B  lacks red; repeats purple
      (k) 30R 25Y 20B 11R 21P  lacks green; repeats red
      (l) 26G 27Y 28R 29B 30R  lacks purple; repeats red

      """
  })
}

test "nothing is read after quit" with scenarios {
  with_tool(() => { expect answers("quit\n1r\n") == "Goodbye.\n" })
}

test "a bad option exits with 2" with scenarios {
  with_tool(() => {
    expect run_command(each("--level brutal", "--ball -1", "--ball x")).exit_code == 2
  })
}

test "a preview marks the chain that the swap then changes, and changes nothing itself"
    with scenarios {
  with_tool(() => {
    preview = answers("preview 6 red\n")
    expect preview.contains("#6G#") and preview.contains("#11R#")
    expect preview.contains("The chain 11R-6G would fix f and k.")
    expect answers("preview 6 red\nshow\n") == preview + answers("show\n")
    expect answers("6 red\n").contains("along 11R-6G.")
  })
}

test "a preview of a unit lists its four chains" with scenarios {
  with_tool(() => {
    expect answers("p 7") == """
         red: The chain 7B would spoil b and c.
       green: The chain 2G-7B would spoil a and b.
      yellow: Unit 12 is glued, so the chain 12Y-7B can't swap.
      purple: The chain 22B-13P-7B-1P would spoil a and h.

      """
  })
}

test "undo and restart bring back the dealt ball" with scenarios {
  with_tool(() => {
    dealt = answers("show\n")
    expect answers("1r\n6r\nundo\nundo\nshow\n").ends_with(dealt)
    expect answers("1r\n6r\nrestart\nshow\n").ends_with(dealt)
    expect answers("1r\nrestart\nundo\n").ends_with("There's no swap to take back.\n")
  })
}

test "new deals the same ball as the options do, and keeps the level unless it's given"
    with scenarios {
  with_tool(() => {
    dealt = answers("show\n", "--level medium --ball 42")
    expect answers("1r\nnew medium 42\nshow\n").ends_with(dealt)
    expect answers("new medium\nnew 42\nshow\n").ends_with(dealt)
  })
}

// Asks for hints and types what they suggest, until there are none. Returns the swaps as input.
fn hinted_swaps(arguments: Str) -> Text {
  var input = ""
  while answers("{input}hint\n", arguments).cut_text("Try ").1 is some(advice) {
    input.add("{advice.cut('.').0}\n")
  }

  input
}

test "typing what the hints suggest wins the game" with scenarios {
  with_tool(() => {
    input = hinted_swaps("--ball 1")
    expect answers(input).count("Solved!") == 1
    expect answers("{input}faces\nhint\n")
      .ends_with("Every face shows all five colors.\nThe ball is already solved.\n")
    expect answers("{input}undo\n")
        .cut_text("Took back a swap.\n").1
        ?.starts_with("Faces still wrong")
      == true
  })
}
