// These tests run the real main on a simulated machine.
import server/scenarios {
  CommandResult, HostProcess, becomes_true, read_file_bytes, run_command, start_command,
}

pub fn with_tool(scene: fn()) { scenarios.run(main, autostart: false, scene) }

// What a run that ends well prints after its greeting, diagrams and all.
pub fn without_greeting(input: Str, arguments: Str = "--ball 1") -> Text {
  greeting = run_command(arguments).stdout
  outcome = run_command(arguments, input: input)
  expect outcome.exit_code == 0 and outcome.stderr == ""
  copy (outcome.stdout.strip_prefix(greeting) else panic("the greeting comes first"))
}

// What a run that ends well prints from its greeting on, without the diagrams.
pub fn without_diagrams(arguments: Str, input: Str = "") -> Text {
  outcome = run_command(arguments, input: input)
  expect outcome.exit_code == 0 and outcome.stderr == ""
  outcome.stdout.split_text("\nfront ")
    .map(part => copy (part.cut_text("\n\n").1 else part))
    .join("")
    .trim_suffix("\n")
}

pub fn expect_refusal(arguments: Str, message: Str) {
  expect run_command(arguments, input: "2g\n")
    == CommandResult { exit_code: 1, stderr: "folds: {message}\n" }
}

// Starts a game, and waits for its answer to the input.
pub fn playing(arguments: Str, input: Str, answer: Str) -> HostProcess {
  game = start_command(arguments)
  game.type_text(input)
  expect becomes_true(5s, () => game.stdout().contains(answer))
  game
}

pub fn contents_of(path: Str) -> List<u8> {
  read_file_bytes(path) else panic("the file is missing")
}

test "the greeting shows the ball and its wrong faces" with scenarios {
  with_tool(() => {
    greeting = run_command("--ball 1").stdout
    expect greeting.contains("[18R]       4B   no G")
    expect greeting.contains(
      "Faces still wrong: a, c, g, i and j.\nBall 1, easy. Swaps: 0. Par: 3."
    )
    expect run_command("--level hard").stdout.contains(", hard. Swaps: 0.")
  })
}

test "a swap is drawn, described and counted" with scenarios {
  with_tool(() => {
    output = without_greeting("2 green\n")
    expect output.contains(" 2G ")
    expect output.contains("Swapped blue and green along 2B.\nFaces still wrong: c, g, i and j.")
    expect output.contains("Swaps: 1.")
  })
}

test "a refused swap or a mistake gets one line, and the game goes on" with scenarios {
  with_tool(() => {
    expect without_greeting("6p\n1r\n2b\n31r\nfold\n") == """
      Unit 1 is glued, so the chain 1P-6R can't swap.
      Unit 1 is glued.
      Unit 2 is already blue.
      Pick a unit by its number, from 1 to 30.
      That isn't a command. Type help to see them all.

      """
  })
}

test "faces lists the wrong faces in full" with scenarios {
  with_tool(() => {
    expect without_greeting("faces") == """
      (a)  1P  2B  3R  4B  5Y  lacks green; repeats blue
      (c)  2B  7Y 13P 14R  8Y  lacks green; repeats yellow
      (g) 26B 21R 12B 13P 22G  lacks yellow; repeats blue
      (i) 28R 23P 16G 17Y 24P  lacks blue; repeats purple
      (j) 29G 24P 18R 19P 25Y  lacks blue; repeats purple

      """
  })
}

test "nothing is read after quit" with scenarios {
  with_tool(() => { expect without_greeting("quit\n2g\n") == "Goodbye.\n" })
}

test "a preview marks the chain that the swap then changes, and changes nothing itself"
    with scenarios {
  with_tool(() => {
    preview = without_greeting("preview 6 green\n")
    expect preview.contains("#6R#") and preview.contains("#11G#")
    expect preview.contains("The chain 21R-11G-6R would spoil f.")
    expect without_greeting("preview 6 green\nshow\n") == preview + without_greeting("show\n")
    expect without_greeting("6 green\n").contains("along 21R-11G-6R.")
  })
}

test "a preview marks a glued chain too, and its glued unit keeps its brackets" with scenarios {
  with_tool(() => {
    lines = without_greeting("preview 7 purple\n").lines().map(line => copy line)
    expect lines.filter(line => line.has('#')) == [
      `    /            ##o##            \         /       \             /       \`,
      `   /         ##5Y#    [1P]         \       /         \           /         \`,
      `  o--10G--o##             ##o###7Y##o     o   (g)     o--[30P]--o     (j)   o`,
      `  |        \      (a)      /        #     #  no Y    /           \   no B   |`,
      `[18R]       4B   no G     2B      #13P# #13P#      26B    (l)    29G      [18R]`,
      `  |   (e)    \           /    (c)   #     #        /               \        |`,
    ]
    expect lines.has("Unit 1 is glued, so the chain 5Y-1P-7Y-13P can't swap.")
  })
}

test "a preview of a unit's own color draws nothing" with scenarios {
  with_tool(() => {
    expect without_greeting("preview 7 yellow\n") == "Unit 7 is already yellow.\n"
  })
}

test "help gives the rules and every command, and leaves the game alone" with scenarios {
  with_tool(() => {
    help = without_greeting("help\n")
    expect help.starts_with("Make every face show all five colors: Red, Green, Blue, Yellow")
    for command in [
      "12 red", "preview 12 red", "preview 12", "faces", "hint", "undo", "restart", "new hard 42",
      "next hard", "skip", "record", "show", "help, quit",
    ] {
      expect help.contains("\n  {command}")
    }

    expect without_greeting("?\nshow\n") == help + without_greeting("show\n")
  })
}

test "a preview of a unit lists its four chains" with scenarios {
  with_tool(() => {
    expect without_greeting("p 7") == """
         red: The chain 7Y would spoil b.
       green: The chain 7Y would fix c, but spoil b.
        blue: The chain 15B-8Y-2B-7Y-12B would fix g, but spoil h.
      purple: Unit 1 is glued, so the chain 5Y-1P-7Y-13P can't swap.

      """
  })
}

test "undo and restart bring back the dealt ball" with scenarios {
  with_tool(() => {
    dealt = without_greeting("show\n")
    expect without_greeting("2g\n6g\nundo\nundo\nshow\n").ends_with(dealt)
    expect without_greeting("2g\n6g\nrestart\nshow\n").ends_with(dealt)
    expect without_greeting("2g\nrestart\nundo\n").ends_with("There's no swap to take back.\n")
  })
}

test "new deals the same ball as the options do, and keeps the level unless it's given"
    with scenarios {
  with_tool(() => {
    dealt = without_greeting("show\n", arguments: "--level medium --ball 42")
    expect without_greeting("2g\nnew medium 42\nshow\n").ends_with(dealt)
    expect without_greeting("new medium\nnew 42\nshow\n").ends_with(dealt)
  })
}

test "without a number, new doesn't always deal the same ball" with scenarios {
  with_tool(() => {
    output = without_greeting("new\nnew\nnew\n")
    titles = output.lines().filter(line => line.starts_with("Ball ")).map(line => copy line)
    expect titles.size == 3 and Set.of(titles).size > 1
  })
}

// Asks for hints and types what they suggest, until there are none. Returns the swaps as input.
fn hinted_swaps(arguments: Str) -> Text {
  var input = ""
  while without_greeting("{input}hint\n", arguments: arguments).cut_text("Try ").1 is some(advice) {
    input.add("{advice.cut('.').0}\n")
  }

  input
}

test "typing what the hints suggest wins the game" with scenarios {
  with_tool(() => {
    input = hinted_swaps("--ball 1")
    expect without_greeting(input).count("Solved in 3 swaps, right on par!") == 1
    expect without_greeting("{input}faces\nhint\n")
      .ends_with("Every face shows all five colors.\nThe ball is already solved.\n")
    expect without_greeting("{input}undo\n")
        .cut_text("Took back a swap.\n").1
        ?.starts_with("Faces still wrong")
      == true
  })
}

test "colors are only sent to a terminal, and not under NO_COLOR" with scenarios {
  with_tool(() => {
    expect run_command("--ball 1", input: "quit\n", has_terminal: true).stdout.contains("35m[1P]")
    expect not run_command("NO_COLOR=1 --ball 1", input: "quit\n", has_terminal: true).stdout
      .has(27)
    expect not run_command("--ball 1").stdout.has(27)
  })
}

test "the game, the record and the hinted balls are kept through five sittings on one file"
    with scenarios {
  with_tool(() => {
    expect without_diagrams("--save game.sav --ball 1", "record\n2g\n2b\n2g\nquit\n") == """
      Make every face show all five colors. Type a unit and a color, or help.
      Faces still wrong: a, c, g, i and j.
      Ball 1, easy. Swaps: 0. Par: 3.
      Balls solved: 0. Without hints: 0.
      Swapped blue and green along 2B.
      Faces still wrong: c, g, i and j.
      Ball 1, easy. Swaps: 1. Par: 3.
      Swapped green and blue along 2G.
      Faces still wrong: a, c, g, i and j.
      Ball 1, easy. Swaps: 2. Par: 3.
      Swapped blue and green along 2B.
      Faces still wrong: c, g, i and j.
      Ball 1, easy. Swaps: 3. Par: 3.
      Goodbye.
      """

    second = "undo\n2g\n12y\n24b\nhint\nrecord\nnext\nhint\n"
    expect without_diagrams("--save game.sav", second) == """
      Welcome back.
      Faces still wrong: c, g, i and j.
      Ball 1, easy. Swaps: 3. Par: 3.
      Took back a swap.
      Faces still wrong: a, c, g, i and j.
      Ball 1, easy. Swaps: 2. Par: 3.
      Swapped blue and green along 2B.
      Faces still wrong: c, g, i and j.
      Ball 1, easy. Swaps: 3. Par: 3.
      Swapped blue and yellow along 7Y-12B.
      Faces still wrong: i and j.
      Ball 1, easy. Swaps: 4. Par: 3.
      Swapped purple and blue along 24P.
      Solved in 5 swaps, 2 over par! Type new for another ball.
      Ball 1, easy. Swaps: 5. Par: 3.
      The ball is already solved.
      easy 1: 5 swaps, 2 over par
      Balls solved: 1. Without hints: 1.
      Here's a new ball.
      Faces still wrong: b, e, f, g, h and l.
      Ball 2, easy. Swaps: 0. Par: 3.
      Try 19 yellow. The ball can be solved in 3 swaps from here.
      The chain 18Y-19G would fix e and f.
      Faces still wrong: b, e, f, g, h and l.
      Ball 2, easy. Swaps: 0. Par: 3.
      """

    expect without_diagrams("-s game.sav --level easy", "restart\n19y\n21y\n22p\nrecord\n") == """
      Welcome back.
      Faces still wrong: b, e, f, g, h and l.
      Ball 2, easy. Swaps: 0. Par: 3.
      Back to the ball as it was dealt.
      Faces still wrong: b, e, f, g, h and l.
      Ball 2, easy. Swaps: 0. Par: 3.
      Swapped green and yellow along 18Y-19G.
      Faces still wrong: b, g, h and l.
      Ball 2, easy. Swaps: 1. Par: 3.
      Swapped green and yellow along 30Y-21G-12Y.
      Faces still wrong: g and h.
      Ball 2, easy. Swaps: 2. Par: 3.
      Swapped green and purple along 22G.
      Solved in 3 swaps, right on par, with hints! Type new for another ball.
      Ball 2, easy. Swaps: 3. Par: 3.
      easy 1: 5 swaps, 2 over par
      easy 2: 3 swaps, right on par, with hints
      Balls solved: 2. Without hints: 1.
      """

    fourth = "2g\n24b\n12y\nrecord\nnew 2\n19y\n21y\n22p\n"
    expect without_diagrams("--save game.sav --ball 1", fourth) == """
      Make every face show all five colors. Type a unit and a color, or help.
      Faces still wrong: a, c, g, i and j.
      Ball 1, easy. Swaps: 0. Par: 3.
      Swapped blue and green along 2B.
      Faces still wrong: c, g, i and j.
      Ball 1, easy. Swaps: 1. Par: 3.
      Swapped purple and blue along 24P.
      Faces still wrong: c and g.
      Ball 1, easy. Swaps: 2. Par: 3.
      Swapped blue and yellow along 7Y-12B.
      Solved in 3 swaps, right on par! Type new for another ball.
      Ball 1, easy. Swaps: 3. Par: 3.
      easy 1: 3 swaps, right on par
      easy 2: 3 swaps, right on par, with hints
      Balls solved: 2. Without hints: 1.
      Here's a new ball.
      Faces still wrong: b, e, f, g, h and l.
      Ball 2, easy. Swaps: 0. Par: 3.
      Swapped green and yellow along 18Y-19G.
      Faces still wrong: b, g, h and l.
      Ball 2, easy. Swaps: 1. Par: 3.
      Swapped green and yellow along 30Y-21G-12Y.
      Faces still wrong: g and h.
      Ball 2, easy. Swaps: 2. Par: 3.
      Swapped green and purple along 22G.
      Solved in 3 swaps, right on par, with hints! Type new for another ball.
      Ball 2, easy. Swaps: 3. Par: 3.
      """

    expect without_diagrams("--save game.sav", "record\nNEXT\nnext hard\nnext\nnext 3\n") == """
      Welcome back.
      Solved in 3 swaps, right on par, with hints! Type new for another ball.
      Ball 2, easy. Swaps: 3. Par: 3.
      easy 1: 3 swaps, right on par
      easy 2: 3 swaps, right on par, with hints
      Balls solved: 2. Without hints: 1.
      Here's a new ball.
      Faces still wrong: c, e and j.
      Ball 3, easy. Swaps: 0. Par: 3.
      Here's a new ball.
      Faces still wrong: a, b, d, e, f, h, i, k and l.
      Ball 1, hard. Swaps: 0. Par: 8.
      Here's a new ball.
      Faces still wrong: a, b, c, d, e, f, g, h, i, j, k and l.
      Ball 2, hard. Swaps: 0. Par: 8.
      After next, you can name a level (easy, medium or hard).
      """
  })
}

test "skip names the ball that was left, and the record lists it" with scenarios {
  with_tool(() => {
    expect without_diagrams("--ball 1", "skip\n19y\n21y\n22p\nrecord\nnext\nquit\n") == """
      Make every face show all five colors. Type a unit and a color, or help.
      Faces still wrong: a, c, g, i and j.
      Ball 1, easy. Swaps: 0. Par: 3.
      Skipped easy 1. Here's a new ball.
      Faces still wrong: b, e, f, g, h and l.
      Ball 2, easy. Swaps: 0. Par: 3.
      Swapped green and yellow along 18Y-19G.
      Faces still wrong: b, g, h and l.
      Ball 2, easy. Swaps: 1. Par: 3.
      Swapped green and yellow along 30Y-21G-12Y.
      Faces still wrong: g and h.
      Ball 2, easy. Swaps: 2. Par: 3.
      Swapped green and purple along 22G.
      Solved in 3 swaps, right on par! Type new for another ball.
      Ball 2, easy. Swaps: 3. Par: 3.
      easy 1: skipped
      easy 2: 3 swaps, right on par
      Balls solved: 1. Without hints: 1.
      Here's a new ball.
      Faces still wrong: c, e and j.
      Ball 3, easy. Swaps: 0. Par: 3.
      Goodbye.
      """
  })
}

test "skip gets past two hard balls, and next doesn't go back to them" with scenarios {
  with_tool(() => {
    input = "next\nnext\n7b\nSKIP\nskip\nnext\nnext easy\nnext hard\nskip hard\nrecord\n"
    expect without_diagrams("--level hard --ball 1", input) == """
      Make every face show all five colors. Type a unit and a color, or help.
      Faces still wrong: a, b, d, e, f, h, i, k and l.
      Ball 1, hard. Swaps: 0. Par: 8.
      Here's a new ball.
      Faces still wrong: a, b, c, d, e, f, g, h, i, j, k and l.
      Ball 2, hard. Swaps: 0. Par: 8.
      Here's a new ball.
      Faces still wrong: a, b, d, e, f, h, i, k and l.
      Ball 1, hard. Swaps: 0. Par: 8.
      Unit 7 is glued.
      Skipped hard 1. Here's a new ball.
      Faces still wrong: a, b, c, d, e, f, g, h, i, j, k and l.
      Ball 2, hard. Swaps: 0. Par: 8.
      Skipped hard 2. Here's a new ball.
      Faces still wrong: a, b, d, e, g, h, i, j and k.
      Ball 3, hard. Swaps: 0. Par: 8.
      Here's a new ball.
      Faces still wrong: b, c, d, e, f, g, h, i, j, k and l.
      Ball 4, hard. Swaps: 0. Par: 8.
      Here's a new ball.
      Faces still wrong: a, c, g, i and j.
      Ball 1, easy. Swaps: 0. Par: 3.
      Here's a new ball.
      Faces still wrong: a, b, d, e, g, h, i, j and k.
      Ball 3, hard. Swaps: 0. Par: 8.
      That isn't a command. Type help to see them all.
      hard 1: skipped
      hard 2: skipped
      Balls solved: 0. Without hints: 0.
      """
  })
}

test "a skipped ball can be dealt and skipped again, and stays skipped until it's solved"
    with scenarios {
  with_tool(() => {
    input = "hint\n2g\nskip\nnew 1\nrecord\nskip\nrecord\nnew 1\n2g\n24b\n12y\nrecord\n"
    expect without_diagrams("--ball 1", input) == """
      Make every face show all five colors. Type a unit and a color, or help.
      Faces still wrong: a, c, g, i and j.
      Ball 1, easy. Swaps: 0. Par: 3.
      Try 2 green. The ball can be solved in 3 swaps from here.
      The chain 2B would fix a.
      Faces still wrong: a, c, g, i and j.
      Ball 1, easy. Swaps: 0. Par: 3.
      Swapped blue and green along 2B.
      Faces still wrong: c, g, i and j.
      Ball 1, easy. Swaps: 1. Par: 3.
      Skipped easy 1. Here's a new ball.
      Faces still wrong: b, e, f, g, h and l.
      Ball 2, easy. Swaps: 0. Par: 3.
      Here's a new ball.
      Faces still wrong: a, c, g, i and j.
      Ball 1, easy. Swaps: 0. Par: 3.
      easy 1: skipped
      Balls solved: 0. Without hints: 0.
      Skipped easy 1. Here's a new ball.
      Faces still wrong: b, e, f, g, h and l.
      Ball 2, easy. Swaps: 0. Par: 3.
      easy 1: skipped
      Balls solved: 0. Without hints: 0.
      Here's a new ball.
      Faces still wrong: a, c, g, i and j.
      Ball 1, easy. Swaps: 0. Par: 3.
      Swapped blue and green along 2B.
      Faces still wrong: c, g, i and j.
      Ball 1, easy. Swaps: 1. Par: 3.
      Swapped purple and blue along 24P.
      Faces still wrong: c and g.
      Ball 1, easy. Swaps: 2. Par: 3.
      Swapped blue and yellow along 7Y-12B.
      Solved in 3 swaps, right on par, with hints! Type new for another ball.
      Ball 1, easy. Swaps: 3. Par: 3.
      easy 1: 3 swaps, right on par, with hints
      Balls solved: 1. Without hints: 0.
      """
  })
}

test "skipped balls take their usual places in the record" with scenarios {
  with_tool(() => {
    input = "skip\nnew 9\nskip\nnew easy 0\nskip\nnew 10\n14b\n29g\n2p\nnew hard 2\nskip\nrecord\n"
    expect without_diagrams("--level medium --ball 10", input) == """
      Make every face show all five colors. Type a unit and a color, or help.
      Faces still wrong: a, d, i, j and l.
      Ball 10, medium. Swaps: 0. Par: 5.
      Skipped medium 10. Here's a new ball.
      Faces still wrong: a, b, c, d, h, i, k and l.
      Ball 1, medium. Swaps: 0. Par: 5.
      Here's a new ball.
      Faces still wrong: d, e, f, i, j, k and l.
      Ball 9, medium. Swaps: 0. Par: 5.
      Skipped medium 9. Here's a new ball.
      Faces still wrong: a, b, c, d, h, i, k and l.
      Ball 1, medium. Swaps: 0. Par: 5.
      Here's a new ball.
      Faces still wrong: f, g, h, k and l.
      Ball 0, easy. Swaps: 0. Par: 3.
      Skipped easy 0. Here's a new ball.
      Faces still wrong: a, c, g, i and j.
      Ball 1, easy. Swaps: 0. Par: 3.
      Here's a new ball.
      Faces still wrong: c, f, g, i and l.
      Ball 10, easy. Swaps: 0. Par: 3.
      Swapped green and blue along 22B-14G.
      Faces still wrong: c, f, i and l.
      Ball 10, easy. Swaps: 1. Par: 3.
      Swapped purple and green along 24G-29P.
      Faces still wrong: c and f.
      Ball 10, easy. Swaps: 2. Par: 3.
      Swapped red and purple along 6R-1P-2R.
      Solved in 3 swaps, right on par! Type new for another ball.
      Ball 10, easy. Swaps: 3. Par: 3.
      Here's a new ball.
      Faces still wrong: a, b, c, d, e, f, g, h, i, j, k and l.
      Ball 2, hard. Swaps: 0. Par: 8.
      Skipped hard 2. Here's a new ball.
      Faces still wrong: a, b, d, e, f, h, i, k and l.
      Ball 1, hard. Swaps: 0. Par: 8.
      easy 0: skipped
      easy 10: 3 swaps, right on par
      medium 9: skipped
      medium 10: skipped
      hard 2: skipped
      Balls solved: 1. Without hints: 1.
      """
  })
}

test "skipped balls are kept through four sittings on one file" with scenarios {
  with_tool(() => {
    expect without_diagrams("--save game.sav --ball 1", "skip\nskip\n") == """
      Make every face show all five colors. Type a unit and a color, or help.
      Faces still wrong: a, c, g, i and j.
      Ball 1, easy. Swaps: 0. Par: 3.
      Skipped easy 1. Here's a new ball.
      Faces still wrong: b, e, f, g, h and l.
      Ball 2, easy. Swaps: 0. Par: 3.
      Skipped easy 2. Here's a new ball.
      Faces still wrong: c, e and j.
      Ball 3, easy. Swaps: 0. Par: 3.
      """

    expect without_diagrams("--save game.sav", "record\nnext\nundo\n") == """
      Welcome back.
      Faces still wrong: c, e and j.
      Ball 3, easy. Swaps: 0. Par: 3.
      easy 1: skipped
      easy 2: skipped
      Balls solved: 0. Without hints: 0.
      Here's a new ball.
      Faces still wrong: d, e, h, j and l.
      Ball 4, easy. Swaps: 0. Par: 3.
      There's no swap to take back.
      """

    expect without_diagrams("--save game.sav --ball 2", "record\n19y\n21y\n22p\n") == """
      Make every face show all five colors. Type a unit and a color, or help.
      Faces still wrong: b, e, f, g, h and l.
      Ball 2, easy. Swaps: 0. Par: 3.
      easy 1: skipped
      easy 2: skipped
      Balls solved: 0. Without hints: 0.
      Swapped green and yellow along 18Y-19G.
      Faces still wrong: b, g, h and l.
      Ball 2, easy. Swaps: 1. Par: 3.
      Swapped green and yellow along 30Y-21G-12Y.
      Faces still wrong: g and h.
      Ball 2, easy. Swaps: 2. Par: 3.
      Swapped green and purple along 22G.
      Solved in 3 swaps, right on par! Type new for another ball.
      Ball 2, easy. Swaps: 3. Par: 3.
      """

    expect without_diagrams("--save game.sav", "record\nnext\n") == """
      Welcome back.
      Solved in 3 swaps, right on par! Type new for another ball.
      Ball 2, easy. Swaps: 3. Par: 3.
      easy 1: skipped
      easy 2: 3 swaps, right on par
      Balls solved: 1. Without hints: 1.
      Here's a new ball.
      Faces still wrong: c, e and j.
      Ball 3, easy. Swaps: 0. Par: 3.
      """
  })
}
