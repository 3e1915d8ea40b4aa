// These tests run the real main on a simulated machine.
import codec
import sim
import tasks
import server/scenarios {
  CommandResult, HostProcess, becomes_true, main_host, power_loss, read_file_bytes, remove_file,
  run_command, set_disk_fault, start_command, write_file,
}

fn with_tool(scene: fn()) { scenarios.run(main, autostart: false, scene) }

// What a run that ends well prints after its greeting, diagrams and all.
fn without_greeting(input: Str, arguments: Str = "--ball 1") -> Text {
  greeting = run_command(arguments).stdout
  outcome = run_command(arguments, input: input)
  expect outcome.exit_code == 0 and outcome.stderr == ""
  copy (outcome.stdout.strip_prefix(greeting) else panic("the greeting comes first"))
}

// What a run that ends well prints from its greeting on, without the diagrams.
fn without_diagrams(arguments: Str, input: Str = "") -> Text {
  outcome = run_command(arguments, input: input)
  expect outcome.exit_code == 0 and outcome.stderr == ""
  outcome.stdout.split_text("\nfront ")
    .map(part => copy (part.cut_text("\n\n").1 else part))
    .join("")
    .trim_suffix("\n")
}

fn expect_refusal(arguments: Str, message: Str) {
  expect run_command(arguments, input: "2g\n")
    == CommandResult { exit_code: 1, stderr: "folds: {message}\n" }
}

// Starts a game, and waits for its answer to the input.
fn playing(arguments: Str, input: Str, answer: Str) -> HostProcess {
  game = start_command(arguments)
  game.type_text(input)
  expect becomes_true(5s, () => game.stdout().contains(answer))
  game
}

fn contents_of(path: Str) -> List<u8> { read_file_bytes(path) else panic("the file is missing") }

test "the greeting shows the ball and its wrong faces" with scenarios {
  with_tool(() => {
    greeting = run_command("--ball 1").stdout
    expect greeting.contains("[18R]       4B   no G")
    expect greeting.contains(
      "Faces still wrong: a, c, g, i and j.\nBall 1, easy. Swaps: 0. Par: 3."
    )
    expect run_command("--level hard").stdout.contains(", hard. Swaps: 0.")
  })
}

test "a swap is drawn, described and counted" with scenarios {
  with_tool(() => {
    output = without_greeting("2 green\n")
    expect output.contains(" 2G ")
    expect output.contains("Swapped blue and green along 2B.\nFaces still wrong: c, g, i and j.")
    expect output.contains("Swaps: 1.")
  })
}

test "a refused swap or a mistake gets one line, and the game goes on" with scenarios {
  with_tool(() => {
    expect without_greeting("6p\n1r\n2b\n31r\nfold\n") == """
      Unit 1 is glued, so the chain 1P-6R can't swap.
      Unit 1 is glued.
      Unit 2 is already blue.
      Pick a unit by its number, from 1 to 30.
      That isn't a command. Type help to see them all.

      """
  })
}

test "faces lists the wrong faces in full" with scenarios {
  with_tool(() => {
    expect without_greeting("faces") == """
      (a)  1P  2B  3R  4B  5Y  lacks green; repeats blue
      (c)  2B  7Y 13P 14R  8Y  lacks green; repeats yellow
      (g) 26B 21R 12B 13P 22G  lacks yellow; repeats blue
      (i) 28R 23P 16G 17Y 24P  lacks blue; repeats purple
      (j) 29G 24P 18R 19P 25Y  lacks blue; repeats purple

      """
  })
}

test "nothing is read after quit" with scenarios {
  with_tool(() => { expect without_greeting("quit\n2g\n") == "Goodbye.\n" })
}

test "a bad option exits with 2" with scenarios {
  with_tool(() => {
    expect run_command(each("--level brutal", "--ball -1", "--ball x")).exit_code == 2
  })
}

test "a preview marks the chain that the swap then changes, and changes nothing itself"
    with scenarios {
  with_tool(() => {
    preview = without_greeting("preview 6 green\n")
    expect preview.contains("#6R#") and preview.contains("#11G#")
    expect preview.contains("The chain 21R-11G-6R would spoil f.")
    expect without_greeting("preview 6 green\nshow\n") == preview + without_greeting("show\n")
    expect without_greeting("6 green\n").contains("along 21R-11G-6R.")
  })
}

test "a preview marks a glued chain too, and its glued unit keeps its brackets" with scenarios {
  with_tool(() => {
    lines = without_greeting("preview 7 purple\n").lines().map(line => copy line)
    expect lines.filter(line => line.has('#')) == [
      `    /            ##o##            \         /       \             /       \`,
      `   /         ##5Y#    [1P]         \       /         \           /         \`,
      `  o--10G--o##             ##o###7Y##o     o   (g)     o--[30P]--o     (j)   o`,
      `  |        \      (a)      /        #     #  no Y    /           \   no B   |`,
      `[18R]       4B   no G     2B      #13P# #13P#      26B    (l)    29G      [18R]`,
      `  |   (e)    \           /    (c)   #     #        /               \        |`,
    ]
    expect lines.has("Unit 1 is glued, so the chain 5Y-1P-7Y-13P can't swap.")
  })
}

test "a preview of a unit's own color draws nothing" with scenarios {
  with_tool(() => {
    expect without_greeting("preview 7 yellow\n") == "Unit 7 is already yellow.\n"
  })
}

test "help gives the rules and every command, and leaves the game alone" with scenarios {
  with_tool(() => {
    help = without_greeting("help\n")
    expect help.starts_with("Make every face show all five colors: Red, Green, Blue, Yellow")
    for command in [
      "12 red", "preview 12 red", "preview 12", "faces", "hint", "undo", "restart", "new hard 42",
      "next hard", "skip", "record", "show", "help, quit",
    ] {
      expect help.contains("\n  {command}")
    }

    expect without_greeting("?\nshow\n") == help + without_greeting("show\n")
  })
}

test "a preview of a unit lists its four chains" with scenarios {
  with_tool(() => {
    expect without_greeting("p 7") == """
         red: The chain 7Y would spoil b.
       green: The chain 7Y would fix c, but spoil b.
        blue: The chain 15B-8Y-2B-7Y-12B would fix g, but spoil h.
      purple: Unit 1 is glued, so the chain 5Y-1P-7Y-13P can't swap.

      """
  })
}

test "undo and restart bring back the dealt ball" with scenarios {
  with_tool(() => {
    dealt = without_greeting("show\n")
    expect without_greeting("2g\n6g\nundo\nundo\nshow\n").ends_with(dealt)
    expect without_greeting("2g\n6g\nrestart\nshow\n").ends_with(dealt)
    expect without_greeting("2g\nrestart\nundo\n").ends_with("There's no swap to take back.\n")
  })
}

test "new deals the same ball as the options do, and keeps the level unless it's given"
    with scenarios {
  with_tool(() => {
    dealt = without_greeting("show\n", arguments: "--level medium --ball 42")
    expect without_greeting("2g\nnew medium 42\nshow\n").ends_with(dealt)
    expect without_greeting("new medium\nnew 42\nshow\n").ends_with(dealt)
  })
}

test "without a number, new doesn't always deal the same ball" with scenarios {
  with_tool(() => {
    output = without_greeting("new\nnew\nnew\n")
    titles = output.lines().filter(line => line.starts_with("Ball ")).map(line => copy line)
    expect titles.size == 3 and Set.of(titles).size > 1
  })
}

// Asks for hints and types what they suggest, until there are none. Returns the swaps as input.
fn hinted_swaps(arguments: Str) -> Text {
  var input = ""
  while without_greeting("{input}hint\n", arguments: arguments).cut_text("Try ").1 is some(advice) {
    input.add("{advice.cut('.').0}\n")
  }

  input
}

test "typing what the hints suggest wins the game" with scenarios {
  with_tool(() => {
    input = hinted_swaps("--ball 1")
    expect without_greeting(input).count("Solved in 3 swaps, right on par!") == 1
    expect without_greeting("{input}faces\nhint\n")
      .ends_with("Every face shows all five colors.\nThe ball is already solved.\n")
    expect without_greeting("{input}undo\n")
        .cut_text("Took back a swap.\n").1
        ?.starts_with("Faces still wrong")
      == true
  })
}

test "colors are only sent to a terminal, and not under NO_COLOR" with scenarios {
  with_tool(() => {
    expect run_command("--ball 1", input: "quit\n", has_terminal: true).stdout.contains("35m[1P]")
    expect not run_command("NO_COLOR=1 --ball 1", input: "quit\n", has_terminal: true).stdout
      .has(27)
    expect not run_command("--ball 1").stdout.has(27)
  })
}

test "the game, the record and the hinted balls are kept through five sittings on one file"
    with scenarios {
  with_tool(() => {
    expect without_diagrams("--save game.sav --ball 1", "record\n2g\n2b\n2g\nquit\n") == """
      Make every face show all five colors. Type a unit and a color, or help.
      Faces still wrong: a, c, g, i and j.
      Ball 1, easy. Swaps: 0. Par: 3.
      Balls solved: 0. Without hints: 0.
      Swapped blue and green along 2B.
      Faces still wrong: c, g, i and j.
      Ball 1, easy. Swaps: 1. Par: 3.
      Swapped green and blue along 2G.
      Faces still wrong: a, c, g, i and j.
      Ball 1, easy. Swaps: 2. Par: 3.
      Swapped blue and green along 2B.
      Faces still wrong: c, g, i and j.
      Ball 1, easy. Swaps: 3. Par: 3.
      Goodbye.
      """

    second = "undo\n2g\n12y\n24b\nhint\nrecord\nnext\nhint\n"
    expect without_diagrams("--save game.sav", second) == """
      Welcome back.
      Faces still wrong: c, g, i and j.
      Ball 1, easy. Swaps: 3. Par: 3.
      Took back a swap.
      Faces still wrong: a, c, g, i and j.
      Ball 1, easy. Swaps: 2. Par: 3.
      Swapped blue and green along 2B.
      Faces still wrong: c, g, i and j.
      Ball 1, easy. Swaps: 3. Par: 3.
      Swapped blue and yellow along 7Y-12B.
      Faces still wrong: i and j.
      Ball 1, easy. Swaps: 4. Par: 3.
      Swapped purple and blue along 24P.
      Solved in 5 swaps, 2 over par! Type new for another ball.
      Ball 1, easy. Swaps: 5. Par: 3.
      The ball is already solved.
      easy 1: 5 swaps, 2 over par
      Balls solved: 1. Without hints: 1.
      Here's a new ball.
      Faces still wrong: b, e, f, g, h and l.
      Ball 2, easy. Swaps: 0. Par: 3.
      Try 19 yellow. The ball can be solved in 3 swaps from here.
      The chain 18Y-19G would fix e and f.
      Faces still wrong: b, e, f, g, h and l.
      Ball 2, easy. Swaps: 0. Par: 3.
      """

    expect without_diagrams("-s game.sav --level easy", "restart\n19y\n21y\n22p\nrecord\n") == """
      Welcome back.
      Faces still wrong: b, e, f, g, h and l.
      Ball 2, easy. Swaps: 0. Par: 3.
      Back to the ball as it was dealt.
      Faces still wrong: b, e, f, g, h and l.
      Ball 2, easy. Swaps: 0. Par: 3.
      Swapped green and yellow along 18Y-19G.
      Faces still wrong: b, g, h and l.
      Ball 2, easy. Swaps: 1. Par: 3.
      Swapped green and yellow along 30Y-21G-12Y.
      Faces still wrong: g and h.
      Ball 2, easy. Swaps: 2. Par: 3.
      Swapped green and purple along 22G.
      Solved in 3 swaps, right on par, with hints! Type new for another ball.
      Ball 2, easy. Swaps: 3. Par: 3.
      easy 1: 5 swaps, 2 over par
      easy 2: 3 swaps, right on par, with hints
      Balls solved: 2. Without hints: 1.
      """

    fourth = "2g\n24b\n12y\nrecord\nnew 2\n19y\n21y\n22p\n"
    expect without_diagrams("--save game.sav --ball 1", fourth) == """
      Make every face show all five colors. Type a unit and a color, or help.
      Faces still wrong: a, c, g, i and j.
      Ball 1, easy. Swaps: 0. Par: 3.
      Swapped blue and green along 2B.
      Faces still wrong: c, g, i and j.
      Ball 1, easy. Swaps: 1. Par: 3.
      Swapped purple and blue along 24P.
      Faces still wrong: c and g.
      Ball 1, easy. Swaps: 2. Par: 3.
      Swapped blue and yellow along 7Y-12B.
      Solved in 3 swaps, right on par! Type new for another ball.
      Ball 1, easy. Swaps: 3. Par: 3.
      easy 1: 3 swaps, right on par
      easy 2: 3 swaps, right on par, with hints
      Balls solved: 2. Without hints: 1.
      Here's a new ball.
      Faces still wrong: b, e, f, g, h and l.
      Ball 2, easy. Swaps: 0. Par: 3.
      Swapped green and yellow along 18Y-19G.
      Faces still wrong: b, g, h and l.
      Ball 2, easy. Swaps: 1. Par: 3.
      Swapped green and yellow along 30Y-21G-12Y.
      Faces still wrong: g and h.
      Ball 2, easy. Swaps: 2. Par: 3.
      Swapped green and purple along 22G.
      Solved in 3 swaps, right on par, with hints! Type new for another ball.
      Ball 2, easy. Swaps: 3. Par: 3.
      """

    expect without_diagrams("--save game.sav", "record\nNEXT\nnext hard\nnext\nnext 3\n") == """
      Welcome back.
      Solved in 3 swaps, right on par, with hints! Type new for another ball.
      Ball 2, easy. Swaps: 3. Par: 3.
      easy 1: 3 swaps, right on par
      easy 2: 3 swaps, right on par, with hints
      Balls solved: 2. Without hints: 1.
      Here's a new ball.
      Faces still wrong: c, e and j.
      Ball 3, easy. Swaps: 0. Par: 3.
      Here's a new ball.
      Faces still wrong: a, b, d, e, f, h, i, k and l.
      Ball 1, hard. Swaps: 0. Par: 8.
      Here's a new ball.
      Faces still wrong: a, b, c, d, e, f, g, h, i, j, k and l.
      Ball 2, hard. Swaps: 0. Par: 8.
      After next, you can name a level (easy, medium or hard).
      """
  })
}

test "skip names the ball that was left, and the record lists it" with scenarios {
  with_tool(() => {
    expect without_diagrams("--ball 1", "skip\n19y\n21y\n22p\nrecord\nnext\nquit\n") == """
      Make every face show all five colors. Type a unit and a color, or help.
      Faces still wrong: a, c, g, i and j.
      Ball 1, easy. Swaps: 0. Par: 3.
      Skipped easy 1. Here's a new ball.
      Faces still wrong: b, e, f, g, h and l.
      Ball 2, easy. Swaps: 0. Par: 3.
      Swapped green and yellow along 18Y-19G.
      Faces still wrong: b, g, h and l.
      Ball 2, easy. Swaps: 1. Par: 3.
      Swapped green and yellow along 30Y-21G-12Y.
      Faces still wrong: g and h.
      Ball 2, easy. Swaps: 2. Par: 3.
      Swapped green and purple along 22G.
      Solved in 3 swaps, right on par! Type new for another ball.
      Ball 2, easy. Swaps: 3. Par: 3.
      easy 1: skipped
      easy 2: 3 swaps, right on par
      Balls solved: 1. Without hints: 1.
      Here's a new ball.
      Faces still wrong: c, e and j.
      Ball 3, easy. Swaps: 0. Par: 3.
      Goodbye.
      """
  })
}

test "skip gets past two hard balls, and next doesn't go back to them" with scenarios {
  with_tool(() => {
    input = "next\nnext\n7b\nSKIP\nskip\nnext\nnext easy\nnext hard\nskip hard\nrecord\n"
    expect without_diagrams("--level hard --ball 1", input) == """
      Make every face show all five colors. Type a unit and a color, or help.
      Faces still wrong: a, b, d, e, f, h, i, k and l.
      Ball 1, hard. Swaps: 0. Par: 8.
      Here's a new ball.
      Faces still wrong: a, b, c, d, e, f, g, h, i, j, k and l.
      Ball 2, hard. Swaps: 0. Par: 8.
      Here's a new ball.
      Faces still wrong: a, b, d, e, f, h, i, k and l.
      Ball 1, hard. Swaps: 0. Par: 8.
      Unit 7 is glued.
      Skipped hard 1. Here's a new ball.
      Faces still wrong: a, b, c, d, e, f, g, h, i, j, k and l.
      Ball 2, hard. Swaps: 0. Par: 8.
      Skipped hard 2. Here's a new ball.
      Faces still wrong: a, b, d, e, g, h, i, j and k.
      Ball 3, hard. Swaps: 0. Par: 8.
      Here's a new ball.
      Faces still wrong: b, c, d, e, f, g, h, i, j, k and l.
      Ball 4, hard. Swaps: 0. Par: 8.
      Here's a new ball.
      Faces still wrong: a, c, g, i and j.
      Ball 1, easy. Swaps: 0. Par: 3.
      Here's a new ball.
      Faces still wrong: a, b, d, e, g, h, i, j and k.
      Ball 3, hard. Swaps: 0. Par: 8.
      That isn't a command. Type help to see them all.
      hard 1: skipped
      hard 2: skipped
      Balls solved: 0. Without hints: 0.
      """
  })
}

test "a skipped ball can be dealt and skipped again, and stays skipped until it's solved"
    with scenarios {
  with_tool(() => {
    input = "hint\n2g\nskip\nnew 1\nrecord\nskip\nrecord\nnew 1\n2g\n24b\n12y\nrecord\n"
    expect without_diagrams("--ball 1", input) == """
      Make every face show all five colors. Type a unit and a color, or help.
      Faces still wrong: a, c, g, i and j.
      Ball 1, easy. Swaps: 0. Par: 3.
      Try 2 green. The ball can be solved in 3 swaps from here.
      The chain 2B would fix a.
      Faces still wrong: a, c, g, i and j.
      Ball 1, easy. Swaps: 0. Par: 3.
      Swapped blue and green along 2B.
      Faces still wrong: c, g, i and j.
      Ball 1, easy. Swaps: 1. Par: 3.
      Skipped easy 1. Here's a new ball.
      Faces still wrong: b, e, f, g, h and l.
      Ball 2, easy. Swaps: 0. Par: 3.
      Here's a new ball.
      Faces still wrong: a, c, g, i and j.
      Ball 1, easy. Swaps: 0. Par: 3.
      easy 1: skipped
      Balls solved: 0. Without hints: 0.
      Skipped easy 1. Here's a new ball.
      Faces still wrong: b, e, f, g, h and l.
      Ball 2, easy. Swaps: 0. Par: 3.
      easy 1: skipped
      Balls solved: 0. Without hints: 0.
      Here's a new ball.
      Faces still wrong: a, c, g, i and j.
      Ball 1, easy. Swaps: 0. Par: 3.
      Swapped blue and green along 2B.
      Faces still wrong: c, g, i and j.
      Ball 1, easy. Swaps: 1. Par: 3.
      Swapped purple and blue along 24P.
      Faces still wrong: c and g.
      Ball 1, easy. Swaps: 2. Par: 3.
      Swapped blue and yellow along 7Y-12B.
      Solved in 3 swaps, right on par, with hints! Type new for another ball.
      Ball 1, easy. Swaps: 3. Par: 3.
      easy 1: 3 swaps, right on par, with hints
      Balls solved: 1. Without hints: 0.
      """
  })
}

test "skipped balls take their usual places in the record" with scenarios {
  with_tool(() => {
    input = "skip\nnew 9\nskip\nnew easy 0\nskip\nnew 10\n14b\n29g\n2p\nnew hard 2\nskip\nrecord\n"
    expect without_diagrams("--level medium --ball 10", input) == """
      Make every face show all five colors. Type a unit and a color, or help.
      Faces still wrong: a, d, i, j and l.
      Ball 10, medium. Swaps: 0. Par: 5.
      Skipped medium 10. Here's a new ball.
      Faces still wrong: a, b, c, d, h, i, k and l.
      Ball 1, medium. Swaps: 0. Par: 5.
      Here's a new ball.
      Faces still wrong: d, e, f, i, j, k and l.
      Ball 9, medium. Swaps: 0. Par: 5.
      Skipped medium 9. Here's a new ball.
      Faces still wrong: a, b, c, d, h, i, k and l.
      Ball 1, medium. Swaps: 0. Par: 5.
      Here's a new ball.
      Faces still wrong: f, g, h, k and l.
      Ball 0, easy. Swaps: 0. Par: 3.
      Skipped easy 0. Here's a new ball.
      Faces still wrong: a, c, g, i and j.
      Ball 1, easy. Swaps: 0. Par: 3.
      Here's a new ball.
      Faces still wrong: c, f, g, i and l.
      Ball 10, easy. Swaps: 0. Par: 3.
      Swapped green and blue along 22B-14G.
      Faces still wrong: c, f, i and l.
      Ball 10, easy. Swaps: 1. Par: 3.
      Swapped purple and green along 24G-29P.
      Faces still wrong: c and f.
      Ball 10, easy. Swaps: 2. Par: 3.
      Swapped red and purple along 6R-1P-2R.
      Solved in 3 swaps, right on par! Type new for another ball.
      Ball 10, easy. Swaps: 3. Par: 3.
      Here's a new ball.
      Faces still wrong: a, b, c, d, e, f, g, h, i, j, k and l.
      Ball 2, hard. Swaps: 0. Par: 8.
      Skipped hard 2. Here's a new ball.
      Faces still wrong: a, b, d, e, f, h, i, k and l.
      Ball 1, hard. Swaps: 0. Par: 8.
      easy 0: skipped
      easy 10: 3 swaps, right on par
      medium 9: skipped
      medium 10: skipped
      hard 2: skipped
      Balls solved: 1. Without hints: 1.
      """
  })
}

test "skipped balls are kept through four sittings on one file" with scenarios {
  with_tool(() => {
    expect without_diagrams("--save game.sav --ball 1", "skip\nskip\n") == """
      Make every face show all five colors. Type a unit and a color, or help.
      Faces still wrong: a, c, g, i and j.
      Ball 1, easy. Swaps: 0. Par: 3.
      Skipped easy 1. Here's a new ball.
      Faces still wrong: b, e, f, g, h and l.
      Ball 2, easy. Swaps: 0. Par: 3.
      Skipped easy 2. Here's a new ball.
      Faces still wrong: c, e and j.
      Ball 3, easy. Swaps: 0. Par: 3.
      """

    expect without_diagrams("--save game.sav", "record\nnext\nundo\n") == """
      Welcome back.
      Faces still wrong: c, e and j.
      Ball 3, easy. Swaps: 0. Par: 3.
      easy 1: skipped
      easy 2: skipped
      Balls solved: 0. Without hints: 0.
      Here's a new ball.
      Faces still wrong: d, e, h, j and l.
      Ball 4, easy. Swaps: 0. Par: 3.
      There's no swap to take back.
      """

    expect without_diagrams("--save game.sav --ball 2", "record\n19y\n21y\n22p\n") == """
      Make every face show all five colors. Type a unit and a color, or help.
      Faces still wrong: b, e, f, g, h and l.
      Ball 2, easy. Swaps: 0. Par: 3.
      easy 1: skipped
      easy 2: skipped
      Balls solved: 0. Without hints: 0.
      Swapped green and yellow along 18Y-19G.
      Faces still wrong: b, g, h and l.
      Ball 2, easy. Swaps: 1. Par: 3.
      Swapped green and yellow along 30Y-21G-12Y.
      Faces still wrong: g and h.
      Ball 2, easy. Swaps: 2. Par: 3.
      Swapped green and purple along 22G.
      Solved in 3 swaps, right on par! Type new for another ball.
      Ball 2, easy. Swaps: 3. Par: 3.
      """

    expect without_diagrams("--save game.sav", "record\nnext\n") == """
      Welcome back.
      Solved in 3 swaps, right on par! Type new for another ball.
      Ball 2, easy. Swaps: 3. Par: 3.
      easy 1: skipped
      easy 2: 3 swaps, right on par
      Balls solved: 1. Without hints: 1.
      Here's a new ball.
      Faces still wrong: c, e and j.
      Ball 3, easy. Swaps: 0. Par: 3.
      """
  })
}

test "options that agree with the saved game resume it" with scenarios {
  with_tool(() => {
    _ = without_diagrams("-s game.sav -l medium -b 42")
    options = each("", "-l medium", "-b 42", "-l medium -b 42")
    expect without_diagrams("-s game.sav {options}").starts_with("Welcome back.\n")
  })
}

test "options that differ start the ball that new would deal, and that's saved at once"
    with scenarios {
  with_tool(() => {
    _ = without_diagrams("-s game.sav -b 1", "2g\n12y\n24b\nnew medium 42\n")
    (options, title) = each(
      ("-b 7", "Ball 7, medium."),
      ("-l medium -b 7", "Ball 7, medium."),
      ("-l easy -b 42", "Ball 42, easy."),
      ("-l easy", ", easy."),
    )
    fresh = without_diagrams("-s game.sav {options}")
    expect fresh.starts_with("Make every face") and fresh.contains("{title} Swaps: 0.")
    expect without_diagrams("-s game.sav", "record\n") == """
      Welcome back.
      {fresh.cut('\n').1 else ""}
      easy 1: 3 swaps, right on par
      Balls solved: 1. Without hints: 1.
      """
  })
}

test "another level alone deals a random ball, and not the saved number" with scenarios {
  with_tool(() => {
    _ = without_diagrams("-s game.sav -l medium -b 0")
    expect not without_diagrams("-s game.sav -l easy").contains("Ball 0,")
  })
}

test "without --save, nothing is carried to the next run" with scenarios {
  with_tool(() => {
    _ = without_diagrams("-b 1", "2g\n12y\n24b\n")
    expect without_greeting("record\n") == "Balls solved: 0. Without hints: 0.\n"
  })
}

fn in_progress(ball: Str) -> Text {
  "\"game.sav\": it has a game in progress on {ball}. Leave out --level and --ball to resume it"
}

test "a game in progress outlasts the same command, another level and a mistyped ball"
    with scenarios {
  with_tool(() => {
    _ = without_diagrams("--ball 1 --save game.sav", "skip\n18g\n")
    expect_refusal("--ball 1 --save game.sav", in_progress("easy 2"))
    expect_refusal("--level hard --save game.sav", in_progress("easy 2"))
    expect without_diagrams("--level easy --ball 2 --save game.sav", "record\nundo\nquit\n") == """
      Welcome back.
      Faces still wrong: b, g, h and l.
      Ball 2, easy. Swaps: 1. Par: 3.
      easy 1: skipped
      Balls solved: 0. Without hints: 0.
      Took back a swap.
      Faces still wrong: b, e, f, g, h and l.
      Ball 2, easy. Swaps: 0. Par: 3.
      Goodbye.
      """

    // A count of 0 and a solved ball can be left, but a ball that's swapped after its win can't.
    expect without_diagrams("--ball 1 --save game.sav", "2g\n12y\n24b\n")
      == without_diagrams("-b 1", "2g\n12y\n24b\n")
    past_win = "19y\n21y\n22p\n22g\n"
    expect without_diagrams("--ball 2 --save game.sav", past_win)
      == without_diagrams("-b 2", past_win)
    expect_refusal("--ball 22 --save game.sav", in_progress("easy 2"))
    expect without_diagrams("--save game.sav", "undo\nrecord\nquit\n") == """
      Welcome back.
      Faces still wrong: g and h.
      Ball 2, easy. Swaps: 4. Par: 3.
      Took back a swap.
      Solved in 3 swaps, right on par! Type new for another ball.
      Ball 2, easy. Swaps: 3. Par: 3.
      easy 1: 3 swaps, right on par
      easy 2: 3 swaps, right on par
      Balls solved: 2. Without hints: 2.
      Goodbye.
      """
  })
}

test "options that differ from a game in progress are refused, and leave its file alone"
    with scenarios {
  with_tool(() => {
    _ = without_diagrams("-s game.sav -b 1", "2g\n")
    before = read_file_bytes("game.sav")
    for options in ["-b 0", "-l easy -b 11", "-l medium", "-l medium -b 1"] {
      expect_refusal("-s game.sav {options}", in_progress("easy 1"))
      expect read_file_bytes("game.sav") == before
    }

    for options in ["", "-b 1", "-l easy", "-l easy -b 1"] {
      expect without_diagrams("-s game.sav {options}").starts_with("Welcome back.\n")
    }

    expect without_diagrams("-s game.sav", each("new 2\n", "next\n", "skip\n"))
      .contains("Ball 2, easy.")
  })
}

test "a file that isn't a whole save is refused and left alone, whatever the options"
    with scenarios {
  with_tool(() => {
    _ = without_diagrams("-s game.sav -b 1")
    whole = contents_of("game.sav")
    contents: [u8] = each("paper\nglue\n".bytes, whole[..0], whole[..whole.size - 1])
    write_file("shopping.txt", contents)
    expect_refusal(
      "--save shopping.txt {each("", "--ball 1", "--level hard")}",
      `"shopping.txt": it isn't a whole saved game`,
    )
    expect read_file_bytes("shopping.txt") == copy contents
  })
}

test "a file that can't be made stops the game before its greeting" with scenarios {
  with_tool(() => {
    expect_refusal(
      "--save missing/game.sav --ball 1",
      `"missing/game.sav": can't save it: no such file or folder`,
    )
  })
}

test "both kinds of help cover hints, the record, next and saving" with scenarios {
  with_tool(() => {
    help = if each(true, false) { without_greeting("help\n") } else { without_diagrams("--help") }
    for topic in ["hints", "record", "next", "--save FILE"] { expect help.contains(topic) }
  })
}

test "--help says when a game is refused, makes its file again or stops" with scenarios {
  with_tool(() => {
    help = without_diagrams("--help")
    for rule in ["in progress", "made again", "leaves it alone"] { expect help.contains(rule) }
  })
}

// What these sittings on one new file print after their greetings.
fn answers_in_sittings(arguments: Str, inputs: [Str]) -> Text {
  _ = without_diagrams("-s game.sav {arguments}")
  inputs.map(input => without_greeting(input, arguments: "-s game.sav")).join("")
}

test "leaving at any point changes no answer, even of a hint that recalls an earlier one"
    with scenarios {
  set_time_limit(120s)  // Each run deals a hard ball.
  with_tool(() => {
    lines = ["28y\n21y\n", "hint\n", "undo\nundo\n", "hint\n28y\n21y\nhint\n", "restart\nu\nhint\n"]
    expect answers_in_sittings("-l hard -b 278", lines)
      == without_greeting(lines.join(""), arguments: "-l hard -b 278")
  })
}

// Written before there was `skip`. It has two wins, and is on easy ball 1 after a hint and a swap.
const save_before_skip_hex = """
  54686972747920466f6c64732c204669766520436f6c6f72733a20612073617665642067616d650a82fc014e95824127
  0ad26282766b447c02c0487f82766b447c01c0487f6482766b447c1866c01fbf8211d9ecfb000782766b447c02c0487f
  8211d9ecfb010384d85dbf62767c5f8582766b447c01c0487f8353534571ecfb581e0100000000000000000000000000
  00000001000000000000000000000001781ec09198c0a1edc028c0c03677c0f661c028c0c03677c0f661c09198c0a1ed
  c0a1edc0f661c09198c028c0c03677c0a1edc0f661c028c0c09198c03677c028c0c0a1edc09198c03677c0f661c03677
  c0f661c028c0c0a1edc09198a202265fb2f2c036770bc0919817a10353534571ecfb581e010000000000000000000000
  000000000001000000000000000000000001781ec09198c0a1edc028c0c03677c0f661c028c0c03677c0f661c09198c0
  a1edc0a1edc0f661c09198c028c0c03677c0a1edc0f661c028c0c09198c03677c028c0c0a1edc09198c03677c0f661c0
  3677c0f661c028c0c0a1edc09198a302265fb2f2c036770bc0919817c0367701a102265fb2f2c03677012d65173e
  """

fn save_before_skip() -> List<u8> {
  codec.from_hex(save_before_skip_hex.replace("\n", "")) else panic("it's hex")
}

test "a save from before skip resumes with its record, and isn't written until something changes"
    with scenarios {
  with_tool(() => {
    contents = save_before_skip()
    write_file("game.sav", contents)
    expect without_diagrams("-s game.sav", "record\n") == """
      Welcome back.
      Faces still wrong: c, g, i and j.
      Ball 1, easy. Swaps: 1. Par: 3.
      easy 2: 3 swaps, right on par, with hints
      hard 102: 7 swaps, 1 under par
      Balls solved: 2. Without hints: 1.
      """
    expect read_file_bytes("game.sav") == contents

    _ = without_diagrams("-s game.sav", "12y\n24b\nnext\nskip\n")
    expect without_greeting("record\n", arguments: "-s game.sav") == """
      easy 1: 3 swaps, right on par, with hints
      easy 2: 3 swaps, right on par, with hints
      easy 3: skipped
      hard 102: 7 swaps, 1 under par
      Balls solved: 3. Without hints: 1.

      """
  })
}

test "a running game keeps others from its file, and a killed one doesn't" with scenarios {
  with_tool(() => {
    first = playing("-s game.sav -b 1", "2g\n", "Swaps: 1.")
    before = read_file_bytes("game.sav")
    expect_refusal("-s game.sav {each("", "-b 2")}", `"game.sav": another game is using it`)
    expect read_file_bytes("game.sav") == before
    expect without_diagrams("-s other.sav -b 1").contains("Swaps: 0.")

    first.signal(:kill)
    expect first.wait_for_exit(5s) is not none
    expect without_diagrams("-s game.sav").ends_with("Ball 1, easy. Swaps: 1. Par: 3.")
  })
}

test "a change that can't be saved isn't answered, and the last good save stays" with scenarios {
  with_tool(() => {
    game = playing("-s game.sav -b 1", "2g\n12y\n", "Swaps: 2.")
    seen = game.stdout()
    set_disk_fault(:full)
    game.type_text(each("24b\n", "hint\n", "undo\n", "restart\n", "new 2\n", "next\n", "skip\n"))
    expect game.wait_for_exit(5s) == 1
    expect game.stdout() == seen and game.stderr().contains(`"game.sav": can't save it`)

    set_disk_fault(:ok)
    expect without_diagrams("-s game.sav", "24b\n").contains("Solved in 3 swaps, right on par!")
  })
}

test "whatever stops the game, its file opens again with every change that was answered"
    with scenarios {
  set_time_limit(120s)
  with_tool(() => {
    lines = ["2g\n", "12y\n", "hint\n", "24b\n"]
    stopped = simulate(() => run_command("-s game.sav -b 1", input: lines.join("")))
    if each(false, true) { power_loss() }

    // The greeting and each answer draw one board. The change after those may have been saved too.
    boards = stopped.stdout.count("Ball 1, easy.")
    probe = "show\nrecord\nrestart\n2g\n12y\n24b\n"
    resumed = without_diagrams("-s game.sav -b 1", probe)
    expect boards == 0 or resumed.starts_with("Welcome back.")
    expect [max(boards - 1, 0), min(boards, lines.size)].any(done => {
      before = without_diagrams("-b 1", lines[..done].join(""))
      unbroken = without_diagrams("-b 1", lines[..done].join("") + probe)
      resumed.ends_with(unbroken[before.size..])
    })
  })
}

test "games that race for one file lose no win" with scenarios {
  set_time_limit(120s)
  with_tool(() => {
    if each(false, true) { _ = without_diagrams("-s game.sav -b 3") }
    inputs = ["2g\n12y\n24b\n", "19y\n21y\n22p\n"]
    outcomes = simulate(only: [], () => tasks.map_index(2, at => {
      run_command("-s game.sav -b {at + 1}", input: inputs[at])
    }))

    // A game either plays to its end or is refused before its greeting.
    record = without_diagrams("-s game.sav", "record\n")
    expect outcomes.any(outcome => outcome.exit_code == 0)
    for at, outcome in outcomes {
      expect outcome.exit_code == 0 or (outcome.exit_code == 1 and outcome.stdout == "")
      expect record.contains("easy {at + 1}: 3 swaps") == (outcome.exit_code == 0)
    }
  })
}

// Expects the game to stop because its file was changed, and to leave `contents` there.
fn expect_stop(game: HostProcess, contents: List<u8>?, time_limit: Duration = 5s) {
  expect game.wait_for_exit(time_limit) == 1
  expect game.stderr() == "folds: \"game.sav\": something else has changed it\n"
  expect read_file_bytes("game.sav") == contents
}

// A save with a win on easy 1.
fn other_save() -> List<u8> {
  _ = without_diagrams("-s other.sav -b 1", "2g\n12y\n24b\n")
  contents_of("other.sav")
}

// How another program fills game.sav: in place, or with another file that takes its name.
type Way = cp | mv

fn put(way: Way, contents: [u8]) {
  match way {
    :cp => write_file("game.sav", contents)
    :mv => {
      write_file("x", contents)
      main_host().run_function(() => io.rename("x", "game.sav", durable: false))
    }
  }
}

test "a save from before skip that's cut short during the game is made again" with scenarios {
  with_tool(() => {
    contents = save_before_skip()
    write_file("game.sav", contents)
    game = playing("-s game.sav", "", "Swaps: 1.")
    write_file("game.sav", contents[..contents.size - 1])
    game.close_input()
    expect game.wait_for_exit(5s) == 0
    expect without_diagrams("-s game.sav", "record\n").contains("hard 102: 7 swaps")
  })
}

// What something else may leave in game.sav, and whether the game should then carry on.
table Tampering | is_harmless: Bool {
  same_save     | true
  no_file       | true
  empty         | true
  first_byte    | true
  all_but_last  | true
  other_save    | false
  other_cut     | false
  earlier_save  | false
  one_bit_off   | false
  one_byte_more | false
  not_a_save    | false
}

// Does that to the game's own save in game.sav, given an earlier save of that game and another's.
fn Tampering.apply(self, way: Way, earlier: [u8], other: [u8]) {
  own = contents_of("game.sav")
  last = own.size - 1
  match self {
    :same_save => put(way, own)
    :no_file => remove_file("game.sav")
    :empty => put(way, [])
    :first_byte => put(way, own[..1])
    :all_but_last => put(way, own[..last])
    :other_save => put(way, other)
    :other_cut => put(way, other[..own.size / 2])
    :earlier_save => put(way, earlier)
    :one_bit_off => put(way, own[..last] + [own[last] ^ 1])
    :one_byte_more => put(way, concat([own, "\n"]))
    :not_a_save => put(way, "glue\n")
  }
}

// What the player types after the tampering. If the game carries on, it prints `last_words` last,
// and a resumed game's greeting and record have `resumed` in them.
table Ending | input: Str         | last_words: Str     | resumed: Str {
  swap       | "21y\n"            | "Swaps: 2. Par: 3." | "Swaps: 2. Par: 3.\neasy 1: skipped"
  win        | "21y\n22p\nquit\n" | "Goodbye."          | "easy 1: skipped\neasy 2: 3 swaps"
  skip       | "skip\n"           | "Swaps: 0. Par: 3." | "easy 1: skipped\neasy 2: skipped"
  quit       | "quit\n"           | "Goodbye."          | "Swaps: 1. Par: 3.\neasy 1: skipped"
  nothing    | ""                 | "Swaps: 1. Par: 3." | "Swaps: 1. Par: 3.\neasy 1: skipped"
}

test "at a change and on leaving, what the file holds decides, however it got there"
    with scenarios {
  set_time_limit(120s)
  with_tool(() => {
    // This wins easy 10, skips easy 1 and is then on easy 2.
    _ = without_diagrams("-s game.sav -b 10", "14b\n29g\n2p\nnew 1\nskip\n")
    (earlier, other) = (contents_of("game.sav"), other_save())

    // After one swap there, the game has either written its last save, or only read it.
    (first_sitting, second_sitting) = each(("", "19y\n"), ("19y\n", ""))
    _ = without_diagrams("-s game.sav", first_sitting)
    game = playing("-s game.sav", second_sitting, "Swaps: 1.")
    seen = game.stdout()

    (tampering, ending) = (each(Tampering.all), each(Ending.all))
    tampering.apply(each(Way.all), earlier, other)
    tampered = read_file_bytes("game.sav")
    game.type_text(ending.input)
    if ending == :nothing or tampering.is_harmless { game.close_input() }
    if tampering.is_harmless {
      expect game.wait_for_exit(5s) == 0 and game.stdout().ends_with("{ending.last_words}\n")
      resumed = without_diagrams("-s game.sav", "record\n")
      expect resumed.contains(ending.resumed) and resumed.contains("easy 10: 3 swaps")
    } else {
      expect_stop(game, tampered)
      expect game.stdout() == seen
    }
  })
}

test "a save that's moved into place while a slow disk syncs stops the game, and stays"
    with scenarios {
  with_tool(() => {
    other = other_save()
    game = playing("-s game.sav -b 1", "", "Swaps: 0.")
    seen = game.stdout()
    can_trade_names = each(true, false)
    main_host().edit_disk(disk => { disk.supports_swaps = can_trade_names })
    set_disk_fault(:slow(2s))
    game.type_text("2g\n")
    scenarios.wait(200ms)
    put(:mv, other)
    expect_stop(game, other, time_limit: 20s)
    expect game.stdout() == seen
  })
}

// The simulated machine starts with a folder called data.
fn file_names() -> List<Text> {
  main_host().run_function(() => io.list_names(".")).filter(name => name != "data")
}

const operation_limit = 50  // more file operations than one save makes

// Makes a swap, and has `tamper` run just before one of that save's file operations, each in turn.
// Then it quits. Returns none once there are no more operations.
fn tampered_during_save(tamper: concurrent fn()) -> HostProcess? {
  game = playing("-s game.sav -b 1", "", "Swaps: 0.")
  if each(false, true) { remove_file("game.sav") }
  operation = each(1..=operation_limit)
  (_, tampered) = sim.pause_at_file_operation(
    operation,
    1m,
    () => {
      game.type_text("2g\n")
      expect becomes_true(5s, () => game.stdout().contains("Swaps: 1.") or game.exit_code() == 1)
    },
    _ => tamper(),
  )

  if tampered is none { return none }
  expect operation < operation_limit
  if game.exit_code() is none { game.type_text("quit\n") }
  game
}

test "another save is never overwritten, at whatever point of a save it arrives" with scenarios {
  set_time_limit(120s)
  with_tool(() => {
    (way, other) = (each(Way.all), other_save())
    game = tampered_during_save(() => put(way, other)) else return
    expect_stop(game, other)
    expect file_names() == ["game.sav", "other.sav"]
  })
}

type Mishap = removed | emptied | cut | copied

test "the game carries on, at whatever point of a save its file is copied, cut or removed"
    with scenarios {
  set_time_limit(120s)
  with_tool(() => {
    (way, mishap) = (each(Way.all), each(Mishap.all))
    game = tampered_during_save(() => {
      own = read_file_bytes("game.sav") else []
      match mishap {
        :removed => remove_file("game.sav")
        :emptied => put(way, [])
        :cut => put(way, own.first_items(50))
        :copied => put(way, own)
      }
    }) else return

    expect game.wait_for_exit(5s) == 0 and game.stderr() == ""
    expect without_diagrams("-s game.sav").ends_with("Ball 1, easy. Swaps: 1. Par: 3.")
    expect file_names() == ["game.sav"]
  })
}
