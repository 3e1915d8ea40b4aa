// Each command's answer, in a game that has no save file.
import server/scenarios { run_command }
import /src/main { with_tool, without_diagrams, without_greeting }

test "the greeting shows the ball and its wrong faces" with scenarios {
  with_tool(() => {
    greeting = run_command("--ball 1").stdout
    expect greeting.contains("[18R]       4B   no G")
    expect greeting.contains(
      "Faces still wrong: a, c, g, i and j.\nBall 1, easy. Swaps: 0. Par: 3."
    )
    expect run_command("--level hard").stdout.contains(", hard. Swaps: 0.")
  })
}

test "a swap is drawn, described and counted" with scenarios {
  with_tool(() => {
    output = without_greeting("2 green\n")
    expect output.contains(" 2G ")
    expect output.contains("Swapped blue and green along 2B.\nFaces still wrong: c, g, i and j.")
    expect output.contains("Swaps: 1.")
  })
}

test "a refused swap or a mistake gets one line, and the game goes on" with scenarios {
  with_tool(() => {
    expect without_greeting("6p\n1r\n2b\n31r\nfold\n") == """
      Unit 1 is glued, so the chain 1P-6R can't swap.
      Unit 1 is glued.
      Unit 2 is already blue.
      Pick a unit by its number, from 1 to 30.
      That isn't a command. Type help to see them all.

      """
  })
}

test "each kind of mistake has its own answer, and a command can be spelled in several ways"
    with scenarios {
  with_tool(() => {
    input = "6p\n1r\n2b\n31r\n0 red\n12\n12 pink\npreview\n"
      + "new brutal\nnew 1 2\n\n  SWAP 2  GREEN \nu\nexit\n"
    expect without_diagrams("-b 1", input) == """
      Make every face show all five colors. Type a unit and a color, or help.
      Faces still wrong: a, c, g, i and j.
      Ball 1, easy. Swaps: 0. Par: 3.
      Unit 1 is glued, so the chain 1P-6R can't swap.
      Unit 1 is glued.
      Unit 2 is already blue.
      Pick a unit by its number, from 1 to 30.
      Pick a unit by its number, from 1 to 30.
      Name one color after the unit: red, green, blue, yellow or purple, or its letter.
      Name one color after the unit: red, green, blue, yellow or purple, or its letter.
      Pick a unit by its number, from 1 to 30.
      After new, you can name a level (easy, medium or hard) and a ball's number.
      After new, you can name a level (easy, medium or hard) and a ball's number.
      Faces still wrong: a, c, g, i and j.
      Ball 1, easy. Swaps: 0. Par: 3.
      Swapped blue and green along 2B.
      Faces still wrong: c, g, i and j.
      Ball 1, easy. Swaps: 1. Par: 3.
      Took back a swap.
      Faces still wrong: a, c, g, i and j.
      Ball 1, easy. Swaps: 0. Par: 3.
      Goodbye.
      """
  })
}

test "faces lists the wrong faces in full" with scenarios {
  with_tool(() => {
    expect without_greeting("faces") == """
      (a)  1P  2B  3R  4B  5Y  lacks green; repeats blue
      (c)  2B  7Y 13P 14R  8Y  lacks green; repeats yellow
      (g) 26B 21R 12B 13P 22G  lacks yellow; repeats blue
      (i) 28R 23P 16G 17Y 24P  lacks blue; repeats purple
      (j) 29G 24P 18R 19P 25Y  lacks blue; repeats purple

      """
  })
}

test "nothing is read after quit" with scenarios {
  with_tool(() => { expect without_greeting("quit\n2g\n") == "Goodbye.\n" })
}

test "a preview marks the chain that the swap then changes, and changes nothing itself"
    with scenarios {
  with_tool(() => {
    preview = without_greeting("preview 6 green\n")
    expect preview.contains("#6R#") and preview.contains("#11G#")
    expect preview.contains("The chain 21R-11G-6R would spoil f.")
    expect without_greeting("preview 6 green\nshow\n") == preview + without_greeting("show\n")
    expect without_greeting("6 green\n").contains("along 21R-11G-6R.")
  })
}

test "a preview marks a glued chain too, and its glued unit keeps its brackets" with scenarios {
  with_tool(() => {
    lines = without_greeting("preview 7 purple\n").lines().map(line => copy line)
    expect lines.filter(line => line.has('#')) == [
      `    /            ##o##            \         /       \             /       \`,
      `   /         ##5Y#    [1P]         \       /         \           /         \`,
      `  o--10G--o##             ##o###7Y##o     o   (g)     o--[30P]--o     (j)   o`,
      `  |        \      (a)      /        #     #  no Y    /           \   no B   |`,
      `[18R]       4B   no G     2B      #13P# #13P#      26B    (l)    29G      [18R]`,
      `  |   (e)    \           /    (c)   #     #        /               \        |`,
    ]
    expect lines.has("Unit 1 is glued, so the chain 5Y-1P-7Y-13P can't swap.")
  })
}

test "a preview of a unit's own color draws nothing" with scenarios {
  with_tool(() => {
    expect without_greeting("preview 7 yellow\n") == "Unit 7 is already yellow.\n"
  })
}

test "a preview of a unit lists its four chains" with scenarios {
  with_tool(() => {
    expect without_greeting("p 7") == """
         red: The chain 7Y would spoil b.
       green: The chain 7Y would fix c, but spoil b.
        blue: The chain 15B-8Y-2B-7Y-12B would fix g, but spoil h.
      purple: Unit 1 is glued, so the chain 5Y-1P-7Y-13P can't swap.

      """
  })
}

test "each kind of preview leaves the same faces wrong" with scenarios {
  with_tool(() => {
    expect without_diagrams("-b 1", "preview 7 blue\np 7\np 7 purple\np 7y\nfaces\nshow\n") == """
      Make every face show all five colors. Type a unit and a color, or help.
      Faces still wrong: a, c, g, i and j.
      Ball 1, easy. Swaps: 0. Par: 3.
      The chain 15B-8Y-2B-7Y-12B would fix g, but spoil h.
      Faces still wrong: a, c, g, i and j.
      Ball 1, easy. Swaps: 0. Par: 3.
         red: The chain 7Y would spoil b.
       green: The chain 7Y would fix c, but spoil b.
        blue: The chain 15B-8Y-2B-7Y-12B would fix g, but spoil h.
      purple: Unit 1 is glued, so the chain 5Y-1P-7Y-13P can't swap.
      Unit 1 is glued, so the chain 5Y-1P-7Y-13P can't swap.
      Faces still wrong: a, c, g, i and j.
      Ball 1, easy. Swaps: 0. Par: 3.
      Unit 7 is already yellow.
      (a)  1P  2B  3R  4B  5Y  lacks green; repeats blue
      (c)  2B  7Y 13P 14R  8Y  lacks green; repeats yellow
      (g) 26B 21R 12B 13P 22G  lacks yellow; repeats blue
      (i) 28R 23P 16G 17Y 24P  lacks blue; repeats purple
      (j) 29G 24P 18R 19P 25Y  lacks blue; repeats purple
      Faces still wrong: a, c, g, i and j.
      Ball 1, easy. Swaps: 0. Par: 3.
      """
  })
}

test "help gives the rules and every command, and leaves the game alone" with scenarios {
  with_tool(() => {
    help = without_greeting("help\n")
    expect help.starts_with("Make every face show all five colors: Red, Green, Blue, Yellow")
    for command in [
      "12 red", "preview 12 red", "preview 12", "faces", "hint", "undo", "restart", "new hard 42",
      "next hard", "skip", "record", "show", "help, quit",
    ] {
      expect help.contains("\n  {command}")
    }

    expect without_greeting("?\nshow\n") == help + without_greeting("show\n")
  })
}

test "undo and restart bring back the dealt ball" with scenarios {
  with_tool(() => {
    dealt = without_greeting("show\n")
    expect without_greeting("2g\n6g\nundo\nundo\nshow\n").ends_with(dealt)
    expect without_greeting("2g\n6g\nrestart\nshow\n").ends_with(dealt)
    expect without_greeting("2g\nrestart\nundo\n").ends_with("There's no swap to take back.\n")
  })
}

test "new deals the same ball as the options do, and keeps the level unless it's given"
    with scenarios {
  with_tool(() => {
    dealt = without_greeting("show\n", arguments: "--level medium --ball 42")
    expect without_greeting("2g\nnew medium 42\nshow\n").ends_with(dealt)
    expect without_greeting("new medium\nnew 42\nshow\n").ends_with(dealt)
  })
}

test "without a number, new doesn't always deal the same ball" with scenarios {
  with_tool(() => {
    output = without_greeting("new\nnew\nnew\n")
    titles = output.lines().filter(line => line.starts_with("Ball ")).map(line => copy line)
    expect titles.size == 3 and Set.of(titles).size > 1
  })
}

// Asks for hints and types what they suggest, until there are none. Returns the swaps as input.
fn hinted_swaps(arguments: Str) -> Text {
  var input = ""
  while without_greeting("{input}hint\n", arguments: arguments).cut_text("Try ").1 is some(advice) {
    input.add("{advice.cut('.').0}\n")
  }

  input
}

test "typing what the hints suggest wins the game" with scenarios {
  with_tool(() => {
    input = hinted_swaps("--ball 1")
    expect without_greeting(input).count("Solved in 3 swaps, right on par!") == 1
    expect without_greeting("{input}faces\nhint\n")
      .ends_with("Every face shows all five colors.\nThe ball is already solved.\n")
    expect without_greeting("{input}undo\n")
        .cut_text("Took back a swap.\n").1
        ?.starts_with("Faces still wrong")
      == true
  })
}

test "a hint promises more after a detour, and par again once that is undone" with scenarios {
  with_tool(() => {
    expect without_diagrams("-l hard -b 278", "28y\n21y\nhint\nundo\nundo\nhint\n") == """
      Make every face show all five colors. Type a unit and a color, or help.
      Faces still wrong: a, b, d, f, g, h, i, j, k and l.
      Ball 278, hard. Swaps: 0. Par: 8.
      Swapped green and yellow along 14Y-15G-23Y-28G-29Y-30G.
      Faces still wrong: a, b, c, d, f, g, h, i, j, k and l.
      Ball 278, hard. Swaps: 1. Par: 8.
      Swapped blue and yellow along 25B-30Y-21B-12Y-7B.
      Faces still wrong: a, b, c, d, f, g, h, i, j and k.
      Ball 278, hard. Swaps: 2. Par: 8.
      Try 14 blue. The ball can be solved in 9 swaps from here.
      The chain 22B-14G would fix c and g.
      Faces still wrong: a, b, c, d, f, g, h, i, j and k.
      Ball 278, hard. Swaps: 2. Par: 8.
      Took back a swap.
      Faces still wrong: a, b, c, d, f, g, h, i, j, k and l.
      Ball 278, hard. Swaps: 1. Par: 8.
      Took back a swap.
      Faces still wrong: a, b, d, f, g, h, i, j, k and l.
      Ball 278, hard. Swaps: 0. Par: 8.
      Try 1 red. The ball can be solved in 8 swaps from here.
      The chain 1P would fix b.
      Faces still wrong: a, b, d, f, g, h, i, j, k and l.
      Ball 278, hard. Swaps: 0. Par: 8.
      """
  })
}

test "colors are only sent to a terminal, and not under NO_COLOR" with scenarios {
  with_tool(() => {
    expect run_command("--ball 1", input: "quit\n", has_terminal: true).stdout.contains("35m[1P]")
    expect not run_command("NO_COLOR=1 --ball 1", input: "quit\n", has_terminal: true).stdout
      .has(27)
    expect not run_command("--ball 1").stdout.has(27)
  })
}
