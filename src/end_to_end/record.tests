// Whole sittings in which balls are won, hinted and skipped, and the record lists them.
import server/scenarios
import /src/main { with_tool, without_diagrams }

test "the game, the record and the hinted balls are kept through five sittings on one file"
    with scenarios {
  with_tool(() => {
    expect without_diagrams("--save game.sav --ball 1", "record\n2g\n2b\n2g\nquit\n") == """
      Make every face show all five colors. Type a unit and a color, or help.
      Faces still wrong: a, c, g, i and j.
      Ball 1, easy. Swaps: 0. Par: 3.
      Balls solved: 0. Without hints: 0.
      Swapped blue and green along 2B.
      Faces still wrong: c, g, i and j.
      Ball 1, easy. Swaps: 1. Par: 3.
      Swapped green and blue along 2G.
      Faces still wrong: a, c, g, i and j.
      Ball 1, easy. Swaps: 2. Par: 3.
      Swapped blue and green along 2B.
      Faces still wrong: c, g, i and j.
      Ball 1, easy. Swaps: 3. Par: 3.
      Goodbye.
      """

    second = "undo\n2g\n12y\n24b\nhint\nrecord\nnext\nhint\n"
    expect without_diagrams("--save game.sav", second) == """
      Welcome back.
      Faces still wrong: c, g, i and j.
      Ball 1, easy. Swaps: 3. Par: 3.
      Took back a swap.
      Faces still wrong: a, c, g, i and j.
      Ball 1, easy. Swaps: 2. Par: 3.
      Swapped blue and green along 2B.
      Faces still wrong: c, g, i and j.
      Ball 1, easy. Swaps: 3. Par: 3.
      Swapped blue and yellow along 7Y-12B.
      Faces still wrong: i and j.
      Ball 1, easy. Swaps: 4. Par: 3.
      Swapped purple and blue along 24P.
      Solved in 5 swaps, 2 over par! Type new for another ball.
      Ball 1, easy. Swaps: 5. Par: 3.
      The ball is already solved.
      easy 1: 5 swaps, 2 over par
      Balls solved: 1. Without hints: 1.
      Here's a new ball.
      Faces still wrong: b, e, f, g, h and l.
      Ball 2, easy. Swaps: 0. Par: 3.
      Try 19 yellow. The ball can be solved in 3 swaps from here.
      The chain 18Y-19G would fix e and f.
      Faces still wrong: b, e, f, g, h and l.
      Ball 2, easy. Swaps: 0. Par: 3.
      """

    expect without_diagrams("-s game.sav --level easy", "restart\n19y\n21y\n22p\nrecord\n") == """
      Welcome back.
      Faces still wrong: b, e, f, g, h and l.
      Ball 2, easy. Swaps: 0. Par: 3.
      Back to the ball as it was dealt.
      Faces still wrong: b, e, f, g, h and l.
      Ball 2, easy. Swaps: 0. Par: 3.
      Swapped green and yellow along 18Y-19G.
      Faces still wrong: b, g, h and l.
      Ball 2, easy. Swaps: 1. Par: 3.
      Swapped green and yellow along 30Y-21G-12Y.
      Faces still wrong: g and h.
      Ball 2, easy. Swaps: 2. Par: 3.
      Swapped green and purple along 22G.
      Solved in 3 swaps, right on par, with hints! Type new for another ball.
      Ball 2, easy. Swaps: 3. Par: 3.
      easy 1: 5 swaps, 2 over par
      easy 2: 3 swaps, right on par, with hints
      Balls solved: 2. Without hints: 1.
      """

    fourth = "2g\n24b\n12y\nrecord\nnew 2\n19y\n21y\n22p\n"
    expect without_diagrams("--save game.sav --ball 1", fourth) == """
      Make every face show all five colors. Type a unit and a color, or help.
      Faces still wrong: a, c, g, i and j.
      Ball 1, easy. Swaps: 0. Par: 3.
      Swapped blue and green along 2B.
      Faces still wrong: c, g, i and j.
      Ball 1, easy. Swaps: 1. Par: 3.
      Swapped purple and blue along 24P.
      Faces still wrong: c and g.
      Ball 1, easy. Swaps: 2. Par: 3.
      Swapped blue and yellow along 7Y-12B.
      Solved in 3 swaps, right on par! Type new for another ball.
      Ball 1, easy. Swaps: 3. Par: 3.
      easy 1: 3 swaps, right on par
      easy 2: 3 swaps, right on par, with hints
      Balls solved: 2. Without hints: 1.
      Here's a new ball.
      Faces still wrong: b, e, f, g, h and l.
      Ball 2, easy. Swaps: 0. Par: 3.
      Swapped green and yellow along 18Y-19G.
      Faces still wrong: b, g, h and l.
      Ball 2, easy. Swaps: 1. Par: 3.
      Swapped green and yellow along 30Y-21G-12Y.
      Faces still wrong: g and h.
      Ball 2, easy. Swaps: 2. Par: 3.
      Swapped green and purple along 22G.
      Solved in 3 swaps, right on par, with hints! Type new for another ball.
      Ball 2, easy. Swaps: 3. Par: 3.
      """

    expect without_diagrams("--save game.sav", "record\nNEXT\nnext hard\nnext\nnext 3\n") == """
      Welcome back.
      Solved in 3 swaps, right on par, with hints! Type new for another ball.
      Ball 2, easy. Swaps: 3. Par: 3.
      easy 1: 3 swaps, right on par
      easy 2: 3 swaps, right on par, with hints
      Balls solved: 2. Without hints: 1.
      Here's a new ball.
      Faces still wrong: c, e and j.
      Ball 3, easy. Swaps: 0. Par: 3.
      Here's a new ball.
      Faces still wrong: a, b, d, e, f, h, i, k and l.
      Ball 1, hard. Swaps: 0. Par: 8.
      Here's a new ball.
      Faces still wrong: a, b, c, d, e, f, g, h, i, j, k and l.
      Ball 2, hard. Swaps: 0. Par: 8.
      After next, you can name a level (easy, medium or hard).
      """
  })
}

test "skip names the ball that was left, and the record lists it" with scenarios {
  with_tool(() => {
    expect without_diagrams("--ball 1", "skip\n19y\n21y\n22p\nrecord\nnext\nquit\n") == """
      Make every face show all five colors. Type a unit and a color, or help.
      Faces still wrong: a, c, g, i and j.
      Ball 1, easy. Swaps: 0. Par: 3.
      Skipped easy 1. Here's a new ball.
      Faces still wrong: b, e, f, g, h and l.
      Ball 2, easy. Swaps: 0. Par: 3.
      Swapped green and yellow along 18Y-19G.
      Faces still wrong: b, g, h and l.
      Ball 2, easy. Swaps: 1. Par: 3.
      Swapped green and yellow along 30Y-21G-12Y.
      Faces still wrong: g and h.
      Ball 2, easy. Swaps: 2. Par: 3.
      Swapped green and purple along 22G.
      Solved in 3 swaps, right on par! Type new for another ball.
      Ball 2, easy. Swaps: 3. Par: 3.
      easy 1: skipped
      easy 2: 3 swaps, right on par
      Balls solved: 1. Without hints: 1.
      Here's a new ball.
      Faces still wrong: c, e and j.
      Ball 3, easy. Swaps: 0. Par: 3.
      Goodbye.
      """
  })
}

test "skip gets past two hard balls, and next doesn't go back to them" with scenarios {
  with_tool(() => {
    input = "next\nnext\n7b\nSKIP\nskip\nnext\nnext easy\nnext hard\nskip hard\nrecord\n"
    expect without_diagrams("--level hard --ball 1", input) == """
      Make every face show all five colors. Type a unit and a color, or help.
      Faces still wrong: a, b, d, e, f, h, i, k and l.
      Ball 1, hard. Swaps: 0. Par: 8.
      Here's a new ball.
      Faces still wrong: a, b, c, d, e, f, g, h, i, j, k and l.
      Ball 2, hard. Swaps: 0. Par: 8.
      Here's a new ball.
      Faces still wrong: a, b, d, e, f, h, i, k and l.
      Ball 1, hard. Swaps: 0. Par: 8.
      Unit 7 is glued.
      Skipped hard 1. Here's a new ball.
      Faces still wrong: a, b, c, d, e, f, g, h, i, j, k and l.
      Ball 2, hard. Swaps: 0. Par: 8.
      Skipped hard 2. Here's a new ball.
      Faces still wrong: a, b, d, e, g, h, i, j and k.
      Ball 3, hard. Swaps: 0. Par: 8.
      Here's a new ball.
      Faces still wrong: b, c, d, e, f, g, h, i, j, k and l.
      Ball 4, hard. Swaps: 0. Par: 8.
      Here's a new ball.
      Faces still wrong: a, c, g, i and j.
      Ball 1, easy. Swaps: 0. Par: 3.
      Here's a new ball.
      Faces still wrong: a, b, d, e, g, h, i, j and k.
      Ball 3, hard. Swaps: 0. Par: 8.
      That isn't a command. Type help to see them all.
      hard 1: skipped
      hard 2: skipped
      Balls solved: 0. Without hints: 0.
      """
  })
}

test "a skipped ball can be dealt and skipped again, and stays skipped until it's solved"
    with scenarios {
  with_tool(() => {
    input = "hint\n2g\nskip\nnew 1\nrecord\nskip\nrecord\nnew 1\n2g\n24b\n12y\nrecord\n"
    expect without_diagrams("--ball 1", input) == """
      Make every face show all five colors. Type a unit and a color, or help.
      Faces still wrong: a, c, g, i and j.
      Ball 1, easy. Swaps: 0. Par: 3.
      Try 2 green. The ball can be solved in 3 swaps from here.
      The chain 2B would fix a.
      Faces still wrong: a, c, g, i and j.
      Ball 1, easy. Swaps: 0. Par: 3.
      Swapped blue and green along 2B.
      Faces still wrong: c, g, i and j.
      Ball 1, easy. Swaps: 1. Par: 3.
      Skipped easy 1. Here's a new ball.
      Faces still wrong: b, e, f, g, h and l.
      Ball 2, easy. Swaps: 0. Par: 3.
      Here's a new ball.
      Faces still wrong: a, c, g, i and j.
      Ball 1, easy. Swaps: 0. Par: 3.
      easy 1: skipped
      Balls solved: 0. Without hints: 0.
      Skipped easy 1. Here's a new ball.
      Faces still wrong: b, e, f, g, h and l.
      Ball 2, easy. Swaps: 0. Par: 3.
      easy 1: skipped
      Balls solved: 0. Without hints: 0.
      Here's a new ball.
      Faces still wrong: a, c, g, i and j.
      Ball 1, easy. Swaps: 0. Par: 3.
      Swapped blue and green along 2B.
      Faces still wrong: c, g, i and j.
      Ball 1, easy. Swaps: 1. Par: 3.
      Swapped purple and blue along 24P.
      Faces still wrong: c and g.
      Ball 1, easy. Swaps: 2. Par: 3.
      Swapped blue and yellow along 7Y-12B.
      Solved in 3 swaps, right on par, with hints! Type new for another ball.
      Ball 1, easy. Swaps: 3. Par: 3.
      easy 1: 3 swaps, right on par, with hints
      Balls solved: 1. Without hints: 0.
      """
  })
}

test "skipped balls take their usual places in the record" with scenarios {
  with_tool(() => {
    input = "skip\nnew 9\nskip\nnew easy 0\nskip\nnew 10\n14b\n29g\n2p\nnew hard 2\nskip\nrecord\n"
    expect without_diagrams("--level medium --ball 10", input) == """
      Make every face show all five colors. Type a unit and a color, or help.
      Faces still wrong: a, d, i, j and l.
      Ball 10, medium. Swaps: 0. Par: 5.
      Skipped medium 10. Here's a new ball.
      Faces still wrong: a, b, c, d, h, i, k and l.
      Ball 1, medium. Swaps: 0. Par: 5.
      Here's a new ball.
      Faces still wrong: d, e, f, i, j, k and l.
      Ball 9, medium. Swaps: 0. Par: 5.
      Skipped medium 9. Here's a new ball.
      Faces still wrong: a, b, c, d, h, i, k and l.
      Ball 1, medium. Swaps: 0. Par: 5.
      Here's a new ball.
      Faces still wrong: f, g, h, k and l.
      Ball 0, easy. Swaps: 0. Par: 3.
      Skipped easy 0. Here's a new ball.
      Faces still wrong: a, c, g, i and j.
      Ball 1, easy. Swaps: 0. Par: 3.
      Here's a new ball.
      Faces still wrong: c, f, g, i and l.
      Ball 10, easy. Swaps: 0. Par: 3.
      Swapped green and blue along 22B-14G.
      Faces still wrong: c, f, i and l.
      Ball 10, easy. Swaps: 1. Par: 3.
      Swapped purple and green along 24G-29P.
      Faces still wrong: c and f.
      Ball 10, easy. Swaps: 2. Par: 3.
      Swapped red and purple along 6R-1P-2R.
      Solved in 3 swaps, right on par! Type new for another ball.
      Ball 10, easy. Swaps: 3. Par: 3.
      Here's a new ball.
      Faces still wrong: a, b, c, d, e, f, g, h, i, j, k and l.
      Ball 2, hard. Swaps: 0. Par: 8.
      Skipped hard 2. Here's a new ball.
      Faces still wrong: a, b, d, e, f, h, i, k and l.
      Ball 1, hard. Swaps: 0. Par: 8.
      easy 0: skipped
      easy 10: 3 swaps, right on par
      medium 9: skipped
      medium 10: skipped
      hard 2: skipped
      Balls solved: 1. Without hints: 1.
      """
  })
}

test "skipped balls are kept through four sittings on one file" with scenarios {
  with_tool(() => {
    expect without_diagrams("--save game.sav --ball 1", "skip\nskip\n") == """
      Make every face show all five colors. Type a unit and a color, or help.
      Faces still wrong: a, c, g, i and j.
      Ball 1, easy. Swaps: 0. Par: 3.
      Skipped easy 1. Here's a new ball.
      Faces still wrong: b, e, f, g, h and l.
      Ball 2, easy. Swaps: 0. Par: 3.
      Skipped easy 2. Here's a new ball.
      Faces still wrong: c, e and j.
      Ball 3, easy. Swaps: 0. Par: 3.
      """

    expect without_diagrams("--save game.sav", "record\nnext\nundo\n") == """
      Welcome back.
      Faces still wrong: c, e and j.
      Ball 3, easy. Swaps: 0. Par: 3.
      easy 1: skipped
      easy 2: skipped
      Balls solved: 0. Without hints: 0.
      Here's a new ball.
      Faces still wrong: d, e, h, j and l.
      Ball 4, easy. Swaps: 0. Par: 3.
      There's no swap to take back.
      """

    expect without_diagrams("--save game.sav --ball 2", "record\n19y\n21y\n22p\n") == """
      Make every face show all five colors. Type a unit and a color, or help.
      Faces still wrong: b, e, f, g, h and l.
      Ball 2, easy. Swaps: 0. Par: 3.
      easy 1: skipped
      easy 2: skipped
      Balls solved: 0. Without hints: 0.
      Swapped green and yellow along 18Y-19G.
      Faces still wrong: b, g, h and l.
      Ball 2, easy. Swaps: 1. Par: 3.
      Swapped green and yellow along 30Y-21G-12Y.
      Faces still wrong: g and h.
      Ball 2, easy. Swaps: 2. Par: 3.
      Swapped green and purple along 22G.
      Solved in 3 swaps, right on par! Type new for another ball.
      Ball 2, easy. Swaps: 3. Par: 3.
      """

    expect without_diagrams("--save game.sav", "record\nnext\n") == """
      Welcome back.
      Solved in 3 swaps, right on par! Type new for another ball.
      Ball 2, easy. Swaps: 3. Par: 3.
      easy 1: skipped
      easy 2: 3 swaps, right on par
      Balls solved: 1. Without hints: 1.
      Here's a new ball.
      Faces still wrong: c, e and j.
      Ball 3, easy. Swaps: 0. Par: 3.
      """
  })
}

test "a ball that's won and then skipped still has its win in the next sitting" with scenarios {
  with_tool(() => {
    input = "2g\n12y\np 24b\n24b\nfaces\nskip\nrecord\nq\n"
    expect without_diagrams("-b 1 -s game.sav", input) == """
      Make every face show all five colors. Type a unit and a color, or help.
      Faces still wrong: a, c, g, i and j.
      Ball 1, easy. Swaps: 0. Par: 3.
      Swapped blue and green along 2B.
      Faces still wrong: c, g, i and j.
      Ball 1, easy. Swaps: 1. Par: 3.
      Swapped blue and yellow along 7Y-12B.
      Faces still wrong: i and j.
      Ball 1, easy. Swaps: 2. Par: 3.
      The chain 24P would solve the ball.
      Faces still wrong: i and j.
      Ball 1, easy. Swaps: 2. Par: 3.
      Swapped purple and blue along 24P.
      Solved in 3 swaps, right on par! Type new for another ball.
      Ball 1, easy. Swaps: 3. Par: 3.
      Every face shows all five colors.
      Skipped easy 1. Here's a new ball.
      Faces still wrong: b, e, f, g, h and l.
      Ball 2, easy. Swaps: 0. Par: 3.
      easy 1: 3 swaps, right on par
      Balls solved: 1. Without hints: 1.
      Goodbye.
      """

    expect without_diagrams("-s game.sav", "record\nnew 42 hard\nfaces\np 3\nnew 42 medium\n")
      == """
        Welcome back.
        Faces still wrong: b, e, f, g, h and l.
        Ball 2, easy. Swaps: 0. Par: 3.
        easy 1: 3 swaps, right on par
        Balls solved: 1. Without hints: 1.
        Here's a new ball.
        Faces still wrong: a, b, c, d, e, g, h, i, j, k and l.
        Ball 42, hard. Swaps: 0. Par: 8.
        (a)  1G  2Y  3R  4G  5B  lacks purple; repeats green
        (b)  1G  6R 11B 12Y  7B  lacks purple; repeats blue
        (c)  2Y  7B 13P 14G  8B  lacks red; repeats blue
        (d)  3R  8B 15R 16Y  9P  lacks green; repeats red
        (e)  4G  9P 17G 18P 10Y  lacks red and blue; repeats green and purple
        (g) 26B 21P 12Y 13P 22R  lacks green; repeats purple
        (h) 27G 22R 14G 15R 23B  lacks yellow and purple; repeats red and green
        (i) 28Y 23B 16Y 17G 24R  lacks purple; repeats yellow
        (j) 29G 24R 18P 19G 25Y  lacks blue; repeats green
        (k) 30R 25Y 20P 11B 21P  lacks green; repeats purple
        (l) 26B 27G 28Y 29G 30R  lacks purple; repeats green
         green: The chain 4G-3R would fix d.
          blue: Unit 8 is glued, so the chain 23B-15R-8B-3R can't swap.
        yellow: The chain 2Y-3R would leave the same faces wrong.
        purple: The chain 9P-3R would leave the same faces wrong.
        Here's a new ball.
        Faces still wrong: a, b, c, f, g, i, j, k and l.
        Ball 42, medium. Swaps: 0. Par: 5.
        """
  })
}
