// Which files open, and what a game carries from one run to the next.
import codec
import server/scenarios { read_file_bytes, write_file }
import /src/main {
  contents_of, expect_refusal, playing, with_tool, without_diagrams, without_greeting,
}

test "without --save, nothing is carried to the next run" with scenarios {
  with_tool(() => {
    _ = without_diagrams("-b 1", "2g\n12y\n24b\n")
    expect without_greeting("record\n") == "Balls solved: 0. Without hints: 0.\n"
  })
}

test "a file that isn't a whole save is refused and left alone, whatever the options"
    with scenarios {
  with_tool(() => {
    _ = without_diagrams("-s game.sav -b 1")
    whole = contents_of("game.sav")
    contents: [u8] = each("paper\nglue\n".bytes, whole[..0], whole[..whole.size - 1])
    write_file("shopping.txt", contents)
    expect_refusal(
      "--save shopping.txt {each("", "--ball 1", "--level hard")}",
      `"shopping.txt": it isn't a whole saved game`,
    )
    expect read_file_bytes("shopping.txt") == copy contents
  })
}

test "a file that can't be made stops the game before its greeting" with scenarios {
  with_tool(() => {
    expect_refusal(
      "--save missing/game.sav --ball 1",
      `"missing/game.sav": can't save it: no such file or folder`,
    )
  })
}

// What these sittings on one new file print after their greetings.
fn answers_in_sittings(arguments: Str, inputs: [Str]) -> Text {
  _ = without_diagrams("-s game.sav {arguments}")
  inputs.map(input => without_greeting(input, arguments: "-s game.sav")).join("")
}

test "leaving at any point changes no answer, even of a hint that recalls an earlier one"
    with scenarios {
  set_time_limit(120s)  // Each run deals a hard ball.
  with_tool(() => {
    lines = ["28y\n21y\n", "hint\n", "undo\nundo\n", "hint\n28y\n21y\nhint\n", "restart\nu\nhint\n"]
    expect answers_in_sittings("-l hard -b 278", lines)
      == without_greeting(lines.join(""), arguments: "-l hard -b 278")
  })
}

// Written before there was `skip`. It has two wins, and is on easy ball 1 after a hint and a swap.
const save_before_skip_hex = """
  54686972747920466f6c64732c204669766520436f6c6f72733a20612073617665642067616d650a82fc014e95824127
  0ad26282766b447c02c0487f82766b447c01c0487f6482766b447c1866c01fbf8211d9ecfb000782766b447c02c0487f
  8211d9ecfb010384d85dbf62767c5f8582766b447c01c0487f8353534571ecfb581e0100000000000000000000000000
  00000001000000000000000000000001781ec09198c0a1edc028c0c03677c0f661c028c0c03677c0f661c09198c0a1ed
  c0a1edc0f661c09198c028c0c03677c0a1edc0f661c028c0c09198c03677c028c0c0a1edc09198c03677c0f661c03677
  c0f661c028c0c0a1edc09198a202265fb2f2c036770bc0919817a10353534571ecfb581e010000000000000000000000
  000000000001000000000000000000000001781ec09198c0a1edc028c0c03677c0f661c028c0c03677c0f661c09198c0
  a1edc0a1edc0f661c09198c028c0c03677c0a1edc0f661c028c0c09198c03677c028c0c0a1edc09198c03677c0f661c0
  3677c0f661c028c0c0a1edc09198a302265fb2f2c036770bc0919817c0367701a102265fb2f2c03677012d65173e
  """

fn save_before_skip() -> List<u8> {
  codec.from_hex(save_before_skip_hex.replace("\n", "")) else panic("it's hex")
}

test "a save from before skip resumes with its record, and isn't written until something changes"
    with scenarios {
  with_tool(() => {
    contents = save_before_skip()
    write_file("game.sav", contents)
    expect without_diagrams("-s game.sav", "record\n") == """
      Welcome back.
      Faces still wrong: c, g, i and j.
      Ball 1, easy. Swaps: 1. Par: 3.
      easy 2: 3 swaps, right on par, with hints
      hard 102: 7 swaps, 1 under par
      Balls solved: 2. Without hints: 1.
      """
    expect read_file_bytes("game.sav") == contents

    _ = without_diagrams("-s game.sav", "12y\n24b\nnext\nskip\n")
    expect without_greeting("record\n", arguments: "-s game.sav") == """
      easy 1: 3 swaps, right on par, with hints
      easy 2: 3 swaps, right on par, with hints
      easy 3: skipped
      hard 102: 7 swaps, 1 under par
      Balls solved: 3. Without hints: 1.

      """
  })
}

test "a save from before skip that's cut short during the game is made again" with scenarios {
  with_tool(() => {
    contents = save_before_skip()
    write_file("game.sav", contents)
    game = playing("-s game.sav", "", "Swaps: 1.")
    write_file("game.sav", contents[..contents.size - 1])
    game.close_input()
    expect game.wait_for_exit(5s) == 0
    expect without_diagrams("-s game.sav", "record\n").contains("hard 102: 7 swaps")
  })
}
