import random
import ./dealing { BallId }
import ./helpers { pick, played, solved_ball }

expect chain(solved_ball(), pick(1, :yellow)) == "1R"
expect chain(solved_ball(), pick(1, :green)) == "8R-2G-1R-6G"

expect face_fault(played([], [pick(1, :yellow)]), :a)
  == "(a)  1Y  2G  3B  4Y  5P  lacks red; repeats yellow"

test "each refusal says why" {
  ball = solved_ball([6])
  expect refusal(ball, pick(1, :red), :same_color) == "Unit 1 is already red."
  expect refusal(ball, pick(6, :red), :glued(5)) == "Unit 6 is glued."
  expect refusal(ball, pick(1, :green), :glued(5))
    == "Unit 6 is glued, so the chain 8R-2G-1R-6G can't swap."
}

test "a chain's description has each of its units once" (earlier: List<Swap>) {
  ball = played([], earlier)
  for swap in ball.legal_swaps() {
    labels = chain(ball, swap).trim_suffix(" (a loop)").split('-').map(word => copy word)
    expect labels.sorted() == ball.chain(swap).map(unit => label(ball, unit)).sorted()
  }
}

test "a chain is described in order, and is called a loop just if it has no end" {
  var rng = random.new(1), loop_sizes = Set<Int>()

  // Random play seldom makes a long loop. The first ball has one around its rim, and the second has
  // only three colors, so its loops pass through all twenty corners.
  for letters in ["BYBYPYPPPBGRGRGRGRGRBBBYPPYPBY", "RGRGBGBBBRRGRGRGRBGBBBBGRRGRBG"] {
    var ball = helpers.try_ball(letters) else panic("its corners are distinct")
    for _ in 0..100 {
      swaps = ball.legal_swaps()
      for swap in swaps {
        text = chain(ball, swap)
        units = text.trim_suffix(" (a loop)").split('-').map(word => unit_labeled(word))
        for at in 1..units.size { expect meet(units[at - 1], units[at]) }

        is_loop = units.all(unit => units.count(other => meet(unit, other)) == 2)
        expect text.ends_with(" (a loop)") == is_loop
        if is_loop { loop_sizes.add(units.size) }
      }

      ball = ball.after(swaps[rng.below(swaps.size)]) else panic("the swap is legal")
    }
  }

  expect loop_sizes.has(10) and loop_sizes.has(20)
}

fn unit_labeled(word: Str) -> Unit {
  Unit((word[..word.size - 1].to_int() else panic("not a label")) - 1)
}

test "a preview says which faces the swap would fix and spoil" {
  ball = played([], [pick(1, :yellow)])
  expect preview(ball, pick(1, :red)) == "The chain 1Y would solve the ball."
  expect preview(solved_ball(), pick(1, :yellow)) == "The chain 1R would spoil a and b."
}

// Hard ball 42, without its glue. Only face f is right, and faces e and h lack two colors each.
fn mixed_ball() -> Ball {
  helpers.try_ball("GYRGBRBBPYBYPGRYGPGPPRBRYBGYGR") else panic("its corners are distinct")
}

test "a swap may only fix faces, or make no difference to them" {
  expect preview(mixed_ball(), pick(3, :green)) == "The chain 4G-3R would fix d."
  expect preview(mixed_ball(), pick(2, :red)) == "The chain 3R-2Y would leave the same faces wrong."
}

test "a face may lack two colors" {
  expect face_fault(mixed_ball(), :e)
    == "(e)  4G  9P 17G 18P 10Y  lacks red and blue; repeats green and purple"
}

expect score(1, 3) == "1 swap, 2 under par"
expect score(3, 3) == "3 swaps, right on par"
expect score(5, 3) == "5 swaps, 2 over par"
expect score(7, 8) == "7 swaps, 1 under par"
expect score(3, 3, is_hinted: true) == "3 swaps, right on par, with hints"

test "a chain that closes is called a loop" {
  // Red and green alternate around the eight units that surround faces a and b.
  ball = helpers.try_ball("BRGRGRGBBBGRBYPYPYPBBPBBYYRYPR") else panic("its corners are distinct")
  expect chain(ball, pick(2, :green)) == "6R-5G-4R-3G-2R-7G-12R-11G (a loop)"
}

test "the record is listed by level and then by number, with its totals" {
  var record = Record()
  expect record_list(record) == "Balls solved: 0. Without hints: 0."

  record.enter(BallId(:hard, 1), 7)
  record.enter(BallId(:easy, 10), 3)
  record.enter(BallId(:medium, 0), 5)
  record.mark_hinted(BallId(:easy, 2))
  record.enter(BallId(:easy, 2), 4)
  expect record_list(record) == """
    easy 2: 4 swaps, 1 over par, with hints
    easy 10: 3 swaps, right on par
    medium 0: 5 swaps, right on par
    hard 1: 7 swaps, 1 under par
    Balls solved: 4. Without hints: 3.
    """
}

test "skipped balls are listed among the wins, and count in neither total" {
  var record = Record()
  record.skip(BallId(:hard, 2))
  record.skip(BallId(:easy, 10))
  record.enter(BallId(:easy, 9), 3)
  record.skip(BallId(:easy, 0))
  expect record_list(record) == """
    easy 0: skipped
    easy 9: 3 swaps, right on par
    easy 10: skipped
    hard 2: skipped
    Balls solved: 1. Without hints: 1.
    """
}
