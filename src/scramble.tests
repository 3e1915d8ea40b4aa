import ./helpers { pick, solved_ball }
import ./shape { Unit }

test "a swap that takes back the latest one shortens the way back" {
  var scramble = Scramble(solved_ball())
  expect scramble.swap(pick(2, :red))
  expect scramble.size() == 1
  expect scramble.way_back() == pick(2, :green)

  // This is the same chain, picked by another of its units.
  expect scramble.swap(pick(1, :red))
  expect scramble.size() == 0
  expect scramble.way_back() is none
}

test "the way back leads to the solved ball" (glued: [Unit; 3], swaps: List<Swap>) {
  solved = solved_ball(glued.map(unit => unit + 1))
  var scramble = Scramble(solved)
  for swap in swaps { _ = scramble.swap(swap) }
  while scramble.way_back() is some(swap) { expect scramble.swap(swap) }
  expect scramble.ball() == solved
}
