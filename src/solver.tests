import ./helpers { pick, played, solved_ball }
import ./shape { Unit }

expect solve(solved_ball(), 5).map(found => found.size()) == 0

test "the search stays within its limit" {
  ball = played([], [pick(1, :yellow), pick(23, :blue)])
  expect solve(ball, 1) is none
  expect solve(ball, 2).map(found => found.size()) == 2
}

test "two swaps from a solved ball are always found" (glued: [Unit; 3], swaps: [Swap; 2]) {
  var scramble = solve(played(glued, swaps), 2) else panic("the beam holds every first swap")
  while scramble.way_back() is some(swap) { expect scramble.swap(swap) }
  expect scramble.ball().is_solved()
}
