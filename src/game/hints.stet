// Suggests a swap that leads toward a solution.
part of game

// This bounds the time that a hint takes. The search usually solves even a well-mixed ball in 15
// swaps.
const max_hint_search = 30

// The first swap of a way to solve the ball, and how many swaps that way has.
pub data Hint { swap: Swap, swaps_left: Size }

// The first swap and the length of the solution that the game holds.
pub spec fn Game.suggested_swap(self) -> Swap? { @current.way_back() }
pub spec fn Game.swaps_left(self) -> Int { @current.size() }

// The game keeps its solution until it has a shorter one, so following hints can't go in circles.
// If the search finds nothing, that solution begins by retracing the player's swaps.
pub fn Game.hint(edit self) -> Hint? {
  claim @ball() == (old self).ball() and @swap_count() == (old self).swap_count()
  claim @earlier == old @earlier
  claim (result is none) == @ball().is_solved()

  // The hint's swap begins a solution that has just as many swaps as it promises.
  claim if result is some(hint) {
    @ball().after(hint.swap) is some(next) and next.is_solvable_in(hint.swaps_left - 1)
  }

  // Asking never raises the promise, and `swap` claims that following the hint lowers it.
  claim @swaps_left() <= (old self).swaps_left()
  claim if result is some(hint) {
    @suggested_swap() == hint.swap and @swaps_left() == hint.swaps_left
  }

  // However the player comes back to a ball, its hint is no worse than par or an earlier hint was.
  claim if result is some(hint) and @ball() == @dealt_ball() { hint.swaps_left <= @id.level.par }
  claim if result is some(hint) {
    not @dealt.beats(@ball(), hint.swaps_left)
      and every solution in old @hints { not solution.beats(@ball(), hint.swaps_left) }
  }

  claim if result is some(hint) { @hints[@hints.size - 1].solves(@ball(), hint.swaps_left) }

  if @ball().is_solved() { return none }
  @current.shorten_by([@dealt])
  @current.shorten_by(@hints)
  if solver.solve(@ball(), min(@current.size() - 1, max_hint_search)) is some(shorter) {
    @current = shorter
  }

  @hints.push(@current)
  Hint { swap: try @current.way_back(), swaps_left: @current.size() }
}
