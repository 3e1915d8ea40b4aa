// One puzzle as it's being played.
import ./ball { Ball, Swap }
import ./dealing { BallId }
import ./scramble { SavedScramble, Scramble }
import ./solver

// This bounds the time that a hint takes. The search usually solves even a well-mixed ball in 15
// swaps.
const max_hint_search = 30

pub type Game {
  pub readonly id: BallId,
  dealt: Scramble,
  current: Scramble,
  hints: List<Scramble> = [],  // the solution behind each hint so far
  reversals: List<Swap> = [],  // for each of the player's swaps, the one that takes it back
  // the ball before each of those swaps
  pub readonly earlier: ProofOnly<List<Ball>> = proof_only([]),
}
  // However the game goes, the glued units keep the colors that they were dealt with.
  claim @current.ball().keeps_glue_of(@dealt.ball())
  // The reversals lead back through the earlier balls, to the one that was dealt.
  claim retraces(@reversals, @earlier, @current.ball(), @dealt.ball())
  // Nothing that the player does changes which ball was dealt.
  claim every method { @has_deal_of(old self) }
  // The dealt ball's solution meets par, and no hint's solution is ever dropped.
  claim @dealt.solves(@dealt.ball(), @id.level.par)
  claim every method { @hints.starts_with(old @hints) }

// Whether the reversals, last first, lead from `current` through the earlier balls to `first`.
spec fn retraces(reversals: [Swap], earlier: [Ball], current: Ball, first: Ball) -> Bool {
  reversals.size == earlier.size
    and ball_in_history(earlier, current, 0) == first
    and every at in 0..earlier.size {
      ball_in_history(earlier, current, at + 1).after(reversals[at]) == earlier[at]
    }
}

// The ball after the player's first `count` swaps.
spec fn ball_in_history(earlier: [Ball], current: Ball, count: Int) -> Ball {
  if 0 <= count < earlier.size { earlier[count] } else { current }
}

pub fn Game.new(id: BallId) -> Game {
  claim not result.ball().is_solved() and result.swap_count() == 0
  claim result.id == id and result.was_dealt(dealing.deal(id))
  claim result.ball() == result.dealt_ball() and result.ball().is_solvable_in(id.level.par)

  dealt = dealing.deal(id)
  proof dealt.is_solvable()
  Game { id, dealt, current: dealt }
}

pub fn Game.ball(self) -> Ball { @current.ball() }

pub spec fn Game.dealt_ball(self) -> Ball { @dealt.ball() }

pub spec fn Game.has_deal_of(self, other: Game) -> Bool {
  identical(@dealt, other.dealt) and @id == other.id
}

// Every ball that the player's swaps have led through, from the dealt one to the current one.
pub spec fn Game.history(self) -> [Ball] {
  claim result.size == @swap_count() + 1
  claim result[0] == @dealt_ball() and result[@swap_count()] == @ball()

  @earlier + [@ball()]
}

pub fn Game.swap_count(self) -> Size { @reversals.size }

pub fn Game.is_in_progress(self) -> Bool { @swap_count() > 0 and not @ball().is_solved() }

// No play leads to a dead end.
pub proof fn Game.can_be_won(self) {
  claim any count: Size { @ball().is_solvable_in(count) }

  @current.is_solvable()
}

pub fn Game.swap(edit self, swap: Swap) {
  claim if (old self).ball().after(swap) is some(next) {
    succeeds
      and @ball() == next
      and @swap_count() == (old self).swap_count() + 1
      and @earlier == old @earlier + [(old self).ball()]
  } else {
    fails and identical(self, old self)
  }

  // Making the suggested swap takes one off what the next hint may promise.
  claim if (old self).suggested_swap() == swap { @swaps_left() == (old self).swaps_left() - 1 }

  before = @ball()
  if before.refusal(swap) is some(refusal) { fail refusal }
  _ = @current.swap(swap)
  @reversals.push(before.reverse_of(swap))
  @earlier = proof_only(@earlier + [before])
  proof before.swap_is_reversible(swap)
}

// Takes back the player's latest swap, or returns false if there's none.
pub fn Game.undo(edit self) -> Bool {
  claim result == ((old self).swap_count() > 0)
  claim if result {
    @earlier + [@ball()] == old @earlier and @swap_count() == (old self).swap_count() - 1
  } else {
    identical(self, old self)
  }

  reversal = @reversals.pop() else return false
  _ = @current.swap(reversal)
  @earlier = proof_only(@earlier[..@reversals.size])
  true
}

pub fn Game.restart(edit self) {
  claim @ball() == @dealt_ball() and @swap_count() == 0

  @current = @dealt
  @reversals.clear()
  @earlier = proof_only([])
}

// The first swap of a way to solve the ball, and how many swaps that way has.
pub data Hint { swap: Swap, swaps_left: Size }

// The first swap and the length of the solution that the game holds.
pub spec fn Game.suggested_swap(self) -> Swap? { @current.way_back() }
pub spec fn Game.swaps_left(self) -> Int { @current.size() }

// The game keeps its solution until it has a shorter one, so following hints can't go in circles.
// If the search finds nothing, that solution begins by retracing the player's swaps.
pub fn Game.hint(edit self) -> Hint? {
  claim @ball() == (old self).ball() and @swap_count() == (old self).swap_count()
  claim @earlier == old @earlier
  claim (result is none) == @ball().is_solved()

  // The hint's swap begins a solution that has just as many swaps as it promises.
  claim if result is some(hint) {
    @ball().after(hint.swap) is some(next) and next.is_solvable_in(hint.swaps_left - 1)
  }

  // Asking never raises the promise, and `swap` claims that following the hint lowers it.
  claim @swaps_left() <= (old self).swaps_left()
  claim if result is some(hint) {
    @suggested_swap() == hint.swap and @swaps_left() == hint.swaps_left
  }

  // However the player comes back to a ball, its hint is no worse than par or an earlier hint was.
  claim if result is some(hint) and @ball() == @dealt_ball() { hint.swaps_left <= @id.level.par }
  claim if result is some(hint) {
    not @dealt.beats(@ball(), hint.swaps_left)
      and every solution in old @hints { not solution.beats(@ball(), hint.swaps_left) }
  }

  claim if result is some(hint) { @hints[@hints.size - 1].solves(@ball(), hint.swaps_left) }

  if @ball().is_solved() { return none }
  @current.shorten_by([@dealt])
  @current.shorten_by(@hints)
  if solver.solve(@ball(), min(@current.size() - 1, max_hint_search)) is some(shorter) {
    @current = shorter
  }

  @hints.push(@current)
  Hint { swap: try @current.way_back(), swaps_left: @current.size() }
}

// A game as it's saved. It has the solutions that the game holds, since later hints depend on them.
pub data SavedGame {
  id: BallId,
  reversals: List<Swap>,
  current: SavedScramble,
  hints: List<SavedScramble>,
}

pub spec fn Game.is_saved_as(self, saved: SavedGame) -> Bool {
  saved.id == @id
    and saved.reversals == @reversals
    and @current.is_saved_as(saved.current)
    and saved.hints.size == @hints.size
    and every at, hint in saved.hints { @hints[at].is_saved_as(hint) }
}

pub spec fn Game.was_dealt(self, scramble: Scramble) -> Bool { @dealt == scramble }

pub fn Game.saved(self) -> SavedGame {
  claim @is_saved_as(result)

  hints = @hints.map(solution => solution.saved())
  SavedGame { id: @id, reversals: @reversals, current: @current.saved(), hints }
}

// Returns none unless legal swaps lead from the numbered ball to the saved one.
pub fn Game.restore(saved: SavedGame) -> Game? {
  // The type's claims say that the swaps lead back to the dealt ball, and this says which that is.
  claim if result is some(game) {
    game.id == saved.id and game.was_dealt(dealing.deal(game.id))
  }

  // A game that was saved is never refused, and comes back the same in every part.
  claim every original: Game {
    if original.is_saved_as(saved) and original.was_dealt(dealing.deal(saved.id)) {
      result is some(game) and identical(game, original)
    }
  }

  dealt = dealing.deal(saved.id)
  current = try Scramble.restore(saved.current)
  hints = try restore_hints(saved)
  (first, earlier) = try retrace(saved, current.ball())
  if first != dealt.ball() { return none }
  Game { id: saved.id, dealt, current, hints, reversals: saved.reversals, earlier }
}

// Rebuilds the solution behind each hint, or returns none if one of them isn't a solution.
fn restore_hints(saved: SavedGame) -> List<Scramble>? {
  claim every original: Game {
    if original.is_saved_as(saved) { result == original.hints }
  }

  var hints = List<Scramble>()
  for done, hint in saved.hints {
    invariant every original: Game {
      if original.is_saved_as(saved) { hints == original.hints[..done] }
    }

    hints.push(try Scramble.restore(hint))
  }

  hints
}

// Takes back each of the player's swaps from the `current` ball. Returns the ball that this ends on
// and the ball before each swap, or none if a swap isn't legal.
fn retrace(saved: SavedGame, current: Ball) -> (Ball, ProofOnly<List<Ball>>)? {
  claim if result is some((first, earlier)) {
    retraces(saved.reversals, earlier, current, first) and current.keeps_glue_of(first)
  }

  claim every original: Game {
    if original.is_saved_as(saved) and original.ball() == current {
      result is some((_, earlier)) and earlier == original.earlier
    }
  }

  var ball = current, earlier: ProofOnly<List<Ball>> = proof_only([])
  for left, reversal in reverse saved.reversals {
    invariant retraces(saved.reversals[left..], earlier, current, ball)
      and current.keeps_glue_of(ball)
    invariant every original: Game {
      if original.is_saved_as(saved) and original.ball() == current {
        earlier == original.earlier[left..]
      }
    }

    ball = try ball.after(reversal)
    earlier = proof_only([ball] + earlier)
  }

  (ball, earlier)
}
