// One puzzle as it's being played.
part game/hints, game/restoring

import ./ball { Ball, Swap }
import ./dealing { BallId }
import ./scramble { SavedScramble, Scramble }
import ./solver

pub type Game {
  pub readonly id: BallId,
  dealt: Scramble,
  current: Scramble,
  hints: List<Scramble> = [],  // the solution behind each hint so far
  reversals: List<Swap> = [],  // for each of the player's swaps, the one that takes it back
  // the ball before each of those swaps
  pub readonly earlier: ProofOnly<List<Ball>> = proof_only([]),
}
  // However the game goes, the glued units keep the colors that they were dealt with.
  claim @current.ball().keeps_glue_of(@dealt.ball())
  // The reversals lead back through the earlier balls, to the one that was dealt.
  claim retraces(@reversals, @earlier, @current.ball(), @dealt.ball())
  // Nothing that the player does changes which ball was dealt.
  claim every method { @has_deal_of(old self) }
  // The dealt ball's solution meets par, and no hint's solution is ever dropped.
  claim @dealt.solves(@dealt.ball(), @id.level.par)
  claim every method { @hints.starts_with(old @hints) }

// Whether the reversals, last first, lead from `current` through the earlier balls to `first`.
spec fn retraces(reversals: [Swap], earlier: [Ball], current: Ball, first: Ball) -> Bool {
  reversals.size == earlier.size
    and ball_in_history(earlier, current, 0) == first
    and every at in 0..earlier.size {
      ball_in_history(earlier, current, at + 1).after(reversals[at]) == earlier[at]
    }
}

// The ball after the player's first `count` swaps.
spec fn ball_in_history(earlier: [Ball], current: Ball, count: Int) -> Ball {
  if 0 <= count < earlier.size { earlier[count] } else { current }
}

pub fn Game.new(id: BallId) -> Game {
  claim not result.ball().is_solved() and result.swap_count() == 0
  claim result.id == id and result.was_dealt(dealing.deal(id))
  claim result.ball() == result.dealt_ball() and result.ball().is_solvable_in(id.level.par)

  dealt = dealing.deal(id)
  proof dealt.is_solvable()
  Game { id, dealt, current: dealt }
}

pub fn Game.ball(self) -> Ball { @current.ball() }

pub spec fn Game.dealt_ball(self) -> Ball { @dealt.ball() }

pub spec fn Game.has_deal_of(self, other: Game) -> Bool {
  identical(@dealt, other.dealt) and @id == other.id
}

// Every ball that the player's swaps have led through, from the dealt one to the current one.
pub spec fn Game.history(self) -> [Ball] {
  claim result.size == @swap_count() + 1
  claim result[0] == @dealt_ball() and result[@swap_count()] == @ball()

  @earlier + [@ball()]
}

pub fn Game.swap_count(self) -> Size { @reversals.size }

pub fn Game.is_in_progress(self) -> Bool { @swap_count() > 0 and not @ball().is_solved() }

// No play leads to a dead end.
pub proof fn Game.can_be_won(self) {
  claim any count: Size { @ball().is_solvable_in(count) }

  @current.is_solvable()
}

pub fn Game.swap(edit self, swap: Swap) {
  claim if (old self).ball().after(swap) is some(next) {
    succeeds
      and @ball() == next
      and @swap_count() == (old self).swap_count() + 1
      and @earlier == old @earlier + [(old self).ball()]
  } else {
    fails and identical(self, old self)
  }

  // Making the suggested swap takes one off what the next hint may promise.
  claim if (old self).suggested_swap() == swap { @swaps_left() == (old self).swaps_left() - 1 }

  before = @ball()
  if before.refusal(swap) is some(refusal) { fail refusal }
  _ = @current.swap(swap)
  @reversals.push(before.reverse_of(swap))
  @earlier = proof_only(@earlier + [before])
  proof before.swap_is_reversible(swap)
}

// Takes back the player's latest swap, or returns false if there's none.
pub fn Game.undo(edit self) -> Bool {
  claim result == ((old self).swap_count() > 0)
  claim if result {
    @earlier + [@ball()] == old @earlier and @swap_count() == (old self).swap_count() - 1
  } else {
    identical(self, old self)
  }

  reversal = @reversals.pop() else return false
  _ = @current.swap(reversal)
  @earlier = proof_only(@earlier[..@reversals.size])
  true
}

pub fn Game.restart(edit self) {
  claim @ball() == @dealt_ball() and @swap_count() == 0

  @current = @dealt
  @reversals.clear()
  @earlier = proof_only([])
}
