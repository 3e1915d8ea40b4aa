// Turns a game into what a save holds, and back.
part of game

// A game as it's saved. It has the solutions that the game holds, since later hints depend on them.
pub data SavedGame {
  id: BallId,
  reversals: List<Swap>,
  current: SavedScramble,
  hints: List<SavedScramble>,
}

pub spec fn Game.is_saved_as(self, saved: SavedGame) -> Bool {
  saved.id == @id
    and saved.reversals == @reversals
    and @current.is_saved_as(saved.current)
    and saved.hints.size == @hints.size
    and every at, hint in saved.hints { @hints[at].is_saved_as(hint) }
}

pub spec fn Game.was_dealt(self, scramble: Scramble) -> Bool { @dealt == scramble }

pub fn Game.saved(self) -> SavedGame {
  claim @is_saved_as(result)

  hints = @hints.map(solution => solution.saved())
  SavedGame { id: @id, reversals: @reversals, current: @current.saved(), hints }
}

// Returns none unless legal swaps lead from the numbered ball to the saved one.
pub fn Game.restore(saved: SavedGame) -> Game? {
  // The type's claims say that the swaps lead back to the dealt ball, and this says which that is.
  claim if result is some(game) {
    game.id == saved.id and game.was_dealt(dealing.deal(game.id))
  }

  // A game that was saved is never refused, and comes back the same in every part.
  claim every original: Game {
    if original.is_saved_as(saved) and original.was_dealt(dealing.deal(saved.id)) {
      result is some(game) and identical(game, original)
    }
  }

  dealt = dealing.deal(saved.id)
  current = try Scramble.restore(saved.current)
  hints = try restore_hints(saved)
  (first, earlier) = try retrace(saved, current.ball())
  if first != dealt.ball() { return none }
  Game { id: saved.id, dealt, current, hints, reversals: saved.reversals, earlier }
}

// Rebuilds the solution behind each hint, or returns none if one of them isn't a solution.
fn restore_hints(saved: SavedGame) -> List<Scramble>? {
  claim every original: Game {
    if original.is_saved_as(saved) { result == original.hints }
  }

  var hints = List<Scramble>()
  for hint in saved.hints { hints.push(try Scramble.restore(hint)) }
  hints
}

// Takes back each of the player's swaps from the `current` ball. Returns the ball that this ends on
// and the ball before each swap, or none if a swap isn't legal.
fn retrace(saved: SavedGame, current: Ball) -> (Ball, ProofOnly<List<Ball>>)? {
  claim if result is some((first, earlier)) {
    retraces(saved.reversals, earlier, current, first) and current.keeps_glue_of(first)
  }

  claim every original: Game {
    if original.is_saved_as(saved) and original.ball() == current {
      result is some((_, earlier)) and earlier == original.earlier
    }
  }

  var ball = current, earlier: ProofOnly<List<Ball>> = proof_only([])
  for left, reversal in reverse saved.reversals {
    invariant retraces(saved.reversals[left..], earlier, current, ball)
      and current.keeps_glue_of(ball)
    invariant every original: Game {
      if original.is_saved_as(saved) and original.ball() == current {
        earlier == original.earlier[left..]
      }
    }

    ball = try ball.after(reversal)
    earlier = proof_only([ball] + earlier)
  }

  (ball, earlier)
}
