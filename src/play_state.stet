// All that a player's commands change, and so all that a save has to keep.
import ./dealing { BallId }
import ./game { Game }
import ./record { Record }

pub data PlayState { game: Game, record: Record }

// A fresh game on that ball.
pub fn PlayState.new(id: BallId, take record: Record = Record()) -> PlayState {
  PlayState { game: Game(id), record }
}
