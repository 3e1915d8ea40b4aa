// What's remembered of each ball after the player has left it.
import ./dealing { BallId }

pub type Record { pub readonly hinted: Set<BallId> = Set() }
  // A ball that's hinted stays so.
  claim every method {
    every id in old @hinted { @hinted.has(id) }
  }

pub fn Record.new() -> Record { Record {} }

pub fn Record.mark_hinted(edit self, id: BallId) {
  claim every other: BallId {
    @hinted.has(other) == (other == id or (old @hinted).has(other))
  }

  @hinted.add(id)
}
