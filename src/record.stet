// What's remembered of each ball after the player has left it.
import bytes { Bytes }
import ./dealing { BallId, Level }

pub data Win { swaps: Size, has_hints: Bool }

pub type Record {
  pub readonly wins: Map<BallId, Win>,        // the player's best win for each ball
  pub readonly hinted: Set<BallId>,           // the balls that a hint has suggested a swap for
  pub readonly skipped: Set<BallId> = Set(),  // the balls that are set aside until they're won
}
  claim every method { @keeps(old self) }
  // No ball is both won and skipped, so none is listed twice.
  claim every id in @skipped { not @wins.has(id) }

pub Record is Bytes

// Whether no win has been lost or made worse since then, every hinted ball is still hinted, and
// every skipped ball is still skipped or has been won.
pub spec fn Record.keeps(self, earlier: Record) -> Bool {
  (every id, was in earlier.wins { @wins.get(id) is some(now) and is_no_worse(now, was) })
    and (every id in earlier.hinted { @hinted.has(id) })
    and every id in earlier.skipped { @skipped.has(id) or @wins.has(id) }
}

pub spec fn is_no_worse(win: Win, other: Win) -> Bool {
  (other.has_hints and not win.has_hints)
    or (win.has_hints == other.has_hints and win.swaps <= other.swaps)
}

fn Win.beats(self, other: Win) -> Bool {
  if @has_hints == other.has_hints { @swaps < other.swaps } else { other.has_hints }
}

pub fn Record.new() -> Record { Record { wins: Map(), hinted: Set() } }

pub fn Record.mark_hinted(edit self, id: BallId) {
  claim @has_marked(old self, id)

  @hinted.add(id)
}

// Whether this is the earlier record, with that ball hinted too.
pub spec fn Record.has_marked(self, earlier: Record, id: BallId) -> Bool {
  identical(@wins, earlier.wins) and identical(@skipped, earlier.skipped) and every other: BallId {
    @hinted.has(other) == (other == id or earlier.hinted.has(other))
  }
}

// Sets the ball aside, unless it has a win, which has to stay in the record.
pub fn Record.skip(edit self, id: BallId) {
  claim @has_skipped(old self, id)

  if not @wins.has(id) { @skipped.add(id) }
}

// Whether this is the earlier record, with that ball skipped too if it has no win.
pub spec fn Record.has_skipped(self, earlier: Record, id: BallId) -> Bool {
  identical(@wins, earlier.wins) and identical(@hinted, earlier.hinted) and every other: BallId {
    @skipped.has(other) == (earlier.skipped.has(other) or (other == id and not @wins.has(id)))
  }
}

// Enters a win that the player has just made, unless the ball has one that's as good.
pub fn Record.enter(edit self, id: BallId, swaps: Size) {
  claim @has_entered(old self, id, swaps)

  @skipped.swap_remove(id)
  win = Win { swaps, has_hints: @hinted.has(id) }
  if @wins.get(id) is some(best) and not win.beats(best) { return }
  @wins[id] = win
}

// Whether this is the earlier record, with the better of its win for the ball and the new one, and
// with that ball no longer skipped.
pub spec fn Record.has_entered(self, earlier: Record, id: BallId, swaps: Size) -> Bool {
  win = Win { swaps, has_hints: earlier.hinted.has(id) }
  best = if earlier.wins.get(id) is some(was) and is_no_worse(was, win) { was } else { win }
  @wins.get(id) == best
    and (every other: BallId { other == id or @wins.get(other) == earlier.wins.get(other) })
    and identical(@hinted, earlier.hinted)
    and every other: BallId {
      @skipped.has(other) == (other != id and earlier.skipped.has(other))
    }
}

// The ball that `next` deals to a player who is on the `current` one.
pub fn Record.next_ball(self, level: Level, current: BallId) -> BallId {
  claim result.level == level and @is_next(result, current)

  var id = BallId(level, 1)
  while id == current or @wins.has(id) or @skipped.has(id) { id.number += 1 }
  id
}

// Whether this is its level's lowest ball, from 1 up, that isn't won, skipped or the current one.
pub spec fn Record.is_next(self, id: BallId, current: BallId) -> Bool {
  id.number >= 1
    and @is_open(id, current)
    and every lower in 1..id.number { not @is_open(BallId { ..id, number: lower }, current) }
}

spec fn Record.is_open(self, id: BallId, current: BallId) -> Bool {
  id != current and not @wins.has(id) and not @skipped.has(id)
}
