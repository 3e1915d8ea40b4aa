import ./dealing { BallId }
import ./helpers { pick }

// Easy ball 1 after a hint and a swap, with a win on each of two other balls, and one skipped.
fn sample() -> PlayState {
  var game = Game(BallId(:easy, 1)), record = Record()
  record.enter(BallId(:hard, 102), 7)
  record.mark_hinted(BallId(:easy, 2))
  record.enter(BallId(:easy, 2), 4)
  record.skip(BallId(:medium, 3))
  _ = game.hint()
  record.mark_hinted(game.id)
  game.swap(pick(2, :green))
  PlayState { game, record }
}

test "a save reads back as the game and the record that were written" {
  written = sample()
  restored = decode(encode(written))
  expect restored.game.saved() == written.game.saved() and restored.record == written.record
}

test "a save that's cut short, added to or changed in any bit is refused" {
  whole = encode(sample())
  expect decode(whole + [0]) fails :not_whole
  for at in 0..whole.size {
    expect decode(whole[..at]) fails :not_whole
    for bit in 0..8 {
      var changed = copy whole
      changed[at] ^= 1 << bit
      expect decode(changed) fails :not_whole
    }
  }
}

test "a right checksum doesn't pass a game that belongs to another ball" {
  PlayState { game, record } = sample()
  var saved = game.saved()
  saved.id.number = 2
  expect decode(wrap(bytes.encode(SavedPlayState { game: saved, record }))) fails :unreachable
}

test "nor does it pass other bytes" (body: List<u8>) { expect decode(wrap(body)) fails :not_whole }
