// The contents of a save file: a signature, the game and the record, and a checksum of those two.
import bytes { Bytes }
import crc
import ./dealing
import ./game { Game, SavedGame }
import ./play_state { PlayState }
import ./record { Record }

pub const signature = "Thirty Folds, Five Colors: a saved game\n"
const checksum_size = 4

data SavedPlayState { game: SavedGame, record: Record }
SavedPlayState is Bytes { is_saved = true }

pub table Flaw | message: LogLine {
  not_whole    | "it isn't a whole saved game"
  unreachable  | "legal swaps couldn't have reached its game"
}

// Whether the contents are a save of this state.
spec fn holds(contents: [u8], state: PlayState) -> Bool {
  unwrap(contents) is some(body) and any saved: SavedPlayState {
    bytes.spells(body, saved)
      and state.game.is_saved_as(saved.game)
      and identical(saved.record, state.record)
  }
}

pub fn encode(state: PlayState) -> List<u8> {
  claim holds(result, state)

  wrap(bytes.encode(SavedPlayState { game: state.game.saved(), record: state.record }))
}

pub fn decode(contents: [u8]) -> PlayState {
  // What `encode` wrote is never refused, and gives back the same game and record.
  claim every state: PlayState {
    if holds(contents, state) and state.game.was_dealt(dealing.deal(state.game.id)) {
      succeeds and identical(result.game, state.game) and result.record == state.record
    }
  }

  body = unwrap(contents) else fail Flaw.not_whole
  saved = bytes.try_decode<SavedPlayState>(body) else fail Flaw.not_whole
  prove every written: SavedPlayState {
    if bytes.spells(body, written) {
      identical(saved.game, written.game) and saved.record == written.record
    }
  }

  game = Game.restore(saved.game) else fail Flaw.unreachable
  PlayState { game, record: saved.record }
}

fn wrap(body: [u8]) -> List<u8> {
  claim unwrap(result) == body

  var contents = copy signature.bytes
  contents.extend(body)
  contents.put_le32(crc.crc32(0, body))
  contents
}

fn unwrap(contents: [u8]) -> [u8]? {
  rest = try contents.strip_prefix(signature)
  body = try rest.slice(0, rest.size - checksum_size)
  if rest.le32(body.size) == crc.crc32(0, body) { body } else { none }
}
