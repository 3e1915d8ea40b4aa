// The contents of a save file: a signature, the game and the record, and a checksum of those two.
import bytes { Bytes }
import crc
import ./dealing
import ./game { Game, SavedGame }
import ./record { Record }

pub const signature = "Thirty Folds, Five Colors: a saved game\n"
const checksum_size = 4

data Save { game: SavedGame, record: Record }
Save is Bytes { is_saved = true }

pub table Flaw | message: LogLine {
  not_whole    | "it isn't a whole saved game"
  unreachable  | "legal swaps couldn't have reached its game"
}

// Whether the contents are a save of this game and this record.
spec fn holds(contents: [u8], game: Game, record: Record) -> Bool {
  unwrap(contents) is some(body) and any save: Save {
    bytes.spells(body, save) and game.is_saved_as(save.game) and identical(save.record, record)
  }
}

pub fn encode(game: Game, record: Record) -> List<u8> {
  claim holds(result, game, record)

  wrap(bytes.encode(Save { game: game.saved(), record }))
}

pub fn decode(contents: [u8]) -> (Game, Record) {
  // What `encode` wrote is never refused, and gives back the same game and record.
  claim every game: Game, record: Record {
    if holds(contents, game, record) and game.was_dealt(dealing.deal(game.id)) {
      succeeds and identical(result.0, game) and result.1 == record
    }
  }

  body = unwrap(contents) else fail Flaw.not_whole
  save = bytes.try_decode<Save>(body) else fail Flaw.not_whole
  prove every written: Save {
    if bytes.spells(body, written) {
      identical(save.game, written.game) and save.record == written.record
    }
  }

  (Game.restore(save.game) else fail Flaw.unreachable, save.record)
}

fn wrap(body: [u8]) -> List<u8> {
  claim unwrap(result) == body

  var contents = copy signature.bytes
  contents.extend(body)
  contents.put_le32(crc.crc32(0, body))
  contents
}

fn unwrap(contents: [u8]) -> [u8]? {
  rest = try contents.strip_prefix(signature)
  body = try rest.slice(0, rest.size - checksum_size)
  if rest.le32(body.size) == crc.crc32(0, body) { body } else { none }
}
