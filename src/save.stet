// The contents of a save file: a signature, the game and the record, and a checksum of those two.
import bytes { Bytes }
import crc
import ./game { Game, SavedGame }
import ./record { Record }

pub const signature = "Thirty Folds, Five Colors: a saved game\n"
const checksum_size = 4

data Save { game: SavedGame, record: Record }
Save is Bytes { is_saved = true }

pub table Flaw | message: LogLine {
  not_whole    | "it isn't a whole saved game"
  unreachable  | "legal swaps couldn't have reached its game"
}

pub fn encode(game: Game, record: Record) -> List<u8> {
  body = bytes.encode(Save { game: game.saved(), record })
  concat([signature, body, crc.crc32(0, body).le_bytes()])
}

pub fn decode(contents: [u8]) -> (Game, Record) {
  rest = contents.strip_prefix(signature) else fail Flaw.not_whole
  body = rest.slice(0, rest.size - checksum_size) else fail Flaw.not_whole
  if rest.le32(body.size) != crc.crc32(0, body) { fail Flaw.not_whole }
  save = bytes.try_decode<Save>(body) else fail Flaw.not_whole
  (Game.restore(save.game) else fail Flaw.unreachable, save.record)
}
