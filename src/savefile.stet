// A saved game, as bytes. It holds only how the game began and the player's moves. The years are
// played again from those, so no file can give a world that the rules couldn't have made.
import bytes { Bytes }
import crc
import ./timeline { Beginning, Moves, Timeline }
import ./vocabulary

// A file is this line, the contents, and their checksum.
pub const signature = "Islands of Drifting Words: a saved game\n"
const checksum_size = 4

// Every year has its list of moves, even if that's empty, so a small file can't take long to load.
data Contents { beginning: Beginning, moves: List<Moves> }

Contents is Bytes { is_saved = true }

pub table Flaw | message: LogLine {
  not_a_game   | "it isn't a saved game"
  damaged      | "it's cut short or damaged"
}

pub fn encode(timeline: Timeline) -> List<u8> {
  sealed(bytes.encode(Contents { beginning: timeline.beginning, moves: timeline.moves }))
}

fn sealed(body: [u8]) -> List<u8> { concat([signature, body, crc.crc32(0, body).le_bytes()]) }

pub fn decode(file: [u8]) -> Timeline {
  rest = file.strip_prefix(signature) else fail Flaw.not_a_game
  body = rest.slice(0, rest.size - checksum_size) else fail Flaw.damaged
  if rest.le32(body.size) != crc.crc32(0, body) { fail Flaw.damaged }
  contents = bytes.try_decode<Contents>(body) else fail Flaw.damaged
  if not vocabulary.are_allowed(contents.beginning.words) { fail Flaw.damaged }
  Timeline.replay(contents.beginning, contents.moves) else fail Flaw.damaged
}
