// A game as the bytes of its file: a header, all of the game's state, and a checksum of both.
import bytes
import crc
import ./game { Game }

pub const header = "What the Puppy Learned: a saved game\n"
const checksum_size = 8

pub fn encode(game: Game) -> List<u8> {
  var contents = concat([header, bytes.encode(game)])
  contents.put_le64(crc.crc64(0, contents))
  contents
}

// Returns none unless these are the bytes of a whole, undamaged game.
pub fn decode(contents: [u8]) -> Game? {
  end = contents.size - checksum_size
  if end < header.size or not contents.starts_with(header) { return none }
  if contents.le64(end) != crc.crc64(0, contents[..end]) { return none }
  bytes.try_decode<Game>(contents[header.size..end])
}
