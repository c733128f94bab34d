import ./player { after }

fn saved_game() -> List<u8> {
  encode(after(["go kitchen", "lure sit zib", "t", "home", "go lounge", "zib"], seed: 3))
}

test "a game that's cut short anywhere, or has more after it, is refused" {
  contents = saved_game()
  expect decode(contents) is some(game) and game.name == "Pip"
  for size in 0..contents.size { expect decode(contents[..size]) is none }
  expect decode(contents + [0]) is none and decode(contents + contents) is none
}

test "a game with any one byte changed is refused" {
  var contents = saved_game()
  for at in 0..contents.size {
    for flipped in 1..=255 {
      contents[at] ^= u8(flipped)
      expect decode(contents) is none
      contents[at] ^= u8(flipped)
    }
  }
}

test "a right checksum doesn't make a game of something else" (body: List<u8>) {
  var contents = concat([header, body])
  contents.put_le64(crc.crc64(0, contents))
  expect decode(contents) is none
}
