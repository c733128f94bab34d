// One run of the program: a game, and what the player asks for that's outside it.
import ./game { Game, Reply }

pub type Sitting { game: Game, pub readonly has_quit: Bool = false }

pub fn Sitting.new(take game: Game) -> Sitting { Sitting { game } }

pub fn Sitting.play(edit self, line: [u8]) -> List<Text> {
  reply = if line.utf8() is some(text) {
    @game.play(text)
  } else {
    Reply { paragraphs: ["That line isn't UTF-8."] }
  }

  if reply.request is some(:quit) {
    @has_quit = true
    return ["{@game.name} watches the door until you come back."]
  }

  reply.paragraphs + reply.prompt
}
