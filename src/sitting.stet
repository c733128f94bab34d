// One run of the program: a game, the file that it's kept in, and the way out.
import io
import ./commands { Refusal, Request, refusal }
import ./game { Game, Reply }
import ./help
import ./save_file { SaveFile }
import ./screen { Paragraph, prose }
import ./snapshot

pub type Sitting {
  pub readonly game: Game,
  file: SaveFile? = none,
  has_just_warned: Bool = false,
  pub readonly has_quit: Bool = false,
}

// Whether the game as it stands is in a file. Each text is that file's name.
type Keeping = no_file | saved(Text) | failed(Text, io.Error)

pub fn Sitting.new(take game: Game) -> Sitting { Sitting { game } }

// Fails with the reason, in words for the player, unless the file holds a whole game.
pub fn Sitting.load(name: Str, path: Path) -> Sitting fails Refusal {
  opened = SaveFile.open(name, path, snapshot.header) catch e { fail refusal(save_file.explain(e)) }
  file = take opened else fail refusal("it isn't a saved game")
  game = snapshot.decode(file.contents) else fail refusal("it's damaged or cut short")
  Sitting { game, file }
}

// The game is saved before this returns, so the player never sees what a kill could lose.
pub fn Sitting.play(edit self, line: [u8]) -> List<Paragraph> {
  // Whatever the line, a game that has a file is written to it as it now stands, or that's tried.
  claim if @file is not none {
    last snapshot.encode(encoded) returned contents
      and identical(encoded, @game)
      and SaveFile.write(contents: contents) called
  }

  // Once it has a file, it's never without one.
  claim if old @file is not none { @file is not none }

  // Progress is never left behind unless the line before got a warning.
  claim if @has_quit and not old @has_quit and @game.is_under_way() and not old @has_just_warned {
    last SaveFile.write returned _
  }

  // Telling the player of a refusal changes nothing in the game, whatever it was that refused.
  claim if Sitting.answer failed _ { identical(@game, old @game) }

  // A refusal has no prompt.
  reply = @answer(line) catch Refusal(refused) { Reply { paragraphs: [refused.message] } }
  keeping = @save()
  wants_to_quit = reply.request is some(:quit)
  would_lose_progress = @game.is_under_way() and keeping is not :saved(_)
  @has_just_warned = wants_to_quit and would_lose_progress and not @has_just_warned
  if wants_to_quit and not @has_just_warned {
    @has_quit = true
    return @farewell(keeping)
  }

  told = if @has_just_warned { @warning(keeping) } else { news(keeping, reply.request) }
  prose(reply.paragraphs) + told + prose(reply.prompt)
}

fn Sitting.answer(edit self, line: [u8]) -> Reply {
  text = line.utf8() else fail refusal("That line isn't UTF-8.")
  reply = @game.play(text)
  if reply.request is some(:save(some(name))) {
    @move_to(name) catch e { fail refusal(not_saved(name, e)) }
  }

  reply
}

// Any earlier file is left as it stood, for another program to load.
fn Sitting.move_to(edit self, name: Str) {
  if @file is some(file) and file.is_called(name) { return }
  @file = SaveFile.create(name, snapshot.encode(@game))
}

fn Sitting.save(edit self) -> Keeping {
  edit file = @file else return :no_file
  file.write(snapshot.encode(@game)) catch e { return :failed(file.name, e) }
  :saved(file.name)
}

// A failure is always told of, and anything else only if the player asked.
fn news(keeping: Keeping, request: Request?) -> List<Paragraph> {
  match (keeping, request) {
    (:failed(name, error), _) => prose([
      not_saved(name, error),
      "It will try again after each line. To keep it elsewhere, type save FILE.",
    ])
    (:saved(name), some(:save(_))) => saved_in(name)
    (:no_file, some(:save(_))) => prose(["This game isn't saved. To start saving, type save FILE."])
    else => []
  }
}

fn Sitting.warning(self, keeping: Keeping) -> List<Paragraph> {
  var lines = List<Text>()
  if keeping is :failed(name, error) { lines.push(not_saved(name, error)) }
  lines.push(
    "Your progress with {@game.name} isn't saved. To keep it, type save FILE. To leave without it, type quit again."
  )
  prose(lines)
}

fn Sitting.farewell(self, keeping: Keeping) -> List<Paragraph> {
  parting = prose(["{@game.name} watches the door until you come back."])
  match keeping {
    :no_file => parting
    :saved(name) => parting + saved_in(name)
    :failed(name, error) => parting + prose([not_saved(name, error)])
  }
}

fn saved_in(name: Str) -> List<Paragraph> {
  place = prose(["The game is saved in \"{name}\", and saves itself there as you play."])
  place + help.coming_back(name)
}

fn not_saved(name: Str, error: io.Error) -> Text {
  "The game couldn't be saved in \"{name}\": {save_file.explain(error)}."
}
