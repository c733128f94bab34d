// The player's words in a game that's being played: how they're typed, told apart and shown.
import unicode
import ./game { Game, walk_of }
import ./help
import ./player { after, type_in }
import ./snapshot
import ./world { Place, Scene }

// --- Spellings ---

// The lines of the trainer's report that each begin on a word.
fn Game.reported_words(edit self) -> List<Text> {
  @play("trainer").paragraphs.filter(line => line.starts_with("  \""))
}

test "punctuation at its ends doesn't make another word" {
  var game = after(["go kitchen", "lure sit ¡ven!", "treat"], seed: 3)
  for line in ["say ven", "ven！", "say (ven)。", "say ¿VEN?"] {
    expect type_in(edit game, [line]).starts_with(`You say "ven".`)
  }

  expect type_in(edit game, ["say :)"]) == "A word needs more than punctuation."
  expect type_in(edit game, ["home"]).contains(`For "ven" alone, Pip sat 4 times.`)
  type_in(edit game, ["rest"])
  expect game.reported_words() == [`  "ven" means sit (50).`]
  expect game.play("ask ¿ven? kitchen") == game.play("ask ven kitchen")
}

test "an invisible mark doesn't make another word" {
  var game = after(["go kitchen", "lure sit ❤\u{fe0f}", "treat", "say ❤", "home", "rest"], seed: 3)
  expect game.reported_words() == ["  \"❤\u{fe0f}\" means sit (50)."]
}

test "a word is shown as it was first typed, in lower case" {
  (first, second, word) = each(
    ("Fuß", "FUSS", "fuß"),
    ("κάτσες", "ΚΆΤΣΕΣ", "κάτσες"),
    ("ΚΆΤΣΕΣ!", "κάτσεσ", "κάτσες"),
    ("Lie-Down!", "lie-down", "lie-down"),
  )
  var game = after(["go kitchen"], seed: 3)
  expect type_in(edit game, ["lure sit {first}"]).starts_with("You say \"{word}\", and")
  expect type_in(edit game, ["treat", "say {second}"]).starts_with("You say \"{word}\".")
  expect type_in(edit game, ["home"]).contains("For \"{word}\" alone")
  expect type_in(edit game, ["rest", "beliefs"]).contains("\"{word}\" anywhere -> sit (50)")
  expect game.reported_words() == ["  \"{word}\" means sit (50)."]
}

test "all through a game, a word is only ever shown as it was first typed" {
  var game = after([], seed: 3), shown = ""
  lines: List<Str> = ["go kitchen", "lure sit ¡Fuß!", "t", "FUSS", "t", "home", "rest"]
    + ["beliefs all", "ask FUSS", "ask say FUSS kitchen"]
    + ["rest"; 11]
    + ["FUSS"; 8]
    + ["trainer", "beliefs", "diary"]
  for line in lines {
    shown.add("{type_in(edit game, [line])}\n{game.reminder().join("\n")}\n")
  }

  expect shown.contains("[The end]") and shown.contains("Your words: fuß.")
  expect unicode.fold_full(shown).count("fuss") == shown.count("fuß") and not shown.contains("¡")
}

test "the first turn with a word says that it's new" {
  (first, second, words) = each(("bırak", "BIRAK", 2), ("¡ven!", "ven", 1), ("❤\u{fe0f}", "❤", 1))
  var game = after(["go kitchen"], seed: 3)
  expect type_in(edit game, ["lure sit {first}"]).contains("is a new word")
  expect type_in(edit game, ["treat", "say {second}"]).contains("is a new word") == (words == 2)
  type_in(edit game, ["home", "rest"])
  expect game.reported_words().size == words
}

test "a word that's missed is still new, and can then be typed alone" {
  var game = after(["go lounge"], seed: 16)
  expect game.play("say zib").paragraphs == [
    `You say "zib". Pip, too distracted to hear, jumps all over a total stranger.`,
    `("zib" is a new word to Pip.)`,
  ]
  expect game.play("zib").paragraphs == [`You say "zib". Pip sits, tail sweeping.`]
  expect game.play("diary").paragraphs == ["The page is blank."]
}

test "a word that's first said on the walk doesn't become yours" {
  var game = after(["rest"; 12])
  for (line, start, stages_played) in [
    ("say Fuß", `You say "fuß".`, 1),
    ("FUSS", "That isn't a command.", 1),
    ("say FUSS", `You say "fuss".`, 2),
    ("say wait", `You say "wait".`, 3),
    ("wait", "You watch.", 4),
  ] {
    told = type_in(edit game, [line])
    expect told.starts_with(start) and not told.contains("is a new word")
    expect walk_of(game).events.size == stages_played
  }
}

// --- Words that are also commands or places ---

test "choosing a command as a word brings one warning" {
  var game = after(["kitchen"])
  expect type_in(edit game, ["say wait"]).contains("always type it as: say wait")
  expect not type_in(edit game, ["say wait"]).contains("always type")
  expect not type_in(edit game, ["say zib"]).contains("always type")
}

test "the lounge is still an answer to where you'll go, when it's also your word" {
  var game = after(["go kitchen", "say lounge", "home"])
  expect type_in(edit game, ["lounge"]).contains("The lounge is all cushions")
  expect type_in(edit game, ["lounge"]).starts_with("You say \"lounge\".")
}

test "on an outing, wait and wait quietly both watch, even if your word is wait or quietly" {
  var game = after(["go kitchen", "say wait", "say quietly"]), pressing_enter = copy game
  told = type_in(edit game, [each("wait", "wait quietly")])
  expect told.starts_with("You watch.") and told == type_in(edit pressing_enter, [""])
  expect type_in(edit game, ["help"]).contains("\n  wait quietly ")
}

test "on the walk, wait plays a stage if it isn't your word" {
  var game = after(["rest"; 11])
  expect type_in(edit game, ["rest"]).contains("or type wait to leave it to Pip.")
  expect type_in(edit game, [each("wait", "wait quietly")])
    .starts_with("You watch. Pip sniffs at the foot of a bin.")
}

test "on the walk, wait alone is refused if it's your word" {
  var game = after(["go kitchen", "lure sit wait", "treat", "home"])
  opening = type_in(edit game, ["rest"; 12])
  start = snapshot.encode(game)
  refused = type_in(edit game, [each("wait", " WAIT ")])
  expect snapshot.encode(game) == start
  for advice in [opening, refused] {
    expect advice.contains("say wait") and advice.contains("wait quietly")
  }

  (line, told) = each(
    ("say wait", `You say "wait". Pip lies down with a sigh.`),
    ("wait quietly", "You watch. Pip sniffs at the foot of a bin."),
  )
  expect type_in(edit game, [line]).starts_with(told) and game.prompt()[1].starts_with("[2 of 8]")
}

// Every word in the help and every place's name, so that any command is among them, even a new one.
fn words_that_the_game_uses() -> List<Text> {
  in_help = help.lines().join(" ").lower_ascii().split_in(ascii_set(" -,.:'\"")).list()
  Set.of(in_help.filter(word => word.bytes.any(c => c.is_letter())).map(word => copy word))
    .union(Set.of(Place.all.map(place => copy place.name)))
    .keys()
}

// The scene that the line makes of the first stage, or none if it uses no stage.
fn Game.first_stage_after(self, line: Str) -> Scene? {
  var game = copy self
  type_in(edit game, [line])
  walk_of(game).events.first()?.scene
}

test "whatever your word is, alone on the walk it's said, or uses no stage and you're told so" {
  word = each(words_that_the_game_uses())
  var game = after(["go kitchen", "say {word}", "home"])
  opening = type_in(edit game, ["rest"; 12])
  played = game.first_stage_after(word)
  expect played is none or played?.word == word
  for told in [opening, game.reminder().join("\n")] {
    expect told.contains("type it as: say {word})") == (played is none)
  }

  // What the opening advises is never refused, and does what it says.
  to_watch = (opening.cut_text(", or type ").1 else panic("{opening}")).cut_text(" to leave it").0
  expect game.first_stage_after(to_watch) == Scene { place: :park }
  expect game.first_stage_after("say {word}") == Scene { place: :park, word }
}
