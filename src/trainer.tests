import random
import ./model { Deed, Earlier, Lesson, Lessons, Model, Setting, Word, saliences, taught }
import ./teaching { act, pay_for }
import ./world { Cue }

// This puppy barked, then sat for "zib" in the kitchen, and got one treat.
fn pupil() -> Mind {
  var mind = Mind()
  act(edit mind, :bark, Scene { place: :kitchen, details: [:hat] }.cues())
  pay_for(edit mind, :sit, Scene { place: :kitchen, word: "zib" }.cues())
  mind
}

// The numbers in these tests were worked out by hand from the rules in NOTES.md.
test "a report covers words, accidental cues and bad habits" {
  expect report("Pip", pupil(), ["zib", "plop"]) == [
    "",
    "Words (the numbers are strengths, and the odds are with no lure, no pouch or other belonging, and no distraction unless one is named)",
    "  \"zib\" means sit (100).",
    "    Said in the kitchen, it also means sit (300).",
    "    Pip thinks that sitting is something that pays in the kitchen.",
    "    Odds that it will sit: 94% in the kitchen, 18% in the park, 1% there with a squirrel.",
    "  \"plop\" means nothing to Pip yet.",
    "Cues that you may not have meant to give",
    "  being in the kitchen -> sit (100)",
    "  having you around -> sit (50)",
    "Bad habits that you've paid for",
    "  being in the kitchen -> bark (40)",
    "  your yellow hat -> bark (40)",
    "Strongest temptations",
    "  a squirrel -> chase (1000), inborn",
    "  dropped food -> snatch (900), inborn",
    "  another dog -> bark (800), inborn",
    "  a child -> jump up (700), inborn",
    "  and 2 more",
    "Following your lure",
    "  sit (600), lie down (600), come (600), heel (600)",
  ]
}

test "a prediction shows its sums" {
  expect predict("Pip", pupil(), Scene { place: :park, word: "zib" })[..5] == [
    "Suppose that Pip notices having you around, being in the park, \"zib\" anywhere and \"zib\" in the park.",
    "  sniff: 73%, from an urge of 400 = being in the park 300 + whim 100",
    "  sit: 18%, from an urge of 250 = \"zib\" anywhere 100 + having you around 50 + whim 100",
    "  bark: 2%, from an urge of 120 = faint beliefs 20 + whim 100",
    "  lie down: 1%, from a whim of 100",
  ]
}

test "the full list has a line for every link that has any strength" {
  lines = all_beliefs("Pip", pupil())
  expect lines.size == 1 + pupil().links.count((_, strength) => strength > 0)
  expect lines.has("  \"zib\" in the kitchen -> sit (300)")
}

test "the short list ends by counting a lone faint belief" {
  lines = beliefs_except_faint("Pip", pupil())
  expect lines[0] == "Everything that Pip believes, inborn or learned, unless it's faint"
  expect lines.last() == "1 faint belief is left out. Type beliefs all to see the whole list."
}

test "a bad habit is ranked by what was taught, and not by what was inborn" {
  var mind = Mind()
  pay_for(edit mind, :bark, Scene { place: :street, sight: :dog }.cues())
  expect side_effects(insight.beliefs(mind)).1.map(belief => belief_line(belief)) == [
    "  being on the street -> bark (40)",
    "  another dog -> bark (820), from 800 at birth",
    "  having you around -> bark (20)",
  ]
}

// Every treat here is a full surprise, so it adds 100 to the word anywhere and 300 in its place.
test "a word that was taught in two places, for two actions, is reported by its strongest ties" {
  var mind = Mind()
  pay_for(edit mind, :down, Scene { place: :garden, word: "zib" }.cues())
  pay_for(edit mind, :come, Scene { place: :garden, word: "zib" }.cues())
  pay_for(
    edit mind,
    :sit,
    Scene { place: :kitchen, word: "zib", sight: :squirrel }.cues(),
    times: 2,
  )
  expect report("Pip", mind, ["zib"])[2..6] == [
    "  \"zib\" means sit (200), come (69) and 1 other thing.",
    "    Said in the kitchen, it also means sit (600).",
    "    Pip thinks that sitting is something that pays in the kitchen.",
    "    Odds that it will sit: 99% in the kitchen, 43% in the park, 18% there with a squirrel.",
  ]
}

// Teaches a link from each cue by the least that a treat can, as the third action back.
fn Mind.hint_at(edit self, action: Action, cues: [Cue]) {
  act(edit self, action, Set.of(cues))
  act(edit self, action, Set())
  pay_for(edit self, action, Set())
}

test "an instinct that has worn faint is left out, and so is a list that has nothing else" {
  var mind = Mind()
  lures = [Action.sit, :down, :come, :heel].map(trick => Cue.lure(trick))

  // Each treat for snatching wears down the other links from these cues by a sixth.
  pay_for(edit mind, :snatch, Set.of(lures + [:sight(:squirrel), :sight(:dog)]), times: 21)
  expect Action.all.count(
    trick => 0 < mind.strength(Link { cue: :lure(trick), action: trick }) < 25
  ) == 4
  expect report("Pip", mind, []).last_items(5) == [
    "Strongest temptations",
    "  dropped food -> snatch (900), inborn",
    "  a child -> jump up (700), inborn",
    "  a jogger -> chase (700), inborn",
    "  a bicycle -> bark (700), inborn",
  ]
}

test "a word whose meanings are all faint isn't said to mean nothing" {
  var mind = Mind()
  mind.hint_at(:sit, [:word("zib")])
  expect report("Pip", mind, ["zib"])[2..4]
    == ["  \"zib\" means very little to Pip.", "Strongest temptations"]
}

test "a word's odds aren't those of a faint meaning" {
  var mind = Mind()
  mind.hint_at(:sit, [:word("zib")])
  mind.hint_at(:come, [:word_in("zib", :garden)])
  expect report("Pip", mind, ["zib"])[2..5] == [
    "  \"zib\" means very little by itself.",
    "    Said in the garden, it also means come (60).",
    "    Odds that it will come: 21% in the garden, 1% in the park, under 1% there with a squirrel.",
  ]
}

test "she doesn't say that an action pays in a place on the strength of a faint belief" {
  var mind = Mind()
  for _ in 0..9 { mind.hint_at(:sit, [:word("zib")]) }
  mind.hint_at(:come, [:word_in("zib", :garden)])
  mind.hint_at(:sit, [:place(:garden)])
  expect insight.pays_in(mind, "zib", :garden, :sit)
  expect not report("Pip", mind, ["zib"]).join("\n").contains("pays")

  mind.hint_at(:sit, [:place(:garden)])
  expect report("Pip", mind, ["zib"])[4]
    == "    Pip thinks that sitting is something that pays in the garden."
}

test "she says that her odds for a word leave out the day's belonging" {
  var mind = Mind()
  pay_for(edit mind, :sit, Scene { place: :kitchen, word: "zib" }.cues())
  pay_for(edit mind, :down, Scene { place: :lounge, details: [:hat] }.cues(), times: 3)

  with_hat = Scene { place: :kitchen, word: "zib", details: [:hat] }
  expect insight.forecast(mind, with_hat.cues(), :sit).percent == 69
  lines = report("Pip", mind, ["zib"])
  expect lines[5].starts_with("    Odds that it will sit: 92% in the kitchen")
  expect lines[1].contains("belonging")
}

fn odds(model: Model, noticed: Scene, action: Action) -> Text {
  percent = model.percent(noticed, action)
  if percent < 1 { "under 1%" } else if percent > 99 { "over 99%" } else { "{percent}%" }
}

fn park_odds(model: Model, word: Text, action: Action) -> Text {
  calm = Scene { place: :park, word }
  tempted = Scene { ..calm, sight: :squirrel }
  "{odds(model, calm, action)} in the park, {odds(model, tempted, action)} there with a squirrel"
}

// Expects the line to give the word's two strongest meanings and count the rest, leaving out any
// that are faint. Returns the one that comes first.
fn expect_meanings(line: Str, model: Model, word: Text) -> Action {
  ranked = Action.all
    .map(action => model.strength(:word(word), action))
    .filter(strength => strength >= 25)
    .sorted()
    .reversed()
  meant = Action.all.first_where(action => {
    model.strength(:word(word), action) == ranked[0]
      and line.starts_with("  \"{word}\" means {action.verb} ({ranked[0]})")
  }) else panic("she doesn't begin with the strongest meaning: {line}")

  others = ranked.size - 2
  expect line.count("(") == min(ranked.size, 2)
  expect others < 0 or Action.all.any(action => {
    action != meant
      and model.strength(:word(word), action) == ranked[1]
      and line.contains(" {action.verb} ({ranked[1]})")
  })

  expect line.contains(" other thing") == (others > 0)
  expect line.contains(" and {others} other thing") == (others > 0)
  meant
}

// Where two strengths tie, she may name either.
fn expect_word(lessons: [Lesson], said: Word) {
  (mind, model) = taught(lessons)
  word: Text = said.name
  lines = report("Pip", mind, [word])[2..]
  ranked = Action.all.map(action => model.strength(:word(word), action)).sorted().reversed()
  if ranked[0] == 0 {
    expect lines[0] == "  \"{word}\" means nothing to Pip yet."
    expect Place.all.all(place => {
      Action.all.all(action => model.strength(:word_in(word, place), action) == 0)
    })

    return
  }

  ties = model.strengths.filter_map((link, strength) => {
    if link.0 is :word_in(heard, place) and heard == word and strength >= 25 {
      (place, link.1, strength)
    } else {
      none
    }
  })

  if ranked[0] < 25 and ties.is_empty() {
    expect lines[0] == "  \"{word}\" means very little to Pip." and not lines[1].starts_with(" ")
    return
  }

  general = if ranked[0] >= 25 { expect_meanings(lines[0], model, word) } else { none }
  if general is none {
    expect lines[0] == "  \"{word}\" means very little by itself."
  }

  if ties.is_empty() {
    meant = general else panic("it means something")
    expect lines[1] == "    Odds that it will {meant.verb}: {park_odds(model, word, meant)}."
    return
  }

  (tied_place, tied, _) = ties.first_where(((place, action, strength)) => {
    ties.all(other => other.2 <= strength)
      and lines[1] == "    Said {place.within}, it also means {action.verb} ({strength})."
  }) else panic("she doesn't give the strongest tie to a place: {lines[1]}")

  meant = general else tied
  in_place = Scene { place: tied_place, word }
  in_park = Scene { place: :park, word }
  is_local = model.urge(in_place, meant) > model.urge(in_park, meant)
    and model.percent(in_place, meant) >= max(50, 2 * model.percent(in_park, meant))
    and max(
      model.strength(:place(tied_place), meant),
      model.strength(:word_in(word, tied_place), meant),
    ) >= 25
  expect is_local
    == (lines[2] == "    Pip thinks that {meant.doing} is something that pays {tied_place.within}.")
  expect lines[if is_local { 3 } else { 2 }]
    == "    Odds that it will {meant.verb}: {odds(model, in_place, meant)} {tied_place.within}, {park_odds(model, word, meant)}."
}

test "what she says of a word is what the plain model believes" (lessons: Lessons, said: Word) {
  expect_word(lessons, said)
}

// A treat for chasing a squirrel is no surprise, so it teaches little about what came before.
test "so is what she says of a word that was barely taught" (
  action: Action,
  others: Earlier,
  places: [Place; 6],
) {
  chasing = Deed {
    action: :chase,
    setting: Setting { place: :field, sight: :squirrel, detail: none, word: none, lure: none },
  }

  var lessons = List<Lesson>()
  for place in places {
    overheard = Deed { action, setting: Setting { ..chasing.setting, place, word: :zib } }
    lessons.push(Lesson { earlier: [overheard], paid: chasing, times: 1 })
    expect_word(lessons, :zib)
  }

  expect_word(lessons + [Lesson { earlier: others, paid: chasing, times: 2 }], :zib)
}

test "her odds for a word hold in every scene that her heading allows" (
  lessons: Lessons,
  setting: Setting,
) {
  (mind, model) = taught(lessons)
  drawn = setting.scene()
  word = drawn.word else "zib"
  lines = report("Pip", mind, [word])
  quoted = lines.first_where(line => line.starts_with("    Odds that")) else return
  heading = lines[1]
  allowed = Scene {
    place: drawn.place,
    word,
    lure: if heading.contains("lure") { none } else { drawn.lure },
    sight: if heading.contains("distraction") { none } else { drawn.sight },
    details: drawn.details.filter(detail => {
      not heading.contains(if detail == :pouch { "pouch" } else { "belonging" })
    }),
  }

  action =
    Action.all.first_where(each => quoted.contains("will {each.verb}:")) else panic("{quoted}")
  for place in Place.all.filter(each => quoted.contains(each.within)) {
    expect quoted.contains(" {odds(model, Scene { ..allowed, place }, action)} {place.within}")
  }
}

fn line_for(model: Model, cue: Cue, action: Action) -> Text {
  (now, born) = (model.strength(cue, action), Model().strength(cue, action))
  origin: Text = if born == 0 {
    ""
  } else if born == now {
    ", inborn"
  } else {
    ", from {born} at birth"
  }

  "  {cue.label()} -> {action.verb} ({now}){origin}"
}

test "her full list is what the plain model believes" (lessons: Lessons) {
  (mind, model) = taught(lessons)
  expect all_beliefs("Pip", mind)[1..].sorted()
    == model.strengths.map((link, _) => line_for(model, link.0, link.1)).sorted()
}

test "her short list is her full one without the plain model's faint beliefs" (lessons: Lessons) {
  (mind, model) = taught(lessons)
  faint = model.strengths.filter_map((link, _) => {
    if model.is_faint(link.0, link.1) { line_for(model, link.0, link.1) } else { none }
  })

  (short, full) = (beliefs_except_faint("Pip", mind), all_beliefs("Pip", mind))
  if faint.is_empty() {
    expect short == full
    return
  }

  expect short[1..short.size - 1] == full[1..].filter(line => not faint.has(line))
  expect short[short.size - 1].starts_with("{faint.size} faint belief")
}

// Expects the section to show the four links with the highest ranks, and to count the rest. Faint
// links have no part in it.
fn expect_section(lines: [Text], title: Text, model: Model, rank: fn(Cue, Action, Int) -> Int?) {
  var ranks = Map<Text, Int>()
  for (cue, action), strength in model.strengths {
    if model.is_faint(cue, action) { continue }
    if rank(cue, action, strength) is some(value) { ranks[line_for(model, cue, action)] = value }
  }

  at = lines.find(title) else {
    expect ranks.is_empty()
    return
  }

  body = lines[at + 1..].split_where(line => not line.starts_with("  "))[0]
  expect body.first_items(4).filter_map(line => ranks.get(line))
    == ranks.values().sorted().reversed().first_items(4)
  expect body[min(ranks.size, 4)..].join("")
    == if ranks.size > 4 { "  and {ranks.size - 4} more" } else { "" }
}

test "her highlights are the most taught cues and habits, and the strongest temptations" (
  lessons: Lessons,
) {
  (mind, model) = taught(lessons)
  lines = report("Pip", mind, [])
  for (title, for_tricks) in [
    ("Cues that you may not have meant to give", true),
    ("Bad habits that you've paid for", false),
  ] {
    expect_section(lines, title, model, (cue, action, strength) => {
      gained = strength - Model().strength(cue, action)
      is_meant = cue is :word(_) | :word_in(_, _) or cue == :lure(action)
      if gained > 0 and not is_meant and action.is_trick() == for_tricks { gained } else { none }
    })
  }

  expect_section(lines, "Strongest temptations", model, (cue, action, strength) => {
    if cue is :sight(_) and Model().strength(cue, action) > 0 { strength } else { none }
  })

  lures = Action.all
    .filter(trick => model.strength(:lure(trick), trick) >= 25)
    .map(trick => "{trick.verb} ({model.strength(:lure(trick), trick)})")
  expect (lines[lines.size - 2] == "Following your lure") == not lures.is_empty()
  if lures.is_empty() { return }
  expect lines[lines.size - 1].trim().split_text(", ").map(part => copy part).sorted()
    == lures.sorted()
}

// Expects the line to give the model's odds for the action, and every reason for them, with the
// faint ones added up.
fn expect_forecast(line: Str, model: Model, noticed: Scene, action: Action) {
  opening = "  {action.verb}: {odds(model, noticed, action)}, from "
  urge = model.urge(noticed, action)
  if urge == 100 {
    expect line == "{opening}a whim of 100"
    return
  }

  (start, some(sum)) = line.cut_text(" = ") else panic("there's no sum in: {line}")
  expect start == "{opening}an urge of {urge}"
  var terms: List<Text> = ["whim 100"], faint = 0
  for cue, _ in saliences(noticed) {
    strength = model.strength(cue, action)
    if strength >= 25 { terms.push("{cue.label()} {strength}") } else { faint += strength }
  }

  if faint > 0 { terms.push("faint beliefs {faint}") }

  expect sum.split_text(" + ").map(term => copy term).sorted() == terms.sorted()
}

test "a prediction gives the plain model's odds and reasons, with the likeliest first" (
  lessons: Lessons,
  setting: Setting,
) {
  (mind, model) = taught(lessons)
  scene = setting.scene()
  lines = predict("Pip", mind, scene)
  expect lines.size == 10
  supposed = saliences(scene).keys().map(cue => cue.label())
  expect lines[0] == "Suppose that Pip notices {listed(supposed)}."
  for at, action in Action.all.sorted_by(action => -model.urge(scene, action)) {
    expect_forecast(lines[at + 1], model, scene, action)
  }
}

test "a mistake on the walk is put down to the word that caused it" {
  var mind = Mind(), rng = random.new(1), walk = Walk()
  pay_for(edit mind, :down, Scene { place: :kitchen, word: "zib" }.cues(), times: 200)
  _ = walk.step("zib", edit mind, edit rng)

  // The treats brought 10 + 6 + 3 points of surprise, and then 1 each, which makes 216.
  expect debrief("Pip", mind, walk) == [
    "The trainer has been following behind, and explains what went wrong.",
    "Pip lay down at the gate.",
    "  lie down: over 99%, from an urge of 3340 = \"zib\" anywhere 2160 + having you around 1080 + whim 100",
    "  sit: under 1%, from a whim of 100",
  ]
}

test "faint reasons for a mistake on the walk aren't named, even if they add up to more than 25" {
  var mind = Mind(), rng = random.new(1), walk = Walk()
  mind.hint_at(:sit, [:you, :word("zib")])
  _ = walk.step("zib", edit mind, edit rng)
  expect debrief("Pip", mind, walk)[3]
    == "  sit: 3%, from an urge of 130 = faint beliefs 30 + whim 100"
}

test "each mistake on the walk is explained by the plain model's odds at that stage" (
  lessons: Lessons,
  words: [Word?; 8],
  seed: u16,
) {
  (pupil_mind, model) = taught(lessons)
  var mind = pupil_mind, rng = random.new(seed), walk = Walk()
  var mistakes = List<(Stage, Scene, Action)>()
  for at, stage in Stage.all {
    word: Text? = words[at].map(said => copy said.name)
    action = walk.step(word, edit mind, edit rng).action
    if action != stage.wanted {
      mistakes.push((stage, Scene { place: :park, sight: stage.sight, word }, action))
    }
  }

  lines = debrief("Pip", mind, walk)
  expect lines.size == 1 + 3 * mistakes.size
  for at, (stage, scene, action) in mistakes {
    expect lines[3 * at + 1] == "Pip {action.did} {stage.label}."
    expect_forecast(lines[3 * at + 2], model, scene, action)
    expect_forecast(lines[3 * at + 3], model, scene, stage.wanted)
  }
}
