import unicode
import ./insight
import ./model { Model, strengths_in }
import ./outing { Event }
import ./player { action_in, after, type_in }
import ./snapshot
import ./walk { Stage }
import ./world { Action, Scene }

test "the puppy is named as typed, or else Biscuit" {
  var game = Game(1)
  (typed, name) = each((" Sir Waffles ", "Sir Waffles"), ("", "Biscuit"))
  expect type_in(edit game, [typed]).starts_with("{name} sneezes")
}

test "help and quit aren't taken as names" {
  var game = Game(1)
  expect type_in(edit game, ["help"]).starts_with("At home") and game.phase is :naming
  expect game.play("quit").request == :quit and game.phase is :naming
}

test "on an outing, Enter is the same as wait" {
  expect after(["go kitchen", ""]).phase == after(["go kitchen", "wait"]).phase
}

test "a treat needs something new to reward" {
  var game = after(["go kitchen"])
  expect type_in(edit game, ["treat"]) == "Pip hasn't done anything new to reward yet."
  expect type_in(edit game, ["wait", "treat"]).contains("Fresh in its mind")
  expect type_in(edit game, ["treat"]) == "Pip hasn't done anything new to reward yet."
  expect game.mind.treats_eaten == 1
}

test "nothing from one outing is rewarded on the next" {
  var game = after(["go kitchen", "wait", "home"])
  expect type_in(edit game, ["treat"]) == "Treats are for outings."
  expect type_in(edit game, ["go lounge", "treat"]) == "Pip hasn't done anything new to reward yet."
}

test "an outing's last action can still be rewarded" {
  var game = after(["go kitchen", "say zib", "zib", "zib", "zib", "zib", "zib", "zib"])
  expect type_in(edit game, ["zib"]).contains("Pip is worn out")
  expect type_in(edit game, ["zib"]).starts_with("Pip is too tired")
  expect type_in(edit game, ["t"]).contains("Fresh in its mind")
  type_in(edit game, [""])
  expect game.phase is :home
}

test "two outings make a week, and leftover treats are kept" {
  var game = after(["go kitchen", "wait", "t", "home", "go lounge"])
  expect type_in(edit game, ["home"]).contains("old enough for the garden")
  expect game.prompt()[1]
    == "[Week 2 of 12, 2 outings left, 19 treats] Where will you go: kitchen, lounge, garden?"
}

test "the treats run out, and so does luring" {
  var game = after(["go kitchen"])
  for _ in 0..8 { type_in(edit game, ["wait", "t"]) }
  type_in(edit game, ["home", "go kitchen", "wait", "t", "wait", "t", "wait"])
  expect type_in(edit game, ["t"]) == "You're out of treats."
  expect type_in(edit game, ["lure sit"]) == "You have no treat to lure with."
  expect type_in(edit game, ["say zib"]).starts_with("You say")
}

test "a place can't be visited before its week" {
  var game = after([])
  expect type_in(edit game, ["go cafe"]) == "Pip is too young for the cafe until week 8."
  expect type_in(edit game, ["go park"]) == "The park is for the big walk, after week 12."
}

test "training lasts twelve weeks" {
  var game = after(["rest"; 11])
  expect game.calendar.week == 12 and game.phase is :home
  type_in(edit game, ["rest"])
  expect type_in(edit game, [each("rest", "go kitchen")]) == "The twelve weeks are over."
}

test "the diary counts what the player saw" (seed: u16) {
  var game = after(["go kitchen"], seed), seen = Map<(Bool, Action), Int>()
  for _ in 0..8 {
    told = type_in(edit game, ["say zib"])
    seen.increment((told.contains("too distracted to hear"), action_in(told)))
  }

  entry = type_in(edit game, ["home", "diary 1"])
  for was_missed in [false, true] {
    opening = if was_missed {
      "Too distracted to hear \"zib\", Pip"
    } else {
      "For \"zib\" alone, Pip"
    }

    response = entry.cut_text(opening).1 else ""
    for action in Action.all {
      phrase = match seen.get((was_missed, action)) else 0 {
        0 => ""
        1 => "once"
        2 => "twice"
        count => "{count} times"
      }

      expect response.cut('.').0.contains("{action.did} {phrase}") == seen.has((was_missed, action))
    }
  }

  expect type_in(edit game, ["diary 2"]).starts_with("The page is blank.")
}

test "the diary doesn't put a trick down to a word that the puppy didn't hear" {
  var game = after(["go lounge", "lure sit", "t", "wait", "t"], seed: 418)
  expect type_in(edit game, ["say zib"]).contains("Pip, too distracted to hear, sits")
  entry = type_in(edit game, ["t", "home"])
  expect type_in(edit game, ["rest"]).contains("\"zib\" means nothing to Pip yet.")
  expect not entry.contains("A first!")
  expect entry.contains("Too distracted to hear \"zib\", Pip sat once.")
}

test "the trainer comes every second week, and leaves when you go out" {
  question = each("trainer", "beliefs", "beliefs all", "ask kitchen")
  var game = after([])
  expect type_in(edit game, [question]).starts_with("The trainer isn't here.")
  expect type_in(edit game, ["rest"]).contains("The trainer calls.")
  expect not type_in(edit game, [question]).starts_with("The trainer isn't here.")
  expect type_in(edit game, ["go kitchen", question]).starts_with("The trainer isn't here.")
  expect type_in(edit game, ["home", question]).starts_with("The trainer isn't here.")
  expect not type_in(edit game, ["rest"]).contains("The trainer calls.")
}

test "the trainer says that a word which never earned a treat means nothing" {
  var game = after(["go kitchen", "lure sit zib", "t", "lure sit sit", "say sit", "home", "rest"])
  report = type_in(edit game, ["trainer"])
  expect report.contains("\"sit\" means nothing to Pip yet.")
  expect not report.contains("\"zib\" means nothing")
}

test "the trainer doesn't say that sitting pays in a place where it never did" {
  var game = after(["go kitchen", "say zib", "lure down", "lure down", "t", "home"], seed: 603)
  type_in(edit game, ["go lounge", "lure sit", "t", "wait", "t", "home"])
  type_in(edit game, ["go garden", "say zib", "lure sit", "t", "home"])
  type_in(edit game, ["go lounge", "lure sit zib", "lure sit", "wait", "t", "home"])
  type_in(edit game, ["go garden", "lure sit", "t", "wait", "t", "home"])
  report = type_in(edit game, ["go lounge", "lure sit", "t", "home"])
  expect not type_in(edit game, ["beliefs all"]).contains("in the kitchen -> sit")

  // The odds are lower in the park only because there's more to sniff.
  expect type_in(edit game, ["ask zib kitchen"]).contains("  sit: 59%, ")
  expect type_in(edit game, ["ask zib park"]).contains("  sit: 28%, ")
  expect not insight.pays_in(game.mind, "zib", :kitchen, :sit)
  expect not report.contains("sitting is something that pays in the kitchen")
}

test "the question that the trainer suggests is about your word, even if it names something else" {
  word = each("zib", "dog", "hat", "kitchen", "say", "lure", "the")
  var game = after(["go kitchen", "say {word}", "home"])
  hint = type_in(edit game, ["rest"]).cut_text("Try beliefs, or ").1
    else panic("she suggests a question")
  expect type_in(edit game, [hint.cut('.').0]).starts_with(
    "Suppose that Pip notices having you around, being in the garden, a squirrel, \"{word}\" anywhere and"
  )
}

test "the walk has no treats, lures or trainer, and Enter doesn't waste a stage" {
  var game = after(["rest"; 12])
  before = copy game
  type_in(edit game, [each("treat", "lure sit", "trainer", "home", "")])
  expect game.phase == before.phase and game.mind.treats_eaten == 0
}

test "there's no pouch or pocket to put treats in, once the walk has begun" {
  var game = after(["rest"; 12])
  type_in(edit game, List.filled(each(0, 8), "wait"))
  expect type_in(edit game, [each("pouch", "pocket")]) == "The twelve weeks are over."
}

test "after eight stages come the ending, the trainer's reasons and the diary's last page" {
  var game = after(["rest"; 12])
  expect type_in(edit game, ["say zib"; 7]).contains("[8 of 8]")
  ending = type_in(edit game, ["wait"])
  expect ending.contains("Pip got 0 of 8 right.")
  expect ending.contains(
    "from an urge of 1100 = a squirrel 1000 + whim 100\n  come: under 1%, from a whim of 100"
  )
  expect type_in(edit game, ["diary"]).contains("chased under the oak")
  expect type_in(edit game, [each("beliefs", "beliefs all")])
    .starts_with("Everything that Pip believes")
  expect type_in(edit game, ["wait"]) == "You aren't on an outing."
}

test "choosing a command as a word brings one warning" {
  var game = after(["kitchen"])
  expect type_in(edit game, ["say wait"]).contains("always type it as: say wait")
  expect not type_in(edit game, ["say wait"]).contains("always type")
  expect not type_in(edit game, ["say zib"]).contains("always type")
}

test "the lounge is still an answer to where you'll go, when it's also your word" {
  var game = after(["go kitchen", "say lounge", "home"])
  expect type_in(edit game, ["lounge"]).contains("The lounge is all cushions")
  expect type_in(edit game, ["lounge"]).starts_with("You say \"lounge\".")
}

test "whatever your word is, each answer that the prompt offers does what it would without it" {
  word = each(Place.all.map(place => place.name) + ["go", "rest", "home", "trainer", "zib"])
  var game = after(["go kitchen", "say {word}", "home"])
  type_in(edit game, ["rest"; 7])
  offered = game.prompt()[1].cut_text("Where will you go: ").1 else panic("it's at home")
  for answer in offered.trim_suffix("?").split_text(", ") {
    var short = copy game, long = copy game
    expect type_in(edit short, [answer]) == type_in(edit long, ["go {answer}"])
    expect short.phase is :out(outing) and outing.place.name == answer
  }

  expect type_in(edit game, ["say {word}"]) == "You aren't on an outing."
}

test "the reminder at home has the name, the week, the words and where the treats are" {
  expect after([]).reminder() == [
    "Pip is overjoyed to see you. It's week 1 of 12.",
    "Your words: none.",
    "The treats are in the pouch on your belt.",
  ]
  expect after(["go kitchen", "say zib", "say plop", "home", "pocket", "rest"]).reminder() == [
    "Pip is overjoyed to see you. It's week 2 of 12.",
    "Your words: \"zib\" and \"plop\".",
    "The treats are in your pocket.",
  ]
}

test "the reminder on an outing has just the actions that a treat would credit" {
  turns = each(1..=5)
  var game = after(["go lounge", "lure sit", "t"])
  expect game.reminder().last() == "Nothing is fresh in its mind."
  type_in(edit game, ["lure down", "wait", "lure come", "lure heel", "wait"][..turns])
  fresh = game.reminder()[4]
  expect game.reminder().size == 5 and type_in(edit game, ["t"]).contains(". {fresh}\n")
}

test "the reminder on the walk has the score so far, and no treats" {
  var game = after([]), right = 0
  game.train(:kitchen_only)
  expect game.reminder()[2..] == ["The walk has just begun, so no stages have gone right yet."]
  for at, stage in Stage.all {
    if type_in(edit game, ["say {word_for(stage.wanted)}"]).contains(stage.outcome(stage.wanted)) {
      right += 1
    }

    expect game.reminder()[2..] == [
      match at {
        0 => "On the walk so far, {right} of 1 stage went right."
        7 => "The walk is over, and {right} of 8 stages went right."
        else => "On the walk so far, {right} of {at + 1} stages went right."
      },
    ]
  }

  expect 0 < right < 8
}

// A player who types anything. A turn comes with its outing and its treat, so that games get far.
type Move = turn(Place, Action?, Bool, Bool) | other(Keyword) | rest_for(u8) | noise(Text)

table Keyword | line: Str {
  blank       | ""
  treat       | "t"
  pouch       | "pouch"
  pocket      | "pocket"
  home        | "home"
  diary       | "diary"
  trainer     | "trainer"
  beliefs     | "beliefs"
  all_beliefs | "beliefs all"
  ask         | "ask garden squirrel hat lure sit"
  help        | "help"
}

fn Move.lines(self, word: Str) -> List<Text> {
  match self {
    :turn(place, lure, speaks, treats) => {
      spoken = if speaks { word } else { "" }
      signal: Text = if lure is some(trick) {
        "lure {trick.name} {spoken}"
      } else if speaks {
        "say {word}"
      } else {
        "wait"
      }

      ["go {place.name}", signal, if treats { "treat" } else { "help" }]
    }
    :other(keyword) => [keyword.line]
    :rest_for(weeks) => List.filled(Int(weeks) % 13, "rest")
    :noise(text) => [text]
  }
}

test "whatever is typed, the puppy learns only when the game says that it ate a treat" (
  seed: u16,
  moves: List<Move>,
) {
  var game = after([], seed)
  for line in moves.flat_map(move => move.lines("zib")) {
    before = copy game.mind
    ate = type_in(edit game, [line]).contains("Fresh in its mind")
    expect (game.mind.links != before.links) == ate
    expect game.mind.treats_eaten == before.treats_eaten + if ate { 1 } else { 0 }
    expect game.treats_left() >= 0
  }
}

test "a real command word works no better than an invented one" (seed: u16, moves: List<Move>) {
  var invented = after([], seed), real = after([], seed)
  for move in moves {
    // Noise could name one of the two words itself.
    if move is :noise(_) { continue }
    for line in move.lines("zib") { type_in(edit invented, [line]) }
    for line in move.lines("sit") { type_in(edit real, [line]) }
    expect real.mind.recent.map(memory => memory.action)
      == invented.mind.recent.map(memory => memory.action)
    expect real.mind.links.values() == invented.mind.links.values()
  }
}

test "whatever is typed, the puppy learns what the plain model would from the same events" (
  seed: u16,
  moves: List<Move>,
) {
  var game = after([], seed), model = Model(), unpaid = List<Event>(), seen = 0
  for line in moves.flat_map(move => move.lines("zib")) {
    told = type_in(edit game, [line])
    if game.phase is :out(outing) {
      unpaid.extend(outing.events[seen..])
      seen = outing.events.size
    } else {
      unpaid.clear()
      seen = 0
    }

    if told.contains("Fresh in its mind") {
      credited = unpaid.last_items(3).reversed().map(event => event.action.doing)
      expect told.contains("Fresh in its mind: {credited.join(", and before that ")}.")
      model.treat(unpaid)
      unpaid.clear()
    }

    expect strengths_in(game.mind) == model.strengths
  }
}

test "whatever is typed, a game that's loaded before each line replies as one that never stopped" (
  seed: u16,
  moves: List<Move>,
) {
  var steady = Game(seed), contents = snapshot.encode(steady)
  for line in moves.flat_map(move => move.lines("zib")) {
    var loaded = snapshot.decode(contents) else panic("a saved game loads")
    expect loaded.prompt() == steady.prompt() and loaded.play(line) == steady.play(line)
    expect snapshot.encode(loaded) == snapshot.encode(steady) and loaded.mind == steady.mind
    contents = snapshot.encode(loaded)
  }
}

test "what the player is told is what the puppy met and did" {
  seed = each(0..4)
  var game = after([], seed), turns = 0, missed = 0, late = 0, entries = List<Text>()
  while game.phase is :home {
    newest = Place.all.last_where(place => game.calendar.is_open(place)) else panic("one is open")
    arrival = type_in(edit game, ["go {newest.name}"])
    for turn in 1..=8 {
      turns += 1
      has_pouch = turns % 3 == 0
      ahead = type_in(edit game, [if has_pouch { "pouch" } else { "pocket" }])
      expect ahead.contains("[Turn {turn} of 8, ")
      told = type_in(edit game, ["say zib"])
      event = game.last_event()
      expect event.scene.place == newest and event.scene.word == "zib"
      expect event.scene.details.has(:pouch) == has_pouch
      expect event.scene.details.all(
        detail => detail == :pouch or arrival.contains("You have {detail.label} today.")
      )
      expect ahead.ends_with(match event.scene.sight {
        some(sight) => "You spot {sight.label} before Pip does."
        none => "All is quiet."
      })

      expect action_in(told) == event.action
      expect told.contains("too distracted to hear") == (event.noticed.word is none)
      if event.noticed.word is none { missed += 1 }
      if turns % 2 == 0 {
        paid = type_in(edit game, ["treat"])
        was_late = game.last_event().scene.word is none
        expect paid.starts_with("While you dig in your pocket") == was_late
        if was_late {
          late += 1
          expect action_in(paid) == game.last_event().action
        }
      }
    }

    entries.push(type_in(edit game, ["home"]))
  }

  expect turns == 12 * 2 * 8 and missed > 0 and late > 0
  for week in 1..=12 {
    pages = game.read_diary(week).join("\n").split_text("\nDiary, ").list()
    expect pages.size == 3
    expect entries[2 * week - 2].contains("Diary, {pages[1]}")
    expect entries[2 * week - 1].contains("Diary, {pages[2]}")
  }
}

fn Game.last_event(self) -> Event {
  :out(outing) = @phase else panic("this is for outings")
  outing.events[outing.events.size - 1]
}

// Whole games, played by owners who go only by what a player could see.
type Owner = careful | kitchen_only | always_lures | treats_everything

fn word_for(trick: Action) -> Text { "{trick.name}o" }

fn Game.train(edit self, owner: Owner) {
  var confidence = Map<Action, Int>(), lessons = 0, outings = 0
  while @phase is :home {
    newest = Place.all
      .filter(place => @calendar.is_open(place))
      .reversed()
      .first_items(3)
      .map(place => place.name)
    outings += 1
    type_in(edit self, [
      "go {if owner == :kitchen_only { "kitchen" } else { newest[outings % newest.size] }}",
    ])
    for _ in 0..turns_per_outing {
      trick = Action.all[lessons % 4]
      edit sure = confidence.get_or_insert(trick, 0)
      lures = @treats_left() > 0 and (owner == :always_lures or sure < 2)
      told = type_in(edit self, [
        if lures { "lure {trick.name} {word_for(trick)}" } else { "say {word_for(trick)}" },
      ])
      obeyed = action_in(told) == trick
      sure = (sure + if obeyed { 1 } else { -1 }).clamp(0, 4)
      if obeyed { lessons += 1 }
      if obeyed or owner == :treats_everything { type_in(edit self, ["treat"]) }
    }

    type_in(edit self, ["home"])
  }
}

// The stages that the owner's puppies get right, out of 80 in ten games.
fn total_score(owner: Owner) -> Int {
  var total = 0
  for seed in 0..10 {
    var game = after([], seed)
    game.train(owner)
    for stage in Stage.all { type_in(edit game, ["say {word_for(stage.wanted)}"]) }
    :finished(walk) = game.phase else panic("eight stages finish the walk")
    total += walk.score()
  }

  total
}

test "careful training wins, and each shortcut costs" {
  set_time_limit(120s)
  expect total_score(:careful) >= 66
  expect 40 <= total_score(:always_lures) <= 60
  expect 25 <= total_score(:kitchen_only) <= 48
  expect total_score(:treats_everything) <= 20
}

test "the walk is told, scored and explained as it went, by the puppy that was trained" {
  var game = after([], seed: each(0..3)), deeds = List<Text>(), right = 0, told = ""
  game.train(:kitchen_only)
  for at, stage in Stage.all {
    expect game.prompt()[1].starts_with("[{at + 1} of 8]")
    expect game.prompt()[1].ends_with("You need Pip to {stage.wanted.verb}.")
    told = type_in(edit game, ["say {word_for(stage.wanted)}"])
    action = action_in(told.cut('\n').0)
    expect told.cut('\n').0.ends_with(stage.outcome(action))
    deeds.push("{action.did} {stage.label}")
    if action == stage.wanted { right += 1 }
  }

  :finished(walk) = game.phase else panic("eight stages finish the walk")
  expect 0 < right < 8 and told.contains("Pip got {right} of 8 right.")
  expect told.contains(trainer.debrief("Pip", game.mind, walk).join("\n"))
  expect type_in(edit game, ["diary"]).contains("Diary, the big walk\n  Pip {story.listed(deeds)}.")
  expect not type_in(edit game, ["diary 12"]).contains("the big walk")
}

test "the trainer speaks of this puppy, and of every word that was said to it" {
  var game = after(["go kitchen", "lure sit zib", "t", "say plop", "t", "zib", "home"])
  report = trainer.report("Pip", game.mind, ["zib", "plop"]).join("\n")
  expect type_in(edit game, ["rest"]).contains(report)
  expect type_in(edit game, ["trainer"]).starts_with(report)
  expect type_in(edit game, ["beliefs"])
    .starts_with(trainer.clear_beliefs("Pip", game.mind).join("\n"))
  expect type_in(edit game, ["beliefs all"])
    .starts_with(trainer.all_beliefs("Pip", game.mind).join("\n"))
  expect type_in(edit game, ["ask zib kitchen"]).starts_with(
    trainer.predict("Pip", game.mind, Scene { place: :kitchen, word: "zib" }).join("\n")
  )
}

test "beliefs counts the faint ones, and beliefs all lists them" {
  var game = after(["go kitchen", "say zib", "lure sit zib", "treat", "home", "rest"])
  (clear, all) = (game.play("beliefs").paragraphs[1..], game.play("beliefs all").paragraphs[1..])
  expect clear[23..] == [
    "  having you around -> sit (25)",
    "3 faint beliefs are left out. Type beliefs all to see the whole list.",
  ]
  expect all[..24] == clear[..24]
  expect all.size == 27 and all.last() == "  having you around -> sniff (10)"
}

test "with no faint belief, the two lists are the same" {
  var game = after(["go kitchen", "lure sit zib", "treat", "home", "rest"], seed: 3)
  expect game.play("beliefs") == game.play("beliefs all")
  expect not type_in(edit game, ["beliefs"]).contains("faint")
}

test "help tells of beliefs all, which lists a newborn's instincts once the trainer is here" {
  var game = after([])
  expect type_in(edit game, ["help"]).contains("\n  beliefs all ")
  expect type_in(edit game, ["beliefs all"]).starts_with("The trainer isn't here.")
  type_in(edit game, ["rest"])
  listed = game.play("beliefs all").paragraphs[1..]
  expect listed.size == 17 and listed.all(line => line.ends_with(", inborn"))
  expect type_in(edit game, ["beliefs some"]).starts_with("That isn't a command.")
}

// The lines under a heading of the trainer's report, if she has that heading.
fn Game.listed_under(edit self, title: Text) -> List<Text>? {
  lines = @play("trainer").paragraphs
  at = try lines.find(title)
  copy lines[at + 1..].split_where(line => not line.starts_with("  "))[0]
}

const accidents = "Cues that you may not have meant to give"
const habits = "Bad habits that you've paid for"

test "the report leaves out faint meanings and habits, and keeps a belief of just 25" {
  var game = after(["go kitchen", "say zib", "lure sit zib", "treat", "home", "rest"])
  expect game.play("trainer").paragraphs.has("  \"zib\" means sit (50).")
  expect game.listed_under(accidents)?.last() == "  having you around -> sit (25)"
  expect game.listed_under(habits) == [
    "  your treat pouch -> sniff (30)",
    "  being in the kitchen -> sniff (120), from 100 at birth",
  ]
}

test "the report doesn't count faint cues among the rest" {
  (seed, lesson, endings): (Int, List<Str>, List<Str>) = each(
    (6, ["say zib", "lure sit zib", "treat"], ["(75)", "(50)", "(30)", "(25)"]),
    (
      3,
      ["lure sit zib", "treat", "lure down plop", "treat"],
      ["(90)", "(62)", "(60)", "(60)", "  and 2 more"],
    ),
  )
  var game = after(["go kitchen"], seed)
  type_in(edit game, lesson + ["home", "rest"])
  cues = game.listed_under(accidents) else panic("there are some")
  expect cues.size == endings.size
  for at, ending in endings { expect cues[at].ends_with(ending) }
}

test "bad habits that are all faint get no heading" {
  var game =
    after(["go kitchen", "wait", "lure sit zib", "lure sit zib", "treat", "home", "rest"], seed: 5)
  expect game.listed_under(habits) is none
  expect type_in(edit game, ["beliefs"]).contains("faint beliefs are left out")
}

test "ask adds up the faint reasons, and keeps them in the odds" {
  var game = after(["go kitchen", "say zib", "lure sit zib", "treat", "home", "rest"])
  expect game.play("ask zib kitchen pouch").paragraphs[2]
    == `  sniff: 29%, from an urge of 340 = being in the kitchen 120 + "zib" in the kitchen 60 + your treat pouch 30 + faint beliefs 30 + whim 100`
}

test "with no faint belief, the report and ask leave nothing out" {
  var game = after(["go kitchen", "lure sit zib", "treat", "home", "rest"], seed: 3)
  expect game.play("trainer").paragraphs[2..] == [
    `  "zib" means sit (50).`,
    "    Said in the kitchen, it also means sit (150).",
    "    Pip thinks that sitting is something that pays in the kitchen.",
    "    Odds that it will sit: 80% in the kitchen, 7% in the park, under 1% there with a squirrel.",
    accidents,
    "  your treat pouch -> sit (75)",
    "  being in the kitchen -> sit (50)",
    "  having you around -> sit (25)",
    "Strongest temptations",
    "  a squirrel -> chase (1000), inborn",
    "  dropped food -> snatch (900), inborn",
    "  another dog -> bark (800), inborn",
    "  a child -> jump up (700), inborn",
    "  and 2 more",
    "Following your lure",
    "  sit (675), lie down (600), come (600), heel (600)",
  ]
  expect game.play("ask zib kitchen pouch").paragraphs[1..]
    == [
      `  sit: 87%, from an urge of 450 = "zib" in the kitchen 150 + your treat pouch 75 + being in the kitchen 50 + "zib" anywhere 50 + having you around 25 + whim 100`,
      "  sniff: 6%, from an urge of 183 = being in the kitchen 83 + whim 100",
    ]
      + ["lie down", "come", "heel", "bark", "jump up", "chase", "snatch"].map(
        verb => "  {verb}: 1%, from a whim of 100"
      )
}

test "on the walk, wait alone is refused if it's your word" {
  var game = after(["go kitchen", "lure sit wait", "treat", "home"])
  opening = type_in(edit game, ["rest"; 12])
  start = snapshot.encode(game)
  refused = type_in(edit game, [each("wait", " WAIT ")])
  expect snapshot.encode(game) == start
  for advice in [opening, refused] {
    expect advice.contains("say wait") and advice.contains("wait quietly")
  }

  (line, told) = each(
    ("say wait", `You say "wait". Pip lies down with a sigh.`),
    ("wait quietly", "You watch. Pip sniffs at the foot of a bin."),
  )
  expect type_in(edit game, [line]).starts_with(told) and game.prompt()[1].starts_with("[2 of 8]")
}

test "on the walk, wait plays a stage if it isn't your word" {
  var game = after(["rest"; 11])
  expect type_in(edit game, ["rest"]).contains("or type wait to leave it to Pip.")
  expect type_in(edit game, [each("wait", "wait quietly")])
    .starts_with("You watch. Pip sniffs at the foot of a bin.")
}

test "on an outing, wait and wait quietly both watch, even if your word is wait or quietly" {
  var game = after(["go kitchen", "say wait", "say quietly"]), pressing_enter = copy game
  told = type_in(edit game, [each("wait", "wait quietly")])
  expect told.starts_with("You watch.") and told == type_in(edit pressing_enter, [""])
  expect type_in(edit game, ["help"]).contains("\n  wait quietly ")
}

// Every word in the help and every place's name, so that any command is among them, even a new one.
fn words_that_the_game_uses() -> List<Text> {
  in_help = help.lines().join(" ").lower_ascii().split_in(ascii_set(" -,.:'\"")).list()
  Set.of(in_help.filter(word => word.bytes.any(c => c.is_letter())).map(word => copy word))
    .union(Set.of(Place.all.map(place => copy place.name)))
    .keys()
}

// The scene that the line makes of the first stage, or none if it uses no stage.
fn Game.first_stage_after(self, line: Str) -> Scene? {
  var game = copy self
  type_in(edit game, [line])
  :walking(walk) = game.phase else panic("one line doesn't finish the walk")
  walk.events.first()?.scene
}

test "whatever your word is, alone on the walk it's said, or uses no stage and you're told so" {
  word = each(words_that_the_game_uses())
  var game = after(["go kitchen", "say {word}", "home"])
  opening = type_in(edit game, ["rest"; 12])
  played = game.first_stage_after(word)
  expect played is none or played?.word == word
  for told in [opening, game.reminder().join("\n")] {
    expect told.contains("type it as: say {word})") == (played is none)
  }

  // What the opening advises is never refused, and does what it says.
  to_watch = (opening.cut_text(", or type ").1 else panic("{opening}")).cut_text(" to leave it").0
  expect game.first_stage_after(to_watch) == Scene { place: :park }
  expect game.first_stage_after("say {word}") == Scene { place: :park, word }
}

// The lines of the trainer's report that each begin on a word.
fn Game.reported_words(edit self) -> List<Text> {
  @play("trainer").paragraphs.filter(line => line.starts_with("  \""))
}

test "punctuation at its ends doesn't make another word" {
  var game = after(["go kitchen", "lure sit ¡ven!", "treat"], seed: 3)
  for line in ["say ven", "ven！", "say (ven)。", "say ¿VEN?"] {
    expect type_in(edit game, [line]).starts_with(`You say "ven".`)
  }

  expect type_in(edit game, ["say :)"]) == "A word needs more than punctuation."
  expect type_in(edit game, ["home"]).contains(`For "ven" alone, Pip sat 4 times.`)
  type_in(edit game, ["rest"])
  expect game.reported_words() == [`  "ven" means sit (50).`]
  expect game.play("ask ¿ven? kitchen") == game.play("ask ven kitchen")
}

test "an invisible mark doesn't make another word" {
  var game = after(["go kitchen", "lure sit ❤\u{fe0f}", "treat", "say ❤", "home", "rest"], seed: 3)
  expect game.reported_words() == ["  \"❤\u{fe0f}\" means sit (50)."]
}

test "a word is shown as it was first typed, in lower case" {
  (first, second, word) = each(
    ("Fuß", "FUSS", "fuß"),
    ("κάτσες", "ΚΆΤΣΕΣ", "κάτσες"),
    ("ΚΆΤΣΕΣ!", "κάτσεσ", "κάτσες"),
    ("Lie-Down!", "lie-down", "lie-down"),
  )
  var game = after(["go kitchen"], seed: 3)
  expect type_in(edit game, ["lure sit {first}"]).starts_with("You say \"{word}\", and")
  expect type_in(edit game, ["treat", "say {second}"]).starts_with("You say \"{word}\".")
  expect type_in(edit game, ["home"]).contains("For \"{word}\" alone")
  expect type_in(edit game, ["rest", "beliefs"]).contains("\"{word}\" anywhere -> sit (50)")
  expect game.reported_words() == ["  \"{word}\" means sit (50)."]
}

test "all through a game, a word is only ever shown as it was first typed" {
  var game = after([], seed: 3), shown = ""
  lines: List<Str> = ["go kitchen", "lure sit ¡Fuß!", "t", "FUSS", "t", "home", "rest"]
    + ["beliefs all", "ask FUSS", "ask say FUSS kitchen"]
    + ["rest"; 11]
    + ["FUSS"; 8]
    + ["trainer", "beliefs", "diary"]
  for line in lines {
    shown.add("{type_in(edit game, [line])}\n{game.reminder().join("\n")}\n")
  }

  expect game.phase is :finished(_) and shown.contains("Your words: fuß.")
  expect unicode.fold_full(shown).count("fuss") == shown.count("fuß") and not shown.contains("¡")
}

test "the first turn with a word says that it's new" {
  (first, second, words) = each(("bırak", "BIRAK", 2), ("¡ven!", "ven", 1), ("❤\u{fe0f}", "❤", 1))
  var game = after(["go kitchen"], seed: 3)
  expect type_in(edit game, ["lure sit {first}"]).contains("is a new word")
  expect type_in(edit game, ["treat", "say {second}"]).contains("is a new word") == (words == 2)
  type_in(edit game, ["home", "rest"])
  expect game.reported_words().size == words
}

table Spelling | typed: Str {
  plain        | "bırak"
  capitals     | "BIRAK"
  punctuated   | "(bırak)"
  command      | "home"
  refused      | ":)"
}

test "whatever is typed, a word is called new just when it's added to your words" (
  seed: u16,
  moves: List<(Move, Spelling)>,
) {
  var game = after([], seed)
  for line in moves.flat_map(((move, spelling)) => move.lines(spelling.typed)) {
    known = game.words.size
    news = game.play(line).paragraphs.filter(paragraph => paragraph.contains("is a new word"))
    expect news == game.words[known..].map(word => "(\"{word}\" is a new word to Pip.)")
  }
}
