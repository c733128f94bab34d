// The game's rules, played a line at a time. words.tests plays games for the player's words, and
// visits.tests for the trainer's visits.
import ./model { Model, strengths_in }
import ./outing { Event, turns_per_outing }
import ./player { action_in, after, reply_to, type_in }
import ./snapshot
import ./walk { Stage }
import ./world { Action, Scene }

// These two let the tests in those files see inside a game.
pub fn mind_of(game: Game) -> Mind { game.mind }

pub fn walk_of(game: Game) -> Walk {
  :walking(walk) | :finished(walk) = game.phase else panic("the walk has begun")
  walk
}

// --- Naming ---

test "the puppy is named as typed, or else Biscuit" {
  var game = Game(1)
  (typed, name) = each((" Sir Waffles ", "Sir Waffles"), ("", "Biscuit"))
  expect type_in(edit game, [typed]).starts_with("{name} sneezes")
}

test "help and quit aren't taken as names" {
  var game = Game(1)
  expect type_in(edit game, ["help"]).starts_with("At home") and game.phase is :naming
  expect game.play("quit").request == :quit and game.phase is :naming
}

// --- Outings and treats ---

test "on an outing, Enter is the same as wait" {
  expect after(["go kitchen", ""]).phase == after(["go kitchen", "wait"]).phase
}

test "a treat needs something new to reward" {
  var game = after(["go kitchen"])
  expect type_in(edit game, ["treat"]) == "Pip hasn't done anything new to reward yet."
  expect type_in(edit game, ["wait", "treat"]).contains("Fresh in its mind")
  expect type_in(edit game, ["treat"]) == "Pip hasn't done anything new to reward yet."
  expect game.mind.treats_eaten == 1
}

test "nothing from one outing is rewarded on the next" {
  var game = after(["go kitchen", "wait", "home"])
  expect type_in(edit game, ["treat"]) == "Treats are for outings."
  expect type_in(edit game, ["go lounge", "treat"]) == "Pip hasn't done anything new to reward yet."
}

test "an outing's last action can still be rewarded" {
  var game = after(["go kitchen", "say zib", "zib", "zib", "zib", "zib", "zib", "zib"])
  expect type_in(edit game, ["zib"]).contains("Pip is worn out")
  expect type_in(edit game, ["zib"]).starts_with("Pip is too tired")
  expect type_in(edit game, ["t"]).contains("Fresh in its mind")
  type_in(edit game, [""])
  expect game.phase is :home
}

test "the treats run out, and so does luring" {
  var game = after(["go kitchen"])
  for _ in 0..8 { type_in(edit game, ["wait", "t"]) }
  type_in(edit game, ["home", "go kitchen", "wait", "t", "wait", "t", "wait"])
  expect type_in(edit game, ["t"]) == "You're out of treats."
  expect type_in(edit game, ["lure sit"]) == "You have no treat to lure with."
  expect type_in(edit game, ["say zib"]).starts_with("You say")
}

// --- The weeks ---

test "two outings make a week, and leftover treats are kept" {
  var game = after(["go kitchen", "wait", "t", "home", "go lounge"])
  expect type_in(edit game, ["home"]).contains("old enough for the garden")
  expect game.prompt()[1]
    == "[Week 2 of 12, 2 outings left, 19 treats] Where will you go: kitchen, lounge, garden?"
}

test "a place can't be visited before its week" {
  var game = after([])
  expect type_in(edit game, ["go cafe"]) == "Pip is too young for the cafe until week 8."
  expect type_in(edit game, ["go park"]) == "The park is for the big walk, after week 12."
}

test "training lasts twelve weeks" {
  var game = after(["rest"; 11])
  expect game.calendar.week == 12 and game.phase is :home
  type_in(edit game, ["rest"])
  expect type_in(edit game, [each("rest", "go kitchen")]) == "The twelve weeks are over."
}

test "whatever your word is, each answer that the prompt offers does what it would without it" {
  word = each(Place.all.map(place => place.name) + ["go", "rest", "home", "trainer", "zib"])
  var game = after(["go kitchen", "say {word}", "home"])
  type_in(edit game, ["rest"; 7])
  offered = game.prompt()[1].cut_text("Where will you go: ").1 else panic("it's at home")
  for answer in offered.trim_suffix("?").split_text(", ") {
    var short = copy game, long = copy game
    expect type_in(edit short, [answer]) == type_in(edit long, ["go {answer}"])
    expect short.phase is :out(outing) and outing.place.name == answer
  }

  expect type_in(edit game, ["say {word}"]) == "You aren't on an outing."
}

// --- The walk ---

test "the walk has no treats, lures or trainer, and Enter doesn't waste a stage" {
  var game = after(["rest"; 12])
  before = copy game
  type_in(edit game, [each("treat", "lure sit", "trainer", "home", "")])
  expect game.phase == before.phase and game.mind.treats_eaten == 0
}

test "there's no pouch or pocket to put treats in, once the walk has begun" {
  var game = after(["rest"; 12])
  type_in(edit game, List.filled(each(0, 8), "wait"))
  expect type_in(edit game, [each("pouch", "pocket")]) == "The twelve weeks are over."
}

test "after eight stages come the ending, the trainer's reasons and the diary's last page" {
  var game = after(["rest"; 12])
  expect type_in(edit game, ["say zib"; 7]).contains("[8 of 8]")
  ending = type_in(edit game, ["wait"])
  expect ending.contains("Pip got 0 of 8 right.")
  expect ending.contains(
    "from an urge of 1100 = a squirrel 1000 + whim 100\n  come: under 1%, from a whim of 100"
  )
  expect type_in(edit game, ["diary"]).contains("chased under the oak")
  expect type_in(edit game, [each("beliefs", "beliefs all")])
    .starts_with("Everything that Pip believes")
  expect type_in(edit game, ["wait"]) == "You aren't on an outing."
}

// --- What the player is told ---

fn Game.last_event(self) -> Event {
  :out(outing) = @phase else panic("this is for outings")
  outing.events[outing.events.size - 1]
}

test "what the player is told is what the puppy met and did" {
  seed = each(0..4)
  var game = after([], seed), turns = 0, missed = 0, late = 0, entries = List<Text>()
  while game.phase is :home {
    newest = Place.all.last_where(place => game.calendar.is_open(place)) else panic("one is open")
    arrival = type_in(edit game, ["go {newest.name}"])
    for turn in 1..=8 {
      turns += 1
      has_pouch = turns % 3 == 0
      ahead = type_in(edit game, [if has_pouch { "pouch" } else { "pocket" }])
      expect ahead.contains("[Turn {turn} of 8, ")
      told = type_in(edit game, ["say zib"])
      event = game.last_event()
      expect event.scene.place == newest and event.scene.word == "zib"
      expect event.scene.details.has(:pouch) == has_pouch
      expect event.scene.details.all(
        detail => detail == :pouch or arrival.contains("You have {detail.label} today.")
      )
      expect ahead.ends_with(match event.scene.sight {
        some(sight) => "You spot {sight.label} before Pip does."
        none => "All is quiet."
      })

      expect action_in(told) == event.action
      expect told.contains("too distracted to hear") == (event.noticed.word is none)
      if event.noticed.word is none { missed += 1 }
      if turns % 2 == 0 {
        paid = type_in(edit game, ["treat"])
        was_late = game.last_event().scene.word is none
        expect paid.starts_with("While you dig in your pocket") == was_late
        if was_late {
          late += 1
          expect action_in(paid) == game.last_event().action
        }
      }
    }

    entries.push(type_in(edit game, ["home"]))
  }

  expect turns == 12 * 2 * 8 and missed > 0 and late > 0
  for week in 1..=12 {
    pages = game.read_diary(week).join("\n").split_text("\nDiary, ").list()
    expect pages.size == 3
    expect entries[2 * week - 2].contains("Diary, {pages[1]}")
    expect entries[2 * week - 1].contains("Diary, {pages[2]}")
  }
}

test "the reminder at home has the name, the week, the words and where the treats are" {
  expect after([]).reminder() == [
    "Pip is overjoyed to see you. It's week 1 of 12.",
    "Your words: none.",
    "The treats are in the pouch on your belt.",
  ]
  expect after(["go kitchen", "say zib", "say plop", "home", "pocket", "rest"]).reminder() == [
    "Pip is overjoyed to see you. It's week 2 of 12.",
    "Your words: \"zib\" and \"plop\".",
    "The treats are in your pocket.",
  ]
}

test "the reminder on an outing has just the actions that a treat would credit" {
  turns = each(1..=5)
  var game = after(["go lounge", "lure sit", "t"])
  expect game.reminder().last() == "Nothing is fresh in its mind."
  type_in(edit game, ["lure down", "wait", "lure come", "lure heel", "wait"][..turns])
  fresh = game.reminder()[4]
  expect game.reminder().size == 5 and type_in(edit game, ["t"]).contains(". {fresh}\n")
}

test "the reminder on the walk has the score so far, and no treats" {
  var game = after([]), right = 0
  game.train(:kitchen_only)
  expect game.reminder()[2..] == ["The walk has just begun, so no stages have gone right yet."]
  for at, stage in Stage.all {
    if type_in(edit game, ["say {word_for(stage.wanted)}"]).contains(stage.outcome(stage.wanted)) {
      right += 1
    }

    expect game.reminder()[2..] == [
      match at {
        0 => "On the walk so far, {right} of 1 stage went right."
        7 => "The walk is over, and {right} of 8 stages went right."
        else => "On the walk so far, {right} of {at + 1} stages went right."
      },
    ]
  }

  expect 0 < right < 8
}

// --- Whatever is typed ---

// A player who types anything. A turn comes with its outing and its treat, so that games get far.
type Move = turn(Place, Action?, Bool, Bool) | other(Keyword) | rest_for(u8) | noise(Text)

table Keyword | line: Str {
  blank       | ""
  treat       | "t"
  pouch       | "pouch"
  pocket      | "pocket"
  home        | "home"
  diary       | "diary"
  trainer     | "trainer"
  beliefs     | "beliefs"
  all_beliefs | "beliefs all"
  ask         | "ask garden squirrel hat lure sit"
  help        | "help"
}

fn Move.lines(self, word: Str) -> List<Text> {
  match self {
    :turn(place, lure, speaks, treats) => {
      spoken = if speaks { word } else { "" }
      signal: Text = if lure is some(trick) {
        "lure {trick.name} {spoken}"
      } else if speaks {
        "say {word}"
      } else {
        "wait"
      }

      ["go {place.name}", signal, if treats { "treat" } else { "help" }]
    }
    :other(keyword) => [keyword.line]
    :rest_for(weeks) => List.filled(Int(weeks) % 13, "rest")
    :noise(text) => [text]
  }
}

test "whatever is typed, the puppy learns only when the game says that it ate a treat" (
  seed: u16,
  moves: List<Move>,
) {
  var game = after([], seed)
  for line in moves.flat_map(move => move.lines("zib")) {
    before = copy game.mind
    ate = type_in(edit game, [line]).contains("Fresh in its mind")
    expect (game.mind.links != before.links) == ate
    expect game.mind.treats_eaten == before.treats_eaten + if ate { 1 } else { 0 }
    expect game.treats_left() >= 0
  }
}

test "a real command word works no better than an invented one" (seed: u16, moves: List<Move>) {
  var invented = after([], seed), real = after([], seed)
  for move in moves {
    // Noise could name one of the two words itself.
    if move is :noise(_) { continue }
    for line in move.lines("zib") { type_in(edit invented, [line]) }
    for line in move.lines("sit") { type_in(edit real, [line]) }
    expect real.mind.recent.map(memory => memory.action)
      == invented.mind.recent.map(memory => memory.action)
    expect real.mind.links.values() == invented.mind.links.values()
  }
}

test "whatever is typed, the puppy learns what the plain model would from the same events" (
  seed: u16,
  moves: List<Move>,
) {
  var game = after([], seed), model = Model(), unpaid = List<Event>(), seen = 0
  for line in moves.flat_map(move => move.lines("zib")) {
    told = type_in(edit game, [line])
    if game.phase is :out(outing) {
      unpaid.extend(outing.events[seen..])
      seen = outing.events.size
    } else {
      unpaid.clear()
      seen = 0
    }

    if told.contains("Fresh in its mind") {
      credited = unpaid.last_items(3).reversed().map(event => event.action.doing)
      expect told.contains("Fresh in its mind: {credited.join(", and before that ")}.")
      model.treat(unpaid)
      unpaid.clear()
    }

    expect strengths_in(game.mind) == model.strengths
  }
}

test "whatever is typed, a game that's loaded before each line replies as one that never stopped" (
  seed: u16,
  moves: List<Move>,
) {
  var steady = Game(seed), contents = snapshot.encode(steady)
  for line in moves.flat_map(move => move.lines("zib")) {
    var loaded = snapshot.decode(contents) else panic("a saved game loads")
    expect loaded.prompt() == steady.prompt()
    expect reply_to(edit loaded, line) == reply_to(edit steady, line)
    expect snapshot.encode(loaded) == snapshot.encode(steady) and loaded.mind == steady.mind
    contents = snapshot.encode(loaded)
  }
}

table TypedWord | typed: Str {
  plain         | "bırak"
  capitals      | "BIRAK"
  punctuated    | "(bırak)"
  command       | "home"
  refused       | ":)"
}

test "whatever is typed, a word is called new just when it's added to your words" (
  seed: u16,
  moves: List<(Move, TypedWord)>,
) {
  var game = after([], seed)
  for line in moves.flat_map(((move, word)) => move.lines(word.typed)) {
    known = game.words.size
    news =
      reply_to(edit game, line).paragraphs.filter(paragraph => paragraph.contains("is a new word"))
    expect news == game.words[known..].map(word => "(\"{word}\" is a new word to Pip.)")
  }
}

// --- Whole games ---

// Whole games, played by owners who go only by what a player could see.
type Owner = careful | kitchen_only | always_lures | treats_everything

fn word_for(trick: Action) -> Text { "{trick.name}o" }

fn Game.train(edit self, owner: Owner) {
  var confidence = Map<Action, Int>(), lessons = 0, outings = 0
  while @phase is :home {
    newest = Place.all
      .filter(place => @calendar.is_open(place))
      .reversed()
      .first_items(3)
      .map(place => place.name)
    outings += 1
    type_in(edit self, [
      "go {if owner == :kitchen_only { "kitchen" } else { newest[outings % newest.size] }}",
    ])
    for _ in 0..turns_per_outing {
      trick = Action.all[lessons % 4]
      edit sure = confidence.get_or_insert(trick, 0)
      lures = @treats_left() > 0 and (owner == :always_lures or sure < 2)
      told = type_in(edit self, [
        if lures { "lure {trick.name} {word_for(trick)}" } else { "say {word_for(trick)}" },
      ])
      obeyed = action_in(told) == trick
      sure = (sure + if obeyed { 1 } else { -1 }).clamp(0, 4)
      if obeyed { lessons += 1 }
      if obeyed or owner == :treats_everything { type_in(edit self, ["treat"]) }
    }

    type_in(edit self, ["home"])
  }
}

// The stages that the owner's puppies get right, out of 80 in ten games.
fn total_score(owner: Owner) -> Int {
  var total = 0
  for seed in 0..10 {
    var game = after([], seed)
    game.train(owner)
    for stage in Stage.all { type_in(edit game, ["say {word_for(stage.wanted)}"]) }
    :finished(walk) = game.phase else panic("eight stages finish the walk")
    total += walk.score()
  }

  total
}

test "careful training wins, and each shortcut costs" {
  set_time_limit(120s)
  expect total_score(:careful) >= 66
  expect 40 <= total_score(:always_lures) <= 60
  expect 25 <= total_score(:kitchen_only) <= 48
  expect total_score(:treats_everything) <= 20
}

test "the walk is told, scored and explained as it went, by the puppy that was trained" {
  var game = after([], seed: each(0..3)), deeds = List<Text>(), right = 0, told = ""
  game.train(:kitchen_only)
  for at, stage in Stage.all {
    expect game.prompt()[1].starts_with("[{at + 1} of 8]")
    expect game.prompt()[1].ends_with("You need Pip to {stage.wanted.verb}.")
    told = type_in(edit game, ["say {word_for(stage.wanted)}"])
    action = action_in(told.cut('\n').0)
    expect told.cut('\n').0.ends_with(stage.outcome(action))
    deeds.push("{action.did} {stage.label}")
    if action == stage.wanted { right += 1 }
  }

  :finished(walk) = game.phase else panic("eight stages finish the walk")
  expect 0 < right < 8 and told.contains("Pip got {right} of 8 right.")
  expect told.contains(trainer.debrief("Pip", game.mind, walk).join("\n"))
  expect type_in(edit game, ["diary"]).contains("Diary, the big walk\n  Pip {story.listed(deeds)}.")
  expect not type_in(edit game, ["diary 12"]).contains("the big walk")
}

test "after a walk with no mistake, the trainer has nothing to explain" {
  var game = after([], seed: 5), ending = List<Text>()
  game.train(:careful)
  for stage in Stage.all {
    ending = game.play("say {word_for(stage.wanted)}").paragraphs
  }

  expect walk_of(game).score() == 8
  expect ending.last_items(2)
    == ["", "The trainer has been following behind. For once, she has nothing to explain."]
}
