import random
import ./mind { Mind }
import ./model { Deed, Word }
import ./outing { Signal, turns_per_outing }
import ./player { action_in, after, type_in }
import ./teaching { sits_for }
import ./world { Cue, Place, Scene }

fn seen(scene: Scene, action: Action, was_treated: Bool = false) -> Event {
  Event { scene, noticed: scene, action, was_treated }
}

fn afternoon() -> List<Event> {
  [
    seen(Scene { place: :garden, word: "zib", lure: :sit }, :sit, true),
    seen(Scene { place: :garden, word: "zib", sight: :squirrel }, :chase),
    seen(Scene { place: :garden, word: "zib" }, :sit, true),
    seen(Scene { place: :garden, word: "zib" }, :sit, true),
    seen(Scene { place: :garden }, :bark, true),
  ]
}

expect responses("Pip", afternoon()) == [
  "For \"zib\" with a lure to sit, Pip sat once.",
  "For \"zib\" alone, Pip chased once and sat twice.",
  "Unasked, Pip barked once.",
]

expect distractions(afternoon()) == ["Faced with a squirrel, it chased once."]
expect payments(afternoon()) == "It got a treat right after it sat 3 times and barked once."
expect payments(afternoon()[1..2]) == "No treats."

test "a first is noted once" {
  expect firsts([], afternoon()) == ["A first! It sat for \"zib\" alone, and got a treat."]
  expect firsts(afternoon(), afternoon()).is_empty()
}

test "the day's mood follows its mischief" {
  expect mood(afternoon()[..1]).starts_with("Not one bit")
  expect mood(afternoon()[..4]).starts_with("A little mischief")
  expect mood(afternoon()[1..2]).starts_with("Mostly mischief")
  expect mood(afternoon()).contains("I paid for some of it")
}

test "a feat is a first on one page only, however often the diary is read" {
  var mind = sits_for(Set.of([Cue.you]))
  var rng = random.new(1), diary = Diary(), firsts_by_page = List<Int>()

  // The first outing has no treat, and the fourth is after one with another word.
  for week, (word, is_paid) in [("zib", false), ("zib", true), ("plop", true), ("zib", true)] {
    var outing = Outing(week + 1, :kitchen, edit rng)
    expect outing.take_turn(Signal { word }, true, edit mind, edit rng).action == :sit
    if is_paid { _ = outing.treat(true, edit mind, edit rng) }
    mind.forget_recent()
    entry = diary.record("Pip", outing)
    firsts_by_page.push(entry.count(line => line.contains("A first!")))
  }

  expect firsts_by_page == [0, 1, 1, 0]
  expect diary.pages("Pip", 4).all(line => not line.contains("A first!"))
  expect diary.pages("Pip", none).filter(line => line.contains("A first!")) == [
    "  A first! It sat for \"zib\" alone, and got a treat.",
    "  A first! It sat for \"plop\" alone, and got a treat.",
  ]
}

// Each deed comes with whether its word was missed, and whether it got a treat.
test "a word that wasn't heard adds nothing to what the diary says the puppy did for a word" (
  deeds: List<(Deed, Bool, Bool)>,
) {
  events = deeds.map(((deed, is_missed, was_treated)) => {
    scene = deed.setting.scene()
    noticed = Scene { ..scene, word: if is_missed { none } else { scene.word } }
    Event { scene, noticed, action: deed.action, was_treated }
  })

  heard = events.filter(event => event.noticed.word is not none)
  expect responses("Pip", events).filter(line => line.starts_with("For "))
    == responses("Pip", heard)
  (earlier, later) = (events[..events.size / 2], events[events.size / 2..])
  expect firsts([], earlier) + firsts(earlier, later) == firsts([], heard)
}

// What the puppy did in these events, counted plainly, in the order of first appearance.
fn counted(events: [Event]) -> Text {
  var actions = List<Action>()
  for event in events { actions.push_unique(event.action) }
  listed(actions.map(action => match events.count(event => event.action == action) {
    1 => "{action.did} once"
    2 => "{action.did} twice"
    count => "{action.did} {count} times"
  }))
}

// Every line of an entry but its heading and mood, in any order. `feats` has those of earlier
// pages.
fn plain_facts(events: [Event], edit feats: Set<Text>) -> Set<Text> {
  var facts = Set<Text>()
  for event in events {
    Scene { word, lure, sight, .. } = event.scene
    heard = event.noticed.word
    alike = counted(events.filter(other => {
      other.scene.word == word and other.noticed.word == heard and other.scene.lure == lure
    }))

    facts.add(match (word, heard, lure) {
      (none, _, none) => "  Unasked, Pip {alike}."
      (none, _, some(trick)) => "  Lured to {trick.verb}, Pip {alike}."
      (_, some(said), none) => "  For \"{said}\" alone, Pip {alike}."
      (_, some(said), some(trick)) => "  For \"{said}\" with a lure to {trick.verb}, Pip {alike}."
      (some(said), none, none) => "  Too distracted to hear \"{said}\", Pip {alike}."
      (some(said), none, some(trick)) =>
        "  Lured to {trick.verb}, but too distracted to hear \"{said}\", Pip {alike}."
    })

    if sight is some(met) {
      tempted = events.filter(other => other.scene.sight == met)
      facts.add("  Faced with {met.label}, it {counted(tempted)}.")
    }

    is_trick = event.action is :sit | :down | :come | :heel
    if heard is some(said) and lure is none and is_trick and event.was_treated {
      feat = "  A first! It {event.action.did} for \"{said}\" alone, and got a treat."
      if feats.add(feat) { facts.add(feat) }
    }
  }

  paid = events.filter(event => event.was_treated)
  facts.add(
    if paid.is_empty() {
      "  No treats."
    } else {
      "  It got a treat right after it {counted(paid)}."
    }
  )
  facts
}

fn plain_mood(events: [Event]) -> Str {
  mischief = events.filter(event => event.action is :sniff | :bark | :jump | :chase | :snatch)
  if mischief.is_empty() { return "Not one bit of mischief" }
  if mischief.any(event => event.was_treated) { return "I paid for some of it" }
  if mischief.size > events.size - mischief.size { "Mostly mischief" } else { "A little mischief" }
}

data Turn { word: Word?, lure: Action?, is_paid: Bool, has_pouch: Bool }
data Trip { place: Place, turns: List<Turn> }

test "each page tells what happened on its own outing, and reads the same later" (
  seed: u16,
  trips: List<Trip>,
) {
  var mind = Mind(), rng = random.new(seed), diary = Diary()
  var feats = Set<Text>(), by_week = List.filled(13, List<Text>())
  for at, trip in trips.first_items(24) {
    week = at / 2 + 1
    var outing = Outing(week, trip.place, edit rng)
    for turn in trip.turns.first_items(turns_per_outing) {
      signal = Signal { word: turn.word.map(word => copy word.name), lure: turn.lure }
      _ = outing.take_turn(signal, turn.has_pouch, edit mind, edit rng)
      if turn.is_paid { _ = outing.treat(turn.has_pouch, edit mind, edit rng) }
    }

    mind.forget_recent()
    entry = diary.record("Pip", outing)
    by_week[week].extend(entry)
    expect entry[1] == "Diary, week {week}: {trip.place.label}, with {outing.quirk.label}"
    if outing.events.is_empty() {
      expect entry[2..] == ["  We'd hardly begun when we stopped."]
    } else {
      expect entry[2].contains(plain_mood(outing.events))
      expect entry[3..].sorted() == plain_facts(outing.events, edit feats).keys().sorted()
    }
  }

  for week in 1..=12 { expect diary.pages("Pip", week) == by_week[week] }
  expect diary.pages("Pip", none) == by_week.flat_map(pages => copy pages)
}

test "the diary counts what the player saw" (seed: u16) {
  var game = after(["go kitchen"], seed), counts = Map<(Bool, Action), Int>()
  for _ in 0..8 {
    told = type_in(edit game, ["say zib"])
    counts.increment((told.contains("too distracted to hear"), action_in(told)))
  }

  entry = type_in(edit game, ["home", "diary 1"])
  for was_missed in [false, true] {
    opening = if was_missed {
      "Too distracted to hear \"zib\", Pip"
    } else {
      "For \"zib\" alone, Pip"
    }

    response = entry.cut_text(opening).1 else ""
    for action in Action.all {
      phrase = match counts.get((was_missed, action)) else 0 {
        0 => ""
        1 => "once"
        2 => "twice"
        count => "{count} times"
      }

      expect response.cut('.').0.contains("{action.did} {phrase}")
        == counts.has((was_missed, action))
    }
  }

  expect type_in(edit game, ["diary 2"]).starts_with("The page is blank.")
}

test "the diary doesn't put a trick down to a word that the puppy didn't hear" {
  var game = after(["go lounge", "lure sit", "t", "wait", "t"], seed: 418)
  expect type_in(edit game, ["say zib"]).contains("Pip, too distracted to hear, sits")
  entry = type_in(edit game, ["t", "home"])
  expect type_in(edit game, ["rest"]).contains("\"zib\" means nothing to Pip yet.")
  expect not entry.contains("A first!")
  expect entry.contains("Too distracted to hear \"zib\", Pip sat once.")
}
