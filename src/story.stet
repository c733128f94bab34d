// Puts what happens into words. Nothing here changes what happens.
import ./calendar { Calendar, Week, last_week, treats_per_week }
import ./commands
import ./mind { max_surprise }
import ./outing { Event, Outing, Treat, turns_per_outing }
import ./walk { Walk }
import ./world { Action, Place, Scene, Sight }

// --- Outings ---

table arrival(place: Place) -> Str {
  :kitchen => "The fridge hums, and small claws skitter on the tiles."
  :lounge  => "The lounge is all cushions and forbidden corners."
  :garden  => "The grass is wet, and the hedge is full of rustling."
  :street  => "The street goes by at ankle height, and all of it is news."
  :field   => "The field is the biggest thing that has ever happened."
  :cafe    => "Chair legs, crumbs and strangers. You take the corner table."
  :park    => "The whole town is in the park."
}

table smell(place: Place) -> Str {
  :kitchen => "the gap under the fridge"
  :lounge  => "the back of the sofa"
  :garden  => "the compost heap"
  :street  => "a lamppost"
  :field   => "a molehill"
  :cafe    => "a stranger's shoe"
  :park    => "the foot of a bin"
}

table loot(place: Place) -> Str {
  :kitchen => "the tea towel"
  :lounge  => "a slipper"
  :garden  => "a gardening glove"
  :street  => "an old bus ticket"
  :field   => "something that used to be a ball"
  :cafe    => "a napkin"
  :park    => "somebody's frisbee"
}

table target(sight: Sight) -> Str {
  :food     => "the dropped food"
  :child    => "the child"
  :squirrel => "the squirrel"
  :jogger   => "the jogger"
  :dog      => "the other dog"
  :bike     => "the bicycle"
}

// Each trick has a few wordings, which all begin with the trick itself so that it's easy to spot.
table Wording | sit: Str                  | down: Str                       | come: Str                   | heel: Str {
  first       | "sits, very straight"     | "lies down, chin on paws"       | "comes to you at a gallop"  | "heels, close by your knee"
  second      | "sits with a small thump" | "lies down with a sigh"         | "comes to you, ears flying" | "heels, matching your step"
  third       | "sits, tail sweeping"     | "lies down like a dropped coat" | "comes to you, all wag"     | "heels, gazing up at you"
}

fn deed(action: Action, scene: Scene, wording: Wording) -> Text {
  match (action, scene.sight) {
    (:sit, _) => wording.sit
    (:down, _) => wording.down
    (:come, _) => wording.come
    (:heel, _) => wording.heel
    (:sniff, _) => "sniffs at {smell(scene.place)}"
    (:bark, some(sight)) => "barks furiously at {target(sight)}"
    (:bark, none) => "barks at nothing at all"
    (:jump, some(:child | :jogger)) => "jumps all over a total stranger"
    (:jump, _) => "jumps up at your knees"
    (:chase, some(:food) | none) => "chases its own tail"
    (:chase, some(sight)) => "chases off after {target(sight)}"
    (:snatch, some(:food)) => "snatches the food, and swallows the evidence"
    (:snatch, _) => "snatches {loot(scene.place)}"
  }
}

pub fn setting_out(place: Place, quirk: Str) -> Text { "{arrival(place)} You have {quirk} today." }

// `count` only varies the wording.
pub fn event(name: Str, event: Event, count: Size) -> Text {
  signal = match (event.scene.word, event.scene.lure) {
    (some(word), some(_)) => "You say \"{word}\", and show the way with a treat."
    (some(word), none) => "You say \"{word}\"."
    (none, some(_)) => "You show the way with a treat."
    (none, none) => "You watch."
  }

  subject = if event.missed_word() { "{name}, too distracted to hear," } else { copy name }
  "{signal} {subject} {deed(event.action, event.scene, Wording.all[count % Wording.all.size])}."
}

pub fn treat(name: Str, treat: Treat) -> Text {
  delay = if treat.meanwhile is some(late) {
    "While you dig in your pocket, {name} {deed(late.action, late.scene, :first)}. "
  } else {
    ""
  }

  reaction = if treat.surprise == max_surprise {
    "can't believe its luck"
  } else if treat.surprise > 3 {
    "crunches the treat thoughtfully"
  } else {
    "takes the treat like wages"
  }

  "{delay}{name} {reaction}. {fresh_in_mind(treat.credited)}"
}

// The latest action is first.
pub fn fresh_in_mind(actions: [Action]) -> Text {
  if actions.is_empty() { return "Nothing is fresh in its mind." }
  "Fresh in its mind: {actions.map(action => action.doing).join(", and before that ")}."
}

pub fn treats_moved(has_pouch: Bool) -> Text {
  if has_pouch {
    "The treats are in the pouch on your belt: quick to reach, and easy to see."
  } else {
    "The treats are in your pocket: out of sight, but sometimes slow to find."
  }
}

pub fn home_again(name: Str) -> Text { "{name} falls asleep on your foot." }

// --- The weeks and the walk ---

pub fn resting(name: Str) -> Text { "{name} spends the rest of the week growing." }

pub fn new_week(name: Str, week: Week) -> List<Text> {
  var news = "You buy {treats_per_week} more treats."
  for place in Place.all {
    if place.first_week == week { news.add(" {name} is old enough for {place.label} now.") }
  }

  ["", "WEEK {week}", news]
}

pub const blank_page = "The page is blank."

pub fn walk_opening(name: Str, words: [Text]) -> List<Text> {
  wait = commands.how_to_wait(words)
  opening: List<Text> = [
    "",
    "THE WALK",
    "It's Sunday, and the whole town is in the park. You have no pouch and no treats. At each stage, say one word, or type {wait} to leave it to {name}. {your_words(words)}",
  ]
  opening + notes_on_say(words)
}

// --- Prompts ---

pub fn name_prompt(default_name: Str) -> List<Text> {
  ["What's the puppy's name? (Press Enter for {default_name}.)"]
}

pub fn home_prompt(calendar: Calendar, treats_left: Int) -> List<Text> {
  outings = calendar.outings_left.with_noun("outing", "outings")
  places = Place.all.filter(place => calendar.is_open(place)).map(place => place.name)
  [
    "",
    "[Week {calendar.week} of {last_week}, {outings} left, {treats(treats_left)}] Where will you go: {places.join(", ")}?",
  ]
}

pub fn outing_prompt(name: Str, outing: Outing, treats_left: Int) -> List<Text> {
  if outing.is_over() {
    return ["[{treats(treats_left)}] {name} is worn out. Press Enter to call it a day."]
  }

  ahead = if outing.coming is some(sight) {
    "You spot {sight.label} before {name} does."
  } else {
    "All is quiet."
  }

  ["[Turn {outing.turns_taken + 1} of {turns_per_outing}, {treats(treats_left)}] {ahead}"]
}

pub fn walk_prompt(name: Str, walk: Walk) -> List<Text> {
  stage = walk.next_stage() else panic("a walk that's over is finished")
  ["", stage.prompt(name)]
}

pub fn end_prompt() -> List<Text> {
  ["", "[The end] You can still type trainer, beliefs, ask or diary, and then quit."]
}

fn treats(count: Int) -> Text { count.with_noun("treat", "treats") }

// --- The reminder after loading ---

pub fn welcome_back(name: Str, week: Week, words: [Text]) -> List<Text> {
  greeting: List<Text> = [
    "{name} is overjoyed to see you. It's week {week} of {last_week}.",
    your_words(words.map(word => "\"{word}\"")),
  ]
  greeting + notes_on_say(words)
}

pub fn where_treats_are(has_pouch: Bool) -> Text {
  "The treats are in {if has_pouch { "the pouch on your belt" } else { "your pocket" }}."
}

pub fn where_you_are(outing: Outing) -> Text {
  "You're {outing.place.within}, and you have {outing.quirk.label} today."
}

// --- The player's words ---

pub fn new_word(name: Str, word: Text) -> List<Text> {
  news: List<Text> = ["(\"{word}\" is a new word to {name}.)"]
  news + notes_on_say([word])
}

fn your_words(words: [Text]) -> Text {
  "Your words: {if words.is_empty() { "none" } else { listed(words) }}."
}

// A line for each of these words that can't be typed alone.
fn notes_on_say(words: [Text]) -> List<Text> {
  words
    .filter(word => commands.needs_say(word))
    .map(word => "(\"{word}\" is also a command, so always type it as: say {word})")
}

// Joins items as in "a, b and c".
pub fn listed(items: [Text]) -> Text {
  if items.size < 2 { return items.join("") }
  "{items[..items.size - 1].join(", ")} and {items[items.size - 1]}"
}

expect listed([]) == "" and listed(["a"]) == "a" and listed(["a", "b", "c"]) == "a, b and c"

test "an event is told with what the player did and what was there" {
  scene = Scene { place: :garden, sight: :squirrel, word: "zib" }
  expect event("Pip", Event { scene, noticed: scene, action: :come }, 0)
    == "You say \"zib\". Pip comes to you at a gallop."
  expect event("Pip", Event { scene, noticed: Scene { ..scene, word: none }, action: :chase }, 0)
    == "You say \"zib\". Pip, too distracted to hear, chases off after the squirrel."
}

test "a lure is told of, and so is the thing that was chased" {
  lured = Scene { place: :street, sight: :dog, lure: :sit }
  expect event("Pip", Event { scene: lured, noticed: lured, action: :chase }, 0)
    == "You show the way with a treat. Pip chases off after the other dog."
  quiet = Scene { place: :street }
  expect event("Pip", Event { scene: quiet, noticed: quiet, action: :chase }, 0)
    == "You watch. Pip chases its own tail."
}

test "the puppy shows how much a treat surprised it" {
  (surprise, reaction) = each(
    (10, "can't believe its luck"),
    (9, "crunches the treat thoughtfully"),
    (4, "crunches the treat thoughtfully"),
    (3, "takes the treat like wages"),
  )
  expect treat("Pip", Treat { meanwhile: none, credited: [:sit, :bark], surprise })
    == "Pip {reaction}. Fresh in its mind: sitting, and before that barking."
}
