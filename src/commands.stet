// Turns a line that the player typed into a command.
import unicode
import ./calendar { Week, last_week }
import ./outing { Signal }
import ./world { Action, Detail, Place, Scene, Sight }

pub type Command =
  | name(Text?)
  | blank
  | go(Place)
  | signal(Signal)
  | treat
  | pouch
  | pocket
  | home
  | rest
  | diary(Week?)
  | trainer
  | beliefs
  | all_beliefs
  | ask(Scene)
  | help
  | request(Request)

// A command that's for the sitting to carry out, and changes nothing in the game.
pub type Request = save(file: Text?) | quit

// Why a line did nothing, in words for the player.
pub data Refusal { message: Text }

pub fn refusal(message: Str) -> Refusal { Refusal { message } }

// A word in `known_words` can be said by itself, unless it's also a command. A new word needs
// "say", so that a typing slip doesn't cost a turn. At home no word can be said, so a place's name
// always means the place. On the walk, a line that could mean two things mustn't cost a stage.
pub fn parse(
  line: Str,
  known_words: [Text],
  is_home: Bool = false,
  is_walking: Bool = false,
) -> Command {
  claim if succeeds { result is not :name(_) }

  words = split(line)
  match words.map(word => word[..]) {
    [] => :blank
    ["go", place] | ["go", "to", place] | ["go", "to", "the", place] => parse_destination(place)
    ["go", ..] => fail refusal("Go where? For example: go kitchen")
    ["say", word] => :signal(Signal { word: parse_word(word) })
    ["say", ..] => fail refusal("Say one word, of your own invention. For example: say zib")
    ["lure", trick] => :signal(Signal { lure: parse_trick(trick) })
    ["lure", trick, word] => :signal(Signal { word: parse_word(word), lure: parse_trick(trick) })
    ["lure", ..] => fail refusal("Name a trick, and a word if you like. For example: lure sit zib")
    ["wait"] if is_walking and is_wait_a_word(known_words) =>
      fail refusal("Type say wait to say your word, or wait quietly to say nothing.")
    ["wait"] | ["wait", "quietly"] => :signal(Signal {})
    ["treat"] | ["t"] => :treat
    ["pouch"] => :pouch
    ["pocket"] => :pocket
    ["home"] => :home
    ["rest"] => :rest
    ["diary"] => :diary(none)
    ["diary", week] => :diary(parse_week(week))
    ["trainer"] => :trainer
    ["beliefs"] => :beliefs
    ["beliefs", "all"] => :all_beliefs
    ["ask", ..] => :ask(parse_scene(words[1..], known_words))
    ["help"] | ["?"] => :help
    ["save"] => :request(:save(none))
    ["save", ..] => :request(:save(after_first_word(line)))
    ["quit"] => :request(:quit)
    [word] if is_home and Place.from_name(word) is some(place) => :go(place)
    [word] if known_words.has(unpunctuated(word)) => :signal(Signal { word: unpunctuated(word) })
    [word] if Place.from_name(word) is some(place) => :go(place)
    else =>
      fail refusal("That isn't a command. Type help for the list, or say WORD for a new word.")
  }
}

pub fn is_wait_a_word(known_words: [Text]) -> Bool { known_words.has("wait") }

// Returns true if typing this word by itself would do something other than say it.
pub fn needs_say(word: Text) -> Bool {
  command = parse(word, [word]) catch _ { return true }
  command != :signal(Signal { word })
}

// Reads the answer to the question of the puppy's name.
pub fn parse_name(line: Str) -> Command {
  if split(line) == ["quit"] { return :request(:quit) }
  if split(line) == ["help"] { return :help }
  name = printable_words(line).join(" ")
  :name(if name.is_empty() { none } else { name })
}

// The line's words, in lower case.
fn split(line: Str) -> List<Text> { printable_words(unicode.name_key(line)) }

// The rest of the line as it was typed, with its capitals and inner spaces.
fn after_first_word(line: Str) -> Text {
  trimmed = unicode.trim(line)
  unicode.trim(trimmed[unicode.split_where(trimmed, c => c.is_space())[0].size..])
}

fn printable_words(line: Str) -> List<Text> {
  words = unicode.split_where(line, c => c.is_space()).filter(word => not word.is_empty())
  if words.any(word => word.chars.any(c => c.is_unsafe_to_print())) {
    fail refusal("That line has characters that can't be printed.")
  }

  words.map(word => copy word)
}

// To a puppy, Zib! and "zib" are the same sound.
fn unpunctuated(word: Str) -> Text {
  unicode.trim_where(word, c => is_quote(c) or c is '!' | '?' | '.' | ',' | '…')
}

// Straight, curly, angled, cornered or full-width.
fn is_quote(c: Char) -> Bool {
  c is '"' | '\'' | '‘'..='\u{201f}' | '«' | '»' | '‹' | '›' | '「'..='』' | '\u{ff02}' | '\u{ff07}'
}

fn parse_word(typed: Str) -> Text {
  word = unpunctuated(typed)
  if word.is_empty() { fail refusal("A word needs more than punctuation.") }
  word
}

fn parse_trick(name: Str) -> Action {
  if Action.from_name(name) is some(action) and action.is_trick() { return action }
  fail refusal("You can lure four tricks: sit, down, come and heel.")
}

fn parse_destination(name: Str) -> Command {
  if name == "home" { return :home }
  :go(
    Place.from_name(name)
      else fail refusal("There's no such place. Press Enter at home for the list.")
  )
}

fn parse_week(digits: Str) -> Week {
  if digits.to_int() is some(number) and Week.of(number) is some(week) { return week }
  fail refusal("The diary's weeks go from 1 to {last_week}.")
}

const fillers: List<Text> = ["a", "about", "and", "at", "in", "my", "on", "the", "with"]

// Reads a question for the trainer, such as "zib in the garden with a squirrel".
fn parse_scene(words: [Text], known_words: [Text]) -> Scene {
  var place: Place? = none, scene = Scene { place: :park }, at = 0
  var small_word: Text? = none  // one of the player's words that may only be a filler here
  while at < words.size {
    word = unpunctuated(words[at])
    at += 1
    if word == "say" and at < words.size {
      set_once(edit scene.word, parse_word(words[at]), "word")
      at += 1
    } else if word == "lure" and at < words.size {
      set_once(edit scene.lure, parse_trick(unpunctuated(words[at])), "lure")
      at += 1
    } else if Place.from_name(word) is some(named) {
      set_once(edit place, named, "place")
    } else if Sight.from_name(word) is some(sight) {
      set_once(edit scene.sight, sight, "distraction")
    } else if Detail.from_name(word) is some(detail) {
      scene.details.push(detail)
    } else if fillers.has(word) {
      if known_words.has(word) and small_word is none { small_word = word }
    } else if known_words.has(word) {
      set_once(edit scene.word, word, "word")
    } else {
      fail refusal("The trainer doesn't follow \"{word}\". {how_to_ask()}")
    }
  }

  Scene { ..scene, place: place else :park, word: scene.word else small_word }
}

fn set_once<T>(edit slot: T?, take value: T, kind: Str) {
  if slot is not none { fail refusal("Ask about one {kind} at a time.") }
  slot = value
}

fn how_to_ask() -> Text {
  sights = Sight.all.map(sight => sight.name).join(", ")
  details = Detail.all.map(detail => detail.name).join(", ")
  "Name one of your words, a place, a distraction ({sights}), things of yours ({details}), or lure and a trick."
}
