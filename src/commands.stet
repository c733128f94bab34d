// Turns a line that the player typed into a command.
import unicode
import ./calendar { Week, last_week }
import ./outing { Signal }
import ./spelling
import ./world { Action, Detail, Place, Scene, Sight }

pub type Command =
  | name(Text?)
  | blank
  | go(Place)
  | signal(Signal)
  | treat
  | pouch
  | pocket
  | home
  | rest
  | diary(Week?)
  | trainer
  | beliefs
  | all_beliefs
  | ask(Scene)
  | help
  | request(Request)

// A command that's for the sitting to carry out, and changes nothing in the game.
pub type Request = save(file: Text?) | quit

// Why a line did nothing, in words for the player.
pub data Refusal { message: Text }

pub fn refusal(message: Str) -> Refusal { Refusal { message } }

// Where the player is when they type a line. After the walk, they count as out.
pub type Whereabouts = home | out | walking

// A word in `known_words` can be said by itself, unless it's also a command. A new word needs
// "say", so that a typing slip doesn't cost a turn. At home no word can be said, so a place's name
// always means the place. On the walk, a line that could mean two things mustn't cost a stage.
pub fn parse(line: Str, known_words: [Text], whereabouts: Whereabouts = :out) -> Command {
  claim if succeeds { result is not :name(_) }

  // On the walk, one of the player's words alone gives no signal but that word.
  claim if succeeds and whereabouts == :walking and split(line) is [alone] {
    result is not :blank
      and if spelling.find(alone, known_words) is some(word) and result is :signal(signal) {
        signal.word == word
      }
  }

  words = split(line)
  first = words.first() else return :blank
  keyword = folded(first)
  if keyword == "save" { return :request(:save(parse_file_name(line))) }

  // A word may have any invisible character, since one that's unsafe is never shown.
  refuse_unprintable(spelling.visible(line))
  match (keyword[..], words[1..]) {
    ("go", destination) => parse_go(destination)
    ("say", [word]) => :signal(Signal { word: parse_word(word, known_words) })
    ("say", _) => fail refusal("Say one word, of your own invention. For example: say zib")
    ("lure", [trick]) => :signal(Signal { lure: parse_trick(folded(trick)) })
    ("lure", [trick, word]) =>
      :signal(Signal { word: parse_word(word, known_words), lure: parse_trick(folded(trick)) })
    ("lure", _) => fail refusal("Name a trick, and a word if you like. For example: lure sit zib")
    ("wait", []) if whereabouts == :walking and spelling.find(first, known_words) is not none =>
      fail refusal("Type say wait to say your word, or wait quietly to say nothing.")
    ("wait", []) => :signal(Signal {})
    ("wait", [how]) if folded(how) == "quietly" => :signal(Signal {})
    ("treat" | "t", []) => :treat
    ("pouch", []) => :pouch
    ("pocket", []) => :pocket
    ("home", []) => :home
    ("rest", []) => :rest
    ("diary", []) => :diary(none)
    ("diary", [week]) => :diary(parse_week(folded(week)))
    ("trainer", []) => :trainer
    ("beliefs", []) => :beliefs
    ("beliefs", [which]) if folded(which) == "all" => :all_beliefs
    ("ask", question) => :ask(parse_scene(question, known_words))
    ("help" | "?", []) => :help
    ("quit", []) => :request(:quit)
    (_, []) if whereabouts == :home and Place.from_name(keyword) is some(place) => :go(place)
    (_, []) if spelling.find(first, known_words) is some(word) => :signal(Signal { word })
    (_, []) if Place.from_name(keyword) is some(place) => :go(place)
    else =>
      fail refusal("That isn't a command. Type help for the list, or say WORD for a new word.")
  }
}

// What to type on the walk to say nothing.
pub fn how_to_wait(known_words: [Text]) -> Str {
  _ = parse("wait", known_words, :walking) catch _ { return "wait quietly" }
  "wait"
}

// Returns true if typing this word by itself, as it looks, would do something other than say it.
pub fn needs_say(word: Text) -> Bool {
  seen = spelling.visible(word)
  command = parse(seen, [seen]) catch _ { return true }
  not seen.is_empty() and command != :signal(Signal { word: seen })
}

// Reads the answer to the question of the puppy's name.
pub fn parse_name(line: Str) -> Command {
  refuse_unprintable(line)
  name = split(line).join(" ")
  if folded(name) == "quit" { return :request(:quit) }
  if folded(name) == "help" { return :help }
  :name(if name.is_empty() { none } else { name })
}

fn split(line: Str) -> List<Text> {
  unicode
    .split_where(line, c => c.is_space())
    .filter(word => not word.is_empty())
    .map(word => copy word)
}

// The game's own words may be typed in any case.
fn folded(word: Str) -> Text { unicode.name_key(word) }

// The rest of a `save` line, with its capitals and inner spaces. It's shown just as it was typed,
// so unlike a word it can't have an invisible character that's unsafe, such as a direction mark.
fn parse_file_name(line: Str) -> Text? {
  refuse_unprintable(line)
  trimmed = unicode.trim(line)
  name = unicode.trim(trimmed[unicode.split_where(trimmed, c => c.is_space())[0].size..])
  if name.is_empty() { none } else { name }
}

fn refuse_unprintable(line: Str) {
  if line.chars.any(c => c.is_unsafe_to_print() and not c.is_space()) {
    fail refusal("That line has characters that can't be printed.")
  }
}

// One of the player's words, or else a new one.
fn parse_word(typed: Str, known_words: [Text]) -> Text {
  // A word that's typed as it's shown is never refused, or taken for another.
  claim if known_words.has(typed) and not typed.is_empty() { succeeds and result == typed }

  word = spelling.find(typed, known_words) else spelling.shown(typed)
  if word.is_empty() { fail refusal("A word needs more than punctuation.") }
  word
}

fn parse_trick(name: Str) -> Action {
  if Action.from_name(name) is some(action) and action.is_trick() { return action }
  fail refusal("You can lure four tricks: sit, down, come and heel.")
}

fn parse_go(words: [Text]) -> Command {
  keywords = words.map(word => folded(word))
  match keywords.map(keyword => keyword[..]) {
    [place] | ["to", place] | ["to", "the", place] => parse_destination(place)
    else => fail refusal("Go where? For example: go kitchen")
  }
}

fn parse_destination(name: Str) -> Command {
  if name == "home" { return :home }
  :go(
    Place.from_name(name)
      else fail refusal("There's no such place. Press Enter at home for the list.")
  )
}

fn parse_week(digits: Str) -> Week {
  if digits.to_int() is some(number) and Week.of(number) is some(week) { return week }
  fail refusal("The diary's weeks go from 1 to {last_week}.")
}

const fillers: List<Text> = ["a", "about", "and", "at", "in", "my", "on", "the", "with"]

// Reads a question for the trainer, such as "zib in the garden with a squirrel".
fn parse_scene(words: [Text], known_words: [Text]) -> Scene {
  var place: Place? = none, scene = Scene { place: :park }, at = 0
  var small_words = Set<Text>()  // fillers, which may also be the player's words
  while at < words.size {
    typed = words[at]
    at += 1
    name = spelling.key_as_name(typed, known_words)
    if name == "say" and at < words.size {
      set_once(edit scene.word, parse_word(words[at], known_words), "word")
      at += 1
    } else if name == "lure" and at < words.size {
      set_once(edit scene.lure, parse_trick(spelling.key(words[at])), "lure")
      at += 1
    } else if Place.from_name(name) is some(named) {
      set_once(edit place, named, "place")
    } else if Sight.from_name(name) is some(sight) {
      set_once(edit scene.sight, sight, "distraction")
    } else if Detail.from_name(name) is some(detail) {
      scene.details.push(detail)
    } else if fillers.has(name) {
      small_words.add(typed)
    } else if spelling.find(typed, known_words) is some(word) {
      set_once(edit scene.word, word, "word")
    } else {
      unknown = parse_word(typed, known_words)
      fail refusal("The trainer doesn't follow \"{unknown}\". {how_to_ask()}")
    }
  }

  small_word = small_words.filter_map(typed => spelling.find(typed, known_words)).first()
  Scene { ..scene, place: place else :park, word: scene.word else small_word }
}

fn set_once<T>(edit slot: T?, take value: T, kind: Str) {
  if slot is not none { fail refusal("Ask about one {kind} at a time.") }
  slot = value
}

fn how_to_ask() -> Text {
  sights = Sight.all.map(sight => sight.name).join(", ")
  details = Detail.all.map(detail => detail.name).join(", ")
  "Name one of your words, a place, a distraction ({sights}), things of yours ({details}), or lure and a trick."
}
