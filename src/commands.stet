// Turns a line that the player typed into a command.
import unicode
import ./calendar { Week, last_week }
import ./outing { Signal }
import ./world { Action, Place }

pub type Command =
  | name(Text?)
  | blank
  | go(Place)
  | signal(Signal)
  | treat
  | pouch
  | pocket
  | home
  | rest
  | diary(Week?)
  | help
  | quit

// Why a line did nothing, in words for the player.
pub data Refusal { message: Text }

pub fn refusal(message: Str) -> Refusal { Refusal { message } }

// A word in `known_words` can be said by itself, unless it's also a command. A new word needs
// "say", so that a typing slip doesn't cost a turn.
pub fn parse(line: Str, known_words: [Text]) -> Command {
  words = split(line)
  match words.map(word => word[..]) {
    [] => :blank
    ["go", place] | ["go", "to", place] | ["go", "to", "the", place] => parse_destination(place)
    ["go", ..] => fail refusal("Go where? For example: go kitchen")
    ["say", word] => :signal(Signal { word: parse_word(word) })
    ["say", ..] => fail refusal("Say one word, of your own invention. For example: say zib")
    ["lure", trick] => :signal(Signal { lure: parse_trick(trick) })
    ["lure", trick, word] => :signal(Signal { word: parse_word(word), lure: parse_trick(trick) })
    ["lure", ..] => fail refusal("Name a trick, and a word if you like. For example: lure sit zib")
    ["wait"] => :signal(Signal {})
    ["treat"] | ["t"] => :treat
    ["pouch"] => :pouch
    ["pocket"] => :pocket
    ["home"] => :home
    ["rest"] => :rest
    ["diary"] => :diary(none)
    ["diary", week] => :diary(parse_week(week))
    ["help"] | ["?"] => :help
    ["quit"] => :quit
    [word] if known_words.has(unpunctuated(word)) => :signal(Signal { word: unpunctuated(word) })
    else =>
      fail refusal("That isn't a command. Type help for the list, or say WORD for a new word.")
  }
}

// Reads the answer to the question of the puppy's name.
pub fn parse_name(line: Str) -> Command {
  if split(line) == ["quit"] { return :quit }
  if split(line) == ["help"] { return :help }
  name = printable_words(line).join(" ")
  :name(if name.is_empty() { none } else { name })
}

// The line's words, in lower case.
fn split(line: Str) -> List<Text> { printable_words(unicode.name_key(line)) }

fn printable_words(line: Str) -> List<Text> {
  words = unicode.split_where(line, c => c.is_space()).filter(word => not word.is_empty())
  if words.any(word => word.chars.any(c => c.is_unsafe_to_print())) {
    fail refusal("That line has characters that can't be printed.")
  }

  words.map(word => copy word)
}

// To a puppy, Zib! and "zib" are the same sound.
fn unpunctuated(word: Str) -> Text { word.trim_chars(punctuation) }

const punctuation = ascii_set("\"'!?.,")

fn parse_word(typed: Str) -> Text {
  word = unpunctuated(typed)
  if word.is_empty() { fail refusal("A word needs more than punctuation.") }
  word
}

fn parse_trick(name: Str) -> Action {
  if Action.from_name(name) is some(action) and action.is_trick() { return action }
  fail refusal("You can lure four tricks: sit, down, come and heel.")
}

fn parse_destination(name: Str) -> Command {
  if name == "home" { return :home }
  :go(
    Place.from_name(name)
      else fail refusal("There's no such place. Press Enter at home for the list.")
  )
}

fn parse_week(digits: Str) -> Week {
  if digits.to_int() is some(number) and Week.of(number) is some(week) { return week }
  fail refusal("The diary's weeks go from 1 to {last_week}.")
}
