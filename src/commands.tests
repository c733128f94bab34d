fn command(line: Str) -> Command { parse(line, ["zib", "home"]) }

expect command("  ") == :blank
expect command("go kitchen") == :go(:kitchen)
expect command("Go to the\tGARDEN") == :go(:garden)
expect command("go home") == :home
expect command("diary 12") == :diary(12)
expect command("beliefs") == :beliefs and command(" Beliefs  ALL") == :all_beliefs
expect command("kitchen") == :go(:kitchen)
expect needs_say("wait") and needs_say("go") and not needs_say("zib") and not needs_say("park")
expect command("t") == :treat
expect command("wait") == :signal(Signal {})
expect command("lure down") == :signal(Signal { lure: :down })
expect command("lure down plop") == :signal(Signal { word: "plop", lure: :down })

expect command("Save ") == :request(:save(none)) and needs_say("save")
expect command("Wait QUIETLY") == command("wait") and command("LURE Down") == command("lure down")
expect command("say save") == :signal(Signal { word: "save" })

test "a file's name is the rest of the line, as it was typed" {
  name = each("p", "Pip  One", "d/Pip's \"best\"!", "save", "E\u{301}coute")
  space = each(" ", "  \t", "\u{3000}")
  expect command("{space}SAVE{space}{name}{space}") == :request(:save(name))
}

test "a word is the same however it's typed" {
  expect command(each("say zib", "say \"Zib!\"", "zib", "ZIB!")) == :signal(Signal { word: "zib" })
  expect command(each("say 'zib'", "say zib?", "zib...", "zib,")) == :signal(Signal { word: "zib" })
  word = each("écoute", "e\u{301}coute")
  expect parse(each("say ÉCOUTE", "say e\u{301}coute"), [word]) == :signal(Signal { word })
}

expect command("say “zib”") == command("say zib")

test "a word that's also a command needs say" {
  expect command("home") == :home
  expect command("say home") == :signal(Signal { word: "home" })
}

test "slips are refused" {
  line = each(
    "zbi",
    "go",
    "go moon",
    "say",
    "say two words",
    "say !",
    "lure",
    "lure bark",
    "treat 2",
    "beliefs some",
    "beliefs all all",
    "ask moon",
    "ask lure",
    "ask zib home",
    "ask kitchen garden",
    "ask dog squirrel",
    "diary 0",
    "diary 13",
    "say a\u{1b}b",
    "save a\u{0}b",
    "save a\u{202e}b",
  )
  expect command(line) fails Refusal { .. }
}

test "a question for the trainer is about the park, unless it says otherwise" {
  expect command("ask") == :ask(Scene { place: :park })
  expect command("ask about zib in the garden, with a squirrel?")
    == :ask(Scene { place: :garden, sight: :squirrel, word: "zib" })
  expect command("ask say dog lure sit hat pouch")
    == :ask(Scene { place: :park, details: [:hat, :pouch], word: "dog", lure: :sit })
}

test "a question about one word is understood, though another of your words is \"in\"" {
  expect parse("ask in the garden with zib", ["in", "zib"])
    == :ask(Scene { place: :garden, word: "zib" })
}

test "a question that names a word means the same, whichever other word you've used" {
  other = each(fillers + ["say", "lure", "garden", "squirrel", "hat", "plop"])
  asked = each("zib", "say zib")
  at = each(0..=4)
  var parts: List<Text> = ["about a squirrel", "in the garden", "with my hat on", "and lure sit at"]
  parts.insert(at, asked)
  expect parse("ask {parts.join(" ")}", [other, "zib"])
    == :ask(Scene { place: :garden, sight: :squirrel, details: [:hat], word: "zib", lure: :sit })
}

expect command("ask zib home") fails Refusal { message: "Ask about one word at a time." }

test "a small word is your word, if the question has no other" {
  word = each(fillers)
  expect parse("ask {word} garden", [word]) == :ask(Scene { place: :garden, word })
  expect parse("ask {word} garden", []) == :ask(Scene { place: :garden })
}

// Every character with one of Unicode's properties, such as P for punctuation.
fn chars_with(property: Str) -> List<Char> {
  bounds = unicode.property_ranges(property) else panic("{property} is a property")
  var chars = List<Char>()
  for range in bounds.chunks(2) {
    for code in range[0]..=range[1] {
      chars.push(Char.of(u32(code)) else panic("it's a character"))
    }
  }

  chars
}

const ways_to_type_a_word: List<Text> = ["", "say ", "lure sit ", "ask ", "ask say "]

test "no punctuation counts at a word's ends, in any script, but it does inside" {
  start = each(ways_to_type_a_word)
  marks = chars_with("P")
  expect "¡。_!.…\"'“”‘’„‚\u{201f}‛«»‹›「」『』\u{ff02}＇".chars.all(c => marks.has(c))
    and not marks.has('+')
  for mark in marks {
    for typed in ["{mark}Zib", "zib{mark}", "{mark}({mark}zib!{mark}", "„{mark}Zib...…{mark}»"] {
      expect command("{start}{typed}") == command("{start}zib")
    }

    expect command("say {mark}z{mark}ib{mark}") == :signal(Signal { word: "z{mark}ib" })
    expect command("say z{mark}ib") != command("say zib")
    for typed in ["{mark}{mark}", "“{mark}"] { expect command("say {typed}") fails Refusal { .. } }
  }
}

test "no invisible character counts anywhere in a word, or hides its punctuation" {
  start = each(ways_to_type_a_word)
  marks = chars_with("Default_Ignorable_Code_Point")
  expect marks.has('\u{ad}') and marks.has('\u{200f}') and marks.has('\u{e0fff}')
  for mark in marks {
    for typed in ["{mark}zib", "z{mark}IB{mark}", "{mark}¡{mark}zib{mark}!{mark}"] {
      expect command("{start}{typed}") == command("{start}zib")
    }

    expect command("say {mark}") fails Refusal { .. }
    expect command("say {mark}!{mark}") fails Refusal { .. }
  }
}

test "a symbol is part of a word, even at its end" {
  for symbol in chars_with("S") { expect command("say zib{symbol}") != command("say zib") }
}

expect parse_name("Pi\u{202e}p") fails Refusal { .. }
expect command("say a\u{202e}b") == :signal(Signal { word: "ab" })
expect needs_say("ho\u{ad}me") and not needs_say("(home)") and not needs_say("\u{200b}")

test "on the walk, wait is refused if it spells your word, however that's shown" {
  word = each("wait", "wait\u{200b}", "¡wait")
  expect parse("wait", [word], :walking) fails Refusal { .. }
  expect parse(each("say wait", "wait!"), [word], :walking) == :signal(Signal { word })
}

// A few pieces, so that generated spellings often differ only slightly.
table Piece  | text: Str {
  ven        | "ven"
  capital    | "VEN"
  sharp_s    | "ß"
  double_s   | "SS"
  sigma      | "Σ"
  dotted_i   | "İ"
  iota_below | "\u{345}"
  accent     | "\u{301}"
  heart      | "❤"
  selector   | "\u{fe0f}"
  joiner     | "\u{200d}"
  bang       | "!"
  quote      | "“"
  inverted   | "¡"
  bracket    | ")"
  dog        | "dog"
  wait       | "wait"
}

type Spelling = List<Piece> where 1 <= it.size <= 4

fn spelled(pieces: Spelling) -> Text { pieces.map(piece => piece.text).join("") }

// The word that the earlier program made of a spelling, going by its NOTES.md.
fn earlier_word(typed: Str) -> Text {
  unicode.trim_where(unicode.name_key(typed), c => c is '!' | '“')
}

// Says each spelling in turn, and adds the words that are new.
fn say_all(edit words: List<Text>, spellings: [Spelling]) {
  for pieces in spellings {
    said = parse("say {spelled(pieces)}", words) catch _ { continue }
    if said is :signal(Signal { word: some(word), .. }) { words.push_unique(word) }
  }
}

test "an earlier game's words are still said by the same lines, whatever is said later" (
  earlier: List<Spelling>,
  later: List<Spelling>,
) {
  lines = earlier.map(pieces => spelled(pieces)).filter(typed => earlier_word(typed) != "")
  var words = Set.of(lines.map(typed => earlier_word(typed))).keys()
  say_all(edit words, later)
  for typed in lines {
    word = earlier_word(typed)
    expect parse("say {typed}", words) == :signal(Signal { word })
    expect parse("lure sit {typed}", words) == :signal(Signal { word, lure: :sit })
    if typed != "wait" { expect parse(typed, words) == :signal(Signal { word }) }
    if word != "dog" {
      expect parse("ask {typed}", words) == :ask(Scene { place: :park, word })
    }
  }

  for word in words {
    expect parse("say {word}", words) == :signal(Signal { word })
  }
}

test "any letter is shown as its own lower case, and its other cases say the same word" {
  for letter in chars_with("L").filter(c => unicode.is_upper(c) or unicode.is_lower(c)) {
    typed = "a{letter}"
    word = unicode.lower(typed)
    expect parse("say ({typed})", []) == :signal(Signal { word })
    for other in [copy typed, copy word, unicode.fold_full(typed), unicode.nfd(typed)] {
      expect parse("say {other}", [word]) == :signal(Signal { word })
    }
  }
}

test "a word that's shown, typed back, is the same word, whether or not it's been said" (
  spellings: List<Spelling>,
) {
  var words = List<Text>()
  say_all(edit words, spellings)
  for at, word in words {
    expect word == unicode.lower(word)
    expect parse("say {word}", words) == :signal(Signal { word })
    expect parse("say {word}", words[..at]) == :signal(Signal { word })
  }
}
