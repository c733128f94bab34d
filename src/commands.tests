fn command(line: Str) -> Command { parse(line, ["zib", "home"]) }

expect command("  ") == :blank
expect command("go kitchen") == :go(:kitchen)
expect command("Go to the\tGARDEN") == :go(:garden)
expect command("go home") == :home
expect command("diary 12") == :diary(12)
expect command("beliefs") == :beliefs and command(" Beliefs  ALL") == :all_beliefs
expect command("kitchen") == :go(:kitchen)
expect needs_say("wait") and needs_say("go") and not needs_say("zib") and not needs_say("park")
expect command("t") == :treat
expect command("wait") == :signal(Signal {})
expect command("lure down") == :signal(Signal { lure: :down })
expect command("lure down plop") == :signal(Signal { word: "plop", lure: :down })

expect command("Save ") == :request(:save(none)) and needs_say("save")
expect command("say save") == :signal(Signal { word: "save" })

test "a file's name is the rest of the line, as it was typed" {
  name = each("p", "Pip  One", "d/Pip's \"best\"!", "save", "E\u{301}coute")
  space = each(" ", "  \t", "\u{3000}")
  expect command("{space}SAVE{space}{name}{space}") == :request(:save(name))
}

test "a word is the same however it's typed" {
  expect command(each("say zib", "say \"Zib!\"", "zib", "ZIB!")) == :signal(Signal { word: "zib" })
  expect command(each("say 'zib'", "say zib?", "zib...", "zib,")) == :signal(Signal { word: "zib" })
  expect command("say ÉCOUTE") == command("say e\u{301}coute")
}

expect command("say “zib”") == command("say zib")

test "no language's quotes count, wherever a word can be typed" {
  (open, close) = each(
    ("\"", "\""),
    ("'", "'"),
    ("“", "”"),
    ("‘", "’"),
    ("„", "“"),
    ("‚", "‘"),
    ("\u{201f}", "”"),
    ("\u{201b}", "’"),
    ("«", "»"),
    ("‹", "›"),
    ("「", "」"),
    ("『", "』"),
    ("\u{ff02}", "\u{ff02}"),
    ("\u{ff07}", "\u{ff07}"),
  )
  start = each("", "say ", "lure sit ", "ask ", "ask say ")
  ending = each("", "!", "...", "…")
  expect command("{start}{open}Zib{ending}{close}") == command("{start}zib")
  expect command("say {open}don’t{close}") == :signal(Signal { word: "don’t" })
  expect command("say {open}{close}") fails Refusal { .. }
}

test "a word that's also a command needs say" {
  expect command("home") == :home
  expect command("say home") == :signal(Signal { word: "home" })
}

test "slips are refused" {
  line = each(
    "zbi",
    "go",
    "go moon",
    "say",
    "say two words",
    "say !",
    "lure",
    "lure bark",
    "treat 2",
    "beliefs some",
    "beliefs all all",
    "ask moon",
    "ask lure",
    "ask zib home",
    "ask kitchen garden",
    "ask dog squirrel",
    "diary 0",
    "diary 13",
    "say a\u{1b}b",
    "save a\u{0}b",
  )
  expect command(line) fails Refusal { .. }
}

test "a question for the trainer is about the park, unless it says otherwise" {
  expect command("ask") == :ask(Scene { place: :park })
  expect command("ask about zib in the garden, with a squirrel?")
    == :ask(Scene { place: :garden, sight: :squirrel, word: "zib" })
  expect command("ask say dog lure sit hat pouch")
    == :ask(Scene { place: :park, details: [:hat, :pouch], word: "dog", lure: :sit })
}

test "a question about one word is understood, though another of your words is \"in\"" {
  expect parse("ask in the garden with zib", ["in", "zib"])
    == :ask(Scene { place: :garden, word: "zib" })
}

test "a question that names a word means the same, whichever other word you've used" {
  other = each(fillers + ["say", "lure", "garden", "squirrel", "hat", "plop"])
  asked = each("zib", "say zib")
  at = each(0..=4)
  var parts: List<Text> = ["about a squirrel", "in the garden", "with my hat on", "and lure sit at"]
  parts.insert(at, asked)
  expect parse("ask {parts.join(" ")}", [other, "zib"])
    == :ask(Scene { place: :garden, sight: :squirrel, details: [:hat], word: "zib", lure: :sit })
}

expect command("ask zib home") fails Refusal { message: "Ask about one word at a time." }

test "a small word is your word, if the question has no other" {
  word = each(fillers)
  expect parse("ask {word} garden", [word]) == :ask(Scene { place: :garden, word })
  expect parse("ask {word} garden", []) == :ask(Scene { place: :garden })
}
