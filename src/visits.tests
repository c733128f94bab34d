// The trainer's visits in a game that's being played. trainer.tests tries her on minds that were
// taught by hand.
import ./game { Game, mind_of }
import ./insight
import ./player { after, type_in }
import ./trainer
import ./world { Scene }

// --- Her visits ---

test "the trainer comes every second week, and leaves when you go out" {
  question = each("trainer", "beliefs", "beliefs all", "ask kitchen")
  var game = after([])
  expect type_in(edit game, [question]).starts_with("The trainer isn't here.")
  expect type_in(edit game, ["rest"]).contains("The trainer calls.")
  expect not type_in(edit game, [question]).starts_with("The trainer isn't here.")
  expect type_in(edit game, ["go kitchen", question]).starts_with("The trainer isn't here.")
  expect type_in(edit game, ["home", question]).starts_with("The trainer isn't here.")
  expect not type_in(edit game, ["rest"]).contains("The trainer calls.")
}

test "the trainer speaks of this puppy, and of every word that was said to it" {
  var game = after(["go kitchen", "lure sit zib", "t", "say plop", "t", "zib", "home"])
  report = trainer.report("Pip", mind_of(game), ["zib", "plop"]).join("\n")
  expect type_in(edit game, ["rest"]).contains(report)
  expect type_in(edit game, ["trainer"]).starts_with(report)
  expect type_in(edit game, ["beliefs"])
    .starts_with(trainer.beliefs_except_faint("Pip", mind_of(game)).join("\n"))
  expect type_in(edit game, ["beliefs all"])
    .starts_with(trainer.all_beliefs("Pip", mind_of(game)).join("\n"))
  expect type_in(edit game, ["ask zib kitchen"]).starts_with(
    trainer.predict("Pip", mind_of(game), Scene { place: :kitchen, word: "zib" }).join("\n")
  )
}

test "the trainer says that a word which never earned a treat means nothing" {
  var game = after(["go kitchen", "lure sit zib", "t", "lure sit sit", "say sit", "home", "rest"])
  report = type_in(edit game, ["trainer"])
  expect report.contains("\"sit\" means nothing to Pip yet.")
  expect not report.contains("\"zib\" means nothing")
}

test "the trainer doesn't say that sitting pays in a place where it never did" {
  var game = after(["go kitchen", "say zib", "lure down", "lure down", "t", "home"], seed: 603)
  type_in(edit game, ["go lounge", "lure sit", "t", "wait", "t", "home"])
  type_in(edit game, ["go garden", "say zib", "lure sit", "t", "home"])
  type_in(edit game, ["go lounge", "lure sit zib", "lure sit", "wait", "t", "home"])
  type_in(edit game, ["go garden", "lure sit", "t", "wait", "t", "home"])
  report = type_in(edit game, ["go lounge", "lure sit", "t", "home"])
  expect not type_in(edit game, ["beliefs all"]).contains("in the kitchen -> sit")

  // The odds are lower in the park only because there's more to sniff.
  expect type_in(edit game, ["ask zib kitchen"]).contains("  sit: 59%, ")
  expect type_in(edit game, ["ask zib park"]).contains("  sit: 28%, ")
  expect not insight.pays_in(mind_of(game), "zib", :kitchen, :sit)
  expect not report.contains("sitting is something that pays in the kitchen")
}

test "the question that the trainer suggests is about your word, even if it names something else" {
  word = each("zib", "dog", "hat", "kitchen", "say", "lure", "the")
  var game = after(["go kitchen", "say {word}", "home"])
  hint = type_in(edit game, ["rest"]).cut_text("Try beliefs, or ").1
    else panic("she suggests a question")
  expect type_in(edit game, [hint.cut('.').0]).starts_with(
    "Suppose that Pip notices having you around, being in the garden, a squirrel, \"{word}\" anywhere and"
  )
}

test "a word that isn't yours can be asked about only after say" {
  var game = after(["rest"])
  expect type_in(edit game, ["ask Plop!"]).starts_with(`The trainer doesn't follow "plop".`)
  lines = game.play("ask say Plop! kitchen").paragraphs
  expect lines[0].ends_with(`"plop" anywhere and "plop" in the kitchen.`)
  expect lines[1] == "  sniff: 50%, from an urge of 200 = being in the kitchen 100 + whim 100"
  expect lines[2..].size == 8 and lines[2..].all(line => line.contains(": 6%, "))
}

test "each visit has its own piece of advice" {
  var game = after([]), advice = List<Text>()
  for _ in 0..11 {
    advice.append(game.play("rest").paragraphs.filter(line => line.starts_with("\"")))
  }

  starts = [
    "A lure gets things started",
    "Mix your tricks",
    "A word that's learned in one place",
    "Pay for something else",
    "A treat that's expected",
    "There'll be no pouch",
  ]
  expect advice.size == starts.size
  for at, start in starts { expect advice[at].starts_with("\"{start}") }
}

// --- Faint beliefs ---

test "beliefs counts the faint ones, and beliefs all lists them" {
  var game = after(["go kitchen", "say zib", "lure sit zib", "treat", "home", "rest"])
  (named, all) = (game.play("beliefs").paragraphs[1..], game.play("beliefs all").paragraphs[1..])
  expect named[23..] == [
    "  having you around -> sit (25)",
    "3 faint beliefs are left out. Type beliefs all to see the whole list.",
  ]
  expect all[..24] == named[..24]
  expect all.size == 27 and all.last() == "  having you around -> sniff (10)"
}

test "with no faint belief, the two lists are the same" {
  var game = after(["go kitchen", "lure sit zib", "treat", "home", "rest"], seed: 3)
  expect game.play("beliefs") == game.play("beliefs all")
  expect not type_in(edit game, ["beliefs"]).contains("faint")
}

test "help tells of beliefs all, which lists a newborn's instincts once the trainer is here" {
  var game = after([])
  expect type_in(edit game, ["help"]).contains("\n  beliefs all ")
  expect type_in(edit game, ["beliefs all"]).starts_with("The trainer isn't here.")
  type_in(edit game, ["rest"])
  listed = game.play("beliefs all").paragraphs[1..]
  expect listed.size == 17 and listed.all(line => line.ends_with(", inborn"))
  expect type_in(edit game, ["beliefs some"]).starts_with("That isn't a command.")
}

// The lines under a heading of the trainer's report, if she has that heading.
fn Game.listed_under(edit self, title: Text) -> List<Text>? {
  lines = @play("trainer").paragraphs
  at = try lines.find(title)
  copy lines[at + 1..].split_where(line => not line.starts_with("  "))[0]
}

const accidents = "Cues that you may not have meant to give"
const habits = "Bad habits that you've paid for"

test "the report leaves out faint meanings and habits, and keeps a belief of just 25" {
  var game = after(["go kitchen", "say zib", "lure sit zib", "treat", "home", "rest"])
  expect game.play("trainer").paragraphs.has("  \"zib\" means sit (50).")
  expect game.listed_under(accidents)?.last() == "  having you around -> sit (25)"
  expect game.listed_under(habits) == [
    "  your treat pouch -> sniff (30)",
    "  being in the kitchen -> sniff (120), from 100 at birth",
  ]
}

test "the report doesn't count faint cues among the rest" {
  (seed, lesson, endings): (Int, List<Str>, List<Str>) = each(
    (6, ["say zib", "lure sit zib", "treat"], ["(75)", "(50)", "(30)", "(25)"]),
    (
      3,
      ["lure sit zib", "treat", "lure down plop", "treat"],
      ["(90)", "(62)", "(60)", "(60)", "  and 2 more"],
    ),
  )
  var game = after(["go kitchen"], seed)
  type_in(edit game, lesson + ["home", "rest"])
  cues = game.listed_under(accidents) else panic("there are some")
  expect cues.size == endings.size
  for at, ending in endings { expect cues[at].ends_with(ending) }
}

test "bad habits that are all faint get no heading" {
  var game =
    after(["go kitchen", "wait", "lure sit zib", "lure sit zib", "treat", "home", "rest"], seed: 5)
  expect game.listed_under(habits) is none
  expect type_in(edit game, ["beliefs"]).contains("faint beliefs are left out")
}

test "ask adds up the faint reasons, and keeps them in the odds" {
  var game = after(["go kitchen", "say zib", "lure sit zib", "treat", "home", "rest"])
  expect game.play("ask zib kitchen pouch").paragraphs[2]
    == `  sniff: 29%, from an urge of 340 = being in the kitchen 120 + "zib" in the kitchen 60 + your treat pouch 30 + faint beliefs 30 + whim 100`
}

test "with no faint belief, the report and ask leave nothing out" {
  var game = after(["go kitchen", "lure sit zib", "treat", "home", "rest"], seed: 3)
  expect game.play("trainer").paragraphs[2..] == [
    `  "zib" means sit (50).`,
    "    Said in the kitchen, it also means sit (150).",
    "    Pip thinks that sitting is something that pays in the kitchen.",
    "    Odds that it will sit: 80% in the kitchen, 7% in the park, under 1% there with a squirrel.",
    accidents,
    "  your treat pouch -> sit (75)",
    "  being in the kitchen -> sit (50)",
    "  having you around -> sit (25)",
    "Strongest temptations",
    "  a squirrel -> chase (1000), inborn",
    "  dropped food -> snatch (900), inborn",
    "  another dog -> bark (800), inborn",
    "  a child -> jump up (700), inborn",
    "  and 2 more",
    "Following your lure",
    "  sit (675), lie down (600), come (600), heel (600)",
  ]
  expect game.play("ask zib kitchen pouch").paragraphs[1..]
    == [
      `  sit: 87%, from an urge of 450 = "zib" in the kitchen 150 + your treat pouch 75 + being in the kitchen 50 + "zib" anywhere 50 + having you around 25 + whim 100`,
      "  sniff: 6%, from an urge of 183 = being in the kitchen 83 + whim 100",
    ]
      + ["lie down", "come", "heel", "bark", "jump up", "chase", "snatch"].map(
        verb => "  {verb}: 1%, from a whim of 100"
      )
}
