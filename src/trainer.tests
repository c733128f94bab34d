import ./mind { Memory }

// This puppy barked, then sat for "zib" in the kitchen, and got one treat.
fn pupil() -> Mind {
  var mind = Mind()
  mind.remember(Memory {
    noticed: Scene { place: :kitchen, details: [:hat] }.cues(),
    action: :bark,
  })

  mind.remember(Memory { noticed: Scene { place: :kitchen, word: "zib" }.cues(), action: :sit })
  mind.reward()
  mind
}

// The numbers in these tests were worked out by hand from the rules in NOTES.md.
test "a report covers words, accidental cues and bad habits" {
  expect report("Pip", pupil(), ["zib", "plop"]) == [
    "",
    "Words (the numbers are strengths, and the odds are with no pouch or lure)",
    "  \"zib\" means sit (100).",
    "    Said in the kitchen, it also means sit (300).",
    "    Pip thinks that sitting is something that pays in the kitchen.",
    "    Odds that it will sit: 94% in the kitchen, 18% in the park, 1% there with a squirrel.",
    "  \"plop\" means nothing to Pip yet.",
    "Cues that you may not have meant to give",
    "  being in the kitchen -> sit (100)",
    "  having you around -> sit (50)",
    "Bad habits that you've paid for",
    "  being in the kitchen -> bark (40)",
    "  your yellow hat -> bark (40)",
    "  having you around -> bark (20)",
    "Strongest temptations",
    "  a squirrel -> chase (1000), inborn",
    "  dropped food -> snatch (900), inborn",
    "  another dog -> bark (800), inborn",
    "  a child -> jump up (700), inborn",
    "  and 2 more",
    "Following your lure",
    "  sit (600), lie down (600), come (600), heel (600)",
  ]
}

test "a prediction shows its sums" {
  expect predict("Pip", pupil(), Scene { place: :park, word: "zib" })[..5] == [
    "Suppose that Pip notices having you around, being in the park, \"zib\" anywhere and \"zib\" in the park.",
    "  sniff: 73%, from an urge of 400 = being in the park 300 + whim 100",
    "  sit: 18%, from an urge of 250 = \"zib\" anywhere 100 + having you around 50 + whim 100",
    "  bark: 2%, from an urge of 120 = having you around 20 + whim 100",
    "  lie down: 1%, from a whim of 100",
  ]
}

test "the full list has a line for every link that has any strength" {
  lines = all_beliefs("Pip", pupil())
  expect lines.size == 1 + pupil().links.count((_, strength) => strength > 0)
  expect lines.has("  \"zib\" in the kitchen -> sit (300)")
}

test "a bad habit is ranked by what was taught, and not by what was inborn" {
  var mind = Mind()
  mind.remember(Memory { noticed: Scene { place: :street, sight: :dog }.cues(), action: :bark })
  mind.reward()
  expect side_effects(insight.beliefs(mind)).1.map(belief => belief_line(belief)) == [
    "  being on the street -> bark (40)",
    "  another dog -> bark (820), from 800 at birth",
    "  having you around -> bark (20)",
  ]
}
