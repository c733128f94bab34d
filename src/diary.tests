import ./world { Scene }

fn seen(scene: Scene, action: Action, was_treated: Bool = false) -> Event {
  Event { scene, noticed: scene, action, was_treated }
}

fn afternoon() -> List<Event> {
  [
    seen(Scene { place: :garden, word: "zib", lure: :sit }, :sit, true),
    seen(Scene { place: :garden, word: "zib", sight: :squirrel }, :chase),
    seen(Scene { place: :garden, word: "zib" }, :sit, true),
    seen(Scene { place: :garden, word: "zib" }, :sit, true),
    seen(Scene { place: :garden }, :bark, true),
  ]
}

expect responses("Pip", afternoon()) == [
  "For \"zib\" with a lure to sit, Pip sat once.",
  "For \"zib\" alone, Pip chased once and sat twice.",
  "Unasked, Pip barked once.",
]

expect distractions(afternoon()) == ["Faced with a squirrel, it chased once."]
expect payments(afternoon()) == "It got a treat right after it sat 3 times and barked once."
expect payments(afternoon()[1..2]) == "No treats."

test "a first is noted once" {
  expect firsts([], afternoon()) == ["A first! It sat for \"zib\" alone, and got a treat."]
  expect firsts(afternoon(), afternoon()).is_empty()
}

test "the day's mood follows its mischief" {
  expect mood(afternoon()[..1]).starts_with("Not one bit")
  expect mood(afternoon()[..4]).starts_with("A little mischief")
  expect mood(afternoon()[1..2]).starts_with("Mostly mischief")
  expect mood(afternoon()).contains("I paid for some of it")
}
