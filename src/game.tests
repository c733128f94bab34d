// Plays the lines, and returns the last reply.
fn Game.type_in(edit self, lines: [Str]) -> ignorable Text {
  var reply = ""
  for line in lines { reply = @play(line).join("\n") }
  reply
}

fn after(lines: [Str]) -> Game {
  var game = Game(1)
  game.type_in(["Pip"])
  game.type_in(lines)
  game
}

test "the puppy is named as typed, or else Biscuit" {
  var game = Game(1)
  (typed, name) = each((" Sir Waffles ", "Sir Waffles"), ("", "Biscuit"))
  expect game.type_in([typed]).starts_with("{name} sneezes")
}

test "a treat needs something new to reward" {
  var game = after(["go kitchen"])
  expect game.type_in(["treat"]) == "Pip hasn't done anything new to reward yet."
  expect game.type_in(["wait", "treat"]).contains("Fresh in its mind")
  expect game.type_in(["treat"]) == "Pip hasn't done anything new to reward yet."
  expect game.mind.treats_eaten == 1
}

test "nothing from one outing is rewarded on the next" {
  var game = after(["go kitchen", "wait", "home"])
  expect game.type_in(["treat"]) == "Treats are for outings."
  expect game.type_in(["go lounge", "treat"]) == "Pip hasn't done anything new to reward yet."
}

test "an outing's last action can still be rewarded" {
  var game = after(["go kitchen", "say zib", "zib", "zib", "zib", "zib", "zib", "zib"])
  expect game.type_in(["zib"]).contains("Pip is worn out")
  expect game.type_in(["zib"]).starts_with("Pip is too tired")
  expect game.type_in(["t"]).contains("Fresh in its mind")
  game.type_in([""])
  expect game.phase is :home
}
