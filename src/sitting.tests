// Plays the lines, and returns the last reply.
fn Sitting.type_in(edit self, lines: [Str]) -> ignorable Text {
  var reply = ""
  for line in lines { reply = @play(line).join("\n") }
  reply
}

test "quit isn't taken as a name" {
  var sitting = Sitting(Game(1))
  expect sitting.type_in(["help", "quit"]) == "Biscuit watches the door until you come back."
  expect sitting.has_quit
}

test "a prompt follows a reply, but not a refusal" {
  var sitting = Sitting(Game(1))
  expect sitting.type_in(["Pip", "pocket"]).ends_with("Where will you go: kitchen, lounge?")
  expect sitting.type_in(["treat"]) == "Treats are for outings."
}
