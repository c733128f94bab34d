// Plays a game as a player does, for the tests of several modules.
import ./game { Game, Reply }
import ./world { Action }

// A new game, in which the puppy is named Pip and then these lines are typed.
pub fn after(lines: [Str], seed: Int = 1) -> Game {
  var game = Game(seed)
  type_in(edit game, ["Pip"])
  type_in(edit game, lines)
  game
}

// Plays a line that may be refused, and then gives the reason as the reply.
pub fn reply_to(edit game: Game, line: Str) -> Reply {
  game.play(line) catch e { Reply { paragraphs: [e.message] } }
}

// Plays the lines, and returns the last reply.
pub fn type_in(edit game: Game, lines: [Str]) -> ignorable Text {
  var reply = Reply { paragraphs: [] }
  for line in lines { reply = reply_to(edit game, line) }
  (reply.paragraphs + reply.prompt).join("\n")
}

// Reads what Pip did from a reply, as in "Pip snatches". It has to tell of just one action.
pub fn action_in(told: Str) -> Action {
  actions = Action.all.filter(action => {
    verb = "{action.verb.cut(' ').0}{if action == :snatch { "es" } else { "s" }}"
    told.contains("Pip {verb}") or told.contains("to hear, {verb}")
  })

  expect actions.size == 1
  actions[0]
}
