// The walk through the park, where the puppy has only the player's word and what it has learned.
import bytes { Bytes }
import random { Rng }
import ./calendar { last_week }
import ./mind { Mind }
import ./outing { Event }
import ./world { Action, Scene, Sight }

pub table Stage | wanted: Action | sight: Sight? | label: Str {
  gate          | :sit           | none          | "at the gate"
  path          | :heel          | :jogger       | "on the running path"
  playground    | :sit           | :child        | "at the playground"
  picnic        | :down          | :food         | "by the picnic"
  bridge        | :heel          | :dog          | "on the bridge"
  oak           | :come          | :squirrel     | "under the oak"
  crossing      | :down          | :bike         | "at the cycle track"
  pond          | :come          | none          | "at the pond"
}

table challenge(stage: Stage) -> Str {
  :gate       => "A family is coming out through the gate with a pram."
  :path       => "A jogger pounds up behind you, laces flapping."
  :playground => "A very small child with an ice cream asks to meet the puppy."
  :picnic     => "A sausage rolls off a picnic blanket and stops at your feet."
  :bridge     => "The bridge is narrow, and a terrier with opinions is coming the other way."
  :oak        => "You unclip the lead. A squirrel comes down the oak and sneers."
  :crossing   => "A bicycle is coming down the track, much too fast."
  :pond       => "It's time to go, and the puppy is one paw from the duck pond."
}

table triumph(stage: Stage) -> Str {
  :gate       => "The pram sails by, and somebody says, \"Oh, what a good dog.\""
  :path       => "The jogger never knows how close it was."
  :playground => "It gets one sticky pat, and the ice cream survives."
  :picnic     => "It trembles, but the sausage lives."
  :bridge     => "The terrier is left talking to itself."
  :oak        => "The squirrel looks almost hurt."
  :crossing   => "The bicycle whips past with a yard to spare."
  :pond       => "You clip the lead on a dry dog."
}

table mishap(stage: Stage) -> Str {
  :gate       => "The lead goes twice round the pram."
  :path       => "The jogger hurdles the lead, and says something short."
  :playground => "The ice cream does not survive."
  :picnic     => "You apologize to the whole picnic."
  :bridge     => "It takes both owners to undo the knot."
  :oak        => "It's ten minutes before you get the lead back on."
  :crossing   => "The cyclist goes into the rhododendrons."
  :pond       => "Then there's a splash, and a lot of ducks."
}

// `events` has what the puppy did at each stage so far.
pub type Walk { pub readonly events: List<Event> = [] }
  // Each stage has the park, its own distraction and the player's word, and nothing else.
  claim @events.size <= Stage.all.size
  claim every at, event in @events {
    event.scene == Scene { place: :park, sight: Stage.all[at].sight, word: event.scene.word }
      and event.noticed == event.scene
      and not event.was_treated
  }

pub Walk is Bytes

pub fn Walk.new() -> Walk { Walk {} }

pub fn Walk.next_stage(self) -> Stage? { Stage.all.get(@events.size) }

pub fn Walk.step(edit self, word: Text?, edit mind: Mind, edit rng: Rng) -> Event {
  claim @events == old @events + [result] and result.scene.word == word
  claim last outing.respond returned event and event == result
  claim identical(mind.links, old mind.links) and mind.treats_eaten == old mind.treats_eaten

  stage = @next_stage() else panic("the walk is over")
  event =
    outing.respond(Scene { place: :park, sight: stage.sight, word }, last_week, edit mind, edit rng)
  @events.push(event)
  event
}

// The stages at which the puppy did the wrong thing.
pub fn Walk.mistakes(self) -> List<(Stage, Event)> {
  claim every mistake in result {
    (stage, event) = mistake
    @events.get(Int(stage)) == event and event.action != stage.wanted
  }

  claim every at, event in @events {
    if event.action != Stage.all[at].wanted { result.has((Stage.all[at], event)) }
  }

  var mistakes = List<(Stage, Event)>()
  for at, event in @events {
    if event.action != Stage.all[at].wanted { mistakes.push((Stage.all[at], event)) }
  }

  mistakes
}

pub fn Walk.score(self) -> Int {
  claim result
    == range_list(0, @events.size).count(at => @events[at].action == Stage.all[at].wanted)

  @events.size - @mistakes().size
}

pub fn Stage.prompt(self, name: Str) -> Text {
  "[{Int(self) + 1} of {Stage.all.size}] {challenge(self)} You need {name} to {@wanted.verb}."
}

pub fn Stage.outcome(self, action: Action) -> Str {
  if action == @wanted { triumph(self) } else { mishap(self) }
}

pub fn Walk.progress(self) -> Text {
  if @events.is_empty() {
    return "The walk has just begun, so no stages have gone right yet."
  }

  opening = if @next_stage() is none { "The walk is over, and" } else { "On the walk so far," }
  "{opening} {@score()} of {@events.size.with_noun("stage", "stages")} went right."
}

pub fn Walk.ending(self, name: Str) -> Text {
  verdict = match @score() {
    8 => "On the way out, a stranger asks who your trainer is. {name} leans on your leg, and you find that you can't speak."
    6..=7 =>
      "It wasn't perfect, but it was a walk, with your dog. You're already planning tomorrow's."
    3..=5 =>
      "There's a good dog in there, and the park got a few glimpses. You take the quiet way home."
    else =>
      "The park will be talking about {name} for years. {name} has had the best day of its life."
  }

  "{name} got {@score()} of {Stage.all.size} right. {verdict}"
}
