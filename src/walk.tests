import random
import ./teaching { sits_for }

test "a puppy that always sits gets just the two stages that call for it" {
  var mind = sits_for(Scene { place: :park, word: "zib" }.cues())
  var rng = random.new(1), walk = Walk()
  while walk.next_stage() is not none { _ = walk.step("zib", edit mind, edit rng) }
  expect walk.mistakes().map(mistake => mistake.0)
    == [:path, :picnic, :bridge, :oak, :crossing, :pond]
  expect walk.ending("Pip").starts_with("Pip got 2 of 8 right.")
}

test "the walk calls for every trick, and has every distraction" {
  expect Action.all.all(
    action => action.is_trick() == Stage.all.any(stage => stage.wanted == action)
  )
  expect Sight.all.all(sight => Stage.all.any(stage => stage.sight == sight))
}

test "a stage goes well only for the trick that it calls for" (stage: Stage, action: Action) {
  expect stage.outcome(stage.wanted) == triumph(stage)
  if action != stage.wanted { expect stage.outcome(action) == mishap(stage) }
}

// A finished walk, on which the puppy got this many stages right.
fn walk_with(right: Int) -> Walk {
  Walk {
    events: Stage.all.map(stage => {
      scene = Scene { place: :park, sight: stage.sight }
      Event { scene, noticed: scene, action: if Int(stage) < right { stage.wanted } else { :bark } }
    }),
  }
}

test "the ending follows the score" {
  (right, verdict) = each(
    (0, "The park will be talking"),
    (2, "The park will be talking"),
    (3, "There's a good dog in there"),
    (5, "There's a good dog in there"),
    (6, "It wasn't perfect"),
    (7, "It wasn't perfect"),
    (8, "On the way out, a stranger asks"),
  )
  expect walk_with(right).ending("Pip").starts_with("Pip got {right} of 8 right. {verdict}")
}
