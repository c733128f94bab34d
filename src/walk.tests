import random
import ./mind { Memory }

test "a puppy that always sits gets just the two stages that call for it" {
  var mind = Mind(), rng = random.new(1), walk = Walk()
  for _ in 0..2000 {
    mind.remember(Memory { noticed: Scene { place: :park, word: "zib" }.cues(), action: :sit })
    mind.reward()
  }

  while walk.next_stage() is not none { _ = walk.step("zib", edit mind, edit rng) }
  expect walk.mistakes().map(mistake => mistake.0)
    == [:path, :picnic, :bridge, :oak, :crossing, :pond]
  expect walk.ending("Pip").starts_with("Pip got 2 of 8 right.")
}

test "the walk calls for every trick, and has every distraction" {
  expect Action.all.all(
    action => action.is_trick() == Stage.all.any(stage => stage.wanted == action)
  )
  expect Sight.all.all(sight => Stage.all.any(stage => stage.sight == sight))
}
