import ./world { Scene }

fn favorite(mind: Mind, scene: Scene) -> Action? {
  Action.all.max_by(action => mind.urge(scene.cues(), action))
}

test "a new puppy follows its instincts" {
  mind = Mind()
  expect favorite(mind, Scene { place: :kitchen }) == :sniff
  expect favorite(mind, Scene { place: :garden, sight: :squirrel }) == :chase
  expect favorite(mind, Scene { place: :kitchen, lure: :down }) == :down
}

test "no word moves a new puppy" (word: Text, scene: Scene) {
  silent = Mind().raffle(Scene { ..scene, word: none }.cues())
  expect Mind().raffle(Scene { ..scene, word }.cues()) == silent
  expect Mind().raffle(Scene { ..scene, word: "sit" }.cues()) == silent
}

test "the draws are shared out in the order of the actions" {
  noticed = Scene { place: :kitchen }.cues()
  expect Mind().raffle(noticed).sum() == 16_000_000
  expect Mind().choose(noticed, 0) == :sit
  expect Mind().choose(noticed, 999_999) == :sit
  expect Mind().choose(noticed, 1_000_000) == :down
  expect Mind().choose(noticed, 4_000_000) == :sniff
  expect Mind().choose(noticed, 11_999_999) == :sniff
  expect Mind().choose(noticed, 15_999_999) == :snatch
}
