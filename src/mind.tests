import ./model { Lessons, Setting, strengths_in, taught }
import ./teaching { act, pay_for }

fn favorite(mind: Mind, scene: Scene) -> Action? {
  Action.all.max_by(action => mind.urge(scene.cues(), action))
}

test "a new puppy follows its instincts" {
  mind = Mind()
  expect favorite(mind, Scene { place: :kitchen }) == :sniff
  expect favorite(mind, Scene { place: :garden, sight: :squirrel }) == :chase
  expect favorite(mind, Scene { place: :kitchen, lure: :down }) == :down
}

test "no word moves a new puppy" (word: Text, scene: Scene) {
  silent = Mind().raffle(Scene { ..scene, word: none }.cues())
  expect Mind().raffle(Scene { ..scene, word }.cues()) == silent
  expect Mind().raffle(Scene { ..scene, word: "sit" }.cues()) == silent
}

test "the draws are shared out in the order of the actions" {
  noticed = Scene { place: :kitchen }.cues()
  expect Mind().raffle(noticed).sum() == 16_000_000
  expect Mind().choose(noticed, 0) == :sit
  expect Mind().choose(noticed, 999_999) == :sit
  expect Mind().choose(noticed, 1_000_000) == :down
  expect Mind().choose(noticed, 4_000_000) == :sniff
  expect Mind().choose(noticed, 11_999_999) == :sniff
  expect Mind().choose(noticed, 15_999_999) == :snatch
}

fn Mind.percent(self, action: Action, scene: Scene) -> Int {
  100 * @tickets(scene.cues(), action) / @raffle(scene.cues()).sum()
}

test "a treat reaches back three actions, and the latest gets the most" {
  var mind = Mind()
  for action in [Action.chase, :bark, :jump, :sit] {
    act(edit mind, action, Scene { place: :kitchen }.cues())
  }

  mind.reward()
  expect [Action.chase, :bark, :jump, :sit].map(action => mind.strength(Link { cue: :you, action }))
    == [0, 10, 20, 50]
}

test "each action is tied to what was noticed at the time" {
  var mind = Mind()
  act(edit mind, :bark, Scene { place: :garden, details: [:hat] }.cues())
  act(edit mind, :sit, Scene { place: :garden, word: "zib" }.cues())
  mind.reward()
  expect mind.strength(Link { cue: :detail(:hat), action: :bark }) == 40
  expect mind.strength(Link { cue: :detail(:hat), action: :sit }) == 0
  expect mind.strength(Link { cue: :word("zib"), action: :bark }) == 0
  expect mind.strength(Link { cue: :word("zib"), action: :sit }) == 100
}

test "paying for something else wears an instinct down" {
  var mind = Mind()
  pay_for(edit mind, :come, Scene { place: :garden, sight: :squirrel }.cues())
  expect mind.strength(Link { cue: :sight(:squirrel), action: :chase }) == 833
  expect mind.strength(Link { cue: :sight(:jogger), action: :chase }) == 700
}

test "sitting that pays only in the kitchen stays there" {
  var mind = Mind()
  pay_for(edit mind, :sit, Scene { place: :kitchen, word: "zib" }.cues(), times: 10)
  expect mind.percent(:sit, Scene { place: :kitchen, word: "zib" }) >= 95
  expect mind.percent(:sit, Scene { place: :park, word: "zib" }) < 65
}

test "a treat never makes the rewarded action less likely" (
  history: List<(Action, Scene, Bool)>,
  action: Action,
  scene: Scene,
) {
  var mind = Mind()
  for (earlier, setting, was_paid) in history {
    act(edit mind, earlier, setting.cues())
    if was_paid { mind.reward() }
  }

  mind.forget_recent()
  before = mind.percent(action, scene)
  pay_for(edit mind, action, scene.cues())
  expect mind.percent(action, scene) >= before
}

test "it learns and wants just what the plain model does" (lessons: Lessons, setting: Setting) {
  (mind, model) = taught(lessons)
  expect strengths_in(mind) == model.strengths
  expect mind.raffle(setting.scene().cues())
    == Action.all.map(action => model.urge(setting.scene(), action).pow(3))
}

test "the surer it gets, the less a treat teaches, but each one teaches something" {
  var mind = Mind(), surprises = List<Int>()
  for _ in 0..10 {
    act(edit mind, :sit, Scene { place: :kitchen, word: "zib" }.cues())
    surprises.push(mind.surprise())
    mind.reward()
  }

  // Each point of surprise adds 55 to the urge to sit, while sniffing fades from 200 to 183 to 169.
  expect surprises == [10, 6, 3, 1, 1, 1, 1, 1, 1, 1]
}
