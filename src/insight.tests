import random
import ./outing
import ./teaching { pay_for }
import ./world { Scene }

test "a forecast gives the strongest reason first" {
  var mind = Mind()
  noticed = Scene { place: :kitchen, word: "zib" }.cues()
  pay_for(edit mind, :sit, noticed)

  sit = forecast(mind, noticed, :sit)
  expect sit.reasons.map(reason => reason.strength) == [300, 100, 100, 50]
  expect sit.urge == 650 and sit.percent == 95
}

test "the puppy does things as often as forecast" (history: List<(Action, Scene)>, scene: Scene) {
  var mind = Mind(), rng = random.new(1), counts = Map<Action, Int>()
  for (action, setting) in history { pay_for(edit mind, action, setting.cues()) }

  // A grown puppy notices all of this, since the only detail is the pouch.
  plain = Scene { ..scene, details: [:pouch] }
  for _ in 0..2500 {
    counts.increment(outing.respond(plain, 12, edit mind, edit rng).action)
  }

  for action in Action.all {
    expect ((counts.get(action) else 0) - 25 * forecast(mind, plain.cues(), action).percent).abs()
      <= 125
  }
}
