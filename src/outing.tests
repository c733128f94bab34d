import random
import ./world { Cue }

test "the distraction that the player saw coming is the one that the puppy meets" (
  seed: u16,
  place: Place,
) {
  var rng = random.new(seed), mind = Mind()
  var outing = Outing(1, place, edit rng)
  for _ in 0..turns_per_outing {
    coming = outing.coming
    expect outing.take_turn(Signal {}, true, edit mind, edit rng).noticed.sight == coming
  }

  expect outing.is_over()
}

test "a word that the puppy didn't hear isn't learned" {
  var rng = random.new(1), missed = 0
  for _ in 0..200 {
    var mind = Mind()
    event = respond(Scene { place: :garden, sight: :squirrel, word: "zib" }, 1, edit mind, edit rng)
    mind.reward()
    if event.missed_word() { missed += 1 }
    expect mind.links.any((link, strength) => link.cue.is_word() and strength > 0)
      != event.missed_word()
  }

  expect 25 < missed < 65
}

// This puppy is all but certain to sit if it notices the cue, and nothing else makes it want to.
fn sits_for(cue: Cue) -> Mind {
  var mind = Mind()
  for _ in 0..2000 {
    mind.remember(Memory { noticed: Set.of([cue]), action: :sit })
    mind.reward()
  }

  mind
}

test "a word that it didn't hear, or a hat that it didn't see, has no say in its choice" {
  cue = each(Cue.word("zib"), Cue.detail(:hat))
  scene = Scene { place: :garden, sight: :squirrel, details: [:hat], word: "zib" }
  var mind = sits_for(cue), rng = random.new(1), missed = 0
  for _ in 0..50 {
    event = respond(scene, 1, edit mind, edit rng)
    was_noticed = event.noticed.cues().has(cue)
    if not was_noticed { missed += 1 }
    expect (event.action == :sit) == was_noticed
  }

  expect 0 < missed < 50
}

test "a grown or undistracted puppy hears every word" (seed: u16, scene: Scene) {
  var rng = random.new(seed)
  expect notice(scene, 12, edit rng).word == scene.word
  expect notice(Scene { ..scene, sight: none }, 1, edit rng).word == scene.word
}

test "only a treat from a pocket comes late, and then it pays for the next thing" {
  has_pouch = each(true, false)
  var rng = random.new(1), late = 0
  for _ in 0..100 {
    var mind = Mind(), outing = Outing(1, :kitchen, edit rng)
    first = outing.take_turn(Signal {}, has_pouch, edit mind, edit rng)
    treat = outing.treat(has_pouch, edit mind, edit rng)
    if treat.meanwhile is some(second) {
      late += 1
      expect treat.credited == [second.action, first.action]
      expect outing.events.map(event => event.was_treated) == [false, true]
    } else {
      expect treat.credited == [first.action]
    }
  }

  expect if has_pouch { late == 0 } else { 15 < late < 35 }
}
