import random
import ./teaching { sits_for }
import ./world { Cue }

test "the distraction that the player saw coming is the one that the puppy meets" (
  seed: u16,
  place: Place,
) {
  var rng = random.new(seed), mind = Mind()
  var outing = Outing(1, place, edit rng)
  for _ in 0..turns_per_outing {
    coming = outing.coming
    expect outing.take_turn(Signal {}, true, edit mind, edit rng).noticed.sight == coming
  }

  expect outing.is_over()
}

test "a word that the puppy didn't hear isn't learned" {
  var rng = random.new(1), missed = 0
  for _ in 0..200 {
    var mind = Mind()
    event = respond(Scene { place: :garden, sight: :squirrel, word: "zib" }, 1, edit mind, edit rng)
    mind.reward()
    if event.missed_word() { missed += 1 }
    expect mind.links.any((link, strength) => link.cue.is_word() and strength > 0)
      != event.missed_word()
  }

  expect 25 < missed < 65
}

test "a word that it didn't hear, or a hat that it didn't see, has no say in its choice" {
  cue = each(Cue.word("zib"), Cue.detail(:hat))
  scene = Scene { place: :garden, sight: :squirrel, details: [:hat], word: "zib" }
  var mind = sits_for(Set.of([cue])), rng = random.new(1), missed = 0
  for _ in 0..50 {
    event = respond(scene, 1, edit mind, edit rng)
    was_noticed = event.noticed.cues().has(cue)
    if not was_noticed { missed += 1 }
    expect (event.action == :sit) == was_noticed
  }

  expect 0 < missed < 50
}

test "a grown or undistracted puppy hears every word" (seed: u16, scene: Scene) {
  var rng = random.new(seed)
  expect notice(scene, 12, edit rng).word == scene.word
  expect notice(Scene { ..scene, sight: none }, 1, edit rng).word == scene.word
}

test "only a treat from a pocket comes late, and then it pays for the next thing" {
  has_pouch = each(true, false)
  var rng = random.new(1), late = 0
  for _ in 0..100 {
    var mind = Mind(), outing = Outing(1, :kitchen, edit rng)
    first = outing.take_turn(Signal {}, has_pouch, edit mind, edit rng)
    treat = outing.treat(has_pouch, edit mind, edit rng)
    if treat.meanwhile is some(second) {
      late += 1
      expect treat.credited == [second.action, first.action]
      expect outing.events.map(event => event.was_treated) == [false, true]
    } else {
      expect treat.credited == [first.action]
    }
  }

  expect if has_pouch { late == 0 } else { 15 < late < 35 }
}

// The tests of chances count over 10,000 tries, and allow 1.5 points either way, which is at least
// three standard deviations.
fn is_about(percent: Int, count: Int) -> Bool { (count - 100 * percent).abs() <= 150 }

test "it sees the day's belonging two times in three, and the pouch every time" {
  quirk = each(Detail.hat, Detail.boots, Detail.keys, Detail.coffee)
  sight: Sight? = each(none, :dog)
  scene = Scene { place: :garden, sight, details: [:pouch, quirk] }
  week = each(1, 12)
  var rng = random.new(1), seen = 0
  for _ in 0..10_000 {
    details = notice(scene, week, edit rng).details
    expect details == [:pouch] or details == [:pouch, quirk]
    if details.has(quirk) { seen += 1 }
  }

  expect is_about(67, seen)
}

test "a distracted puppy misses fewer words each week" {
  (week, percent) = each((1, 22), (4, 16), (8, 8), (11, 2))
  scene = Scene { place: :garden, sight: :squirrel, word: "zib" }
  var rng = random.new(1), missed = 0
  for _ in 0..10_000 {
    if notice(scene, week, edit rng).word is none { missed += 1 }
  }

  expect is_about(percent, missed)
}

test "each place has its own distractions, and later places have more of them" {
  (place, percent, sights) = each(
    (Place.kitchen, 15, "food"),
    (Place.lounge, 25, "food child"),
    (Place.garden, 35, "child squirrel"),
    (Place.street, 50, "jogger dog bike"),
    (Place.field, 55, "squirrel jogger dog"),
    (Place.cafe, 65, "food child dog bike"),
  )
  var rng = random.new(1), mind = Mind(), met = List<Sight>(), changes = 0
  for _ in 0..5000 {
    var outing = Outing(1, place, edit rng)
    first = outing.take_turn(Signal {}, true, edit mind, edit rng).scene.sight
    second = outing.take_turn(Signal {}, true, edit mind, edit rng).scene.sight
    if first is some(sight) { met.push(sight) }
    if second is some(sight) { met.push(sight) }
    if first != second { changes += 1 }
  }

  expect changes > 1000

  expect is_about(percent, met.size)
  expect Sight.all.filter(sight => met.has(sight)).map(sight => sight.name).join(" ") == sights
}

test "the day's belonging can be anything but the pouch" {
  var rng = random.new(1), quirks = Set<Detail>()
  for _ in 0..100 { quirks.add(Outing(1, :kitchen, edit rng).quirk) }
  expect quirks == Set.of([Detail.hat, :boots, :keys, :coffee])
}

test "one treat in four from the pocket comes late" {
  var rng = random.new(1), late = 0
  for _ in 0..10_000 {
    var mind = Mind(), outing = Outing(1, :kitchen, edit rng)
    _ = outing.take_turn(Signal {}, false, edit mind, edit rng)
    if outing.treat(false, edit mind, edit rng).meanwhile is not none { late += 1 }
  }

  expect is_about(25, late)
}

test "a treat's reported surprise is the one that it taught by" (seed: u16) {
  var rng = random.new(seed), mind = Mind(), outing = Outing(1, :kitchen, edit rng)
  for _ in 0..turns_per_outing {
    event = outing.take_turn(Signal { lure: :sit }, true, edit mind, edit rng)
    link = Link { cue: :you, action: event.action }
    before = mind.strength(link)
    surprise = outing.treat(true, edit mind, edit rng).surprise
    expect mind.strength(link) == before + 5 * surprise
  }
}
