// One outing: what turns up, what the puppy notices of it, and what it does.
import bytes { Bytes }
import random { Rng }
import ./mind { Link, Memory, Mind }
import ./world { Action, Cue, Detail, Place, Scene, Sight }

pub const turns_per_outing = 8

// By this week, a puppy hears every word however distracted it is.
const attentive_week = 12

// A distracted puppy misses one word in this many for each week that's left until then.
const missed_word_one_in = 50

// It overlooks the day's belonging one time in this many.
const missed_quirk_one_in = 3

// One treat in this many from the pocket comes late.
const late_treat_one_in = 4

// One thing that the puppy did. `scene` is what there was to notice, and `noticed` what it did
// notice.
pub data Event { scene: Scene, noticed: Scene, action: Action, was_treated: Bool = false }

pub fn Event.missed_word(self) -> Bool { @scene.word is not none and @noticed.word is none }

pub type Outing {
  pub readonly week: Int,
  pub readonly place: Place,
  pub readonly quirk: Detail,   // what the player happens to wear or carry today
  pub readonly coming: Sight?,  // the distraction in the next turn, which the player sees first
  pub readonly turns_taken: Size = 0,
  pub readonly events: List<Event> = [],
}
  claim @quirk != :pouch
  claim every event in @events { is_part_of(event.noticed, event.scene) }
  claim every method {
    @week == old @week and @place == old @place and @quirk == old @quirk
  }

pub Outing is Bytes

// The scene is in the outing's place, with the day's belonging, and with the pouch only if it's
// worn.
pub spec fn Outing.is_setting_of(self, scene: Scene, has_pouch: Bool) -> Bool {
  scene.place == @place and every detail: Detail {
    scene.details.has(detail) == if detail == :pouch { has_pouch } else { detail == @quirk }
  }
}

// The puppy's recent memories are this outing's last three events, or all since its last treat.
pub spec fn Outing.is_fresh_in(self, mind: Mind) -> Bool {
  older = @events.size - mind.recent.size
  older >= 0
    and (mind.recent.size == 3 or older == 0 or @events[older - 1].was_treated)
    and every age, memory in mind.recent {
      event = @events[@events.size - 1 - age]
      not event.was_treated
        and memory.action == event.action
        and event.noticed.offers_just(memory.noticed)
    }
}

// The cue was there during one of the last three events, and the puppy noticed it.
pub spec fn Outing.has_just_shown(self, cue: Cue) -> Bool {
  any event in @events.last_items(3) { event.scene.offers(cue) and event.noticed.offers(cue) }
}

pub fn Outing.new(week: Int, place: Place, edit rng: Rng) -> Outing {
  claim result.week == week and result.place == place
  claim result.events.is_empty() and result.turns_taken == 0

  quirk = rng.choice(Detail.all.filter(detail => detail != :pouch)) else panic("there are details")
  Outing { week, place, quirk, coming: next_sight(place, edit rng) }
}

pub fn Outing.is_over(self) -> Bool { @turns_taken >= turns_per_outing }

// What the player does in a turn. With neither a word nor a lure, they just watch.
pub data Signal { word: Text? = none, lure: Action? = none }

pub fn Outing.take_turn(
  edit self,
  signal: Signal,
  has_pouch: Bool,
  edit mind: Mind,
  edit rng: Rng,
) -> Event {
  require not @is_over()

  // The scene has what the player saw coming and what they did, and nothing else.
  claim @is_setting_of(result.scene, has_pouch)
  claim result.scene.sight == old @coming
  claim result.scene.word == signal.word and result.scene.lure == signal.lure

  // What's recorded is the puppy's own response, at its real age.
  claim last respond returned event and event == result
  claim before respond(_, week, _, _) { week == old @week }

  claim @events == old @events + [result] and not result.was_treated
  claim @turns_taken == old @turns_taken + 1
  claim if (old self).is_fresh_in(old mind) { @is_fresh_in(mind) }
  claim identical(mind.links, old mind.links) and mind.treats_eaten == old mind.treats_eaten

  scene = Scene { ..@backdrop(has_pouch), sight: @coming, word: signal.word, lure: signal.lure }
  event = respond(scene, @week, edit mind, edit rng)
  @events.push(event)
  @turns_taken += 1
  @coming = next_sight(@place, edit rng)
  event
}

// Gives a treat. One from a pocket can be slow to find, and then this returns what the puppy did
// in the meantime, which is what gets most of the credit.
pub fn Outing.treat(edit self, has_pouch: Bool, edit mind: Mind, edit rng: Rng) -> Treat {
  require not mind.recent.is_empty(), not @events.is_empty()
  proved require @is_fresh_in(mind)
  claim mind.treats_eaten == old mind.treats_eaten + 1 and mind.recent.is_empty()

  // It learns only about what was really there, and was noticed, just before the treat.
  claim every link: Link {
    if mind.strength(link) != (old mind).strength(link) { @has_just_shown(link.cue) }
  }

  // Only a treat from the pocket is late, and while it's being found there's no pouch or signal.
  claim if result.meanwhile is some(late) {
    not has_pouch
      and @is_setting_of(late.scene, has_pouch: false)
      and late.scene.word is none
      and late.scene.lure is none
      and late.scene.sight is none
      and last respond returned event
      and event == late
  }

  // The treat is recorded against the last thing that the puppy did, and takes no turn.
  claim @events
    == if result.meanwhile is some(late) {
      old @events + [Event { ..late, was_treated: true }]
    } else {
      last = (old @events).size - 1
      (old @events).with_item_at(last, Event { ..(old @events)[last], was_treated: true })
    }

  claim @turns_taken == old @turns_taken and @coming == old @coming

  var meanwhile: Event? = none
  if not has_pouch and rng.below(late_treat_one_in) == 0 {
    event = respond(@backdrop(has_pouch), @week, edit mind, edit rng)
    @events.push(event)
    meanwhile = event
  }

  treat = Treat {
    meanwhile,
    credited: mind.recent.map(memory => memory.action),
    surprise: mind.surprise(),
  }

  @events[@events.size - 1].was_treated = true

  // Each memory is of one of the last three events. Saying so makes the proof quick.
  prove every memory in mind.recent {
    every cue: Cue {
      if memory.noticed.has(cue) { @has_just_shown(cue) }
    }
  }

  mind.reward()
  treat
}

// How a treat went down. The latest action is first in `credited`.
pub data Treat { meanwhile: Event?, credited: List<Action>, surprise: Int }

fn Outing.backdrop(self, has_pouch: Bool) -> Scene {
  Scene { place: @place, details: if has_pouch { [:pouch, @quirk] } else { [@quirk] } }
}

// A puppy notices nothing that wasn't there. It can only miss a belonging other than the pouch, or
// a word when there's a distraction.
pub spec fn is_part_of(noticed: Scene, scene: Scene) -> Bool {
  noticed.place == scene.place
    and noticed.sight == scene.sight
    and noticed.lure == scene.lure
    and (noticed.word == scene.word or (noticed.word is none and scene.sight is not none))
    and noticed.details.has(:pouch) == scene.details.has(:pouch)
    and every detail in noticed.details { scene.details.has(detail) }
}

// The one way that a puppy acts: it notices some of the scene, chooses, and remembers both.
pub fn respond(scene: Scene, week: Int, edit mind: Mind, edit rng: Rng) -> Event {
  claim identical(mind.links, old mind.links) and mind.treats_eaten == old mind.treats_eaten
  claim mind.recent.size > 0 and mind.recent[0].action == result.action
  claim mind.recent[0].noticed == result.noticed.cues()
  claim every cue: Cue {
    mind.recent[0].noticed.has(cue) == result.noticed.offers(cue)
  }

  claim identical(mind.recent[1..], (old mind.recent).first_items(2))
  claim result.scene == scene and is_part_of(result.noticed, scene) and not result.was_treated
  claim if week >= 12 { result.noticed.word == scene.word }

  // What it does is the winner of one raffle, which is held for just the cues that it noticed.
  claim Mind.choose.calls.size == 1
  claim last Mind.choose(_, cues, _) returned action
    and action == result.action
    and identical(cues, result.noticed.cues())

  // The ticket is drawn from the whole of that raffle, as the trainer's odds suppose.
  claim before Mind.choose(chooser, cues, drawn) {
    identical(chooser.links, old mind.links)
      and last Rng.below(_, total) returned ticket
      and ticket == drawn
      and total == chooser.raffle(cues).sum()
  }

  noticed = notice(scene, week, edit rng)
  cues = noticed.cues()
  action = mind.choose(cues, rng.below(mind.raffle(cues).sum()))
  mind.remember(Memory { noticed: cues, action })
  Event { scene, noticed, action }
}

// A puppy never overlooks the place, a distraction or anything to do with food.
fn notice(scene: Scene, week: Int, edit rng: Rng) -> Scene {
  claim is_part_of(result, scene)
  claim if week >= 12 { result.word == scene.word }

  is_distracted = scene.sight is not none and rng.below(missed_word_one_in) < attentive_week - week
  sees_quirk = rng.below(missed_quirk_one_in) > 0
  Scene {
    ..scene,
    word: if is_distracted { none } else { scene.word },
    details: scene.details.filter(detail => detail == :pouch or sees_quirk),
  }
}

fn next_sight(place: Place, edit rng: Rng) -> Sight? {
  if rng.below(100) < place.bustle { rng.choice(place.sights()) } else { none }
}
