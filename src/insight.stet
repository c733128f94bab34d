// The facts that the trainer reads out of a puppy's mind. Every number that she quotes comes from
// here.
import ./mind { Link, Mind, whim }
import ./world { Action, Cue, Place, Scene }

pub data Belief { link: Link, strength: Int }

// A belief that's weaker than this still drives the puppy, but isn't worth naming.
const faint_below = 25

pub fn Belief.is_faint(self) -> Bool { @strength < faint_below }

// All that the puppy believes, with the strongest first.
pub fn beliefs(mind: Mind) -> List<Belief> {
  // Nothing is made up, and nothing is left out.
  claim every belief in result {
    belief.strength > 0 and belief.strength == mind.strength(belief.link)
  }

  claim every link: Link {
    if mind.strength(link) > 0 { result.any(belief => belief.link == link) }
  }

  // The trainer takes the first that she finds to be the strongest.
  claim every at in 1..result.size { result[at - 1].strength >= result[at].strength }

  mind.links.keys()
    .map(link => Belief { link, strength: mind.strength(link) })
    .filter(belief => belief.strength > 0)
    .sorted_by(belief => -belief.strength)
}

// How likely an action is, and why.
pub data Forecast { action: Action, percent: Int, urge: Int, reasons: List<Belief> }

pub fn forecast(mind: Mind, noticed: Set<Cue>, action: Action) -> Forecast {
  // Each reason is a real link from something noticed, and they account for the whole urge.
  claim result.action == action
  claim every reason in result.reasons {
    reason.link.action == action
      and noticed.has(reason.link.cue)
      and reason.strength == mind.strength(reason.link)
  }

  // No link from something noticed is left out.
  claim every cue: Cue {
    if noticed.has(cue) and mind.strength(Link { cue, action }) > 0 {
      result.reasons.any(reason => reason.link.cue == cue)
    }
  }

  claim result.urge == mind.urge(noticed, action)
  claim result.urge == whim + result.reasons.sum(reason => reason.strength)

  // The odds are the action's share of the draws that `Mind.choose` takes, to the nearest percent.
  claim is_nearest_percent(
    result.percent,
    mind.tickets(noticed, action),
    mind.raffle(noticed).sum(),
  )

  reasons = noticed.keys()
    .map(cue => Belief {
      link: Link { cue, action },
      strength: mind.strength(Link { cue, action }),
    })
    .filter(reason => reason.strength > 0)
    .sorted_by(reason => -reason.strength)
  percent = percent_of(mind.tickets(noticed, action), mind.raffle(noticed).sum())
  Forecast { action, percent, urge: mind.urge(noticed, action), reasons }
}

// Says whether the puppy thinks that this answer to the word is something that pays in the place.
pub fn pays_in(mind: Mind, word: Text, place: Place, action: Action) -> Bool {
  // The puppy really ties the action to that place, and by more than it does to the park.
  claim if result {
    mind.strength(Link { cue: :place(place), action })
        + mind.strength(Link { cue: :word_in(word, place), action })
      > mind.strength(Link { cue: :place(:park), action })
  }

  proof urge_for_word(mind, word, place, action)
  proof urge_for_word(mind, word, :park, action)
  there = forecast(mind, Scene { place, word }.cues(), action)
  in_park = forecast(mind, Scene { place: :park, word }.cues(), action)

  // The odds aren't enough to go by, since the park's smells lower those of any trick.
  there.urge > in_park.urge and there.percent >= 2 * in_park.percent and there.percent >= 50
}

proof fn urge_for_word(mind: Mind, word: Text, place: Place, action: Action) {
  claim mind.urge(Scene { place, word }.cues(), action)
    == whim
      + mind.strength(Link { cue: :you, action })
      + mind.strength(Link { cue: :place(place), action })
      + mind.strength(Link { cue: :word(word), action })
      + mind.strength(Link { cue: :word_in(word, place), action })
}

spec fn is_nearest_percent(percent: Int, part: Int, whole: Int) -> Bool {
  -whole <= 2 * (percent * whole - 100 * part) <= whole
}

fn percent_of(part: Int, whole: Int) -> Int {
  require part >= 0, whole > 0
  claim is_nearest_percent(result, part, whole)

  (200 * part + whole) / (2 * whole)
}
