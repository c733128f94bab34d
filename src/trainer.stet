// The visiting trainer, who puts the puppy's beliefs into words.
import ./insight { Belief, Forecast }
import ./mind { Link, Mind, whim }
import ./story { listed }
import ./walk { Stage, Walk }
import ./world { Action, Place, Scene }

// A report has room for this many beliefs of each kind. The `beliefs` command gives the rest.
const highlights = 4

pub fn visit(name: Str, mind: Mind, words: [Text], week: Int) -> List<Text> {
  var lines: List<Text> = [
    "",
    "The trainer calls. She sits on the floor and watches {name} for a while, and then tells you what it really believes.",
  ]
  lines.append(report(name, mind, words))
  lines.extend([
    "",
    "\"{advice(week)}\"",
    "She'll stay until you go out. Try beliefs, or ask say {words.first() else "zib"} garden squirrel.",
  ])
  lines
}

pub fn report(name: Str, mind: Mind, words: [Text]) -> List<Text> {
  // No belief that she puts into words is faint.
  claim before meaning(belief) { belief.strength >= 25 }

  beliefs = insight.beliefs(mind)
  var lines: List<Text> = [
    "",
    "Words (the numbers are strengths, and the odds are with no lure, no pouch or other belonging, and no distraction unless one is named)",
  ]
  if words.is_empty() { lines.push("  You haven't said a word to {name} yet.") }
  for word in words { lines.append(about_word(name, mind, beliefs, word)) }

  named = without_faint(beliefs)
  (tricks, habits) = side_effects(named)
  lines.append(section("Cues that you may not have meant to give", tricks))
  lines.append(section("Bad habits that you've paid for", habits))
  lines.append(section("Strongest temptations", named.filter(belief => is_temptation(belief))))

  lures = named.filter(belief => is_following_lure(belief)).map(belief => meaning(belief))
  if not lures.is_empty() {
    lines.extend(["Following your lure", "  {lures.join(", ")}"])
  }

  lines
}

// What treats have taught apart from words and lures, with the most taught first. The tricks are in
// the first list, and the mischief in the second.
fn side_effects(beliefs: [Belief]) -> (List<Belief>, List<Belief>) {
  taught = beliefs
    .filter(
      belief => belief.strength > inborn(belief)
        and not belief.link.cue.is_word()
        and not is_following_lure(belief)
    )
    .sorted_by(belief => inborn(belief) - belief.strength)
  (
    taught.filter(belief => belief.link.action.is_trick()),
    taught.filter(belief => not belief.link.action.is_trick()),
  )
}

fn without_faint(beliefs: [Belief]) -> List<Belief> {
  claim every belief in result { belief.strength >= 25 and beliefs.has(belief) }
  claim every belief in beliefs {
    if belief.strength >= 25 { result.has(belief) }
  }

  beliefs.filter(belief => not belief.is_faint())
}

const newborn = Mind()

fn inborn(belief: Belief) -> Int { newborn.strength(belief.link) }

fn is_following_lure(belief: Belief) -> Bool { belief.link.cue == :lure(belief.link.action) }

fn is_temptation(belief: Belief) -> Bool {
  belief.link.cue is :sight(sight) and belief.link.action == sight.instinct
}

fn section(title: Str, beliefs: [Belief]) -> List<Text> {
  if beliefs.is_empty() { return [] }

  var lines: List<Text> = [title]
  for belief in beliefs.first_items(highlights) { lines.push(belief_line(belief)) }
  if beliefs.size > highlights { lines.push("  and {beliefs.size - highlights} more") }

  lines
}

fn belief_line(belief: Belief) -> Text {
  line = "  {belief.link.cue.label()} -> {meaning(belief)}"
  if inborn(belief) == 0 { return line }
  if inborn(belief) == belief.strength {
    "{line}, inborn"
  } else {
    "{line}, from {inborn(belief)} at birth"
  }
}

fn meaning(belief: Belief) -> Text { "{belief.link.action.verb} ({belief.strength})" }

fn about_word(name: Str, mind: Mind, beliefs: [Belief], word: Str) -> List<Text> {
  anywhere = beliefs.filter(belief => belief.link.cue == :word(word))
  in_places = beliefs.filter(belief => belief.link.cue is :word_in(heard, _) and heard == word)
  if anywhere.is_empty() and in_places.is_empty() {
    return ["  \"{word}\" means nothing to {name} yet."]
  }

  (general, local) = (without_faint(anywhere), without_faint(in_places))
  strongest =
    general.first() else local.first() else return ["  \"{word}\" means very little to {name}."]

  action = strongest.link.action
  in_park = insight.forecast(mind, Scene { place: :park, word }.cues(), action)
  tempted = insight.forecast(mind, Scene { place: :park, word, sight: :squirrel }.cues(), action)
  var lines: List<Text> = ["  \"{word}\" means {meanings(general)}."], odds = List<Text>()
  if local.first() is some(tied) and tied.link.cue is :word_in(_, place) {
    in_place = insight.forecast(mind, Scene { place, word }.cues(), action)
    odds.push("{chance(in_place)} {place.within}")
    lines.push("    Said {place.within}, it also means {meaning(tied)}.")
    if insight.pays_in(mind, word, place, action)
        and is_more_than_faintly_tied(mind, word, place, action) {
      lines.push("    {name} thinks that {action.doing} is something that pays {place.within}.")
    }
  }

  odds.extend(["{chance(in_park)} in the park", "{chance(tempted)} there with a squirrel"])
  lines.push("    Odds that it will {action.verb}: {odds.join(", ")}.")
  lines
}

// Without such a tie, saying that the action pays there would only put a faint belief in other
// words.
fn is_more_than_faintly_tied(mind: Mind, word: Str, place: Place, action: Action) -> Bool {
  ties = [Link { cue: :place(place), action }, Link { cue: :word_in(word, place), action }]
  ties.any(link => not Belief { link, strength: mind.strength(link) }.is_faint())
}

// Lists a word's meanings anywhere, once the faint ones have been left out. If none is left, there
// were faint ones: a treat that ties a word to an action in a place ties it anywhere too, and one
// that wears a meaning down gives the word another.
fn meanings(named: [Belief]) -> Text {
  if named.is_empty() { return "very little by itself" }

  var parts = named.first_items(2).map(belief => meaning(belief))
  if named.size > 2 {
    parts.push((named.size - 2).with_noun("other thing", "other things"))
  }

  listed(parts)
}

// Nothing that a puppy does is certain, or impossible.
fn chance(forecast: Forecast) -> Text {
  match forecast.percent {
    0 => "under 1%"
    100 => "over 99%"
    else => "{forecast.percent}%"
  }
}

pub fn all_beliefs(name: Str, mind: Mind) -> List<Text> {
  heading: List<Text> = ["Everything that {name} believes, inborn or learned"]
  heading + insight.beliefs(mind).map(belief => belief_line(belief))
}

// Lists the beliefs that aren't faint, and counts those that are.
pub fn beliefs_except_faint(name: Str, mind: Mind) -> List<Text> {
  claim before meaning(belief) { belief.strength >= 25 }

  beliefs = insight.beliefs(mind)
  faint = beliefs.count(belief => belief.is_faint())
  var lines: List<Text> = [
    "Everything that {name} believes, inborn or learned{if faint > 0 { ", unless it's faint" } else { "" }}",
  ]
  lines.append(without_faint(beliefs).map(belief => belief_line(belief)))
  if faint > 0 {
    lines.push(
      "{faint.with_noun("faint belief is", "faint beliefs are")} left out. Type beliefs all to see the whole list."
    )
  }

  lines
}

// Says what the puppy would do in a scene, and why.
pub fn predict(name: Str, mind: Mind, scene: Scene) -> List<Text> {
  noticed = scene.cues()
  var lines: List<Text> = ["Suppose that {name} notices {listed(noticed.map(cue => cue.label()))}."]
  forecasts = Action.all.map(action => insight.forecast(mind, noticed, action))
  for forecast in forecasts.sorted_by(each => -each.urge) { lines.push(forecast_line(forecast)) }

  lines
}

fn forecast_line(forecast: Forecast) -> Text {
  "  {forecast.action.verb}: {chance(forecast)}, from {sum_of_reasons(forecast)}"
}

// Faint reasons aren't named, but they're part of the urge, so they share one term.
fn sum_of_reasons(forecast: Forecast) -> Text {
  if forecast.reasons.is_empty() { return "a whim of {whim}" }

  var terms = without_faint(forecast.reasons).map(reason => term(reason))
  faint = faint_total(forecast.reasons)
  if faint > 0 { terms.push("faint beliefs {faint}") }
  "an urge of {forecast.urge} = {terms.join(" + ")} + whim {whim}"
}

fn term(reason: Belief) -> Text {
  proved require reason.strength >= 25

  "{reason.link.cue.label()} {reason.strength}"
}

fn faint_total(reasons: [Belief]) -> Int {
  // It's all that the reasons which are named leave unexplained.
  claim result + without_faint(reasons).sum(reason => reason.strength)
    == reasons.sum(reason => reason.strength)

  reasons.filter(reason => reason.is_faint()).sum(reason => reason.strength)
}

// Explains each mistake. The walk has no treats, so the mind is still the one that made them.
pub fn debrief(name: Str, mind: Mind, walk: Walk) -> List<Text> {
  // Each forecast is for all that the puppy noticed at a stage that went wrong, and is of what it
  // did there or what it should have done.
  claim before insight.forecast(read_from, noticed, action) {
    identical(read_from, mind) and any at, event in walk.events {
      event.action != Stage.all[at].wanted
        and identical(noticed, event.noticed.cues())
        and (action == event.action or action == Stage.all[at].wanted)
    }
  }

  if walk.mistakes().is_empty() {
    return ["The trainer has been following behind. For once, she has nothing to explain."]
  }

  var lines: List<Text> = ["The trainer has been following behind, and explains what went wrong."]
  for (stage, event) in walk.mistakes() {
    lines.push("{name} {event.action.did} {stage.label}.")
    for action in [event.action, stage.wanted] {
      lines.push(forecast_line(insight.forecast(mind, event.noticed.cues(), action)))
    }
  }

  lines
}

// One lesson for each visit.
table advice(week: Int) -> Str {
  ..=3    => "A lure gets things started, but it takes some of the credit. Once a word has any meaning, try it alone."
  4..=5   => "Mix your tricks within an outing. If only sitting ever pays in the kitchen, it's the kitchen that means sit."
  6..=7   => "A word that's learned in one place mostly stays there. Teach it again everywhere, until the word is all that's left."
  8..=9   => "Pay for something else with a temptation in view, and the temptation wears down. But not if it gave in just before: then you're paying for both."
  10..=11 => "A treat that's expected teaches very little. Save them for the hard moments."
  else    => "There'll be no pouch and no lure in the park. Find out now what's left without them."
}
