// The visiting trainer, who puts the puppy's beliefs into words.
import ./insight { Belief, Forecast }
import ./mind { Mind, whim }
import ./story { listed }
import ./walk { Walk }
import ./world { Action, Scene }

// A report has room for this many beliefs of each kind. The `beliefs` command gives them all.
const highlights = 4

pub fn visit(name: Str, mind: Mind, words: [Text], week: Int) -> List<Text> {
  var lines: List<Text> = [
    "",
    "The trainer calls. She sits on the floor and watches {name} for a while, and then tells you what it really believes.",
  ]
  lines.append(report(name, mind, words))
  lines.extend([
    "",
    "\"{advice(week)}\"",
    "She'll stay until you go out. Try beliefs, or ask {words.first() else "say zib"} garden squirrel.",
  ])
  lines
}

pub fn report(name: Str, mind: Mind, words: [Text]) -> List<Text> {
  beliefs = insight.beliefs(mind)
  var lines: List<Text> = [
    "",
    "Words (the numbers are strengths, and the odds are with no pouch or lure)",
  ]
  if words.is_empty() { lines.push("  You haven't said a word to {name} yet.") }
  for word in words { lines.append(about_word(name, mind, beliefs, word)) }

  // An instinct counts as taught once treats have made it stronger than it was at birth.
  newborn = Mind()
  taught = beliefs.filter(
    belief => not belief.link.cue.is_word() and belief.strength > newborn.strength(belief.link)
  )
  lines.append(
    section(
      "Cues that you may not have meant to give",
      taught.filter(belief => belief.link.action.is_trick()),
    )
  )
  lines.append(
    section(
      "Bad habits that you've paid for",
      taught.filter(belief => not belief.link.action.is_trick()),
    )
  )
  lines.append(section("Strongest temptations", beliefs.filter(belief => is_temptation(belief))))
  lines
}

fn is_temptation(belief: Belief) -> Bool {
  belief.link.cue is :sight(sight) and belief.link.action == sight.instinct
}

fn section(title: Str, beliefs: [Belief]) -> List<Text> {
  if beliefs.is_empty() { return [] }

  var lines: List<Text> = [title]
  for belief in beliefs.first_items(highlights) { lines.push(belief_line(belief)) }
  if beliefs.size > highlights {
    lines.push("  and {beliefs.size - highlights} more, none stronger")
  }

  lines
}

fn belief_line(belief: Belief) -> Text { "  {belief.link.cue.label()} -> {meaning(belief)}" }

fn meaning(belief: Belief) -> Text { "{belief.link.action.verb} ({belief.strength})" }

fn about_word(name: Str, mind: Mind, beliefs: [Belief], word: Str) -> List<Text> {
  general = beliefs.filter(belief => belief.link.cue == :word(word))
  local = beliefs.filter(belief => belief.link.cue is :word_in(heard, _) and heard == word)
  strongest =
    general.first() else local.first() else return ["  \"{word}\" means nothing to {name} yet."]

  var lines: List<Text> = [
    if general.is_empty() {
      "  \"{word}\" means nothing by itself."
    } else {
      "  \"{word}\" means {listed(general.map(belief => meaning(belief)))}."
    },
  ]

  action = strongest.link.action
  odds = [Scene { place: :park, word }, Scene { place: :park, word, sight: :squirrel }].map(
    scene => chance(insight.forecast(mind, scene.cues(), action))
  )
  var sentence = "    Odds that it will {action.verb}: "
  if local.first() is some(tied) and tied.link.cue is :word_in(_, place) {
    lines.push("    It's most tied to {place.label}, where it also means {meaning(tied)}.")
    sentence.add(
      "{chance(insight.forecast(mind, Scene { place, word }.cues(), action))} {place.within}, "
    )
  }

  lines.push("{sentence}{odds[0]} in the park, {odds[1]} there with a squirrel.")
  lines
}

// Nothing that a puppy does is certain, or impossible.
fn chance(forecast: Forecast) -> Text {
  match forecast.percent {
    0 => "under 1%"
    100 => "over 99%"
    else => "{forecast.percent}%"
  }
}

pub fn all_beliefs(name: Str, mind: Mind) -> List<Text> {
  heading: List<Text> = ["Everything that {name} believes, inborn or learned"]
  heading + insight.beliefs(mind).map(belief => belief_line(belief))
}

// Says what the puppy would do in a scene, and gives every reason.
pub fn predict(name: Str, mind: Mind, scene: Scene) -> List<Text> {
  noticed = scene.cues()
  var lines: List<Text> = ["Suppose that {name} notices {listed(noticed.map(cue => cue.label()))}."]
  forecasts = Action.all.map(action => insight.forecast(mind, noticed, action))
  for forecast in forecasts.sorted_by(each => -each.urge) { lines.push(forecast_line(forecast)) }

  lines
}

fn forecast_line(forecast: Forecast) -> Text {
  "  {forecast.action.verb}: {chance(forecast)}, from {sum_of_reasons(forecast)}"
}

fn sum_of_reasons(forecast: Forecast) -> Text {
  if forecast.reasons.is_empty() { return "a whim of {whim}" }

  terms = forecast.reasons.map(reason => "{reason.link.cue.label()} {reason.strength}")
  "an urge of {forecast.urge} = {terms.join(" + ")} + whim {whim}"
}

// Explains each mistake. The walk has no treats, so the mind is still the one that made them.
pub fn debrief(name: Str, mind: Mind, walk: Walk) -> List<Text> {
  if walk.mistakes().is_empty() {
    return ["The trainer has been following behind. For once, she has nothing to explain."]
  }

  var lines: List<Text> = ["The trainer has been following behind, and explains what went wrong."]
  for (stage, event) in walk.mistakes() {
    lines.push("{name} {event.action.did} {stage.label}.")
    for action in [event.action, stage.wanted] {
      lines.push(forecast_line(insight.forecast(mind, event.noticed.cues(), action)))
    }
  }

  lines
}

// One lesson for each visit.
table advice(week: Int) -> Str {
  ..=3    => "A lure gets things started, but it takes some of the credit. Once a word has any meaning, try it alone."
  4..=5   => "Mix your tricks within an outing. If only sitting ever pays in the kitchen, it's the kitchen that means sit."
  6..=7   => "A word that's learned in one place mostly stays there. Teach it again everywhere, until the word is all that's left."
  8..=9   => "Every treat for something else, with a temptation in view, wears that temptation down. Lure if you have to."
  10..=11 => "A treat that's expected teaches very little. Save them for the hard moments."
  else    => "There'll be no pouch and no lure in the park. Find out now what's left without them."
}
