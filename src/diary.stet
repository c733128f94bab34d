// The owner's diary. It's written from what could be seen, and never looks into the puppy's mind.
import bytes { Bytes }
import ./outing { Event, Outing }
import ./story { listed }
import ./walk { Stage, Walk }
import ./world { Action }

pub type Diary { outings: List<Outing> = [] }

pub Diary is Bytes

pub fn Diary.new() -> Diary { Diary {} }

pub fn Diary.is_empty(self) -> Bool { @outings.is_empty() }

// Adds an outing, and returns its entry.
pub fn Diary.record(edit self, name: Str, take outing: Outing) -> List<Text> {
  // The diary keeps the outing as it was, and no earlier one is changed or lost.
  claim @outings == old @outings + [old outing]

  @outings.push(outing)
  @entry(name, @outings.size - 1)
}

// The entries for one week, or else all of them.
pub fn Diary.pages(self, name: Str, week: Int?) -> List<Text> {
  var pages = List<Text>()
  for at, outing in @outings {
    if week is none or week == outing.week { pages.append(@entry(name, at)) }
  }

  pages
}

fn Diary.entry(self, name: Str, at: Int) -> List<Text> {
  outing = @outings[at]
  earlier = @outings[..at].flat_map(past => past.events)
  heading: List<Text> = [
    "",
    "Diary, week {outing.week}: {outing.place.label}, with {outing.quirk.label}",
  ]
  if outing.events.is_empty() { return heading + ["  We'd hardly begun when we stopped."] }

  var lines: List<Text> = [mood(outing.events)]
  lines.append(responses(name, outing.events))
  lines.append(distractions(outing.events))
  lines.append(firsts(earlier, outing.events))
  lines.push(payments(outing.events))
  heading + lines.map(line => "  {line}")
}

fn mood(events: [Event]) -> Text {
  mischief = events.filter(event => not event.action.is_trick())
  if mischief.is_empty() {
    return "Not one bit of mischief. I keep checking that it's the same dog."
  }

  if mischief.any(event => event.was_treated) {
    return "There was mischief, and I'm afraid that I paid for some of it."
  }

  if 2 * mischief.size > events.size {
    return "Mostly mischief. It's lucky that it has those ears."
  }

  "A little mischief, but we're both trying."
}

// The last page, which belongs to no week.
pub fn walk_entry(name: Str, walk: Walk) -> List<Text> {
  deeds =
    List.filled_by(walk.events.size, at => "{walk.events[at].action.did} {Stage.all[at].label}")
  ["", "Diary, the big walk", "  {name} {listed(deeds)}."]
}

fn responses(name: Str, events: [Event]) -> List<Text> {
  events
    .group_by(event => occasion(event))
    .map((opening, group) => "{opening}, {name} {tally(group)}.")
}

fn occasion(event: Event) -> Text {
  match (event.scene.word, event.scene.lure) {
    (some(word), some(trick)) if event.missed_word() =>
      "Lured to {trick.verb}, but too distracted to hear \"{word}\""
    (some(word), none) if event.missed_word() => "Too distracted to hear \"{word}\""
    (some(word), some(trick)) => "For \"{word}\" with a lure to {trick.verb}"
    (some(word), none) => "For \"{word}\" alone"
    (none, some(trick)) => "Lured to {trick.verb}"
    (none, none) => "Unasked"
  }
}

fn distractions(events: [Event]) -> List<Text> {
  var sentences = List<Text>()
  for sight, group in events.group_by(event => event.scene.sight) {
    if sight is some(seen) {
      sentences.push("Faced with {seen.label}, it {tally(group)}.")
    }
  }

  sentences
}

// The first time that a trick follows a word that's heard, with no lure, and earns a treat, is
// worth a line.
fn firsts(earlier: [Event], events: [Event]) -> List<Text> {
  var known = Set.of(earlier.filter_map(event => feat(event))), sentences = List<Text>()
  for (word, trick) in events.filter_map(event => feat(event)) {
    if known.add((word, trick)) {
      sentences.push("A first! It {trick.did} for \"{word}\" alone, and got a treat.")
    }
  }

  sentences
}

fn feat(event: Event) -> (Text, Action)? {
  if not event.was_treated or event.scene.lure is not none or not event.action.is_trick() {
    return none
  }

  (try event.noticed.word, event.action)
}

fn payments(events: [Event]) -> Text {
  treated = events.filter(event => event.was_treated)
  if treated.is_empty() { return "No treats." }
  "It got a treat right after it {tally(treated)}."
}

// As in "sat twice and barked once".
fn tally(events: [Event]) -> Text {
  listed(
    events
      .group_by(event => event.action)
      .map((action, group) => "{action.did} {times(group.size)}")
  )
}

fn times(count: Int) -> Text {
  match count {
    1 => "once"
    2 => "twice"
    else => "{count} times"
  }
}
