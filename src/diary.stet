// The owner's diary. It's written from what could be seen, and never looks into the puppy's mind.
import ./outing { Event, Outing }
import ./story { listed }
import ./walk { Stage, Walk }
import ./world { Action }

pub type Diary { outings: List<Outing> = [] }

pub fn Diary.new() -> Diary { Diary {} }

// Adds an outing, and returns its entry.
pub fn Diary.record(edit self, name: Str, take outing: Outing) -> List<Text> {
  @outings.push(outing)
  @entry(name, @outings.size - 1)
}

// The entries for one week, or else all of them.
pub fn Diary.pages(self, name: Str, week: Int?) -> List<Text> {
  var pages = List<Text>()
  for at, outing in @outings {
    if week is none or week == outing.week { pages.append(@entry(name, at)) }
  }

  pages
}

fn Diary.entry(self, name: Str, at: Int) -> List<Text> {
  outing = @outings[at]
  earlier = @outings[..at].flat_map(past => past.events)
  sentences: List<Text> = if outing.events.is_empty() {
    ["We'd hardly begun when we stopped."]
  } else {
    responses(name, outing.events)
      + distractions(outing.events)
      + firsts(earlier, outing.events)
      + [payments(outing.events)]
  }

  [
    "",
    "Diary, week {outing.week}: {outing.place.label}, with {outing.quirk.label}",
    "  {sentences.join(" ")}",
  ]
}

// The last page, which belongs to no week.
pub fn walk_entry(name: Str, walk: Walk) -> List<Text> {
  deeds =
    List.filled_by(walk.events.size, at => "{walk.events[at].action.did} {Stage.all[at].label}")
  ["", "Diary, the big walk", "  {name} {listed(deeds)}."]
}

fn responses(name: Str, events: [Event]) -> List<Text> {
  events
    .group_by(event => occasion(event))
    .map((opening, group) => "{opening}, {name} {tally(group)}.")
}

fn occasion(event: Event) -> Text {
  match (event.scene.word, event.scene.lure) {
    (some(word), some(trick)) => "For \"{word}\" with a lure to {trick.verb}"
    (some(word), none) => "For \"{word}\" alone"
    (none, some(trick)) => "Lured to {trick.verb}"
    (none, none) => "Unasked"
  }
}

fn distractions(events: [Event]) -> List<Text> {
  var sentences = List<Text>()
  for sight, group in events.group_by(event => event.scene.sight) {
    if sight is some(seen) {
      sentences.push("Faced with {seen.label}, it {tally(group)}.")
    }
  }

  sentences
}

// The first time that a trick follows a word with no lure, and earns a treat, is worth a line.
fn firsts(earlier: [Event], events: [Event]) -> List<Text> {
  var known = Set.of(earlier.filter_map(event => feat(event))), sentences = List<Text>()
  for (word, trick) in events.filter_map(event => feat(event)) {
    if known.add((word, trick)) {
      sentences.push("Its first treat for {trick.doing} to \"{word}\" with no lure!")
    }
  }

  sentences
}

fn feat(event: Event) -> (Text, Action)? {
  if not event.was_treated or event.scene.lure is not none or not event.action.is_trick() {
    return none
  }

  (try event.scene.word, event.action)
}

fn payments(events: [Event]) -> Text {
  treated = events.filter(event => event.was_treated)
  if treated.is_empty() { return "No treats." }
  "It got a treat right after it {tally(treated)}."
}

// As in "sat twice and barked once".
fn tally(events: [Event]) -> Text {
  listed(
    events
      .group_by(event => event.action)
      .map((action, group) => "{action.did} {times(group.size)}")
  )
}

fn times(count: Int) -> Text {
  match count {
    1 => "once"
    2 => "twice"
    else => "{count} times"
  }
}
