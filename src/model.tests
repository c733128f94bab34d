// A plain puppy, written from the rules in NOTES.md, for the tests to compare the real one with.
// Model must call nothing in mind.stet or insight.stet, nor Scene.cues, or it would share their
// slips.
import ./mind { Memory, Mind }
import ./outing { Event }
import ./world { Action, Cue, Detail, Place, Scene, Sight }

// `strengths` has only the links that are above 0.
pub data Model { strengths: Map<(Cue, Action), Int> }

pub fn Model.new() -> Model {
  var strengths = Map<(Cue, Action), Int>()
  strengths[(:sight(:squirrel), :chase)] = 1000
  strengths[(:sight(:food), :snatch)] = 900
  strengths[(:sight(:dog), :bark)] = 800
  strengths[(:sight(:child), :jump)] = 700
  strengths[(:sight(:jogger), :chase)] = 700
  strengths[(:sight(:bike), :bark)] = 700
  for trick in [Action.sit, :down, :come, :heel] { strengths[(:lure(trick), trick)] = 600 }
  for place in Place.all { strengths[(:place(place), :sniff)] = 100 }
  strengths[(:place(:park), :sniff)] = 300
  Model { strengths }
}

// Each cue in the scene, with its salience.
pub fn saliences(scene: Scene) -> Map<Cue, Int> {
  var cues = Map<Cue, Int>()
  cues[:you] = 1
  cues[:place(scene.place)] = 2
  if scene.sight is some(sight) { cues[:sight(sight)] = 1 }
  for detail in scene.details {
    cues[:detail(detail)] = if detail == :pouch { 3 } else { 2 }
  }

  if scene.lure is some(trick) { cues[:lure(trick)] = 3 }
  if scene.word is some(word) {
    cues[:word(word)] = 2
    cues[:word_in(word, scene.place)] = 6
  }

  cues
}

pub fn Model.strength(self, cue: Cue, action: Action) -> Int {
  @strengths.get((cue, action)) else 0
}

pub fn Model.is_faint(self, cue: Cue, action: Action) -> Bool { 1 <= @strength(cue, action) <= 24 }

pub fn Model.urge(self, noticed: Scene, action: Action) -> Int {
  100 + saliences(noticed).keys().sum(cue => @strength(cue, action))
}

pub fn Model.percent(self, noticed: Scene, action: Action) -> Int {
  whole = Action.all.sum(each => @urge(noticed, each).pow(3))
  (100.0 * F64(@urge(noticed, action).pow(3)) / F64(whole)).round().to_int_clamped(0, 100)
}

// Pays for these events, which are all since the last treat or the start of the outing, in order.
pub fn Model.treat(edit self, events: [Event]) {
  latest = events[events.size - 1]
  rivals = Action.all.filter(action => action != latest.action)
  lead = @urge(latest.noticed, latest.action)
    - (rivals.map(action => @urge(latest.noticed, action)).max() else panic("there are rivals"))
  surprise = ((1200 - lead) / 120).clamp(1, 10)

  var credited = Set<(Cue, Action)>()
  for age, event in events.last_items(3).reversed() {
    for cue, salience in saliences(event.noticed) {
      @strengths.get_or_insert((cue, event.action), 0) += [5, 2, 1][age] * surprise * salience
      credited.add((cue, event.action))
    }
  }

  for link, strength in copy @strengths {
    if saliences(latest.noticed).has(link.0) and not credited.has(link) {
      @strengths[link] = strength - (strength + 5) / 6
    }
  }

  @strengths.retain((_, strength) => strength > 0)
}

// What the real mind believes, in the model's form.
pub fn strengths_in(mind: Mind) -> Map<(Cue, Action), Int> {
  var strengths = Map<(Cue, Action), Int>()
  for link, strength in mind.links {
    if strength > 0 { strengths[(link.cue, link.action)] = strength }
  }

  strengths
}

// There are only two words, so that lessons often share one.
pub type Word = zib | plop

// Some things that the puppy did, the last of which earned a treat, that many times over.
pub data Lesson { earlier: Earlier, paid: Deed, times: Times }
pub data Deed { action: Action, setting: Setting }
pub data Setting { place: Place, sight: Sight?, detail: Detail?, word: Word?, lure: Action? }
pub type Earlier = List<Deed> where it.size <= 3
pub type Times = Int where 1 <= it <= 6
pub type Lessons = List<Lesson> where it.size <= 20

pub fn Setting.scene(self) -> Scene {
  Scene {
    place: @place,
    sight: @sight,
    details: if @detail is some(detail) { [detail] } else { [] },
    word: @word.map(word => copy word.name),
    lure: @lure,
  }
}

// Gives the same lessons to a real mind and to a model.
pub fn taught(lessons: [Lesson]) -> (Mind, Model) {
  var mind = Mind(), model = Model()
  for lesson in lessons {
    events = (lesson.earlier + [lesson.paid]).map(deed => {
      Event { scene: deed.setting.scene(), noticed: deed.setting.scene(), action: deed.action }
    })

    for _ in 0..lesson.times {
      for event in events {
        mind.remember(Memory { noticed: event.noticed.cues(), action: event.action })
      }

      mind.reward()
      model.treat(events)
    }
  }

  (mind, model)
}
