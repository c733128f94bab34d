// What a puppy can do, and what there is for it to notice.

// The first four are the tricks that the park calls for. The rest come naturally.
pub table Action | verb: Str  | doing: Str   | did: Str {
  sit            | "sit"      | "sitting"    | "sat"
  down           | "lie down" | "lying down" | "lay down"
  come           | "come"     | "coming"     | "came"
  heel           | "heel"     | "heeling"    | "heeled"
  sniff          | "sniff"    | "sniffing"   | "sniffed"
  bark           | "bark"     | "barking"    | "barked"
  jump           | "jump up"  | "jumping up" | "jumped up"
  chase          | "chase"    | "chasing"    | "chased"
  snatch         | "snatch"   | "snatching"  | "snatched"
}

pub fn Action.is_trick(self) -> Bool { self is :sit | :down | :come | :heel }

// `bustle` is the percentage of turns that have a distraction. The park opens only when the weeks
// of training are over.
pub table Place | label: Str    | within: Str      | bustle: Int | first_week: Int {
  kitchen       | "the kitchen" | "in the kitchen" | 15          | 1
  lounge        | "the lounge"  | "in the lounge"  | 25          | 1
  garden        | "the garden"  | "in the garden"  | 35          | 2
  street        | "the street"  | "on the street"  | 50          | 4
  field         | "the field"   | "in the field"   | 55          | 6
  cafe          | "the cafe"    | "at the cafe"    | 65          | 8
  park          | "the park"    | "in the park"    | 100         | 13
}

pub fn Place.sights(self) -> List<Sight> {
  match self {
    :kitchen => [:food]
    :lounge => [:food, :child]
    :garden => [:squirrel, :child]
    :street => [:jogger, :dog, :bike]
    :field => [:squirrel, :jogger, :dog]
    :cafe => [:food, :child, :dog, :bike]
    :park => copy Sight.all
  }
}

// A distraction, and what it makes an untrained puppy want to do.
pub table Sight | label: Str     | instinct: Action | pull: Size {
  food          | "dropped food" | :snatch          | 900
  child         | "a child"      | :jump            | 700
  squirrel      | "a squirrel"   | :chase           | 1000
  jogger        | "a jogger"     | :chase           | 700
  dog           | "another dog"  | :bark            | 800
  bike          | "a bicycle"    | :bark            | 700
}

// Something about the player that was never meant as a signal.
pub table Detail | label: Str {
  pouch          | "your treat pouch"
  hat            | "your yellow hat"
  boots          | "your squeaky boots"
  keys           | "your jingling keys"
  coffee         | "your mug of coffee"
}

// One thing that a puppy can notice. It hears a word twice over: as the word itself, and as a
// sound that belongs to the place. Only the first goes with it to somewhere new.
pub type Cue =
  | you
  | place(Place)
  | sight(Sight)
  | detail(Detail)
  | lure(Action)
  | word(Text)
  | word_in(Text, Place)

pub fn Cue.is_word(self) -> Bool { self is :word(_) | :word_in(_, _) }

pub fn Cue.label(self) -> Text {
  match self {
    :you => "having you around"
    :place(place) => "being {place.within}"
    :sight(sight) => sight.label
    :detail(detail) => detail.label
    :lure(trick) => "your lure for {trick.name}"
    :word(word) => "\"{word}\" anywhere"
    :word_in(word, place) => "\"{word}\" {place.within}"
  }
}

// The circumstances of one moment.
pub data Scene {
  place: Place,
  sight: Sight? = none,
  details: List<Detail> = [],
  word: Text? = none,
  lure: Action? = none,
}

// Says whether a cue is really there to be noticed.
pub spec fn Scene.offers(self, cue: Cue) -> Bool {
  match cue {
    :you => true
    :place(place) => place == @place
    :sight(sight) => @sight == sight
    :detail(detail) => @details.has(detail)
    :lure(trick) => @lure == trick
    :word(word) => @word == word
    :word_in(word, place) => @word == word and place == @place
  }
}

// These are all the cues that it offers, and no others. It's spelled out so that loading a game can
// test it.
pub spec fn Scene.offers_just(self, cues: Set<Cue>) -> Bool {
  claim result == every cue: Cue { cues.has(cue) == @offers(cue) }

  (every cue in cues { @offers(cue) })
    and cues.has(:you)
    and cues.has(:place(@place))
    and (if @sight is some(sight) { cues.has(:sight(sight)) })
    and (every detail in @details { cues.has(:detail(detail)) })
    and (if @lure is some(trick) { cues.has(:lure(trick)) })
    and (if @word is some(word) { cues.has(:word(word)) and cues.has(:word_in(word, @place)) })
}

pub fn Scene.cues(self) -> Set<Cue> {
  var cues = Set<Cue>()
  cues.add(:you)
  cues.add(:place(@place))
  if @sight is some(sight) { cues.add(:sight(sight)) }
  cues.extend(@details.map(detail => Cue.detail(detail)))
  if @lure is some(trick) { cues.add(:lure(trick)) }
  if @word is some(word) {
    cues.add(:word(word))
    cues.add(:word_in(word, @place))
  }

  cues
}

// A scene's cues are all that it offers, and nothing else.
pub proof fn cues_are_what_is_there(scene: Scene, cue: Cue) {
  claim scene.cues().has(cue) == scene.offers(cue)
}

expect Scene { place: :garden, sight: :squirrel, word: "zib" }.cues().map(cue => cue.label()) == [
  "having you around",
  "being in the garden",
  "a squirrel",
  "\"zib\" anywhere",
  "\"zib\" in the garden",
]
