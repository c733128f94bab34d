// The puppy's mind: links from cues to actions, which are all that its choices depend on.
import bytes { Bytes }
import ./world { Action, Cue, Place, Scene, Sight }

// The urge that a puppy has to do anything at all, for no reason.
pub const whim = 100

// A treat's credit for the latest action, the one before it and the one before that. The latest
// outweighs the other two together, so it comes first even if they were the same.
const credit_by_age = [5, 2, 1]
const memory_span = 3

// A puppy expects its treat once an action leads all others by this much.
const sure_lead = 1200
pub const max_surprise = 10

// A treat for something else wears a link down by one part in this many.
const fade_divisor = 6

pub type Surprise = Int where 1 <= it <= max_surprise
pub type Strength = Int where it >= 0
pub data Link { cue: Cue, action: Action }

// Something that the puppy did, and all that it noticed as it did so.
pub data Memory { noticed: Set<Cue>, action: Action }

pub type Mind {
  pub readonly links: Map<Link, Strength>,
  pub readonly recent: List<Memory> = [],  // The latest is first.
  pub readonly treats_eaten: Size = 0,
}
  claim @recent.size <= memory_span
  // Nothing is learned without a treat.
  claim every method {
    @treats_eaten > old @treats_eaten or identical(@links, old @links)
  }

pub Mind is Bytes

pub fn Mind.new() -> Mind {
  // No word is inborn.
  claim every link: Link {
    if link.cue.is_word() { result.strength(link) == 0 }
  }

  var links = Map<Link, Strength>()
  for sight in Sight.all {
    links[Link { cue: :sight(sight), action: sight.instinct }] = sight.pull
  }

  for place in Place.all {
    links[Link { cue: :place(place), action: :sniff }] = if place == :park { 300 } else { 100 }
  }

  for action in Action.all {
    if action.is_trick() { links[Link { cue: :lure(action), action }] = 600 }
  }

  Mind { links }
}

pub fn Mind.strength(self, link: Link) -> Strength { @links.get(link) else 0 }

pub fn Mind.urge(self, noticed: Set<Cue>, action: Action) -> Int {
  claim result >= whim

  whim + noticed.keys().sum(cue => @strength(Link { cue, action }))
}

// Saying an untrained word is the same as saying nothing.
pub proof fn untrained_word_does_nothing(mind: Mind, scene: Scene, word: Text, action: Action) {
  require scene.word is none
  require mind.strength(Link { cue: :word(word), action }) == 0
  require mind.strength(Link { cue: :word_in(word, scene.place), action }) == 0

  claim mind.urge(Scene { ..scene, word }.cues(), action) == mind.urge(scene.cues(), action)
}

// So it leaves the odds of every action as they were.
pub proof fn untrained_word_leaves_the_odds(mind: Mind, scene: Scene, word: Text) {
  require scene.word is none
  require every action: Action {
    mind.strength(Link { cue: :word(word), action }) == 0
      and mind.strength(Link { cue: :word_in(word, scene.place), action }) == 0
  }

  claim mind.raffle(Scene { ..scene, word }.cues()) == mind.raffle(scene.cues())
  prove every action: Action {
    mind.urge(Scene { ..scene, word }.cues(), action) == mind.urge(scene.cues(), action)
  } by {
    untrained_word_does_nothing(mind, scene, word, action)
  }
}

// A choice is a raffle, in which each action holds some tickets. Cubing the urge makes a clear
// favorite nearly certain, and leaves a close call open.
pub fn Mind.tickets(self, noticed: Set<Cue>, action: Action) -> Int {
  claim result > 0

  urge = @urge(noticed, action)
  urge * urge * urge
}

// Each action's tickets, in the order of `Action.all`.
pub fn Mind.raffle(self, noticed: Set<Cue>) -> List<Int> {
  Action.all.map(action => @tickets(noticed, action))
}

// Returns the action that holds the ticket that was drawn.
pub fn Mind.choose(self, noticed: Set<Cue>, drawn: Int) -> Action {
  require 0 <= drawn < @raffle(noticed).sum()

  // Each action wins on exactly as many draws as it has tickets.
  claim @raffle(noticed)[..Int(result)].sum() <= drawn
  claim drawn < @raffle(noticed)[..Int(result)].sum() + @tickets(noticed, result)

  Action.all[holder(@raffle(noticed), drawn)]
}

fn holder(raffle: [Int], drawn: Int) -> Int {
  require drawn >= 0
  claim 0 <= result < raffle.size
  claim raffle[..result].sum() <= drawn < raffle[..result].sum() + raffle[result]

  var passed = 0
  for at, tickets in raffle {
    if drawn < passed + tickets { return at }
    passed += tickets
  }

  panic("the ticket that was drawn isn't in the raffle")
}

pub fn Mind.remember(edit self, take memory: Memory) {
  claim @recent == [old memory] + (old @recent).first_items(2)

  @recent.insert(0, memory)
  @recent.truncate(memory_span)
}

pub fn Mind.forget_recent(edit self) {
  claim @recent.is_empty()

  @recent.clear()
}

// A treat that the puppy was sure of teaches it little. That's how a lure or a familiar room, by
// making it sure, can keep it from ever learning the word.
pub fn Mind.surprise(self) -> Surprise {
  require not @recent.is_empty()

  latest = @recent[0]
  var rival = 0
  for action in Action.all {
    if action != latest.action { rival = max(rival, @urge(latest.noticed, action)) }
  }

  lead = @urge(latest.noticed, latest.action) - rival
  ((sure_lead - lead) * max_surprise / sure_lead).clamp(1, max_surprise)
}

// How much a cue stands out to a puppy.
fn salience(cue: Cue) -> Int {
  match cue {
    :word_in(_, _) => 6
    :lure(_) | :detail(:pouch) => 3
    :word(_) | :place(_) | :detail(_) => 2
    :you | :sight(_) => 1
  }
}

fn credit(recent: [Memory], link: Link) -> Int {
  require recent.size <= memory_span

  var total = 0
  for age in 0..memory_span {
    if recent.get(age) is some(memory)
        and memory.action == link.action
        and memory.noticed.has(link.cue) {
      total += credit_by_age[age]
    }
  }

  total
}

// What a link's strength becomes when a treat follows these memories.
fn relearned(strength: Strength, link: Link, recent: [Memory], surprise: Surprise) -> Strength {
  require 1 <= recent.size <= memory_span
  claim result == strength_by_rule(strength, link, recent, surprise)

  earned = credit(recent, link)
  if earned > 0 { return strength + earned * surprise * salience(link.cue) }
  if recent[0].noticed.has(link.cue) { return strength - strength.ceil_div(fade_divisor) }
  strength
}

spec fn is_credited(recent: [Memory], age: Int, link: Link) -> Bool {
  0 <= age < recent.size and recent[age].action == link.action and recent[age].noticed.has(link.cue)
}

spec fn strength_by_rule(strength: Int, link: Link, recent: [Memory], surprise: Int) -> Int {
  earned = (if is_credited(recent, 0, link) { 5 } else { 0 })
    + (if is_credited(recent, 1, link) { 2 } else { 0 })
    + (if is_credited(recent, 2, link) { 1 } else { 0 })
  if earned > 0 { return strength + earned * surprise * salience(link.cue) }
  if recent.size > 0 and recent[0].noticed.has(link.cue) { strength * 5 / 6 } else { strength }
}

spec fn gain(before: Mind, after: Mind, link: Link) -> Int {
  after.strength(link) - before.strength(link)
}

// Gives the puppy a treat, which uses up its recent memories.
pub fn Mind.reward(edit self) {
  require not @recent.is_empty()

  // It learns nothing about a cue that it hadn't just noticed.
  claim every link: Link {
    if gain(old self, self, link) != 0 { (old @recent).any(memory => memory.noticed.has(link.cue)) }
  }

  // A link grows if, and only if, it has just done that action while noticing that cue.
  claim every link: Link {
    (gain(old self, self, link) > 0)
      == (old @recent).any(memory => memory.action == link.action and memory.noticed.has(link.cue))
  }

  // Through any cue, an action gains more than one that it hasn't done since.
  claim every age, memory in old @recent {
    every link: Link {
      if memory.noticed.has(link.cue)
          and (old @recent)[..age + 1].all(since => since.action != link.action) {
        gain(old self, self, Link { ..link, action: memory.action }) > gain(old self, self, link)
      }
    }
  }

  claim @recent.is_empty() and @treats_eaten == old @treats_eaten + 1

  @links = @links_after_treat(@surprise())
  @recent.clear()
  @treats_eaten += 1
}

fn Mind.links_after_treat(self, surprise: Surprise) -> Map<Link, Strength> {
  require not @recent.is_empty()
  claim every link: Link {
    (result.get(link) else 0) == strength_by_rule(@strength(link), link, @recent, surprise)
  }

  var links = @links
  touched = links_in_mind(@recent)
  for at, link in touched {
    invariant every other: Link {
      (links.get(other) else 0)
        == if touched[..at].has(other) {
          strength_by_rule(@strength(other), other, @recent, surprise)
        } else {
          @strength(other)
        }
    }

    links[link] = relearned(@strength(link), link, @recent, surprise)
  }

  links
}

// Every link from a cue in these memories.
fn links_in_mind(recent: [Memory]) -> List<Link> {
  claim every link: Link {
    if recent.any(memory => memory.noticed.has(link.cue)) { result.has(link) }
  }

  var links = List<Link>()
  for memory in recent { links.append(links_from(memory.noticed.keys())) }

  links
}

// The links from these cues to every action.
fn links_from(cues: [Cue]) -> List<Link> {
  claim every link: Link {
    if cues.has(link.cue) { result.has(link) }
  }

  var links = List<Link>()
  for at, cue in cues {
    invariant every link: Link {
      if cues[..at].has(link.cue) { links.has(link) }
    }

    for action in Action.all { links.push(Link { cue, action }) }
  }

  links
}
