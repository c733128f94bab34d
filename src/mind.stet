// The puppy's mind: links from cues to actions, which are all that its choices depend on.
import ./world { Action, Cue, Place, Sight }

// The urge that a puppy has to do anything at all, for no reason.
pub const whim = 100

pub type Strength = Int where it >= 0
pub data Link { cue: Cue, action: Action }

pub type Mind { pub readonly links: Map<Link, Strength> }

pub fn Mind.new() -> Mind {
  // No word is inborn.
  claim every link: Link {
    if link.cue.is_word() { result.strength(link) == 0 }
  }

  var links = Map<Link, Strength>()
  for sight in Sight.all {
    links[Link { cue: :sight(sight), action: sight.instinct }] = sight.pull
  }

  for place in Place.all {
    links[Link { cue: :place(place), action: :sniff }] = if place == :park { 300 } else { 100 }
  }

  for action in Action.all {
    if action.is_trick() { links[Link { cue: :lure(action), action }] = 600 }
  }

  Mind { links }
}

pub fn Mind.strength(self, link: Link) -> Strength { @links.get(link) else 0 }

pub fn Mind.urge(self, noticed: Set<Cue>, action: Action) -> Int {
  claim result >= whim

  whim + noticed.keys().sum(cue => @strength(Link { cue, action }))
}

// A choice is a raffle, in which each action holds some tickets. Cubing the urge makes a clear
// favorite nearly certain, and leaves a close call open.
pub fn Mind.tickets(self, noticed: Set<Cue>, action: Action) -> Int {
  claim result > 0

  urge = @urge(noticed, action)
  urge * urge * urge
}

// Each action's tickets, in the order of `Action.all`.
pub fn Mind.raffle(self, noticed: Set<Cue>) -> List<Int> {
  Action.all.map(action => @tickets(noticed, action))
}

// Returns the action that holds the ticket that was drawn.
pub fn Mind.choose(self, noticed: Set<Cue>, drawn: Int) -> Action {
  require 0 <= drawn < @raffle(noticed).sum()

  // Each action wins on exactly as many draws as it has tickets.
  claim @raffle(noticed)[..Int(result)].sum() <= drawn
  claim drawn < @raffle(noticed)[..Int(result)].sum() + @tickets(noticed, result)

  Action.all[holder(@raffle(noticed), drawn)]
}

fn holder(raffle: [Int], drawn: Int) -> Int {
  require drawn >= 0
  claim 0 <= result < raffle.size
  claim raffle[..result].sum() <= drawn < raffle[..result].sum() + raffle[result]

  var passed = 0
  for at, tickets in raffle {
    invariant passed == raffle[..at].sum() and passed <= drawn

    if drawn < passed + tickets { return at }
    passed += tickets
  }

  panic("the ticket that was drawn isn't in the raffle")
}
