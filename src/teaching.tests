// Teaches a puppy by hand, with no outing and no luck, for the tests of several modules.
import ./mind { Memory, Mind }
import ./world { Action, Cue }

// The puppy does this while it notices these cues, and gets no treat yet.
pub fn act(edit mind: Mind, action: Action, noticed: Set<Cue>) {
  mind.remember(Memory { noticed, action })
}

// The puppy acts and gets a treat, that many times over.
pub fn pay_for(edit mind: Mind, action: Action, noticed: Set<Cue>, times: Int = 1) {
  for _ in 0..times {
    act(edit mind, action, noticed)
    mind.reward()
  }
}

// This puppy is all but certain to sit if it notices these cues, and nothing else makes it want to.
pub fn sits_for(cues: Set<Cue>) -> Mind {
  var mind = Mind()
  pay_for(edit mind, :sit, cues, times: 2000)
  mind
}
