# Notes

## Open questions about the spec
- **Can a puppy unlearn something without a treat?** The spec says that it learns only from what it noticed before a reward, so here it can't. Ignoring a habit changes nothing, and neither does time. A habit fades when a treat pays for something else in the same circumstances.
- **Is anything inborn?** The spec only says that words aren't. Here a puppy is born wanting to chase squirrels, follow food and so on. Those are ordinary associations, which the trainer reports and treats can wear down.
- **Should a game be saved?** The spec doesn't ask for it, so a game lasts one sitting.
- **Should moving the treats cost anything?** Here `pouch` and `pocket` take no turn. So a player can keep the treats hidden, type `pouch` just before each `treat`, and have neither the pouch as a cue nor a late treat. The alternative is to choose once for each outing.
- **Should a treat be late just after a lure?** Here it can be, though the lure was a treat in your hand. The alternative is that it's always prompt, which would favor owners who lure.
- **Does "more credit" mean for each cue, or in all?** Here it's for each cue. If the puppy sits for a word and a lure, and then sniffs while a treat is late, sitting can gain twice as much in all, since more was noticed with it. The alternative is to share a fixed credit among an action's cues.
- **Should the trainer's odds allow for the day's belonging?** Here they leave it out, and she says so. Every outing has one, and a trained hat can take 92% down to 69%. The alternative is to quote a range.

## Rules that must always hold
1. My puppy learns only when I give it a treat, and only about things that it noticed just before.
2. What it did last gets more credit for a treat than what it did earlier, but the earlier things get some.
3. A word means nothing until I've trained it, even if the word is "sit".
4. What the trainer tells me is what really drives my puppy's choices, with nothing left out of the odds.
5. I can't give more treats than I've been given, and a line that the game refuses costs me nothing.
6. The diary tells what really happened.
7. After twelve weeks comes the walk, and how it goes depends on how I trained.

## Other rules
**Choosing**
- The puppy's urge for each of its nine actions is a whim of 100, plus the strength of the link to it from each cue that's noticed. Its odds go by the cube of the urge.
- It's born with links from each distraction to one piece of mischief (700 to 1,000), from each lure to its trick (600), and from each place to sniffing (100, or 300 in the park).
- It always notices you, the place, a distraction, a lure and the pouch. It notices what else you wear or carry two times in three.
- With a distraction in view, it misses a word 22% of the time in week 1, falling to never in week 12 and on the walk. The game says when it does.
- A word that's heard is two cues: the word anywhere, and the word in that place.

**Learning**
- A treat credits the last three actions, by 5, 2 and 1. It doesn't reach back past another treat or into another outing, and a second treat for the same action is refused.
- A link gains credit × surprise × salience. Salience is 6 for a word in its place, 3 for a lure or the pouch, 2 for a word anywhere, a place or another belonging, and 1 for you or a distraction.
- Surprise is 1 to 10, and is the same for the whole treat. It's (1,200 − the latest action's lead over its strongest rival) ÷ 120.
- Each link that earns no credit, from a cue noticed with the latest action, loses a sixth, rounded up.
- One treat in four from the pocket comes late. The puppy acts once more first, which takes no turn and counts as its latest action. No word, lure, pouch or distraction is there at that moment.

**The trainer and the diary**
- For each word, her report gives its two strongest meanings, its strongest tie to a place, and the odds of its strongest meaning.
- She says that an action "pays" in that place if the puppy's urge for it is stronger there than in the park, and its odds there are at least 50%, and at least twice those in the park.
- The diary says "A first!" once for each word and trick: the first time that the puppy hears the word, does the trick with no lure, and gets a treat.
- The diary counts the turns on which a word was missed apart from those on which it was heard.

**The weeks**
- A week has two outings of eight turns. Leftover treats are kept. A lure needs a treat in stock, but doesn't use it up.
- The kitchen and lounge are open from week 1, the garden from 2, the street from 4, the field from 6 and the cafe from 8. Nobody trains in the park.
- The trainer comes at the start of each even week, and leaves at its first outing. She also stays after the walk.
- The walk has eight stages, with one try each, and no treats, lures, pouch or other belongings. Enter does nothing there, so that a stage isn't lost by accident.

**Typing**
- A word is anything without spaces. Case doesn't count, and nor do quotes, straight or not, or `! ? . , …` at its ends.
- A word that has been said on an outing can be typed alone, unless it's also a command. At home, a place's name always means the place.
- In a question for the trainer, the name of a place, a distraction or a belonging means that thing, even if it's also your word. To ask about the word, put `say` before it. If your word is a small one, such as "in", it counts only in a question that names no other.
- The game ends with exit code 0 on `quit` or at the end of input, 1 if input can't be read, and 2 for a bad option.
