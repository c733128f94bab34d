# Notes

## Open questions about the spec
- **Can a puppy unlearn something without a treat?** The spec says that it learns only from what it noticed before a reward, so here it can't. Ignoring a habit changes nothing, and neither does time. A habit fades when a treat pays for something else in the same circumstances.
- **Is anything inborn?** The spec only says that words aren't. Here a puppy is born wanting to chase squirrels, follow food and so on. Those are ordinary associations, which the trainer reports and treats can wear down.
- **Should a game be saved?** The spec doesn't ask for it, so a game lasts one sitting.

## Rules that must always hold
1. My puppy learns only when I give it a treat, and only about things that it noticed just before.
2. What it did last gets more credit for a treat than what it did earlier, but the earlier things get some.
3. A word means nothing until I've trained it, even if the word is "sit".
4. What the trainer tells me is what really drives my puppy's choices, with nothing left out of the odds.
5. I can't give more treats than I've been given, and a line that the game refuses costs me nothing.
6. The diary tells what really happened.
7. After twelve weeks comes the walk, and how it goes depends on how I trained.
