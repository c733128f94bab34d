# Notes

## Open questions about the spec
None.

## Rules that must always hold
1. My puppy learns only when I give it a treat, and only about things that it noticed just before. Ignoring a habit changes nothing, and neither does time.
2. Cue for cue, what it did last gets more credit for a treat than what it did earlier, but the earlier things get some.
3. A word means nothing until I've trained it, even if the word is "sit".
4. What the trainer tells me is what really drives my puppy's choices. She leaves nothing out of the odds, but never names a faint belief unless I type `beliefs all`.
5. I can't give more treats than I've been given, and a line that the game refuses costs me nothing.
6. The diary tells what really happened.
7. After twelve weeks comes the walk, and how it goes depends on how I trained.
8. Loading gives me my own game or a refusal, never a different puppy. After any line, the loaded game gives the same replies to the same later lines as if I'd never stopped, luck included, with or without a seed.
9. I never lose a saved puppy: the file always holds a whole game, and saving never overwrites anything else, within the limits under "Saving" in README.md.
10. A game that I saved with an earlier version still loads. Its words keep their own meanings, and each is still said by the lines that said it before.
11. Every word that the game shows as mine, typed back after `say`, is that same word.
12. On the walk, typing one of my words alone either says it or uses no stage.

## Other rules
**Choosing**
- The puppy's urge for each of its nine actions is a whim of 100, plus the strength of the link to it from each cue that's noticed. Its odds go by the cube of the urge.
- It's born with links from each distraction to one piece of mischief (700 to 1,000), from each lure to its trick (600), and from each place to sniffing (100, or 300 in the park). These instincts are ordinary beliefs, which the trainer reports and treats can wear down.
- It notices what you wear or carry, apart from the pouch, two times in three.
- With a distraction in view, it misses a word 22% of the time in week 1, falling to never in week 12. The game says when it does.
- A word that's heard is two cues: the word anywhere, and the word in that place.

**Learning**
- A treat credits the last three actions, by 5, 2 and 1. A second treat for the same action is refused.
- A link gains credit × surprise × salience. Salience is 6 for a word in its place, 3 for a lure or the pouch, 2 for a word anywhere, a place or another belonging, and 1 for you or a distraction.
- Surprise is 1 to 10, and is the same for the whole treat. It's (1,200 − the latest action's lead over its strongest rival) ÷ 120.
- Each link that earns no credit, from a cue noticed with the latest action, loses a sixth, rounded up.
- One treat in four from the pocket comes late, even after a lure. The puppy acts once more first, which takes no turn and counts as its latest action.

**The trainer and the diary**
- Her report leaves faint beliefs, whether inborn or learned, out of the counts in "and 3 more" and "2 other things". A list that's left empty has no heading.
- For each word, her report gives its two strongest meanings, its strongest tie to a place, and the odds of its strongest meaning. If its meanings anywhere are all faint, it "means very little by itself", and the odds are those of that tie's action. If its ties are all faint too, it "means very little", with no action or odds. Only a word with no meaning at all "means nothing".
- Her odds leave out the day's belonging, and she says so. `ask` can add it.
- She says that an action "pays" in that place if the puppy's urge for it is stronger there than in the park, and its odds there are at least 50%, and at least twice those in the park. She doesn't say it if only faint beliefs tie the action to that place, or to the word there.
- The diary says "A first!" once for each word and trick: the first time that the puppy hears the word, does the trick with no lure, and gets a treat.
- The diary counts the turns on which a word was missed apart from those on which it was heard.

**The weeks**
- A week has two outings of eight turns. Leftover treats are kept. A lure needs a treat in stock, but doesn't use it up. `pouch`, `pocket` and `save` take no turn.
- The kitchen and lounge are open from week 1, the garden from 2, the street from 4, the field from 6 and the cafe from 8. Nobody trains in the park.
- The trainer comes at the start of each even week, and leaves at its first outing. She also stays after the walk. `beliefs`, `beliefs all` and `ask` work just while she's there.
- Each stage of the walk gets one try. Enter does nothing there, so that a stage isn't lost by accident.

**Typing**
- At the first question, any line but `help` and `quit` is the puppy's name, even `save FILE`.
- A word is anything without spaces. It makes no difference whether an accent is typed apart from its letter. The rules for spellings hold in `ask` too, and for the names of things in it.
- Punctuation is what Unicode classes as that, so "c#" is the word "c". It has `#`, `*`, `@` and `-`, but not symbols such as `+`, `$` and `~`. Invisible characters are Unicode's default ignorable ones. A word with nothing else in it is refused.
- A mark that changes the direction of text is invisible too, so a word may have one, but it's never shown. In the puppy's name or a file's, it's refused.
- A word becomes yours, and is called new, when you first say it on an outing, even if the puppy misses it. One that's first used on the walk or in `ask` doesn't become yours, and is shown as if it were new in that line.
- An earlier game keeps its words as it showed them, even "fuss" for "Fuß", ":)", or both "¡ven" and "ven". A spelling that fits several of them means the one that it meant before, or else the one with no punctuation at its ends, or else the first that was said.
- One of your words can be typed alone, but at home a place's name always means the place.
- The game tells you that a word needs `say` when you first say it, in the walk's opening and in the reminder after `--load`. The opening never advises a line that would be refused.
- On an outing, `wait` and `wait quietly` both say nothing and watch, whatever your words are.
- In a question for the trainer, the name of a place, a distraction or a belonging means that thing, even if it's also your word. To ask about the word, put `say` before it. If your word is a small one, such as "in", it counts only in a question that names no other.

**Saving and coming back**
- FILE is the rest of the line after `save`, with its capitals and inner spaces. Quotes and `~` mean nothing special in it.
- `save FILE` is refused if anything but this game's current file is there, even an earlier file of the same game, or if it can't be written. A new file takes over, and the first is left as it stood.
- A later save fails if the file has been edited, replaced with something else or made read-only. A file that has been removed is made again.
- A kill in the middle of a save can leave a hidden draft beside the file, which the next save there removes.
- `--load` also refuses a file that's unreadable or cut short, and leaves untouched any that it refuses. A game that's loaded through a symbolic link is saved in the file that the link leads to.
- The reminder has the name, the week, your words and, before the walk, where the treats are. On an outing it adds the place, the day's belonging and the actions that are fresh in the puppy's mind. On the walk or after, it adds how many stages went right. It has nothing that you hadn't been shown.

**Leaving**
- After its warning, `quit` leaves only as the very next line. Any other line in between, even a blank or refused one, brings the warning back. There's no warning for a player who has only rested, even on the walk, or at the end of input, or on Ctrl-C.
- The game ends with exit code 0 on `quit` or at the end of input, 1 if input can't be read, 2 for a bad option, such as `--load` with `--seed`, and 101 if output can't be written. If the output is a pipe whose reader has gone, the game ends quietly instead, and a shell shows 141.
