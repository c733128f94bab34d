# Notes

## Open questions about the spec
None.

## Rules that must always hold
1. My puppy learns only when I give it a treat, and only about things that it noticed just before.
2. What it did last gets more credit for a treat than what it did earlier, but the earlier things get some.
3. A word means nothing until I've trained it, even if the word is "sit".
4. What the trainer tells me is what really drives my puppy's choices, with nothing left out of the odds.
5. I can't give more treats than I've been given, and a line that the game refuses costs me nothing.
6. The diary tells what really happened.
7. After twelve weeks comes the walk, and how it goes depends on how I trained.
8. Stopping and coming back changes nothing. After any line, the loaded game gives the same replies to the same later lines as if I'd never stopped, luck included, with or without a seed.
9. I never lose a saved puppy: the file always holds a whole game, and saving never overwrites anything else, within the limits under "Other programs' files".
10. Loading gives me my own game or a refusal, never a different puppy.
11. The trainer never names a faint belief, unless I type `beliefs all`.
12. On the walk, typing one of my words alone either says it or uses no stage.
13. Every word that the game shows as mine, typed back after `say`, is that same word.
14. A game that I saved with an earlier version still loads. Its words keep their own meanings, and each is still said by the lines that said it before.

## Other rules
**Choosing**
- The puppy's urge for each of its nine actions is a whim of 100, plus the strength of the link to it from each cue that's noticed. Its odds go by the cube of the urge.
- It's born with links from each distraction to one piece of mischief (700 to 1,000), from each lure to its trick (600), and from each place to sniffing (100, or 300 in the park). These instincts are ordinary associations, which the trainer reports and treats can wear down.
- It always notices you, the place, a distraction, a lure and the pouch. It notices what else you wear or carry two times in three.
- With a distraction in view, it misses a word 22% of the time in week 1, falling to never in week 12 and on the walk. The game says when it does.
- A word that's heard is two cues: the word anywhere, and the word in that place.

**Learning**
- Nothing is unlearned without a treat. Ignoring a habit changes nothing, and neither does time.
- A treat credits the last three actions, by 5, 2 and 1. It doesn't reach back past another treat or into another outing, and a second treat for the same action is refused.
- Credit is compared cue for cue. An earlier action can gain more in all than the latest, if more was noticed with it.
- A link gains credit × surprise × salience. Salience is 6 for a word in its place, 3 for a lure or the pouch, 2 for a word anywhere, a place or another belonging, and 1 for you or a distraction.
- Surprise is 1 to 10, and is the same for the whole treat. It's (1,200 − the latest action's lead over its strongest rival) ÷ 120.
- Each link that earns no credit, from a cue noticed with the latest action, loses a sixth, rounded up.
- One treat in four from the pocket comes late. The puppy acts once more first, which takes no turn and counts as its latest action. No word, lure, pouch or distraction is there at that moment.
- A treat can be late after a lure, since the lure isn't the treat that's given.
- Moving the treats is free: `pouch` and `pocket` take no turn, even just before a treat.

**The trainer and the diary**
- A belief is faint if its strength is now 1 to 24, whether it's inborn or learned. It counts in the puppy's choices and in her odds like any other.
- Her report leaves faint beliefs out of each word's meanings, each list, and the counts in "and 3 more" and "2 other things". A list that's left empty has no heading.
- For each word, her report gives its two strongest meanings, its strongest tie to a place, and the odds of its strongest meaning. If its meanings anywhere are all faint, it "means very little by itself", and the odds are those of that tie's action.
- If all that a word means is faint, she says that it means very little, and gives no action or odds. She says "nothing" only of a word that has no meaning at all.
- In `ask` and the walk's mistakes, the faint reasons for an action are added up as one term, "faint beliefs", so that the sum still comes to the whole urge.
- `beliefs` leaves out the faint ones. If there are any, it ends by saying how many, and that `beliefs all` shows them. `beliefs all` lists every belief, and works whenever `beliefs` does.
- Her odds leave out the day's belonging, and she says so. `ask` can add it.
- She says that an action "pays" in that place if the puppy's urge for it is stronger there than in the park, and its odds there are at least 50%, and at least twice those in the park. She doesn't say it if only faint beliefs tie the action to that place, or to the word there.
- The diary says "A first!" once for each word and trick: the first time that the puppy hears the word, does the trick with no lure, and gets a treat.
- The diary counts the turns on which a word was missed apart from those on which it was heard.

**The weeks**
- A week has two outings of eight turns. Leftover treats are kept. A lure needs a treat in stock, but doesn't use it up.
- The kitchen and lounge are open from week 1, the garden from 2, the street from 4, the field from 6 and the cafe from 8. Nobody trains in the park.
- The trainer comes at the start of each even week, and leaves at its first outing. She also stays after the walk.
- The walk has eight stages, with one try each, and no treats, lures, pouch or other belongings. Enter does nothing there, so that a stage isn't lost by accident.

**Typing**
- A word is anything without spaces. Two spellings are one word if they differ only in case, in punctuation at their ends, in invisible characters, or in whether an accent is typed apart from its letter. That goes for `ask` too, and for the names of things in it.
- Punctuation is what Unicode classes as that, which has `#`, `*`, `@` and `-`, but not symbols such as `+`, `$` and `~`. Invisible characters are its default ignorable ones. A word with nothing else in it is refused.
- A word becomes yours when you first say it on an outing. From then on it's shown everywhere as you typed it that time, in lower case and without the punctuation at its ends. Any other word, on the walk or in `ask`, is shown in that way from the line that it's in.
- The turn on which a word becomes yours says that it's new, even if the puppy misses it.
- A mark that changes the direction of text is invisible too, so a word may have one, but it's never shown. In the puppy's name or a file's, it's refused.
- An earlier game keeps its words as it showed them, even "fuss" for "Fuß", ":)", or both "¡ven" and "ven". A spelling that fits several of them means the one that it meant before, or else the one with no punctuation at its ends, or else the first that was said.
- A word that has been said on an outing can be typed alone, unless it's also a command. At home, a place's name always means the place.
- `wait quietly` says nothing and watches, on any outing or walk. So does `wait`, except that on the walk it's refused if "wait" is one of your words.
- The game tells you that a word needs `say` when you first say it, in the walk's opening and in the reminder after `--load`. The opening never advises a line that would be refused.
- In a question for the trainer, the name of a place, a distraction or a belonging means that thing, even if it's also your word. To ask about the word, put `say` before it. If your word is a small one, such as "in", it counts only in a question that names no other.
- The game ends with exit code 0 on `quit` or at the end of input, 1 if input can't be read or a game can't be loaded, and 2 for a bad option, such as `--load` with `--seed`.
- Output that can't be written ends the game with code 101. If it's a pipe whose reader has gone, the game ends quietly instead, and a shell shows 141.

**Saving**
- At the first question, `save FILE` is the puppy's name, like any line but `help` and `quit`.
- FILE is the rest of the line after `save`, with its capitals and inner spaces. Quotes and `~` mean nothing special in it. `save` takes no turn.
- From then on the game is saved before each reply is shown. Without `save` or `--load`, nothing is written.
- `save FILE` is refused if anything but this game's current file is there, even an earlier file of the same game, or if it can't be written. A new file takes over, and the first is left as it stood.
- If a later save fails, the game says so after each line until one works. It fails if the file has been edited, replaced with something else or made read-only. A file that has been removed is made again.
- A kill in the middle of a save can leave a hidden draft beside the file, which the next save there removes.

**Other programs' files**

If another program gives a file the game's name, even in the middle of a save, that file keeps the name, whole, and the game says that it couldn't save. There are three limits, all in the instant when a save takes the name:
- On a disk that can't swap two names in one step, such as NFS, saving still works, but a file that arrives in that instant is replaced.
- If there's also a kill, a power cut, a disk error or a second such file in that instant, the file may be left under a hidden name in that folder, which begins with `.puppy-`. No save removes it.
- What a program writes into the game's own file can be lost, if it opened the file before that instant and writes in it or later.

**Coming back**
- A file that's missing, unreadable, cut short, damaged, not a saved game or open in another running program is refused, and left untouched.
- The reminder has the name, the week, your words and, before the walk, where the treats are. On an outing it adds the place, the day's belonging and the actions that are fresh in the puppy's mind. On the walk or after, it adds how many stages went right. It has nothing that you hadn't been shown.
- A game that's loaded through a symbolic link is saved in the file that the link leads to.

**Quitting**
- From the first outing until the walk is over, `quit` only warns unless the file holds the game as it stands. Another `quit` as the very next line leaves. Any other line in between, even a blank or refused one, brings the warning back.
- A player who has only rested gets no warning, even on the walk.
- The end of input always leaves at once, with no warning, and so does Ctrl-C.
