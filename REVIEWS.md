# Reviews

## 2027-01-07, at f9f531b
No bug found.

### What I tried
- 600 random whole games, with words such as "home", "in" and "say", late treats and refused lines. None panicked. In 4,200 reports, each word's strengths, counts and odds matched a separate calculation from `beliefs all`. `beliefs` left out just the faint ones, and the sums for the walk's mistakes added up. 25 of the games were stopped at a random line, loaded, and gave the same replies from there on.
- Words and names in other scripts, with emoji, control characters and odd quotes. A word of 5 MB, saved and loaded in 2 seconds. The largest and smallest seeds.
- File names with dashes, quotes, tabs, dots and 255 bytes, and loading each by the line that the game gives. A file that's cut short, moved, linked, or replaced by another game while in use. Chains of links, the file as the program's own input, and the program piped into itself.
- 150 kills during saves, after each of which the game loaded. 40 rounds of four programs loading one file at once, of which just one got it each time.
- Not tried: a read-only file or folder, since I ran as a user who may write anything, and power cuts.

### For the owner to decide
README.md or NOTES.md allows each of these, but they could hurt a player.
1. **A save can replace another program's file.** I renamed a file holding "milk" over `p` while `--load p` was saving nonstop. In 16 of 1,500 tries, the file ended up holding the game, and "milk" was gone. README.md names this gap, but rule 9 in NOTES.md says "never". It's unlikely at typing speed. Is that good enough?
2. **If my word is "wait", the walk can cost me a stage.** With `--seed 1`, type `Pip` / `go kitchen` / `lure sit wait` / `treat` / `home`, then `rest` twelve times. The walk says "type wait to leave it to Pip. Your words: wait." Typing `wait` gives "You watch.", and uses the stage's one try with no word said. The only reminder to type `say wait` came in week 1, and "wait" is a likely word for a dog. Should the walk, and the reminder after `--load`, say it again?
3. **Some punctuation makes a new word, with no warning.** `say ¡ven!` and `say ven` teach two words, "¡ven" and "ven". `！` and `。` stay part of a word too. NOTES.md lists only quotes and `! ? . , …`. Should these count as well?

I also saw these gaps, which the owner has already accepted. An earlier action can gain more in all: with `--seed 1`, `go kitchen` / `lure sit zib` / `wait` / `treat` gives 380 to sitting, and 300 to lying down, which came last. The end of input drops an unsaved game with no warning, and so does `quit` for a player who has only rested. `save p` at the first question is a name.
