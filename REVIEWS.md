# Reviews

## 2027-01-07, at f9f531b
No bug found.

### What I tried
- 600 random whole games, with words such as "home", "in" and "say", late treats and refused lines. None panicked. In 4,200 reports, each word's strengths, counts and odds matched a separate calculation from `beliefs all`. `beliefs` left out just the faint ones, and the sums for the walk's mistakes added up. 25 of the games were stopped at a random line, loaded, and gave the same replies from there on.
- Words and names in other scripts, with emoji, control characters and odd quotes. A word of 5 MB, saved and loaded in 2 seconds. The largest and smallest seeds.
- File names with dashes, quotes, tabs, dots and 255 bytes, and loading each by the line that the game gives. A file that's cut short, moved, linked, or replaced by another game while in use. Chains of links, the file as the program's own input, and the program piped into itself.
- 150 kills during saves, after each of which the game loaded. 40 rounds of four programs loading one file at once, of which just one got it each time.
- Not tried: a read-only file or folder, since I ran as a user who may write anything, and power cuts.

### For the owner to decide
README.md or NOTES.md allows each of these, but they could hurt a player.
1. **A save can replace another program's file.** I renamed a file holding "milk" over `p` while `--load p` was saving nonstop. In 16 of 1,500 tries, the file ended up holding the game, and "milk" was gone. README.md names this gap, but rule 9 in NOTES.md says "never". It's unlikely at typing speed. Is that good enough?
2. **If my word is "wait", the walk can cost me a stage.** With `--seed 1`, type `Pip` / `go kitchen` / `lure sit wait` / `treat` / `home`, then `rest` twelve times. The walk says "type wait to leave it to Pip. Your words: wait." Typing `wait` gives "You watch.", and uses the stage's one try with no word said. The only reminder to type `say wait` came in week 1, and "wait" is a likely word for a dog. Should the walk, and the reminder after `--load`, say it again?
3. **Some punctuation makes a new word, with no warning.** `say ¡ven!` and `say ven` teach two words, "¡ven" and "ven". `！` and `。` stay part of a word too. NOTES.md lists only quotes and `! ? . , …`. Should these count as well?

I also saw these gaps, which the owner has already accepted. An earlier action can gain more in all: with `--seed 1`, `go kitchen` / `lure sit zib` / `wait` / `treat` gives 380 to sitting, and 300 to lying down, which came last. The end of input drops an unsaved game with no warning, and so does `quit` for a player who has only rested. `save p` at the first question is a name.

## 2027-01-07, at 1f5c2e4
No bug found. I looked where the review above didn't.

### What I tried
- 300 random whole games, with 9,825 treats, against a model that I wrote from NOTES.md. The game doesn't show whether the day's belonging was noticed, so the model allowed both. It matched `beliefs all` and the lists of accidental cues and bad habits at all 2,100 visits of the trainer. It also matched 10,500 answers to `ask`, and 7,200 diary pages, apart from their line of mood.
- The same games in the program from before faint beliefs were left out. Each ended in the same saved file, byte for byte. So did 60 that the old program saved at a random line, and the new one finished. I tried the ticket's eight cases too.
- 400 carefully played games. The trainer said that an action "pays" in a place just when NOTES.md says. On the walks, 2,571 stages went right where the beliefs predict 2,591, which is within chance.
- Files and folders that are read-only or unreadable, in a process that had given up its right to ignore their modes. Limits on file size and on open files. A folder renamed during play, an older backup copied over the file, and hard links. Each failed save was told of, and the last good one loaded. A private file stayed private.
- 60 kills that each left a draft, in first and later saves. The next save removed it every time.
- A real terminal, with Ctrl-C, Ctrl-D, an arrow key and a hangup. Closed input, closed or full output, and CR LF. No saved game was harmed. Output that can't be written ends the game with code 101, which NOTES.md doesn't list.
- Not tried: power cuts, and a disk that's really full.

### For the owner to decide
The three questions above are still open. Here are two more.
1. **Some spellings of a word make a new one, with no warning.** With `--seed 3`, type `Pip` / `go kitchen` / `lure sit bırak` / `treat` / `say BIRAK` / `home` / `rest`. The trainer says that "bırak" means sit, and "birak" means nothing, though in Turkish they differ only in case. NOTES.md says that case doesn't count, but in English the capital I is an i, so I don't call it a bug. "❤️" and "❤" are two words as well, and differ only by an invisible mark. Words can also be shown respelled: "Fuß" as "fuss", and "κάτσες" as "κάτσεσ". Should the game say when a word is new, and show it as it was first typed?
2. **Ctrl-C drops an unsaved game at once.** `quit` warns first. NOTES.md says that the end of input doesn't, but says nothing of Ctrl-C, which a player may press just to clear a line. A game that has a file loses nothing. Should it warn as `quit` does?
