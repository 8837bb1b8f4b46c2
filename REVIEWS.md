# Reviews

## 2027-01-07, of 441a6cc

I found one small bug, on the screen, and none in the words, the coins, taking back or loading.

### Bug
**On a narrow terminal, the history under the map loses a change's number.**
- Input: at 60 by 20, start with `--seed 7`, press Enter, and pass to the year 1000 with no moves.
  Dismiss the verdict, and press ↓ 28 times, to "home" in Alder.
- Right answer: the steps of 830 and 985 end in "(2)", as they do at 80 by 24. NOTES.md says "Where the
  history under the map has no room for a name, it shortens the wording and keeps the number", and sets
  no width for that. The map is meant to work down to 60 by 20.
- What it did: it shows `830 Alder fuoidüje   … (…` and `985 Alder pauoidüja  … (…`. In that year, 5 of
  Alder's 100 words lack a whole number at 60 columns that they have at 80.

### For the owner to decide
Each of these keeps to the rules as they're written, but could hurt a player. All begin with `--seed 7`.
1. **A save replaces the last file unasked, even if it now holds another game.** I loaded one file of
   the year 50 in two terminals. I played the first to 550 and saved, and then the second to 55 and
   saved. Neither asked, `q` in the first quit at once, and its 500 years were gone. A different game
   that I had moved to the last file's name was replaced in the same way, and so was a text file.
   Should it ask if the file has changed since?
2. **`q` quits at once, even when a failed save has just shown that the file is gone.** I saved as
   `usb/x.game`, removed `usb`, and pressed `w` and Enter, which said "Can't save: no such file or
   folder". Then `q` quit with no question, and there was no copy of the game.
3. **While the clock runs, a slip can be taken back for a second at most**, at the usual pace. This is
   the open question in NOTES.md. In 200 I founded a market in Alder, pressed Space, and closed the
   market with `m`. After 1.3 seconds the news still said "The market in Alder has closed", but `u`
   said "Too late". That's the slip that the ticket describes. Going back and pressing `r` drops all the
   other moves of that year too, and the notice doesn't mention `r`.
4. **A game that's left running takes far more memory than README.md's 25 MB for 5,000 years suggests.**
   It took 113 MB at 20,000 years, 429 MB at 50,000 and 3 GB at 150,000, which then took 31 seconds to
   load. The clock would get there in 50 minutes at the fastest pace, or about 8 hours at the usual one.

### What I tried
All of it was in the built program, on a terminal.
- 150 random games with moves, refusals, `u`, looking back, playing on, and keys on other pages and under
  dialogs, at three sizes. Each saved the same bytes as the program from before `u` (c087fa6) did for
  just the kept moves. So did loading that older file, making a move, taking it back and saving.
- The ticket's cases 1 and 3, and `u` with nothing left to take back.
- Saving to a link, a dangling link, a loop of links, a hard link, a folder, a pipe and a missing folder,
  and under empty, blank, very long, pasted and non-ASCII names.
- Loading from a pipe, a folder, a name that isn't UTF-8, a file that's cut short and one that's doubled.
- Negative seeds, a saved game as the words file, long and double-width meanings, words of up to 1,800
  letters, pasting on the map, and resizing to 1 by 1 under a dialog.

## 2027-01-07, of 91d5884

A second review of the same code, where the one above didn't look. I found one more small bug on the
screen, and nothing that loses a game or gives a wrong word or number.

### Bug
**When a save fails twice in the same way, the second warning can vanish almost at once.**
- Input: start with `--seed 7` and press Enter. Press `w`, and save as `no/x`, where there's no folder
  `no`. Try that again, so that the second Enter comes 2.8 seconds after the first.
- Right answer: "Can't save: no such file or folder (no/x)." stays for 3 seconds, as it did the first
  time. NOTES.md says that the game says so if a save fails, and that line is the only sign of it.
- What it did: the warning went after 0.2 seconds, and the usual news came back, so the retry can look
  as if it worked. With 2 seconds between the tries it stayed for 1, and with 1 it stayed for 2.

### For the owner to decide
Both keep to the rules as they're written.
1. **At 60 by 20, the view of sound changes loses much of what it's for.** NOTES.md promises whole names
   only at 80 by 24. With `--seed 7` and no moves, press Tab twice in 1000. None of the six rows shows its
   reach or "new", and "p → f at the start…" hides its "(2)", so it reads like the first such change. The
   map says "began 9…" and "Haven 9…" for years, and no other page has this list. The news in 185 ends in
   "(2…". Should that view work at this size?
2. **Ordinary short words can decide the aim, and only README.md's limits warn of it.** I gave the game's
   hundred meanings their Mandarin words, in pinyin without tones, and played seeds 1 to 12. Doing nothing
   gave eight tongues or more in 6 games, against 1 with invented words. One fixed plan of ferries and
   markets won at trade in 3, against 11. English words were close to invented ones, with 0 and 10.

### What I tried
All of it was in the built program.
- I worked out understanding, tongues and income separately, from the words in the dictionary. They matched
  the header and every ferry's row in 24 years, past and present, of eight games with random moves.
- 30 odd files of words: other encodings, tabs, commas, comments, combining marks, emoji, other scripts and
  control characters. Each was read, or refused with a reason. I also tried the largest seeds and odd options.
- Real words of up to 85 letters, and a long meaning, on the first screen, the map, a history and the dictionary.
- 80 games of random keys, clicks, scrolling and resizing with the clock running at times, many with words
  of one letter or all alike. None panicked or hung.
- 104 sizes from 60 by 20 up, in 11000, with every market and school open. Every village's name and marks,
  the header, and the keys for history and quitting were whole.
- Ctrl-Z, `fg` and Ctrl-C on every page and dialog, and closing the terminal while the clock ran.
- 3,000 altered saves with the checksum put right, and one with its dice set to zero. Each loaded or was
  refused. I also saved back to a pipe that I had loaded from, and to names with `~`, `-` or a final `/`.
