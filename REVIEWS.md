# Reviews

## 2027-01-07, of 441a6cc

I found one small bug, on the screen, and none in the words, the coins, taking back or loading.

### Bug
**On a narrow terminal, the history under the map loses a change's number.**
- Input: at 60 by 20, start with `--seed 7`, press Enter, and pass to the year 1000 with no moves.
  Dismiss the verdict, and press ↓ 28 times, to "home" in Alder.
- Right answer: the steps of 830 and 985 end in "(2)", as they do at 80 by 24. NOTES.md says "Where the
  history under the map has no room for a name, it shortens the wording and keeps the number", and sets
  no width for that. The map is meant to work down to 60 by 20.
- What it did: it shows `830 Alder fuoidüje   … (…` and `985 Alder pauoidüja  … (…`. In that year, 5 of
  Alder's 100 words lack a whole number at 60 columns that they have at 80.

### For the owner to decide
Each of these keeps to the rules as they're written, but could hurt a player. All begin with `--seed 7`.
1. **A save replaces the last file unasked, even if it now holds another game.** I loaded one file of
   the year 50 in two terminals. I played the first to 550 and saved, and then the second to 55 and
   saved. Neither asked, `q` in the first quit at once, and its 500 years were gone. A different game
   that I had moved to the last file's name was replaced in the same way, and so was a text file.
   Should it ask if the file has changed since?
2. **`q` quits at once, even when a failed save has just shown that the file is gone.** I saved as
   `usb/x.game`, removed `usb`, and pressed `w` and Enter, which said "Can't save: no such file or
   folder". Then `q` quit with no question, and there was no copy of the game.
3. **While the clock runs, a slip can be taken back for a second at most**, at the usual pace. This is
   the open question in NOTES.md. In 200 I founded a market in Alder, pressed Space, and closed the
   market with `m`. After 1.3 seconds the news still said "The market in Alder has closed", but `u`
   said "Too late". That's the slip that the ticket describes. Going back and pressing `r` drops all the
   other moves of that year too, and the notice doesn't mention `r`.
4. **A game that's left running takes far more memory than README.md's 25 MB for 5,000 years suggests.**
   It took 113 MB at 20,000 years, 429 MB at 50,000 and 3 GB at 150,000, which then took 31 seconds to
   load. The clock would get there in 50 minutes at the fastest pace, or about 8 hours at the usual one.

### What I tried
All of it was in the built program, on a terminal.
- 150 random games with moves, refusals, `u`, looking back, playing on, and keys on other pages and under
  dialogs, at three sizes. Each saved the same bytes as the program from before `u` (c087fa6) did for
  just the kept moves. So did loading that older file, making a move, taking it back and saving.
- The ticket's cases 1 and 3, and `u` with nothing left to take back.
- Saving to a link, a dangling link, a loop of links, a hard link, a folder, a pipe and a missing folder,
  and under empty, blank, very long, pasted and non-ASCII names.
- Loading from a pipe, a folder, a name that isn't UTF-8, a file that's cut short and one that's doubled.
- Negative seeds, a saved game as the words file, long and double-width meanings, words of up to 1,800
  letters, pasting on the map, and resizing to 1 by 1 under a dialog.
