# Notes

## Rules that must always hold
1. Every village begins with the same hundred words, and those that I supply are among them.
2. When a village takes up a sound change, every matching word that it has then changes, and no
   other word does, there or anywhere else.
3. A sound change or a word reaches a village only from one that has it, over a footpath or a ferry
   that's open at the time.
4. If I replay a word's listed changes and borrowings from its ancestor, I get exactly its present
   spelling. Its ancestor is the settlers' word, and every change that matched it and every loan
   is listed.
5. No word ever wears away to nothing: a change never takes a word's only letter.
6. A village takes up each change once at most. Each beginning is a change of its own, even if it
   reads just like another, so a village can take up both, even in one turn.
7. No two changes in a game have the same name, a change's name never alters, and each step of a
   history names the very change that made it.
8. A change's number, year or reach is never shown in part, and its wording is never shown without its
   number, though a dialog may cover whatever is behind it. This holds from 60 by 20 up, and to the
   year 10,000 at least.
9. I pay the price that's shown, only for what I get, and never go into debt.
10. The ferries, markets and schools stay as I set them, and words change only as the years pass.
11. An earlier year shows exactly what the game had when that year arrived, before my moves in it, and
    looking back alters nothing.
12. A game depends only on its seed, words, aim and the moves that I kept. After saving, loading, taking
    back a move or playing on from an earlier year, I have the very game that I'd have had by playing
    those moves straight through.
13. Saving writes to whatever file I name, and to no other of mine, and a failed or interrupted save
    leaves an earlier file whole. Unless I've said yes, saving replaces only what this game last saved
    or loaded, and `q` leaves only a game that its file still holds.
14. Ctrl-C and Ctrl-Z work on every screen.
15. These rules hold in every year that I can see, and in a loaded game, whatever the file held.

## Other rules that a player would notice

### The islands and the coins
- The map is the same in every game. Ferries can run on ten crossings, and five are open at the start.
- The player starts with 60 coins. A ferry costs 20, a market 50 plus 50 for each that's open, and a
  school 30 plus 5 for each that's open. There's no upkeep.
- A turn brings 1 coin, and for each ferry its traffic (1, plus 1 for a market at each end) times the
  understanding between its ends.

### Changes and loans
- A village starts only a change that matches one of its words and merges none. One that it catches
  from others may match nothing, or make two words the same.
- A change judges every sound by the word as it was before. The letter of a one-letter word is both
  its start and its end, but a change that would lose it doesn't match that word.
- Villages catch habits more readily from those they understand. Loans don't depend on understanding.
- A word that a village borrows after it took up a change escapes that change. A word can also undergo
  one change twice, if it's lent from a village that has the change to one that takes it up afterward.
- Understanding is the average likeness of the hundred words. Villages that understand 60% of each
  other speak one tongue, and so does a chain of them.

### The player's words
- A line of the words file is `meaning = word`, or a word that means itself. Blank lines and those
  that begin with # are skipped, and capitals are lowered. A line may end in LF, CR LF or CR.
- A word may have a to z, the apostrophe, the accented vowels of Latin-1 apart from ý and ÿ, the long
  vowels ā ē ī ō ū, and ç č ð ñ ŋ š ß þ ž. Any other letter, a repeated meaning or a 101st word stops
  the program with the line's number and exit code 2.
- A vowel followed by a combining macron is one letter. Each long vowel is a vowel of its own, with
  changes of its own: a change of a leaves ā alone, and "before e or i" means only plain e and i.
- In a spelling, ’ ‘ ʻ and ʼ are read as the plain apostrophe. A meaning keeps the mark that was typed.

### Time
- Time passes only while the map is showing, with no dialog over it.
- The verdict comes afresh after playing on from a year before 1000, but not on looking through the
  past or on loading.
- The keys that go back and forward work on the map, the dictionary and a history. They stop at year 0
  and at the present, stop the clock, and keep the chosen village, word and view. In a year before the
  chosen change began, the newest change stands in for it.
- However the present is reached from an earlier year, the clock stops there. In an earlier year, `u`
  and the keys that open or close something only say that this is the past.
- Playing on from an earlier year asks first, and leaves the game paused.
- `u` works on the map, also in a loaded game, and a refused move doesn't count. It asks nothing, keeps
  the year and the chosen village, word and view, and stops the clock, even if there's no move to take
  back. The news names what was taken back, or says why not.

### Notices
- Every notice gets its own 3 seconds on the map, even if it reads just like the one before, and also
  while the clock runs. A key that brings another notice replaces it.
- The keys that go back or forward clear a notice, and so do `n`, Esc and playing on in an earlier
  year. "This is the past" also goes when the clock reaches the present.
- The notice after a move points to `u` if the line has room for all of that, and until the year passes.

### Saving, loading and quitting
- Saving offers the file last saved or loaded, or else `islands-7.game` for seed 7. A save has the whole
  game, even from an earlier year. If it fails, or replacing is declined, the game says so and goes on,
  even if it was to quit.
- Saving to the last file doesn't ask if that still holds exactly what it held then, or is gone, even
  if a link to it is left. One that can't be read, or isn't an ordinary file, counts as changed, and
  neither a pipe nor a huge file holds up the question.
- `q` quits at once if the game has just the years and moves that were last saved or loaded, and that
  file is unchanged. Otherwise it asks, and offers to save and quit. If that save goes where it can't
  be read back, such as /dev/null, it asks again.
- The first screen asks before quitting if any word differs from what it began with. Then `y` quits,
  Esc or `n` goes back, and no other key does anything.
- A loaded game opens paused in its present. A file that's missing, cut short, damaged or not a game
  stops the program with exit code 2, and so does `--load` with `--seed` or `--words`.

### Narrow screens
- Down to 60 by 20, the header keeps the year, coins, income, progress and aim whole, and the map's key
  line keeps help and quit. Where the key line has no room for `h` and `d`, as at 80 columns, the
  border just above it names them.
- The first screen shortens a meaning as far as it takes to show the word whole. A word that's too long
  even then is cut short, after eight columns of its meaning.
- A change has the same name wherever it's shown. To keep rule 8, other things give way in this order,
  and whatever is shortened ends in "…":

  | Where | What gives way |
  |-|-|
  | The list of changes | The padding, "new", and then the wording. At 80 by 24, each name is whole |
  | The history under the map | The wording, and then the spelling |
  | The history's page | Nothing. It wraps, but never within a name that has a number |
  | The map | The word before a year |
  | The news | The full stop, and then the wording |
