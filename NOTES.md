# Notes

## Open questions
- Does rule 20 reach what's behind a dialog? For now it doesn't. A dialog covers the middle of the map
  and the news, so its edge can fall within a year or a number until it's closed.

## Rules that must always hold
1. Every village begins with the same hundred words, and those that I supply are among them.
2. When a village takes up a sound change, every matching word that it has then changes, and no
   other word does, there or anywhere else.
3. A sound change or a word reaches a village only from one that has it, over a footpath or a ferry
   that's open at the time.
4. If I replay a word's listed changes and borrowings from its ancestor, I get exactly its present
   spelling. Its ancestor is the settlers' word, and every change that matched it and every loan
   is listed.
5. No word ever wears away to nothing: a change never takes a word's only letter.
6. A village takes up each change once at most. Each beginning is a change of its own, even if it
   reads just like another, so a village can take up both, even in one turn.
7. I pay the price that's shown, only for what I get, and never go into debt.
8. The ferries, markets and schools stay as I set them, and words change only as the years pass.
9. No two changes in a game have the same name, a change's name never alters, and each step of a
   history names the very change that made it.
10. Long vowels make no difference to a game whose words have none: the same seed and moves give the
    game that they gave before there were any.
11. An earlier year shows exactly what the game had when that year arrived, before my moves in it, and
    looking back alters nothing.
12. A game depends only on its seed, words, aim and the moves that I kept. Saving, loading, or going
    back and making the same moves gives the very game that I'd have had by playing straight through.
13. These rules hold in every year that I can see, and in a loaded game, whatever the file held.
14. A failed or interrupted save leaves an earlier file whole.
15. Ctrl-C and Ctrl-Z work on every screen.
16. After I take back a move, the game is just as if I'd never made it, also when it's saved and loaded.
17. A file that was saved before moves could be taken back loads as the game that it was.
18. The game may write to whatever file I name when I save, and to no other of mine.
19. Unless I've said yes, saving replaces only what this game last saved or loaded, and `q` leaves only
    a game that its file still holds.
20. A change's number, year or reach is never shown in part, and its wording is never shown without its
    number.

## Other rules that a player would notice
- The map is the same in every game. Ferries can run on ten crossings, and five are open at the start.
  The villages of one island are always in contact.
- A turn is five years. Time passes only while the map is showing, with no dialog over it.
- The verdict on the player's aim comes in the year 1000, and the player may play on. It comes afresh
  after playing on from an earlier year than that, but not on looking through the past or on loading.
- The keys that go back and forward work on the map, the dictionary and a history. They stop at year 0
  and at the present, stop the clock, and keep the chosen village, word and view. In a year before the
  chosen change began, the newest change stands in for it.
- In an earlier year, `n` and Space pass through what happened. However the present is reached, the
  clock stops there. `u` and the keys that open or close something only say that this is the past.
- On the map, `u` takes back the latest move of the present year, also in a loaded game. A refused move
  doesn't count. It asks nothing, keeps the year and the chosen village, word and view, and stops the
  clock, even if there's no move to take back. The news names what was taken back, or says why not.
  It never reaches an earlier year's move, so while the clock runs there's only the rest of the turn.
- Every notice gets its own 3 seconds on the map, even if it reads just like the one before, and also
  while the clock runs. A key that brings another notice replaces it. The keys that go back or forward
  clear it, and so do `n`, Esc and playing on in an earlier year. "This is the past" also goes when the
  clock reaches the present, since it's no longer true.
- The notice after a move points to `u` if the line has room for all of that, and until the year passes.
- Playing on from an earlier year asks first, and leaves the game paused. The later years and the moves
  from that year on leave no trace, also in the numbers of changes.
- Saving offers the file last saved or loaded, or else `islands-7.game` for seed 7. It asks before
  replacing a file, unless that's the last one and still holds exactly what it held then. One that can't
  be read, or isn't an ordinary file, counts as changed, and neither a pipe nor a huge file holds up the
  question. If the last file is gone, there's no question, even if a link to it is left.
- A save has the whole game, even from an earlier year. If it fails, or replacing is declined, the game
  says so and goes on, even if it was to quit.
- A loaded game opens paused in its present. A file that's missing, cut short, damaged or not a game
  stops the program with exit code 2, and so does `--load` with `--seed` or `--words`.
- `q` quits at once if the game has just the years and moves that were last saved or loaded, and that
  file still holds exactly what it held then, judged as for a save. Otherwise it asks, and offers to save
  and quit. If that save goes where it can't be read back, such as /dev/null, it asks again.
- Down to 60 by 20, the header keeps the year, coins, income, progress and aim whole, and the map's key
  line keeps help and quit. Other things make way. Where the key line has no room for `h` and `d`, as at
  80 columns, the border just above it names them.
- The first screen shortens a meaning as far as it takes to show the word whole. A word that's too long
  even then is cut short, after eight columns of its meaning.
- The first screen asks before quitting if any word differs from what it began with. Then `y` quits,
  Esc or `n` goes back, and no other key does anything.
- A loan brings the lender's history, and the history of the word that it replaces is dropped.
- The first change with a wording has that for its name. The second to begin has " (2)" after it, and
  so on, also within one year. It has that name in the list of changes, the news and every history.
  At 80 by 24, the list shows each name whole, with its reach.
- Under the map, each step that's shown keeps its year and number whole. The wording gives way first, and
  then the spelling. The history's page has both whole, and never wraps within a name that has a number.
- Each row of the list of changes keeps its year, number and reach whole. Once its padding is used up,
  "new" gives way, and then the wording. If the chosen change's name is shortened there, the list's lower
  border has it whole. On the map, the word before a year is shortened. The news drops its full stop, and
  then shortens the wording.
- All of that holds from 60 by 20 up, to the year 10,000 at least. Whatever is shortened ends in "…".
- A change is catching for 100 years after a village takes it up, beginning with the next turn. A
  word that the village borrows later escapes that change.
- A word can undergo one change twice, if it's lent from a village that has the change to one that
  takes it up afterward.
- Villages catch habits more readily from those they understand. Loans don't depend on understanding.
- A village starts only a change that matches one of its words and merges none. One that it catches
  from others may match nothing, or make two words the same.
- A change judges every sound by the word as it was before. The letter of a one-letter word is both
  its start and its end, but a change that would lose it doesn't match that word.
- Understanding is the average likeness of the hundred words, by their first 12 sounds. Villages that
  understand 60% of each other speak one tongue, and so does a chain of them.
- Long words are cut short on the map and in the dictionary, and the aims are tuned for invented words.
- The player starts with 60 coins. A ferry costs 20, a market 50 plus 50 for each that's open, and a
  school 30 plus 5 for each that's open. There's no upkeep, and closing gives no refund. Taking back an
  opening returns what was paid, and taking back a closing costs nothing.
- A turn brings 1 coin, and for each ferry its traffic (1, plus 1 for a market at each end) times the
  understanding between its ends.
- A line of the words file is `meaning = word`, or a word that means itself. Blank lines and those
  that begin with # are skipped, and capitals are lowered. Invented words make up the hundred.
  A line may end in LF, CR LF or CR.
- A word may have a to z, the apostrophe, the accented vowels of Latin-1 apart from ý and ÿ, the long
  vowels ā ē ī ō ū, and ç č ð ñ ŋ š ß þ ž. Any other letter, a repeated meaning or a 101st word stops
  the program with the line's number and exit code 2.
- A vowel followed by a combining macron is one letter. Each long vowel is a vowel of its own, with
  changes of its own: a change of a leaves ā alone, and "before e or i" means only plain e and i.
- In a spelling, ’ ‘ ʻ and ʼ are read as the plain apostrophe. A meaning keeps the mark that was typed.
