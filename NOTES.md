# Notes

## Open questions
- The spec doesn't say whose history a borrowed word has. Here it brings the lender's, as in a
  dictionary of etymology, and the history of the word that it replaces is dropped.
- The spec has two aims and no ending. Here the player picks one, is judged in the year 1000, and may
  then play on.
- The spec doesn't mention saving, so a game isn't saved. A game asks before quitting, but the first
  screen doesn't, so `q` there drops any respelled words. Should it ask?
- Should a change be able to take a word's only letter? Here "h lost at the start" passes over the
  word "h", since it would leave nothing.
- Should two changes that read alike count as one? Here each beginning is its own, and a fifth to a
  third of a game's changes repeat an earlier one, which can look like spread without contact.
- Should the settlers have more letters? "tāne" is refused for its ā, and "ka’i" for its curly
  apostrophe.
- Should long words be shown whole on the map? At 80 columns it shows 11 letters, and the dictionary
  12, and then only the history has the rest. Understanding ignores all after the twelfth sound.
- Should the aims allow for the player's words? They're tuned for invented ones. With a hundred words
  of two letters, doing nothing reached Babel's eight tongues in three games of five.

## Rules that must always hold
1. Every village begins with the same hundred words, and those that I supply are among them.
2. When a village takes up a sound change, every matching word that it has then changes, and no
   other word does, there or anywhere else.
3. A sound change or a word reaches a village only from one that has it, over a footpath or a ferry
   that's open at the time.
4. If I replay a word's listed changes and borrowings from its ancestor, I get exactly its present
   spelling. Its ancestor is the settlers' word, and every change that matched it and every loan
   is listed.
5. No word ever wears away to nothing.
6. A village takes up each change once at most. Each beginning is a change of its own, even if it
   reads just like another, so a village can take up both, even in one turn.
7. I pay the price that's shown, only for what I get, and never go into debt.
8. The ferries, markets and schools stay as I set them, and words change only as the years pass.

## Other rules that a player would notice
- The map is the same in every game. Ferries can run on ten crossings, and five are open at the start.
  The villages of one island are always in contact.
- A turn is five years. Time passes only while the map is showing, with no dialog over it.
- A change is catching for 100 years after a village takes it up, beginning with the next turn. A
  word that the village borrows later escapes that change.
- A word can undergo one change twice, if it's lent from a village that has the change to one that
  takes it up afterward.
- Villages catch habits more readily from those they understand. Loans don't depend on understanding.
- A village starts only a change that matches one of its words and merges none. One that it catches
  from others may match nothing, or make two words the same.
- A change judges every sound by the word as it was before. The letter of a one-letter word is both
  its start and its end, but a change that would lose it doesn't match that word.
- Understanding is the average likeness of the hundred words, by their first 12 sounds. Villages that
  understand 60% of each other speak one tongue, and so does a chain of them.
- The player starts with 60 coins. A ferry costs 20, a market 50 plus 50 for each that's open, and a
  school 30 plus 5 for each that's open. There's no upkeep, and closing gives no refund.
- A turn brings 1 coin, and for each ferry its traffic (1, plus 1 for a market at each end) times the
  understanding between its ends.
- A line of the words file is `meaning = word`, or a word that means itself. Blank lines and those
  that begin with # are skipped, and capitals are lowered. Invented words make up the hundred.
  A line may end in LF, CR LF or CR.
- A word may have a to z, the apostrophe, the accented vowels of Latin-1 apart from ý and ÿ, and
  ç č ð ñ ŋ š ß þ ž. Any other letter, a repeated meaning or a 101st word stops the program with the
  line's number and exit code 2.
