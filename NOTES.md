# Notes

## Open questions
- The spec doesn't say whose history a borrowed word has. Here it brings the lender's, as in a
  dictionary of etymology, and the history of the word that it replaces is dropped.
- The spec has two aims and no ending. Here the player picks one, is judged in the year 1000, and may
  then play on.
- The spec doesn't mention saving, so a game isn't saved.

## Rules that must always hold
1. Every village begins with the same hundred words, and those that I supply are among them.
2. When a village takes up a sound change, every matching word that it has then changes, and no
   other word does, there or anywhere else.
3. A sound change or a word reaches a village only from one that has it, over a footpath or a ferry
   that's open at the time.
4. If I replay a word's listed changes and borrowings from its ancestor, I get exactly its present
   spelling.
5. No word ever wears away to nothing.
6. I pay the price that's shown, only for what I get, and never go into debt.
