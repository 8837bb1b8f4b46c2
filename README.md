# Islands of Drifting Words

This is a terminal game about how one language becomes many. Ten villages on six islands begin with the
same hundred words. Now and then one of them starts to change a sound, and the habit travels with its
visitors. You open and close ferries, markets and schools for a thousand years, to keep trade
understandable or to grow many tongues. The map shows any word in every village, with the history of how
it got that way.

## A first game

The game is best on a terminal of at least 80 by 24, with 256 colors. Build it, and start it with a
seed, which makes a game repeatable:

    stet build
    tmp/main --seed 7

1. Press Enter to set sail. The map shows that every village calls water "lošo".
2. Press `+` twice and then Space, and watch the words drift. After about 20 seconds it's the year 1000,
   and you have lost, because the islands have 9 tongues and the traders can't follow each other.
3. Press Enter and then `h`, to see how water came to be "aröž" in the village of Alder:

```
  Settlers lošo  the ancestor
 175 Dune  ložo  š → ž between vowels
 265 Dune  löžo  o → ö as first vowel (2)
 400 Dune  löžö  o → ö everywhere
 480 Dune  nöžö  l → n at the start
 585 Dune  nöž   ö lost as a weak ending
 630 Brine nöž   borrowed from Dune
 725 Brine löž   n → l everywhere (2)
 790 Brine röž   l → r everywhere
 795 Alder röž   borrowed from Brine
 920 Alder aröž  r → ar at the start
```

Each step gives the year, the village, the new spelling and its cause. Two changes can read alike and
yet have begun separately, so the second to begin has "(2)" after it, the third "(3)", and so on.

Press `q` and then `y` to quit.

## How to play

On the first screen you pick your aim for the year 1000. You win at **trade** if the villages then
understand 70% of each other's speech on average, or at **Babel** if there are at least eight tongues.
Either way, you may play on afterward.

A turn is five years. Habits and words pass between the villages of one island, and along open ferries.
Visitors can catch a village's new habit for 100 years, beginning with the turn after it arrives.

| Key | What it does |
|-|-|
| Space, `n`, `+`, `-` | Run or stop the years, pass one turn, or change the pace |
| ← → | Choose a village |
| `1` to `4` | Open or close one of its ferries, which carry habits and words, and earn coins |
| `m` | Found or close its market, which brings more visitors |
| `s` | Found or close its school, which makes it seldom copy others |
| `u` | Take back your latest move of this year, and then the one before it |
| Tab, ↑ ↓ | Show a word, the tongues or a sound change on the map, and choose which |
| `h`, `d` | Read the word's whole history, or the dictionary |
| `,` `.` `<` `>` | Go five years back or forward, or a hundred. Esc on the map returns to the present |
| `r` | Play on from the earlier year that's shown, and lose the later ones |
| `w` | Save the whole game |
| `?`, `q` | Read the help, which gives the game's seed, or quit |

**Changing your mind.** Opening something costs coins, and closing it gives no refund. Taking back a
move refunds what you paid, or opens again for nothing what you closed. Once a turn has passed, `u` no
longer reaches a move, so go back to its year and play on from there. An earlier year is shown as it
arrived, before your moves in it. Space and `n` then pass through what happened, as far as the present.

**Saving.** A saved game has all of its past, and needs no file of words. A file's name is taken as you
type it, from the folder where you started the game, so `~` isn't your home folder. If you saved the
game above with `w` and Enter, this goes on with it:

    tmp/main --load islands-7.game

**Your own words.** You can respell any word on the first screen. You can also bring up to a hundred
words in a file, and the game invents the rest. NOTES.md lists the letters that they may have.

    printf 'water = aqua\nfish = piscis\nharbor\n' > latin.txt
    tmp/main --words latin.txt

## Limits

- Every year is kept in memory, and memory grows faster than the years. With `--seed 7`, a game takes
  about 25 MB at 5,000 years, 50 MB at 10,000, 116 MB at 20,000 and 435 MB at 50,000.
- Loading plays the game again from its moves, which takes about a second for 5,000 years. With a
  hundred words of over 1,200 letters, those years take 11 seconds and 400 MB.
- The game reads the file last saved or loaded again just before it replaces it or quits, and asks if
  it has changed. A change in the instant after the game has looked may be missed.
- Long words are cut short on the map, under it and in the dictionary. The history's page has them whole.
- A narrow terminal shortens a change's wording and keeps its number. If the list of changes shortens
  the chosen one's name, its lower border has it whole.
- Understanding goes by the first twelve sounds of each word.
- The aims are tuned for invented words, so your own can make them easier or harder.

## What's proved

`stet prove` proves these rules about the game's state and its files. The proofs stop short of the
screen, and they don't rule out a crash, since some indexes and sums are checked as the game runs.

**Words**
- A new game gives every village the same hundred words, and every later word descends from the
  settlers' word for its meaning.
- When a village takes up a change, every matching word there changes, and no other word does. A word
  never loses its only letter. A loan replaces just one word and its history with the lender's.
- A word's history lists just the changes that matched it and its loans, in order. Replaying them from
  the ancestor gives exactly its present spelling.
- A village takes up each change once at most. Changes that read alike are numbered in the order that
  they began, and keep their numbers.

**Turns and moves**
- Changes and loans pass only within an island or along an open ferry. A change is caught only from a
  village that took it up in an earlier turn, at most 100 years before.
- A turn takes five years, alters words only by its changes and loans, and leaves your ferries, markets
  and schools as you set them.
- A move opens or closes just one thing, and alters no word. You pay only for opening something, you pay
  exactly its price, and you never go into debt.

**The past**
- Making a move and taking it back in the same year leaves the whole game exactly as it was.
- Looking at an earlier year alters no year and no move. Playing on from it keeps just the moves of the
  years before it.
- Every year is just what the game's start and the moves that you kept give when they're played straight
  through. So the rules above hold in every year, and in a loaded game.

**Files**
- Nothing but a save writes to a file. A save writes under just the name that it's given, by the
  library's way of putting a whole file in place at once. That first writes a hidden file in the same
  folder, which a crash can leave behind.
- Unless you pressed `y`, a save replaces a file only if it has just read it, and found exactly what the
  game remembers having last saved or loaded.
- Unless you pressed `y`, `q` leaves a game only if it has the years and moves that it remembers having
  last saved or loaded, and that file has just passed the same check. Ctrl-C never asks.

## What's only tested

`stet test --scripts` tests the rest, which isn't proved.

- Each key does what this page says, and each question is asked when it should be and obeys your answer.
- The screen shows the game's own words, histories, prices and notices. Different changes have different
  names there, and their numbers, years and reaches stay whole at 60 to 100 columns.
- The words that you bring or respell are read correctly, and become the settlers' words.
- The right letters count as vowels. Changes do arise and spread, words are borrowed, and markets,
  schools and understanding affect how fast.
- The prices, the income, the understanding, the tongues and the verdict are worked out correctly. With
  invented words each aim can be won, but seldom by doing nothing.
- A seed repeats a game, a saved game loads as it was, and a damaged file is refused.
- A save goes to the name that you typed, and the game remembers that file. A full disk or a power cut
  leaves the earlier file whole.
