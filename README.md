# Islands of Drifting Words

A game for the terminal. Ten villages on six islands begin with the same hundred words. Now and then
one of them starts to change a sound, and the habit travels with its visitors. You open and close
ferries, markets and schools for a thousand years, to keep trade understandable or to grow many
tongues. The map shows any word in every village, with the history of how it got that way:

     Settlers wasi    the ancestor
    175 Haven wasai   i → ai at the end
    190 Haven wosai   a → o as first vowel
    245 Haven wuosai  o → uo as first vowel

## Running it

    stet build
    tmp/main

It's best on a terminal of at least 80 by 24, with 256 colors. The first screen lets you pick your aim
and respell any of the invented words. You can also bring up to a hundred words in a file, and a seed
makes a game repeatable:

    printf 'water = aqua\nfish = piscis\nharbor\n' > latin.txt
    tmp/main --words latin.txt --seed 7

Words may have the long vowels ā, ē, ī, ō and ū, and ’, ‘, ʻ and ʼ are read as the plain apostrophe.

| Key | What it does |
|-|-|
| Space, `n`, `+`, `-` | Run or stop the years, pass five of them, or change the pace |
| ← → | Choose a village |
| `1` to `4` | Open or close one of its ferries, which carry habits and words, and earn coins |
| `m` | Found or close its market, which brings more visitors |
| `s` | Found or close its school, which keeps it from copying others |
| `u` | Take back your latest move of this year, and then the one before it |
| Tab, ↑ ↓ | Show a word, the tongues or a sound change on the map, and choose which |
| `h`, `d` | Read the word's whole history, or the dictionary |
| `,` `.` `<` `>` | Go five years back or forward, or a hundred. Esc on the map returns to the present |
| `r` | Play on from the earlier year that's shown, and lose the later ones |
| `w` | Save the whole game |
| `?`, `q` | Help, which gives the game's seed, and quit |

In the year 1000, you win at **trade** if the villages understand 70% of each other's speech on
average, or at **Babel** if there are eight tongues. You may then play on.

Taking back a move refunds what you paid, or opens again for nothing what you closed. Closing something
by its own key gives no refund. Once a turn has passed, a move has shaped the words, so `u` no longer
reaches it: go back to its year and play on from there.

Two changes can read alike and yet have begun separately. The second to begin has "(2)" after it, the
third "(3)", and so on. A narrow terminal shortens a change's wording and keeps its number. If the list
of changes shortens the chosen one's name, its lower border has it whole.

An earlier year is shown as it arrived, before your moves in it. Space and `n` then pass through what
happened, as far as the present. A saved game has all of its past, and needs no file of words:

    tmp/main --load islands-7.game

A file's name is taken as you type it, from the folder where you started the game, so `~` isn't your
home folder.

## Limits

- The game reads the file last saved or loaded again just before it replaces it or quits, and asks if
  it has changed. A change in the instant after the game has looked may be missed.
- Long words are cut short on the map, under it and in the dictionary. The history's page has them whole.
- Understanding goes by the first twelve sounds of each word.
- The aims are tuned for invented words, so your own can make them easier or harder.
- Loading plays the game again from its moves, which takes about a second for 5,000 years. Every year is
  kept in memory, about 25 MB for those. With a hundred words of over 1,200 letters, that's 11 seconds
  and 400 MB. A step back or forward takes about a millisecond either way.

## What's proved

The proofs are about the game's state, and stop short of the keys and the screen. So it's only tested
that a key makes the right move, in the village and year that are shown. The proofs say what a turn may
do, and not that anything happens in it.

**Words**
- A new game gives every village the same hundred words. The supplied words are among those that the
  first screen starts with.
- A word's ancestor is always the settlers' word for its meaning.
- When a village takes up a change, its sound changes wherever the village's words have it in the
  named place, and nowhere else. The one exception is that a word never loses its only letter. No other
  village's words move.
- A loan replaces just one word and its history, with the lender's.
- A word's history lists each change that matched it and each loan, in order, with the year and the
  village, and nothing else. Each step has the wording and the number of the very change that made it.
- Replaying that history from the ancestor gives exactly the present spelling, and each spelling on the
  way is the replay up to that step.
- No change wears a word away to nothing.

**Who has which change**
- Starting a change records it for that village alone, and leaves the older changes as they were.
  Passing one on records just that arrival. Going from teacher to teacher leads back to where it began.
- A village has taken up each change that it's recorded as having exactly once, and no other. Each
  beginning is a change of its own, even if it reads just like another.
- Changes that read alike are numbered from 1, in the order that they began, so no two of them share a
  number. No turn or move alters a change or its number. Writing those out as a name is only tested.

**A whole turn, as the game runs it**
- It takes five years, and leaves the ferries, markets and schools as the player set them.
- It alters words only by the changes that it records as arriving in that turn, and by loans between
  villages in contact. A word that it alters has a history that ends in that village, in that year.
- A village catches a change only from one that it's in contact with, and that took it up in an earlier
  turn, at most 100 years before.
- Two villages are in contact just if they're on one island, or at the two ends of an open ferry.

**The player's moves**
- Opening or closing something touches no other ferry, market or school, and alters no word, no record
  of a change and no year.
- Opening something takes exactly its price, nothing is taken for closing or for a refusal, and coins
  never fall below zero.

**Taking back a move**
- Making a move and taking it back in the same year leaves the whole game exactly as it was: the coins,
  the luck to come, every year, and all that would be saved.
- Just the present year's latest move is dropped. If that year has none, the game is unaltered.
- It alters no word, no record of a change and no earlier year. It stops the clock, asks nothing, and
  keeps the year and the chosen village, word and view.
- While you're looking at an earlier year, nothing is taken back.

**Looking back and playing on**
- Each move is recorded with its year, unless it's refused.
- Every earlier year is just what playing the recorded moves of the years before it gives, and the
  present has its own moves too. So the rules above hold in every year.
- Two games with the same start (the words, the aim and the dice) and the same recorded moves are the
  same in every year, even if one had moves taken back or was played on from an earlier year.
- Going to another year, passing through the past, or trying to open or close something there alters no
  year and no move. Passing through the past brings no verdict.
- Playing on from an earlier year makes that year the present, as it arrived, and keeps just the moves
  of the years before it.

**Saving and loading**
- A loaded game has just the start and the moves that were read from its file, so the rules above hold
  in it too. That a file gives back the game that you saved is only tested.
- Nothing but a save writes to a file. A save writes under just the name that it's given. It's only
  tested that this is the name you typed.
- Unless you pressed `y`, a save replaces a file only if it has just read that file, and found exactly
  what the game remembers having last saved or loaded.
- Unless you pressed `y`, `q` leaves a game only if it has the years and moves that were last saved or
  loaded, and that file has just been read in the same way. Ctrl-C never asks.
- For both, it's only tested that the game remembers the right file, that the `y` was your answer to
  that question, and that you aren't asked needlessly.
- A save only uses the library's way of putting a whole file in place at once. That a failed save then
  leaves the earlier file whole is only tested. The library first writes a hidden file in the same
  folder, which a crash can leave behind.

## What's only tested

- All that's on the screen, and what each key does. Tests compare the prices that are shown with the
  coins that are taken, and the words and histories that are shown with the game's. Another replays
  every history of six whole games from its text, with a separate reading of the rules. Three of them
  have long vowels.
- That different changes have different names on the screen, and that a change's number, year and reach
  stay whole, at 60 to 100 columns and up to the year 10,100.
- Which letters are vowels, that each can drift, and the amounts of the prices and the income.
- Reading the player's words, inventing the rest, respelling them, asking before they're dropped, and
  handing them from the first screen to the game.
- That changes arise and spread and words are borrowed at all, which ones and how fast, and what
  markets, schools and understanding do to that.
- How understanding and tongues are measured, the verdict, and that with invented words each aim can
  be won, but seldom by doing nothing.
- Which year is on the screen after each key, the questions before playing on, replacing a file or
  quitting, and that the header and the key line fit. What the news says after `u`, and that the
  notice after a move points to it.
- That a saved game loads as it was, that a file is refused if it's cut short, has a flipped bit or has
  words that no player could bring, and that a full disk or a power cut leaves the earlier file whole.
- That a file from before moves could be taken back loads as it was.
- That a seed repeats a game, and that four games with no long vowel go as they did before there were
  any.

Indexes and arithmetic that the compiler can't prove safe are checked at run time, and the proofs are
about the calls that pass those checks.
