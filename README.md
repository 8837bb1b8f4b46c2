# Islands of Drifting Words

A game for the terminal. Ten villages on six islands begin with the same hundred words. Now and then
one of them starts to change a sound, and the habit travels with its visitors. You open and close
ferries, markets and schools for a thousand years, to keep trade understandable or to grow many
tongues. The map shows any word in every village, with the history of how it got that way:

     Settlers wasi    the ancestor
    175 Haven wasai   i → ai at the end
    190 Haven wosai   a → o as first vowel
    245 Haven wuosai  o → uo as first vowel

## Running it

    stet build
    tmp/main

It's best on a terminal of at least 80 by 24, with 256 colors. The first screen lets you pick your aim
and respell any of the invented words. You can also bring up to a hundred words in a file, and a seed
makes a game repeatable:

    printf 'water = aqua\nfish = piscis\nharbor\n' > latin.txt
    tmp/main --words latin.txt --seed 7

| Key | What it does |
|-|-|
| Space, `n`, `+`, `-` | Run or stop the years, pass five of them, or change the pace |
| ← → | Choose a village |
| `1` to `4` | Open or close one of its ferries, which carry habits and words, and earn coins |
| `m` | Found or close its market, which brings more visitors |
| `s` | Found or close its school, which keeps it from copying others |
| Tab, ↑ ↓ | Show a word, the tongues or a sound change on the map, and choose which |
| `h`, `d` | Read the word's whole history, or the dictionary |
| `?`, `q` | Help, and quit |

In the year 1000, you win at **trade** if the villages understand 70% of each other's speech on
average, or at **Babel** if there are eight tongues.

## What's proved

- A new world gives every village the same spelling of each of the hundred words.
- When a village takes up a change, each of its words becomes just what the change makes of it, and no
  other village's words move. A loan replaces just one word, with the lender's.
- A change is passed on only by a village that has it. Changes and loans pass only between villages on
  one island, or at the two ends of a ferry that's open then. Opening or closing something alters no word.
- Replaying a word's history from its ancestor gives exactly its present spelling, and each spelling
  on the way is the replay up to that step.
- No change wears a word away to nothing.
- Opening something takes exactly its price, nothing is taken for closing or for a refusal, and coins
  never fall below zero.

## What's only tested

- All that's on the screen, including the prices and the wording of histories. A test replays every
  history of three whole games from its text, with a separate reading of the rules.
- Which letters are vowels, and that the years and villages in a history are the right ones.
- Reading the player's words and inventing the rest.
- Which changes arise and how fast they spread, how understanding and tongues are measured, the
  income, and that each aim can be won but seldom by doing nothing.

Indexes and arithmetic that the compiler can't prove safe are checked at run time.
