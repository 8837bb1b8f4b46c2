#!/usr/bin/env python3
# Plays the built program to its verdict on a pseudo-terminal, with the player's own words, and
# saves and loads a long game.
import os
from terminal import Terminal


def run(arguments, moves, last_keys):
    """Each move is some keys, and a text that they bring to the screen."""
    with Terminal(*arguments) as terminal:
        for keys, text in moves:
            terminal.press(keys, text)

        terminal.quit_with(last_keys)


def play(words, moves, ending=[("q", "Leave the islands?")], last_keys="y"):
    with open("words.txt", "w", encoding="utf-8") as file:
        file.write(words)

    run(["--seed", "1", "--words", "words.txt"], [("", "set sail"), *moves, *ending], last_keys)


play("water = aqua\n", [
    ("\r", "“water” is aqua in Alder"),
    ("n" * 195 + "+++ ", "A thousand years have passed"),
    ("\rh", "Settlers aqua"),
])

# A full file, of words that are far longer than the screen is wide.
play("".join(f"thing {n} = {'tapuki' * (20 + n)}\n" for n in range(100)), [
    ("\r", "“thing 0” is tapuki"),
    ("n" * 200, "A thousand years have passed"),
    ("\rd", "thing 9"),
])

# The same with long vowels and ʻokinas, and a word that's respelled with a combining macron.
play("".join(f"thing {n} = {'ʻĀpēkīōtū' * (20 + n)}\n" for n in range(100)), [
    ("eta\u0304ne\rq", "The respelled words will be lost."),
    ("n\r", "“thing 0” is tāne"),
    ("n" * 200, "A thousand years have passed"),
    ("\rd", "'āpēkīōtū"),
])

# A game of 5,000 years is saved under an absolute name, and every year of it is looked at once it's
# loaded. All its coins are spent in one year, and each move is taken back. It's then as it was saved,
# so q quits at once.
name = os.path.abspath("long.game")
play("water = aqua\n", [
    ("\rm" + "n" * 200, "A thousand years have passed"),
    ("\r" + "n" * 800 + "<w\x15" + name + "\r", "Saved as"),
], ending=[], last_keys="q")
os.remove("words.txt")
run(["--load", name], [
    ("", "Year 5000 paused"),
    ("1" * 1000, "A ferry between Alder and Cairn costs"),
    ("u" * 1000, "Too late"),
    ("," * 1000 + "r", "The years from 0 to 5000 will be lost"),
    ("nh", "“water” is aqua in Alder"),
], "q")
os.remove(name)
