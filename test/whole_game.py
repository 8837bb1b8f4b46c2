#!/usr/bin/env python3
# Plays the built program to its verdict on a pseudo-terminal, with the player's own words.
import fcntl, os, pty, re, select, struct, subprocess, termios


def play(words, moves):
    """Each move is some keys, and a text that they bring to the screen."""
    with open("words.txt", "w", encoding="utf-8") as file:
        file.write(words)

    ours, theirs = pty.openpty()
    fcntl.ioctl(ours, termios.TIOCSWINSZ, struct.pack("HHHH", 24, 80, 0, 0))
    command = [os.environ["PROGRAM"], "--seed", "1", "--words", "words.txt"]
    environment = {**os.environ, "TERM": "xterm-256color"}
    game = subprocess.Popen(command, stdin=theirs, stdout=theirs, env=environment)
    try:
        for keys, text in [("", "set sail"), *moves, ("q", "Leave the islands?")]:
            os.write(ours, keys.encode())
            drawn = b""
            while text.encode() not in re.sub(rb"\x1b\[[0-9;?]*[a-zA-Z]", b"", drawn):
                assert select.select([ours], [], [], 60)[0], f"it didn't show {text}"
                drawn += os.read(ours, 1 << 16)

        os.write(ours, b"y")
        assert game.wait(10) == 0
    finally:
        game.kill()


play("water = aqua\n", [
    ("\r", "“water” is aqua in Alder"),
    ("n" * 195 + "+++ ", "A thousand years have passed"),
    ("\rh", "Settlers aqua"),
])

# A full file, of words that are far longer than the screen is wide.
play("".join(f"thing {n} = {'tapuki' * (20 + n)}\n" for n in range(100)), [
    ("\r", "“thing 0” is tapuki"),
    ("n" * 200, "A thousand years have passed"),
    ("\rd", "thing 9"),
])

# The same with long vowels and ʻokinas, and a word that's respelled with a combining macron.
play("".join(f"thing {n} = {'ʻĀpēkīōtū' * (20 + n)}\n" for n in range(100)), [
    ("eta\u0304ne\rq", "The respelled words will be lost."),
    ("n\r", "“thing 0” is tāne"),
    ("n" * 200, "A thousand years have passed"),
    ("\rd", "'āpēkīōtū"),
])
