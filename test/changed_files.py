#!/usr/bin/env python3
# Saves and quits in the built program, where the file is shared, or is a pipe, or has become huge.
import os, pathlib, threading
from terminal import Terminal

file = pathlib.Path("islands-7.game")
with Terminal("--seed", "7") as terminal:
    terminal.press("", "set sail")
    terminal.press("\r" + "n" * 10 + "w\r", "Saved as")
    terminal.quit_with("q")

in_50 = file.read_bytes()


def expect_saved(year, coins):
    with Terminal("--load", file) as terminal:
        terminal.press("", f"Year {year} paused  {coins} coins")
        terminal.quit_with("q")


for replaces in [False, True]:
    file.write_bytes(in_50)
    with Terminal("--load", file) as first, Terminal("--load", file) as second:
        first.press("", "Year 50")
        second.press("", "Year 50")
        first.press("n" * 100 + "w\r", "Saved as")
        second.press("nw\r", "Replace the file?")
        if replaces:
            second.press("y", "Saved as")
            expect_saved(55, 116)
            second.quit_with("w\rq")
            first.press("q", "Leave the islands?")
            first.press("w\r", "Replace the file?")
            first.quit_with("y")
        else:
            second.press("\x1b", "The game wasn't saved.")
            first.quit_with("q")

    expect_saved(550, 538)

os.mkfifo("pipe")
threading.Thread(target=pathlib.Path("pipe").write_bytes, args=[in_50], daemon=True).start()
with Terminal("--load", "pipe") as terminal:
    terminal.press("", "Year 50")
    terminal.press("w\r", "Replace the file?")
    terminal.press("nq", "Leave the islands?")
    terminal.quit_with("y")

# The file is sparse, so its terabyte takes no room on the disk.
with Terminal("--load", file) as terminal:
    terminal.press("", "Year 550")
    os.truncate(file, 1 << 40)
    terminal.press("w\r", "Replace the file?")
    terminal.press("nq", "Leave the islands?")
    terminal.quit_with("y")

file.unlink()
