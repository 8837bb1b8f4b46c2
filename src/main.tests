// These tests run the real main on a fake terminal. Time is simulated, so waiting takes no time.
import sockets { FakeSignals }
import system { FakeDisk, FakeEnv, FakeLog, FakeStdin, FakeStdout }
import unix { FakeTerminal }
import extra/tui
import ./helpers { new_timeline }

with Env = FakeEnv.new(),
  Fs, Disk, FileInfo, FileControl = FakeDisk.new(),
  Log = FakeLog.new(),
  Signals = FakeSignals.new(),
  Stdin = FakeStdin { input: [], stays_open: true },
  Stdout, Console = FakeStdout.new(),
  Terminal = FakeTerminal.new()

test "q quits, and the terminal is put back" {
  // If the q were lost, the program would rightly keep running.
  run_as_written()
  Stdin.after(1s, "\r")
  Stdin.after(2s, "qy")
  expect main() == 0 and Terminal.mode is :normal
  expect Stdout.out.contains("Alder")
}

test "q and then y leave a first screen that has a respelled word" {
  run_as_written()
  Env.arguments = ["--seed", "7"]
  Stdin.after(1s, "ezuzu\rq")
  Stdin.after(2s, "y")
  expect main() == 0 and Terminal.mode is :normal
  expect Stdout.out.contains("respelled") and not Stdout.out.contains("Alder")
}

test "Ctrl-C isn't a success" {
  run_as_written()
  Stdin.after(1s, "\x03")
  expect main() == 130
}

test "the terminal is put back after SIGTERM" {
  run_as_written()  // If the signal were lost, the program would rightly keep running.
  Signals.after(1s, :term)
  _ = main()
  expect Terminal.mode is :normal and Signals.exit_signal == :term
}

test "it says so if there's no terminal" {
  Terminal.attached = false
  expect main() == 1 and Log.lines.any(line => line.contains("can't use the terminal"))
}

test "the player's words are the settlers'" {
  run_as_written()
  Fs.files["latin.txt"] = copy "water = aqua".bytes
  Env.arguments = ["--words", "latin.txt", "--seed", "5"]
  Stdin.after(1s, "\x03")
  expect main() == 130 and Stdout.out.contains("aqua")
}

test "a seed decides the game" {
  run_as_written()
  var screens = List<Text>()
  for seed in ["5", "5", "6"] {
    Env.arguments = ["--seed", seed]
    Stdout.out.clear()
    Stdin.after(1s, "\r" + "n".repeat(20))
    Stdin.after(2s, "qy")
    expect main() == 0
    screens.push(Stdout.out.utf8_lossy())
  }

  expect screens[0] == screens[1] and screens[0] != screens[2]
}

test "a bad or missing file of words is reported before the screen is taken" {
  run_as_written()
  Env.arguments = ["--words", "latin.txt"]
  expect main() == 2 and Log.lines[0].contains("can't read the words")

  Fs.files["latin.txt"] = copy "water = aqua\nfish = p1scis".bytes
  expect main() == 2
  expect Log.lines[1] == "islands: line 2 of the words: the settlers have no letter 1"

  Fs.files["latin.txt"] = copy "man = tāne\nfish = iʻa\nwater = vodă".bytes
  expect main() == 2
  expect Log.lines[2] == "islands: line 3 of the words: the settlers have no letter ă"
  expect Stdout.out.is_empty()
}

fn saved_in(year: Int) -> List<u8> { savefile.encode(new_timeline(7, year: year)) }

test "a loaded game opens paused in its present, without the first screen or the verdict" {
  run_as_written()
  Fs.files["old.game"] = saved_in(1000)
  Env.arguments = ["--load", "old.game"]
  Stdin.after(5s, "\x03")
  expect main() == 130 and Stdout.out.contains("Year 1000 paused") and Stdout.out.contains("aröž")
  expect not Stdout.out.contains(each("set sail", "A thousand years", "1005"))
}

test "a file that isn't a whole game is reported before the screen is taken" {
  run_as_written()
  whole = saved_in(200)
  Fs.files["empty"] = []
  Fs.files["words"] = copy "man = tāne\n".bytes
  Fs.files["half"] = copy whole[..whole.size / 2]
  (name, message) = each(
    ("missing", "can't load the game: \"missing\": no such file or folder"),
    ("empty", "can't load empty: it isn't a saved game"),
    ("words", "can't load words: it isn't a saved game"),
    ("half", "can't load half: it's cut short or damaged"),
  )

  Env.arguments = ["--load", name]
  expect main() == 2 and Log.lines == ["islands: {message}"] and Stdout.out.is_empty()
}

test "a loaded game has its own seed and words" {
  run_as_written()
  Fs.files["old.game"] = saved_in(0)
  Fs.files["latin.txt"] = copy "water = aqua".bytes
  (option, value) = each(("--seed", "7"), ("--words", "latin.txt"))
  Env.arguments = ["--load", "old.game", option, value]
  expect main() == 2 and Stdout.out.is_empty()
  expect Log.lines[0].contains("--load can't go with --seed or --words")
}

// Runs the program, types each step's keys a second apart, and returns its exit code and the last
// screen that it drew.
fn run_main(arguments: [Text], steps: [Text]) -> (u8, Text) {
  Env.arguments = copy arguments
  Stdout.out.clear()
  for at, keys in steps { Stdin.after(1s * (at + 1), keys) }
  code = main()
  var pane = tui.Pane.new(80, 24, 0)
  _ = pane.push(Stdout.out[..(Stdout.out.find_bytes("\x1b[?1049l") else panic("no screen"))])
  (code, pane.frame(0).text())
}

// Saves a game of Babel in 200, from a look at 100, and removes its file of words.
fn save_babel() {
  Fs.files["words.txt"] = copy "man = tāne".bytes
  keys = "\x1b[Cezuzu\rb\rm" + "n".repeat(40) + "<w\r"
  (code, screen) = run_main(["--seed", "7", "--words", "words.txt"], [keys, "q"])
  expect code == 0 and screen.contains("Saved as islands-7.game.")
  _ = Fs.files.swap_remove("words.txt")
}

// Returns the screen after the keys, in the game that `save_babel` saved.
fn loaded(keys: Text) -> Text { run_main(["--load", "islands-7.game"], [keys, "\x03"]).1 }

test "a saved game needs no file of words, has all of its past, and goes on as it would have" {
  run_as_written()
  save_babel()
  present = loaded("")
  expect present.contains("Year 200 paused  200 coins") and present.contains("54% understood")
  expect present.contains("“man” is tāñe in Alder") and present.contains("▸Alder $◂")
  expect loaded("\x1b[B").contains("“water” is zozu in Alder")

  first = loaded("<<")
  expect first.contains("Year 0 of 200 paused  60 coins") and first.contains("▸Alder◂")

  verdict = loaded("n".repeat(160))
  expect verdict.contains("Year 1000 paused  821 coins") and verdict.contains("31% understood")
  expect verdict.contains("You lose. Too many villages")
  expect verdict.contains("After 127 sound changes, the islands have 6 tongues")
}

test "a loaded game quits at once, and saves over its own file without asking" {
  run_as_written()
  Fs.files["old.game"] = saved_in(10)
  expect run_main(["--load", "old.game"], [",", "q"]).0 == 0
  expect run_main(["--load", "old.game"], ["nqw", "\r"]).0 == 0
  expect Fs.files["old.game"] == saved_in(15)
}

test "a saved game quits at once from the history, the dictionary or the help" {
  run_as_written()
  keys = "\r" + "n".repeat(10) + "w\r" + each("h", "d", "?")
  expect run_main(["--seed", "7"], [keys, "q"]).0 == 0
}

test "a move that's taken back leaves a game saved, and one that was saved can be taken back" {
  run_as_written()
  keys = "\r" + "n".repeat(10) + "\x1b[C".repeat(3) + "mw\r"
  expect run_main(["--seed", "7"], [keys, "su", "q"]).0 == 0

  screen = loaded("u")
  expect screen.contains("Year 50 paused  111 coins +5") and not screen.contains("Dune $")
  expect loaded("uq").contains("The game isn't saved.")
  expect run_main(["--load", "islands-7.game"], ["uw\r", "q"]).0 == 0
  expect Fs.files["islands-7.game"] == saved_in(50)
}

test "a save writes to the file that's named, and to no other" {
  run_as_written()
  Fs.files["old.game"] = saved_in(10)
  for other in ["islands-7.game", "new", "new.game.tmp", "new.game~", ".new.game", "far/old.game"] {
    Fs.files[other] = [1]
  }

  var expected = copy Fs.files
  name = each("new.game", "far/new.game")
  expected[name] = saved_in(15)
  expect run_main(["--load", "old.game"], ["nmuw\x15{name}\r", "q"]).0 == 0 and Fs.files == expected
}

test "after a save has failed, quitting still asks" {
  run_as_written()
  save_babel()
  screen = loaded("nw\x15nowhere/islands.game\rq")
  expect screen.contains("The game isn't saved.")
  expect Stdout.out.contains("Can't save: no such file or folder")
}

test "Ctrl-C works in every dialog" {
  run_as_written()
  Fs.files["islands-7.game"] = [1]
  keys = each("e", "ezuzu\rq", "\rq", "\rn,r", "\rw", "\rw\r")
  expect run_main(["--seed", "7"], [keys, "\x03"]).0 == 130 and Fs.files["islands-7.game"] == [1]
}
