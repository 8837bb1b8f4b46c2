// These tests run the real main on a fake terminal. Time is simulated, so waiting takes no time.
import sockets { FakeSignals }
import system { FakeDisk, FakeEnv, FakeLog, FakeStdin, FakeStdout }
import unix { FakeTerminal }
import ./helpers { begun }

with Env = FakeEnv.new(),
  Fs, Disk, FileInfo, FileControl = FakeDisk.new(),
  Log = FakeLog.new(),
  Signals = FakeSignals.new(),
  Stdin = FakeStdin { input: [], stays_open: true },
  Stdout, Console = FakeStdout.new(),
  Terminal = FakeTerminal.new()

test "q quits, and the terminal is put back" {
  // If the q were lost, the program would rightly keep running.
  run_as_written()
  Stdin.after(1s, "\r")
  Stdin.after(2s, "qy")
  expect main() == 0 and Terminal.mode is :normal
  expect Stdout.out.contains("Alder")
}

test "q and then y leave a first screen that has a respelled word" {
  run_as_written()
  Env.arguments = ["--seed", "7"]
  Stdin.after(1s, "ezuzu\rq")
  Stdin.after(2s, "y")
  expect main() == 0 and Terminal.mode is :normal
  expect Stdout.out.contains("respelled") and not Stdout.out.contains("Alder")
}

test "Ctrl-C isn't a success" {
  run_as_written()
  Stdin.after(1s, "\x03")
  expect main() == 130
}

test "the terminal is put back after SIGTERM" {
  run_as_written()  // If the signal were lost, the program would rightly keep running.
  Signals.after(1s, :term)
  _ = main()
  expect Terminal.mode is :normal and Signals.exit_signal == :term
}

test "it says so if there's no terminal" {
  Terminal.attached = false
  expect main() == 1 and Log.lines.any(line => line.contains("can't use the terminal"))
}

test "the player's words are the settlers'" {
  run_as_written()
  Fs.files["latin.txt"] = copy "water = aqua".bytes
  Env.arguments = ["--words", "latin.txt", "--seed", "5"]
  Stdin.after(1s, "\x03")
  expect main() == 130 and Stdout.out.contains("aqua")
}

test "a seed decides the game" {
  run_as_written()
  var screens = List<Text>()
  for seed in ["5", "5", "6"] {
    Env.arguments = ["--seed", seed]
    Stdout.out.clear()
    Stdin.after(1s, "\r" + "n".repeat(20))
    Stdin.after(2s, "qy")
    expect main() == 0
    screens.push(Stdout.out.utf8_lossy())
  }

  expect screens[0] == screens[1] and screens[0] != screens[2]
}

test "a bad or missing file of words is reported before the screen is taken" {
  run_as_written()
  Env.arguments = ["--words", "latin.txt"]
  expect main() == 2 and Log.lines[0].contains("can't read the words")

  Fs.files["latin.txt"] = copy "water = aqua\nfish = p1scis".bytes
  expect main() == 2
  expect Log.lines[1] == "islands: line 2 of the words: the settlers have no letter 1"

  Fs.files["latin.txt"] = copy "man = tāne\nfish = iʻa\nwater = vodă".bytes
  expect main() == 2
  expect Log.lines[2] == "islands: line 3 of the words: the settlers have no letter ă"
  expect Stdout.out.is_empty()
}

fn saved_in(year: Int) -> List<u8> {
  var timeline = begun(7)
  while timeline.present.world.year < year { timeline.pass_turn() }
  savefile.encode(timeline)
}

test "a loaded game opens paused in its present, without the first screen or the verdict" {
  run_as_written()
  Fs.files["old.game"] = saved_in(1000)
  Env.arguments = ["--load", "old.game"]
  Stdin.after(5s, "\x03")
  expect main() == 130 and Stdout.out.contains("Year 1000 paused") and Stdout.out.contains("aröž")
  expect not Stdout.out.contains(each("set sail", "A thousand years", "1005"))
}

test "a file that isn't a whole game is reported before the screen is taken" {
  run_as_written()
  whole = saved_in(200)
  Fs.files["empty"] = []
  Fs.files["words"] = copy "man = tāne\n".bytes
  Fs.files["half"] = copy whole[..whole.size / 2]
  (name, message) = each(
    ("missing", "can't load the game: \"missing\": no such file or folder"),
    ("empty", "can't load empty: it isn't a saved game"),
    ("words", "can't load words: it isn't a saved game"),
    ("half", "can't load half: it's cut short or damaged"),
  )

  Env.arguments = ["--load", name]
  expect main() == 2 and Log.lines == ["islands: {message}"] and Stdout.out.is_empty()
}

test "a loaded game has its own seed and words" {
  run_as_written()
  Fs.files["old.game"] = saved_in(0)
  Fs.files["latin.txt"] = copy "water = aqua".bytes
  (option, value) = each(("--seed", "7"), ("--words", "latin.txt"))
  Env.arguments = ["--load", "old.game", option, value]
  expect main() == 2 and Stdout.out.is_empty()
  expect Log.lines[0].contains("--load can't go with --seed or --words")
}
