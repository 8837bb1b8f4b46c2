// These tests run the real main on a fake terminal. Time is simulated, so waiting takes no time.
import sockets { FakeSignals }
import system { FakeDisk, FakeEnv, FakeLog, FakeStdin, FakeStdout }
import unix { FakeTerminal }

with Env = FakeEnv.new(),
  Fs, Disk, FileInfo, FileControl = FakeDisk.new(),
  Log = FakeLog.new(),
  Signals = FakeSignals.new(),
  Stdin = FakeStdin { input: [], stays_open: true },
  Stdout, Console = FakeStdout.new(),
  Terminal = FakeTerminal.new()

test "q quits, and the terminal is put back" {
  // If the q were lost, the program would rightly keep running.
  run_as_written()
  Stdin.after(1s, "\r")
  Stdin.after(2s, "qy")
  expect main() == 0 and Terminal.mode is :normal
  expect Stdout.out.contains("Alder")
}

test "q and then y leave a first screen that has a respelled word" {
  run_as_written()
  Env.arguments = ["--seed", "7"]
  Stdin.after(1s, "ezuzu\rq")
  Stdin.after(2s, "y")
  expect main() == 0 and Terminal.mode is :normal
  expect Stdout.out.contains("respelled") and not Stdout.out.contains("Alder")
}

test "Ctrl-C isn't a success" {
  run_as_written()
  Stdin.after(1s, "\x03")
  expect main() == 130
}

test "the terminal is put back after SIGTERM" {
  run_as_written()  // If the signal were lost, the program would rightly keep running.
  Signals.after(1s, :term)
  _ = main()
  expect Terminal.mode is :normal and Signals.exit_signal == :term
}

test "it says so if there's no terminal" {
  Terminal.attached = false
  expect main() == 1 and Log.lines.any(line => line.contains("can't use the terminal"))
}

test "the player's words are the settlers'" {
  run_as_written()
  Fs.files["latin.txt"] = copy "water = aqua".bytes
  Env.arguments = ["--words", "latin.txt", "--seed", "5"]
  Stdin.after(1s, "\x03")
  expect main() == 130 and Stdout.out.contains("aqua")
}

test "a seed decides the game" {
  run_as_written()
  var screens = List<Text>()
  for seed in ["5", "5", "6"] {
    Env.arguments = ["--seed", seed]
    Stdout.out.clear()
    Stdin.after(1s, "\r" + "n".repeat(20))
    Stdin.after(2s, "qy")
    expect main() == 0
    screens.push(Stdout.out.utf8_lossy())
  }

  expect screens[0] == screens[1] and screens[0] != screens[2]
}

test "a bad or missing file of words is reported before the screen is taken" {
  run_as_written()
  Env.arguments = ["--words", "latin.txt"]
  expect main() == 2 and Log.lines[0].contains("can't read the words")

  Fs.files["latin.txt"] = copy "water = aqua\nfish = p1scis".bytes
  expect main() == 2
  expect Log.lines[1] == "islands: line 2 of the words: the settlers have no letter 1"

  Fs.files["latin.txt"] = copy "man = tāne\nfish = iʻa\nwater = vodă".bytes
  expect main() == 2
  expect Log.lines[2] == "islands: line 3 of the words: the settlers have no letter ă"
  expect Stdout.out.is_empty()
}
