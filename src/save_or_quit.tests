// Saving and quitting, by the keys that a player would press.
import file_details
import io
import system { FakeDisk }
import ./playing { Player, clear_input, down, escape, with_market }
import ./savefile
import ./screens { news_in }

with Fs, Disk, FileInfo, FileControl = FakeDisk.new()

pub fn year_saved_in(name: Str) -> Int? {
  timeline = savefile.decode(try Fs.files.get(name)) catch flaw { panic("{flaw.message}") }
  timeline.present.world.year
}

type Obstacle = pipe | folder | unreadable | huge

fn put_in_place_of_save(obstacle: Obstacle) {
  match obstacle {
    :pipe => {
      io.remove("islands-7.game")
      file_details.make_pipe("islands-7.game", 0o600)
    }
    :folder => {
      io.remove("islands-7.game")
      io.make_folders("islands-7.game")
    }
    :unreadable => file_details.chmod("islands-7.game", 0o200)
    :huge => io.open_to_write("islands-7.game").resize(1_000_000)
  }
}

test "saving offers a name, waits for the answer, and saves the whole game from an earlier year" {
  var player = Player(year: 200)
  expect player.press("< w").contains("islands-7.game")
  player.wait(3s)
  expect player.press(escape).contains("Year 100 of 200") and Fs.files.is_empty()

  screen = player.press("w\r")
  expect screen.contains("Saved as islands-7.game.") and screen.contains("Year 100 of 200")
  expect year_saved_in("islands-7.game") == 200 and Fs.files.size == 1
}

test "the last file is offered again, and only that one is replaced without asking" {
  var player = Player(year: 10)
  expect player.press("w{clear_input}my wry, quiet game\r").contains("Saved as my wry, quiet game.")
  expect player.press("nw\r").contains("Saved as") and year_saved_in("my wry, quiet game") == 15
  expect player.press("nw{clear_input}./my wry, quiet game\r").contains("Saved as")
  expect player.press("nw{clear_input}other\r").contains("Saved as other.")

  expect player.press("nw{clear_input}my wry, quiet game\r").contains("Replace the file?")
  expect year_saved_in("my wry, quiet game") == 20
  expect player.press("y").contains("Saved as") and year_saved_in("my wry, quiet game") == 30
  expect year_saved_in("other") == 25
}

test "a new game asks before it saves over a file, and declining leaves that as it was" {
  _ = Player(year: 200).press("w\r")
  before = copy Fs.files
  var player = Player()
  for _ in 0..2 {
    expect player.press("w\r\r").contains("There's already a file named islands-7.game.")
    expect player.press(each("n", escape)).contains("The game wasn't saved.")
  }

  expect Fs.files == before and player.app.dialog is none
}

test "saving asks if another terminal has saved over the last file" {
  var first = Player(year: 50), second = Player(year: 50)
  _ = first.press("w\r")
  _ = second.press("w\ry")
  expect first.press("n".repeat(100) + "w\r").contains("Saved as")

  expect second.press("nw\r").contains("Replace the file?")
  expect second.press(escape).contains("The game wasn't saved.")
  expect year_saved_in("islands-7.game") == 550

  expect second.press("w\ry").contains("Saved as") and year_saved_in("islands-7.game") == 55
  expect not second.press("nw\r").contains("Replace") and year_saved_in("islands-7.game") == 60
}

test "saving asks if a text has been put under the last file's name" {
  var player = Player(year: 50)
  _ = player.press("w\r")
  Fs.write_file("islands-7.game", "shopping")
  expect player.press("w" + each("", "{clear_input}./islands-7.game") + "\r")
    .contains("Replace the file?")
  _ = player.press(escape)
  expect Fs.files["islands-7.game"] == "shopping".bytes
}

test "q and w ask if the last file can't be read, isn't an ordinary file, or has grown" {
  var player = Player(year: 50)
  _ = player.press("w\r")
  put_in_place_of_save(each(Obstacle.all))
  expect player.press("q").contains("w save and quit") and not player.session.has_quit()
  expect player.press("w\r").contains("Replace the file?")
}

test "saving doesn't ask if the last file is gone, even if it was saved through a link" {
  file_details.make_symlink("real", "link")
  var player = Player(year: 50)
  _ = player.press("w{clear_input}" + each("real\r", "link\ry"))
  io.remove("real")
  expect player.press("nw\r").contains("Saved as") and year_saved_in("real") == 55
}

test "a save that fails says why, and the game goes on with its last file whole" {
  var player = Player(year: 10)
  _ = player.press("w\rn")
  expect player.press("w{clear_input}nowhere/a.game\r")
    .contains("Can't save: no such file or folder (nowhere/a.game).")
  expect player.press("w{clear_input}\r").contains("Can't save: the file needs a name.")

  Fs.free_bytes = 0
  screen = player.press("w\r")
  expect screen.contains("Can't save: ") and screen.contains("(islands-7.game)")
  expect year_saved_in("islands-7.game") == 10 and player.press("n").contains("Year 20")
}

test "a save that fails says why on a terminal that's too small for the map" {
  expect Player(size: (50, 12)).press("qw{clear_input}\r").contains("needs a name")
}

test "a power cut during a save leaves the old game or the new" {
  var player = Player(year: 10)
  _ = player.press("w\rn")
  Disk.power_loss_after = each(0..10)
  is_reported = player.press("w\r").contains("Saved as")
  Disk.restart(each(0..10))
  year = year_saved_in("islands-7.game")
  expect year == 15 or (year == 10 and not is_reported)
}

test "quitting asks first, and time waits for the answer" {
  var player = Player()
  expect player.press(" q").contains("isn't saved")
  player.wait(3s)
  expect player.press(escape).contains("Year 0") and not player.session.has_quit()
  _ = player.press("qy")
  expect player.session.has_quit()
}

test "quitting doesn't ask if the game is as last saved, wherever the player has looked" {
  var player = with_market()
  _ = player.press("w\r" + each("", "<", ",n", "\t" + down + "d", ",mrn", "nn,,ry", "wx" + escape))
  _ = player.press("q")
  expect player.session.has_quit()
}

test "quitting doesn't ask after going back and making the same moves, or after a refused one" {
  var player = with_market()
  _ = player.press("w\r<ry" + "n".repeat(10) + "m" + "n".repeat(10) + "q")
  expect player.session.has_quit()

  var poor = Player()
  expect poor.press("mw{clear_input}poor\rs").contains("you have 10")
  _ = poor.press("q")
  expect poor.session.has_quit()
}

test "quitting asks once a year has passed, a move is made or years are lost" {
  var player = with_market()
  expect player.press("w\r" + each("n", "s", "ss", "n,", ",ry", ",ry1n") + "q")
    .contains("w save and quit")
  expect not player.session.has_quit()
}

test "quitting asks if the last file has been overwritten, until a copy of the save is put back" {
  var player = Player(year: 50)
  _ = player.press("w\r")
  saved = io.read("islands-7.game")
  io.save("islands-7.game", "shopping")
  expect player.press("q").contains("w save and quit") and not player.session.has_quit()

  _ = player.press(escape)
  io.save("islands-7.game", saved)
  _ = player.press("q")
  expect player.session.has_quit()
}

test "quitting asks if the last file is gone, and a failed save makes no difference to that" {
  io.make_folders("usb")
  var player = Player(year: 50)
  _ = player.press("w{clear_input}usb/x.game\r")
  io.remove_tree("usb")
  expect player.press(each("", "w\r") + "q").contains("w save and quit")
  expect not player.session.has_quit()

  _ = player.press(escape)
  io.make_folders("usb")
  expect player.press("w\r").contains("Saved as usb/x.game.")
  expect player.press("w{clear_input}no/x\r").contains("Can't save")
  _ = player.press("q")
  expect player.session.has_quit()
}

test "saving from the question about quitting quits once the game is saved, and only then" {
  Fs.files["taken"] = [1]
  var player = Player(year: 10)
  _ = player.press(each("", "h", "d", "?") + "qw" + escape)
  expect player.press("qw{clear_input}nowhere/a\r").contains("Can't save: no such file")
  expect player.press("qw{clear_input}taken\rn").contains("wasn't saved")
  expect not player.session.has_quit() and Fs.files["taken"] == [1]

  (name, keys) = each(("islands-7.game", "\r"), ("taken", "{clear_input}taken\ry"))
  _ = player.press("qw" + keys)
  expect player.session.has_quit() and year_saved_in(name) == 10
}

test "saving and quitting asks again if the file didn't keep the game" {
  var player = Player(year: 10)
  screen = player.press("qw{clear_input}/dev/null\ry")
  expect screen.contains("The game isn't saved.") and not player.session.has_quit()
}

test "saving over a folder fails, and neither quits nor becomes the last file" {
  io.make_folders("f")
  io.save("f/list", "shopping")
  before = copy Fs.files
  var player = Player(year: 50)
  expect player.press("qw{clear_input}f\r").contains("Replace the file?")
  expect news_in(player.press("y")) == "Can't save: it's a folder (f)."
  expect not player.session.has_quit() and Fs.files == before and io.list_names("f") == ["list"]
  expect player.press("w").contains("islands-7.game")
}

test "w does nothing on the history, the dictionary or the help" {
  var player = Player(year: 50)
  page = player.press(each("h", "d", "?"))
  expect player.press("w") == page and Fs.files.is_empty()
}
