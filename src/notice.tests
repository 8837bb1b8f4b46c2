// When a notice comes and goes.
import system { FakeDisk }
import ./playing { Player, clear_input, escape, left }
import ./screens { header_in, news_in }

with Fs, Disk, FileInfo, FileControl = FakeDisk.new()

// Each of these brings a notice, in the present and in the past.
const notice_keys: List<Text> = ["m", "u", "w\r", "w{clear_input}no/x\r", "w{clear_input}taken\rn"]

test "the notice after a move points to u, for as long as that would take it back" {
  var player = Player()
  expect news_in(player.press("m")) == "The market in Alder is open. Press u to take it back."
  expect news_in(player.press("s")) == "A school in Alder costs 30 coins, and you have 10."
  expect news_in(player.press("m ")) == "The market in Alder has closed. Press u to take it back."
  player.wait(1s)
  expect player.press().contains("Year 5 ")
  expect news_in(player.press()) == "The market in Alder has closed."
}

test "the longest notice points to u where there's room, and is whole where there isn't" {
  var player = Player()
  expect news_in(player.press(left + "2"))
    == "The ferry between Inlet and Jetty has closed. Press u to take it back."
  player.session.resize((60, 24))
  expect news_in(player.press()) == "The ferry between Inlet and Jetty has closed."
  expect news_in(player.press("u"))
    == "Took back: the ferry between Inlet and Jetty. It's open now."
}

test "a notice that reads like the one before gets its own 3 seconds" {
  var player = Player()
  (keys, notice) = each(
    ("w{clear_input}no/x\r", "Can't save: no such file or folder (no/x)."),
    ("m", "A market in Alder costs 50 coins, and you have 30."),
  )

  _ = player.press("s" + keys)
  player.wait(2.8s)
  _ = player.press(keys)
  player.wait(2.5s)
  expect news_in(player.press()) == notice
  player.wait(1s)
  expect news_in(player.press()).starts_with("The settlers have landed.")
}

test "a notice stays for 3 seconds, whatever came before it, and whether or not the years pass" {
  set_time_limit(120s)
  Fs.files["taken"] = [1]
  var player = Player(year: 50)
  _ = player.press(each("", "<") + each("", " ") + notice_keys[each(0..notice_keys.size)])
  player.wait(each(0s, 1.5s, 2.9s))
  _ = player.press(notice_keys[each(0..notice_keys.size)])
  notice = "{player.app.board.notice else panic("the keys brought no notice")}"
  player.wait(2.9s)
  expect news_in(player.press()).starts_with(notice)
  player.wait(0.2s)
  expect not news_in(player.press()).starts_with(notice)
}

test "the keys that leave an earlier year clear a notice at once" {
  var player = Player(year: 50)
  expect player.press(",,w\r").contains("Saved as")
  expect not player.press(each("n", ",", ".", "<", ">", "ry", escape)).contains("Saved as")
}

test "when the clock reaches the present, only the notice that this is the past goes early" {
  var player = Player(year: 50)
  (keys, news) = each(("m", "In 45, Dune began"), ("w\r", "Saved as"))
  _ = player.press(", " + keys)
  player.wait(2s)
  expect player.press().contains("Year 50 paused") and news_in(player.press()).starts_with(news)
}

test "in the present, n and Esc leave a notice, and the key that goes forward clears it" {
  var player = Player(year: 50)
  expect news_in(player.press("mn")) == "The market in Alder is open."
  expect news_in(player.press(escape)) == "The market in Alder is open."

  screen = player.press(".")
  expect header_in(screen).starts_with("Year 55 paused")
  expect news_in(screen) == "In 55, Brine began a new habit: š → x everywhere (2)."
}

test "a notice waits while another page is showing, and then gets its 3 seconds afresh" {
  notice = "The market in Alder is open. Press u to take it back."
  var player = Player()
  _ = player.press("mh")
  player.wait(4s)
  expect news_in(player.press("h")) == notice
  player.wait(2.5s)
  expect news_in(player.press()) == notice
  player.wait(1s)
  expect news_in(player.press()).starts_with("The settlers have landed.")
}
