import system { FakeDisk }
import ./chart { Site }
import ./game { Aim }
import ./playing { Player, left, right, up }
import ./screens { header_in, history_in, map_in }

with Fs, Disk, FileInfo, FileControl = FakeDisk.new()

test "the arrows go round the villages and the words" {
  var player = Player()
  expect player.press(right).contains("▸Brine◂")
  expect player.press(left + left).contains("▸Jetty◂")
  expect player.press(up).contains("“goodbye”")
}

test "time passes only while it runs, at the chosen pace" {
  var player = Player()
  player.wait(3s)
  expect player.press(" ").contains("Year 0 ▸▸")
  player.wait(3s)
  expect player.press("+++").contains("Year 15 ▸▸▸▸")
  player.wait(1s)
  expect player.press(" ").contains("Year 65 paused")
  player.wait(3s)
  expect player.press("n").contains("Year 70 paused")
}

test "a screen of any size can be drawn" {
  var player = Player(size: (each(0, 1, 60, 250), each(0, 3, 20, 70)))
  expect player.press("nnnnn" + each("", "\t", "\t\t", "h", "d", "?", "q")) succeeds
}

test "the years stop for the verdict, and can then go on" {
  var player = Player(aim: each(Aim.all))
  screen = player.press("n".repeat(199) + "+++ ")
  expect not screen.contains("A thousand years")
  player.wait(2s)
  expect player.press("n ").contains("A thousand years") and player.app.game().world.year == 1000
  expect player.press().contains("You win")
    == player.app.game().aim.is_met(player.app.game().survey)
  expect player.press("\rn").contains("Year 1005 paused")
}

test "the verdict tells a winner so" {
  var player = Player(aim: :babel)
  while player.app.dialog is none {
    if Site.all.first_where(site => not player.app.game().world.has(:school(site))) is some(site) {
      player.app.toggle(:school(site))
    }

    player.app.pass_turn(:key)
  }

  expect player.app.game().has_won == true and player.press().contains("You win!")
}

test "no keys break the screen or run up a debt" (choices: List<u8>) {
  set_time_limit(120s)
  var player = Player()
  _ = player.press("nnnnnnnn")
  for choice in choices.first_items(40) {
    events = player.session.active_events()
    player.session.send_event(events[choice % events.size])
    expect player.press().contains("Year") and player.app.game().coins >= 0
    if player.session.has_quit() { return }
  }
}

test "- slows the pace as far as the slowest, and = quickens it as far as the fastest" {
  var player = Player()
  expect header_in(player.press("--- ")).starts_with("Year 0 ▸ ")
  player.wait(4.5s)
  expect header_in(player.press()).starts_with("Year 10 ▸ ")
  expect header_in(player.press("=")).starts_with("Year 10 ▸▸ ")
  expect header_in(player.press("====")).starts_with("Year 10 ▸▸▸▸ ")
}

test "the first game in README.md goes as it says" {
  var player = Player()
  expect map_in(player.press("++ ")).count(" lošo") == 10
  player.wait(20s)
  expect player.press().contains("You lose.") and player.press().contains("have 9 tongues")
  expect history_in(player.press("\rh")) == [
    "Settlers lošo the ancestor",
    "175 Dune ložo š → ž between vowels",
    "265 Dune löžo o → ö as first vowel (2)",
    "400 Dune löžö o → ö everywhere",
    "480 Dune nöžö l → n at the start",
    "585 Dune nöž ö lost as a weak ending",
    "630 Brine nöž borrowed from Dune",
    "725 Brine löž n → l everywhere (2)",
    "790 Brine röž l → r everywhere",
    "795 Alder röž borrowed from Brine",
    "920 Alder aröž r → ar at the start",
  ]

  _ = player.press("qy")
  expect player.session.has_quit()
}
