// Taking back a move with u.
import ./helpers { described }
import ./playing { Player, down, escape, left, right, with_market }
import ./savefile
import ./screens { coins_beside, map_in, news_in }

test "a market that's taken back is refunded, and the game goes as if it had never been" {
  var player = Player()
  expect player.press("m").contains("10 coins +6")

  screen = player.press("u")
  expect coins_beside(screen, "Year") == 60 and coins_beside(screen, "m Market") == 50
  expect news_in(screen) == "Took back: the market in Alder."
  expect player.press("n".repeat(200)).contains("A thousand years")
  expect player.tally() == (1000, 134, 898, 9, 30)
}

test "a ferry that was closed opens again for nothing, whichever village is chosen" {
  var player = Player()
  expect player.press(right.repeat(3) + "2").contains("60 coins +5")

  screen = player.press(right.repeat(6) + "u")
  expect screen.contains("60 coins +6") and screen.contains("▸Jetty◂")
  expect news_in(screen) == "Took back: the ferry between Dune and Eddy. It's open now."
  expect player.app.game().world.has(:ferry(:dune_eddy))
}

test "moves are taken back one by one, the latest first" {
  var player = Player(year: 200)
  expect coins_beside(player.press(), "Year") == 258
  expect coins_beside(player.press("m" + right + "m" + left + "ms"), "Year") == 78

  screens = List.filled_by(4, _ => player.press("u"))
  expect screens.map(screen => coins_beside(screen, "Year") else -1) == [108, 108, 208, 258]
  expect screens[1].contains("▸Alder $◂") and screens[1].contains("Brine $")
  expect not map_in(screens[1]).contains("§") and not map_in(screens[3]).contains("$")
  expect coins_beside(screens[3], "m Market") == 50
}

test "a refused move isn't taken back, and neither is taking back" {
  var player = Player()
  expect player.press("sm").contains("costs 50 coins, and you have 30.")

  screen = player.press("u")
  expect news_in(screen) == "Took back: the school in Alder." and coins_beside(screen, "Year") == 60

  again = player.press("u")
  expect news_in(again) == "There's nothing to take back." and coins_beside(again, "Year") == 60
}

test "the moves before the one that's taken back are kept" {
  var player = Player(year: 50)
  expect coins_beside(player.press(right.repeat(3) + "ms"), "Year") == 31

  screen = player.press("u")
  expect screen.contains("61 coins +7") and screen.contains("▸Dune $◂")
  expect player.press("n".repeat(190)).contains("A thousand years")
  expect player.tally() == (1000, 118, 1304, 1, 56)
}

test "in an earlier year, u only says that it's the past" {
  var player = Player(year: 50)
  _ = player.press(right.repeat(3) + "m,")
  screen = player.press(" u")
  expect screen.contains("Year 45 of 50 ▸▸") and news_in(screen).starts_with("This is the past.")

  present = player.press(escape)
  expect present.contains("Year 50 paused  61 coins") and present.contains("▸Dune $◂")
  expect player.press("u").contains("Year 50 paused  111 coins")
}

test "a move can't be taken back once years have passed, and the game is as it was" {
  var player = with_market()
  (before, file) = (described(player.app.game()), savefile.encode(player.app.timeline))
  screen = player.press(each("", "su") + " u")
  expect news_in(screen) == "Too late to take back your move in 50: years have passed."
  expect screen.contains("Year 100 paused") and described(player.app.game()) == before
  expect savefile.encode(player.app.timeline) == file
}

test "the moves that were lost by playing on can't be taken back" {
  var player = with_market()
  screen = player.press("s" + ",".repeat(10) + "ryu")
  expect news_in(screen) == "There's nothing to take back." and screen.contains("111 coins")
}

test "taking back stops the clock, and leaves the screen and the file as if there'd been no move" {
  var player = Player(year: 200)
  before = player.press(right + down + each("", "\t", "\t\t" + down))
  file = savefile.encode(player.app.timeline)
  _ = player.press(each("m", "s", "1", "2") + " u")
  player.wait(4s)
  expect player.press() == before and savefile.encode(player.app.timeline) == file
}

test "u takes nothing back on another page, or under a dialog" {
  var player = Player()
  _ = player.press("m" + each("h", "d", "?", "q", "w") + "u")
  expect player.app.game().coins == 10
}
