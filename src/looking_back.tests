// Looking at earlier years, and playing on from one.
import ./chart { Site }
import ./helpers { described }
import ./playing { Player, after_verdict, down, escape, page_end, right, with_market }
import ./screens { header_in, history_in, map_in }
import ./sounds { written }

fn Player.water_in(self, site: Site) -> Text { written(@app.game().world.word(site, 0).spelling) }

test "an earlier year has its own coins, words and news, and nothing can be founded in it" {
  var player = after_verdict()
  screen = player.press("<".repeat(7))
  expect header_in(screen)
    == "Year 300 of 1000 paused 338 coins +4 1 tongue 59% understood (aim 70%)"
  expect screen.contains("“water” is laxo in Alder")
  expect screen.contains("In 300, Haven began a new habit: h → k at the start.")

  refused = player.press(each("m", "s", "1"))
  expect refused.contains("This is the past") and map_in(refused) == map_in(screen)
  expect header_in(refused) == header_in(screen)

  first = player.press("<".repeat(4))
  expect first.contains("Year 0 of 1000") and map_in(first).count(" lošo") == 10
  expect first.contains("The settlers have landed")

  present = player.press(escape)
  expect header_in(present) == "Year 1000 paused 898 coins +3 9 tongues 30% understood (aim 70%)"
  expect not present.contains("A thousand years") and player.app.game().world.works.size == 5
}

test "an earlier year has the word that a loan replaced, and only the changes that had begun" {
  var player = after_verdict()
  screen = player.press(down + right.repeat(3) + "h" + page_end + "<".repeat(8) + ",,,,")
  expect screen.contains("Year 180 of 1000") and screen.contains("“fish” is hasta in Dune")
  expect history_in(screen).last() == "180 Dune hasta borrowed from Eddy"

  before = player.press(",")
  expect before.contains("Year 175 of 1000")
  expect history_in(before).last_items(2)
    == ["90 Dune sata borrowed from Eddy", "110 Dune sätä a → ä everywhere"]

  list = player.press("h" + ",".repeat(10) + "\t\t")
  expect list.contains("Year 125 of 1000") and player.app.game().world.waves.size == 16
  expect list.contains("▸ 125 t → st between vowels (2)")

  shorter = player.press(",")
  expect player.app.game().world.waves.size == 15 and not shorter.contains("vowels (2)")
  expect player.press(".") == list
}

test "a year is shown before the moves in it, and the clock runs from there to the present" {
  var player = with_market()
  expect player.press().contains("Year 100 paused  131 coins")

  after = player.press(",".repeat(9))
  expect after.contains("Year 55 of 100 paused  68 coins") and after.contains("▸Dune $◂")

  before = player.press(",")
  expect before.contains("Year 50 of 100 paused  111 coins") and before.contains("▸Dune◂")

  _ = player.press(" ")
  player.wait(3s)
  expect player.press().contains("Year 65 of 100 ▸▸")
  player.wait(20s)
  expect player.press().contains("Year 100 paused  131 coins")
  expect player.press("n".repeat(180)).contains("A thousand years")
  expect player.tally() == (1000, 118, 1304, 1, 56)
}

test "the keys for the years stop at both ends, stop the clock, and keep what's chosen" {
  var player = Player(year: 130)
  page = each("", "\t", "\t\t" + down, "h", "d")
  present = player.press(right + down + page)
  for (key, year) in [
    (".", "130"),
    (">", "130"),
    (",", "125 of 130"),
    ("<", "25 of 130"),
    ("<", "0 of 130"),
    (",", "0 of 130"),
    (".", "5 of 130"),
    (">", "105 of 130"),
    (">", "130"),
  ] {
    player.app.is_running = true
    expect player.press(key).starts_with("Year {year} paused")
  }

  expect player.press() == present
}

test "the past is passed through without the verdict" {
  var player = Player(year: each(1000, 1010))
  year = player.app.game().world.year
  _ = player.press("<" + each("n".repeat(20), "+++ ", " " + escape))
  player.wait(3s)
  expect player.press().contains("Year {year} paused") and player.app.dialog is none
}

test "Esc leaves a page before it leaves the past, and doesn't stop the clock in the present" {
  var player = Player(year: 100)
  screen = player.press("," + each("h", "d", "?") + escape)
  expect screen.contains("Year 95 of 100") and player.app.page == :map
  expect player.press(escape).contains("Year 100 paused")
  expect player.press(" " + escape).contains("Year 100 ▸▸")
}

test "the arrows move from the change that stands in for a later one" {
  var player = Player(year: 300)
  _ = player.press("\t\t<<" + down)
  expect player.app.wave_index == player.app.game().world.waves.size - 2
}

test "every earlier year shows the screen that it arrived with, and looking alters nothing" {
  var player = Player(), screens = List<List<Text>>()
  _ = player.press(each("", "\t"))
  for turn in 0..60 {
    player.app.board.update(:time_up)
    screens.push(copy player.press().lines().map(line => "{line}")[1..23])
    _ = player.press(["m", "1", "s", "", "ss"][turn % 5] + "n")
  }

  _ = player.press("1")
  (present, moves) = (described(player.app.game()), copy player.app.timeline.moves)
  for arrived in reverse screens {
    expect player.press(",").lines().map(line => "{line}")[1..23] == arrived
    _ = player.press("ms1")
  }

  _ = player.press(escape)
  expect described(player.app.game()) == present and player.app.timeline.moves == moves
}

test "playing on from an earlier year asks first, and then the lost years leave no trace" {
  var player = with_market()
  _ = player.press("n".repeat(180) + "\r" + "<".repeat(9) + ",".repeat(10))
  expect player.press(" r").contains("The years from 50 to 1000 will be lost")
  player.wait(3s)
  expect player.press(each(escape, "n")).contains("Year 50 of 1000") and player.app.dialog is none

  screen = player.press("ry")
  expect screen.contains("Year 50 paused  111 coins") and screen.contains("▸Dune◂")
  expect player.press(".") == screen and player.press("r") == screen

  expect player.press("n".repeat(190)).contains("A thousand years")
  expect player.tally() == (1000, 134, 898, 9, 30) and player.water_in(:alder) == "aröž"
  expect described(player.app.game()) == described(Player(year: 1000).app.game())
}

test "one more ferry in an earlier year gives another game" {
  var player = after_verdict()
  screen = player.press("<".repeat(9) + "ry1")
  expect screen.contains("Alder and Cairn is open")
    and screen.contains("Year 100 paused  141 coins")
  expect player.press("n".repeat(180)).contains("A thousand years")
  expect player.tally() == (1000, 121, 1063, 1, 50)
  expect player.water_in(:alder) == "dag" and player.water_in(:jetty) == "noŋgo"
}

test "playing on from the year of the verdict doesn't repeat it" {
  var player = after_verdict()
  expect player.press("nn,,ry").contains("Year 1000 paused") and player.app.dialog is none
  expect player.press("n").contains("Year 1005") and player.app.dialog is none
  expect player.app.game().has_won == false
}

test "a change that was chosen in the lost years is forgotten" {
  var player = Player(year: 300)
  _ = player.press("\t\t<<ry")
  expect player.app.wave_index == player.app.game().world.waves.size - 1
}
