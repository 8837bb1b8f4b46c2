import ./chart { Site }
import ./playing { Player, down, right }
import ./screens { coins_beside, header_in }

// Presses a work's key, and checks the coins and works against what the screen showed.
fn Player.toggle_as_shown(edit self, key: Str, label: Str, work: Work) {
  screen = @press()
  purse = coins_beside(screen, "Year") else panic("no coins are shown")
  price = coins_beside(screen, "{key} {label}")
  var works = copy @app.game().world.works, kept = purse
  expect purse == @app.game().coins and (price is none) == works.has(work)
  match price {
    none => _ = works.swap_remove(work)
    some(cost) => if cost <= purse {
      works.add(work)
      kept -= cost
    }
  }

  expect coins_beside(@press(key), "Year") == kept and @app.game().world.works == works
}

test "each ferry is opened and closed by the number beside it, at the price beside it" {
  site = each(Site.all)
  for index, lane in site.lanes() {
    var player = Player()
    _ = player.press(right.repeat(Int(site)))
    if player.app.game().world.has(:ferry(lane)) { _ = player.press("{index + 1}") }
    row = "{index + 1} Ferry to {lane.across_from(site).title.pad_end(5)}"
    expect player.press().contains("{row}  20 coins") and player.app.game().coins == 60
    expect player.press("{index + 1}").contains("{row}      open") and player.app.game().coins == 40
  }
}

test "each market and school costs the price beside it, and nothing else is opened or closed" {
  var player = Player(year: each(0, 750))

  // The first round buys as much as the coins allow, and the second closes that.
  for _ in 0..2 {
    for site in Site.all {
      player.toggle_as_shown("s", "School", :school(site))
      player.toggle_as_shown("m", "Market", :market(site))
      _ = player.press(right)
    }
  }
}

test "the newest change is in the news" {
  var player = Player()
  screen = player.press("n".repeat(20))
  wave = player.app.game().world.waves.last() else panic("no change in a century")
  expect screen.contains("{wave.origin.title} began a new habit: {wave.habit}.")
}

test "the second change with a wording has its number in the news and in the list" {
  expect Player(year: 125)
    .press()
    .contains("In 125, Fern began a new habit: t → st between vowels (2).")

  var player = Player(year: 300), screens = player.press("\t\t")
  for _ in player.app.game().world.waves { screens.add(player.press(down)) }
  expect screens.contains("▸  75 t → st between vowels  ")
  expect screens.contains("▸ 125 t → st between vowels (2) ")
}

test "a number does nothing unless the village has that many crossings" {
  var player = Player()
  in_alder = player.press()
  for key in ["2", "3", "4"] { expect player.press(key) == in_alder }

  in_eddy = player.press(right.repeat(4) + "4")
  expect in_eddy.contains("4 Ferry to Haven      open")
  expect header_in(in_eddy).contains(" 40 coins +7 ")
}
