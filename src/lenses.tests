import ./playing { Player, after_verdict, down, right, up }
import ./screens { caption_under, list_in, map_in }
import ./sounds { Change, Outcome, Place }

// The list has 47 columns of an 80 by 24 screen.
fn listed(row: fn(Int) -> ChangeRow) -> Text {
  var session = ui.Session.new((47, 3))
  session
    .render((edit provider) => with ui.View = edit provider {
      ui.panel("", width: :fill, height: :fill, () => {
        rows_around(0, 1, (_, width) => row(width).runs)
      })
    })
    .text()
}

test "the list has room for any name and its reach, long after the verdict too" {
  (place, to) = (each(Place.all), each(Outcome.lost, :two('š', 'č')))
  if to is :lost and place is :anywhere | :first_vowel { return }
  for (year, number) in [(5, 1), (995, 9), (9995, 99), (99_995, 999)] {
    habit = Habit { change: Change { from: 'ŋ', to, place }, number: u32(number) }
    for reach in [9, 10] {
      shown =
        listed(width => change_row(year, habit, reach, reach < 10, width)).words().list().join(" ")
      expect shown.contains("{year} {habit} {reach}/10")
      if year < 10_000 { expect shown.contains("/10 new") == (reach < 10) }
    }
  }
}

test "a row gives up its padding, then the word new, and then its wording" {
  habit = Habit { change: Change { from: 'p', to: :one('f'), place: :first }, number: 2 }
  (width, text) = each(
    (41, " 925 p → f at the start (2)      4/10 new"),
    (36, " 925 p → f at the start (2) 4/10 new"),
    (35, " 925 p → f at the start (2)    4/10"),
    (32, " 925 p → f at the start (2) 4/10"),
    (31, " 925 p → f at the sta… (2) 4/10"),
  )

  expect change_row(925, habit, 4, true, width).runs.map(run => run.text).join("") == text
}

test "the lens of tongues shows how well the chosen village understands each other one" {
  var player = Player()
  expect map_in(player.press("\t")).count("A 100%") == 10

  _ = player.press(right.repeat(3) + "12" + right + "3" + "n".repeat(199))
  screen = player.press()
  survey = player.app.game().survey
  expect survey.tongues().size > 2 and screen.contains("{survey.tongues().size} tongues")
  expect Site.all.all(site => map_in(screen).contains(" {survey.between(:eddy, site)}%"))

  _ = player.press(down)
  expect survey.tongue_of(player.app.site) == (survey.tongue_of(:eddy) + 1) % survey.tongues().size
}

test "the lens of changes shows where one began, and who taught it to whom" {
  var player = Player()
  expect player.press("\t\t" + up + down).contains("No sound has changed yet.")

  _ = player.press("n".repeat(40) + "\t\t\t")
  waves = copy player.app.game().world.waves
  expect player.app.wave_index == waves.size - 1

  screen = player.press(down.repeat(100))
  expect screen.contains("{waves[0].habit}") and map_in(screen).contains("began {waves[0].year}")
  for site in Site.all {
    if waves[0].arrival(site) is some(arrival) and arrival.teacher is some(teacher) {
      expect map_in(screen).contains("{teacher.title} {arrival.year}")
    }
  }
}

test "the list of tongues has five words of each, and goes round from the first to the last" {
  var player = after_verdict()
  expect list_in(player.press("\t"))[0] == "▸ A Alder aröž hät jäve pöxü xöz"

  screen = player.press(up)
  rows = list_in(screen)
  expect rows[rows.size - 1] == "▸ I Jetty röžu xäh žäbi puku xuz" and screen.contains("▸Jetty◂")
  expect rows[rows.size - 3] == "G Gull +1 nwož xäh žämbai fwokü xuz"
  expect caption_under(screen, :gull).contains("G 36%")
  expect caption_under(screen, :haven).contains("G 44%")
}
