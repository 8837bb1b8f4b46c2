import system { FakeDisk }
import ./chart { Site }
import ./game { Aim }
import ./playing { Player, down, left, page_end, right, up }
import ./screens { coins_beside, history_in, map_in }
import ./sounds { written }
import ./vocabulary { is_letter }
import ./words { Word }
import ./world { Work }

with Fs, Disk, FileInfo, FileControl = FakeDisk.new()

test "the map shows the chosen word in every village" {
  var player = Player(word_file: "water = tapu\nfish = ika")
  expect map_in(player.press()).count(" tapu") == 10
  expect map_in(player.press(down)).count(" ika") == 10

  screen = map_in(player.press("n".repeat(150)))
  for site in Site.all {
    expect screen.contains(site.title)
    expect screen.contains(" {written(player.app.game().world.word(site, 1).spelling)}")
  }
}

// The letters on the map just under a village's name.
fn caption_under(screen: Str, site: Site) -> Text {
  rows = map_in(screen).lines().map(row => row.pad_end(80).char_list())
  name_row = rows.find_where(row => written(row).contains(site.title)) else panic("it isn't shown")
  middle = site.x * 80 / 100
  written(rows[name_row + 1][middle - 5..=middle + 5].filter(is_letter))
}

test "each village's word is under its own name" {
  var player = Player(year: 750), most_spellings = 0
  for meaning in 1..=10 {
    screen = player.press(down)
    said = Site.all.map(site => written(player.app.game().world.word(site, meaning).spelling))
    expect Site.all.map(site => caption_under(screen, site)) == said
    most_spellings = max(most_spellings, Set.of(said).size)
  }

  expect most_spellings > 3
}

test "the arrows go round the villages and the words" {
  var player = Player()
  expect player.press(right).contains("▸Brine◂")
  expect player.press(left + left).contains("▸Jetty◂")
  expect player.press(up).contains("“goodbye”")
}

test "time passes only while it runs, at the chosen pace" {
  var player = Player()
  player.wait(3s)
  expect player.press(" ").contains("Year 0 ▸▸")
  player.wait(3s)
  expect player.press("+++").contains("Year 15 ▸▸▸▸")
  player.wait(1s)
  expect player.press(" ").contains("Year 65 paused")
  player.wait(3s)
  expect player.press("n").contains("Year 70 paused")
}

test "a screen of any size can be drawn" {
  var player = Player(size: (each(0, 1, 60, 250), each(0, 3, 20, 70)))
  expect player.press("nnnnn" + each("", "\t", "\t\t", "h", "d", "?", "q")) succeeds
}

test "each ferry is opened and closed by the number beside it, at the price beside it" {
  site = each(Site.all)
  for index, lane in site.lanes() {
    var player = Player()
    _ = player.press(right.repeat(Int(site)))
    if player.app.game().world.has(:ferry(lane)) { _ = player.press("{index + 1}") }
    row = "{index + 1} Ferry to {lane.across_from(site).title.pad_end(5)}"
    expect player.press().contains("{row}  20 coins") and player.app.game().coins == 60
    expect player.press("{index + 1}").contains("{row}      open") and player.app.game().coins == 40
  }
}

// Presses a work's key, and checks the coins and works against what the screen showed.
fn Player.toggle_as_shown(edit self, key: Str, label: Str, work: Work) {
  screen = @press()
  purse = coins_beside(screen, "Year") else panic("no coins are shown")
  price = coins_beside(screen, "{key} {label}")
  var works = copy @app.game().world.works, kept = purse
  expect purse == @app.game().coins and (price is none) == works.has(work)
  match price {
    none => _ = works.swap_remove(work)
    some(cost) => if cost <= purse {
      works.add(work)
      kept -= cost
    }
  }

  expect coins_beside(@press(key), "Year") == kept and @app.game().world.works == works
}

test "each market and school costs the price beside it, and nothing else is opened or closed" {
  var player = Player(year: each(0, 750))

  // The first round buys as much as the coins allow, and the second closes that.
  for _ in 0..2 {
    for site in Site.all {
      player.toggle_as_shown("s", "School", :school(site))
      player.toggle_as_shown("m", "Market", :market(site))
      _ = player.press(right)
    }
  }
}

test "markets and schools are marked on the map, and one that's too dear is refused" {
  var player = Player()
  expect player.press("m").contains("▸Alder $◂")
  expect player.press("s").contains("A school in Alder costs 30 coins, and you have 10.")
  expect player.press("nnnns").contains("▸Alder $ §◂")
  expect player.press("m").contains("The market in Alder has closed.")
  player.wait(4s)
  expect not player.press().contains("has closed")
}

test "the newest change is in the news" {
  var player = Player()
  screen = player.press("n".repeat(20))
  wave = player.app.game().world.waves.last() else panic("no change in a century")
  expect screen.contains("{wave.origin.title} began a new habit: {wave.habit}.")
}

test "a long history is cut short in its panel, and whole on its page, where time stands still" {
  var player = Player(word_file: "water = tapu")
  while player.app.game().world.word(:alder, 0).history().size < 30 {
    player.app.timeline.pass_turn()
  }

  word = copy player.app.game().world.word(:alder, 0)
  screen = player.press(" ")
  expect screen.contains("“water” is {written(word.spelling)} in Alder")
  expect screen.contains("Settlers tapu")
    and screen.contains("{word.history().size - 4} more steps")

  year = player.app.game().world.year
  expect player.press("h").contains(" {word.history()[0].year} {word.history()[0].site.title}")
  expect player.press(page_end)
    .contains("{word.history()[29].year} {word.history()[29].site.title}")
  player.wait(3s)
  expect player.app.game().world.year == year and player.press("h").contains("▸Alder◂")
}

// The lines that a word's history should have, with single spaces.
fn history_lines(word: Word) -> List<Text> {
  var spelling = copy word.ancestor.value
  var lines: List<Text> = ["Settlers {written(spelling)} the ancestor"]
  for step in word.history() {
    if step.cause is :changed(habit) { spelling = habit.change.apply(spelling) }
    cause = match step.cause {
      :changed(habit) => "{habit}"
      :borrowed(lender) => "borrowed from {lender.title}"
    }

    lines.push("{step.year} {step.site.title} {written(spelling)} {cause}")
  }

  lines
}

test "the history that's shown is the chosen word's in the chosen village, line for line" {
  var player = Player(year: 750, size: (100, 45)), loans = 0, cut_short = 0
  for _ in Site.all {
    panel = history_in(player.press(right + down))
    whole = history_lines(player.app.game().world.word(player.app.site, player.app.meaning))
    expect history_in(player.press("h")) == whole
    _ = player.press("h")

    // The panel has 13 lines, and keeps the latest steps.
    if whole.size <= 13 {
      expect panel == whole
    } else {
      expect panel[..2] == [whole[0], "… {whole.size - 12} more steps: press h"]
      expect panel[2..] == whole.last_items(11)
      cut_short += 1
    }

    loans += whole.count(line => line.contains("borrowed"))
  }

  expect loans > 0 and 0 < cut_short < 10
}

test "the second change with a wording has its number in the news and in the list" {
  expect Player(year: 125)
    .press()
    .contains("In 125, Fern began a new habit: t → st between vowels (2).")

  var player = Player(year: 300), screens = player.press("\t\t")
  for _ in player.app.game().world.waves { screens.add(player.press(down)) }
  expect screens.contains("▸  75 t → st between vowels  ")
  expect screens.contains("▸ 125 t → st between vowels (2) ")
}

test "a history names the change that the word underwent, also where the word was lent" {
  var player = Player(year: 300)
  expect history_in(player.press(down + right.repeat(5) + "h"))
    .has("125 Fern hasta t → st between vowels (2)")
  expect history_in(player.press(left)).has("160 Eddy hasta t → st between vowels")

  in_dune = history_in(player.press(left))
  expect in_dune.has("160 Eddy hasta t → st between vowels")
  expect in_dune.any(line => line.starts_with("180 Dune ") and line.ends_with("borrowed from Eddy"))
}

test "the help says what a change's number means" {
  var player = Player()
  expect player.press("?" + page_end).contains("A number after a change means")
}

test "the lens of tongues shows how well the chosen village understands each other one" {
  var player = Player()
  expect map_in(player.press("\t")).count("A 100%") == 10

  _ = player.press(right.repeat(3) + "12" + right + "3" + "n".repeat(199))
  screen = player.press()
  survey = player.app.game().survey
  expect survey.tongues().size > 2 and screen.contains("{survey.tongues().size} tongues")
  expect Site.all.all(site => map_in(screen).contains(" {survey.between(:eddy, site)}%"))

  _ = player.press(down)
  expect survey.tongue_of(player.app.site) == (survey.tongue_of(:eddy) + 1) % survey.tongues().size
}

test "the lens of changes shows where one began, and who taught it to whom" {
  var player = Player()
  expect player.press("\t\t" + up + down).contains("No sound has changed yet.")

  _ = player.press("n".repeat(40) + "\t\t\t")
  waves = copy player.app.game().world.waves
  expect player.app.wave == waves.size - 1

  screen = player.press(down.repeat(100))
  expect screen.contains("{waves[0].habit}") and map_in(screen).contains("began {waves[0].year}")
  for site in Site.all {
    if waves[0].arrival(site) is some(arrival) and arrival.teacher is some(teacher) {
      expect map_in(screen).contains("{teacher.title} {arrival.year}")
    }
  }
}

test "the dictionary has the chosen village's words, and puts one on the map" {
  var player = Player(word_file: "water = tapu\nfish = ika")
  screen = player.press("n".repeat(150) + "\td" + left)
  said = written(player.app.game().world.word(:jetty, 1).spelling)
  expect screen.contains("▸Jetty◂") and not screen.contains("Alder")
  expect screen.lines()
    .any(line => line.contains("fish") and line.contains(" ika ") and line.contains(said))
  expect player.press(page_end + "\r").contains("“goodbye” is ")
}

test "the years stop for the verdict, and can then go on" {
  var player = Player(aim: each(Aim.all))
  screen = player.press("n".repeat(199) + "+++ ")
  expect not screen.contains("A thousand years")
  player.wait(2s)
  expect player.press("n ").contains("A thousand years") and player.app.game().world.year == 1000
  expect player.press().contains("You win")
    == player.app.game().aim.is_met(player.app.game().survey)
  expect player.press("\rn").contains("Year 1005 paused")
}

test "the verdict tells a winner so" {
  var player = Player(aim: :babel)
  while player.app.dialog is none {
    if Site.all.first_where(site => not player.app.game().world.has(:school(site))) is some(site) {
      player.app.toggle(:school(site))
    }

    player.app.pass_turn()
  }

  expect player.app.game().has_won == true and player.press().contains("You win!")
}

test "the help can be read to its end" {
  var player = Player()
  expect player.press("?").contains("How to play") and player.press(page_end).contains("the catch")
  expect player.press("?").contains("▸Alder◂")
}

test "no keys break the screen or run up a debt" (choices: List<u8>) {
  set_time_limit(120s)
  var player = Player()
  _ = player.press("nnnnnnnn")
  for choice in choices.first_items(40) {
    events = player.session.active_events()
    player.session.send_event(events[choice % events.size])
    expect player.press().contains("Year") and player.app.game().coins >= 0
    if player.session.has_quit() { return }
  }
}

test "the help teaches looking back, playing on and saving, and gives the seed" {
  screen = Player().press("?")
  expect screen.contains(each("seed is 7", ", . < >", "Play on from", "Save the whole game"))
}

test "the help teaches taking back, and still has every key on its first screen" {
  screen = Player().press("?")
  expect screen.contains("u            Take back this year's moves")
    and screen.contains("--load FILE")
}
