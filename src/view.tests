import system { FakeDisk }
import ./chart { Site }
import ./game { Aim }
import ./helpers { described }
import ./playing { Player, clear_input, down, escape, left, page_end, right, up, with_market }
import ./savefile
import ./screens {
  coins_beside, header_in, history_in, is_shown_as, key_line_in, list_in, map_in, news_in,
  single_spaced, wording_in,
}
import ./sounds { written }
import ./vocabulary { is_letter }
import ./words { Step, Word }
import ./world { Wave, Work }

with Fs, Disk, FileInfo, FileControl = FakeDisk.new()

test "the map shows the chosen word in every village" {
  var player = Player(word_file: "water = tapu\nfish = ika")
  expect map_in(player.press()).count(" tapu") == 10
  expect map_in(player.press(down)).count(" ika") == 10

  screen = map_in(player.press("n".repeat(150)))
  for site in Site.all {
    expect screen.contains(site.title)
    expect screen.contains(" {written(player.app.game().world.word(site, 1).spelling)}")
  }
}

// The letters on the map just under a village's name.
fn caption_under(screen: Str, site: Site) -> Text {
  rows = map_in(screen).lines().map(row => row.pad_end(80).char_list())
  name_row = rows.find_where(row => written(row).contains(site.title)) else panic("it isn't shown")
  middle = site.x * 80 / 100
  written(rows[name_row + 1][middle - 5..=middle + 5].filter(is_letter))
}

test "each village's word is under its own name" {
  var player = Player(year: 750), most_spellings = 0
  for meaning in 1..=10 {
    screen = player.press(down)
    said = Site.all.map(site => written(player.app.game().world.word(site, meaning).spelling))
    expect Site.all.map(site => caption_under(screen, site)) == said
    most_spellings = max(most_spellings, Set.of(said).size)
  }

  expect most_spellings > 3
}

test "the arrows go round the villages and the words" {
  var player = Player()
  expect player.press(right).contains("▸Brine◂")
  expect player.press(left + left).contains("▸Jetty◂")
  expect player.press(up).contains("“goodbye”")
}

test "time passes only while it runs, at the chosen pace" {
  var player = Player()
  player.wait(3s)
  expect player.press(" ").contains("Year 0 ▸▸")
  player.wait(3s)
  expect player.press("+++").contains("Year 15 ▸▸▸▸")
  player.wait(1s)
  expect player.press(" ").contains("Year 65 paused")
  player.wait(3s)
  expect player.press("n").contains("Year 70 paused")
}

test "a screen of any size can be drawn" {
  var player = Player(size: (each(0, 1, 60, 250), each(0, 3, 20, 70)))
  expect player.press("nnnnn" + each("", "\t", "\t\t", "h", "d", "?", "q")) succeeds
}

test "each ferry is opened and closed by the number beside it, at the price beside it" {
  site = each(Site.all)
  for index, lane in site.lanes() {
    var player = Player()
    _ = player.press(right.repeat(Int(site)))
    if player.app.game().world.has(:ferry(lane)) { _ = player.press("{index + 1}") }
    row = "{index + 1} Ferry to {lane.across_from(site).title.pad_end(5)}"
    expect player.press().contains("{row}  20 coins") and player.app.game().coins == 60
    expect player.press("{index + 1}").contains("{row}      open") and player.app.game().coins == 40
  }
}

// Presses a work's key, and checks the coins and works against what the screen showed.
fn Player.toggle_as_shown(edit self, key: Str, label: Str, work: Work) {
  screen = @press()
  purse = coins_beside(screen, "Year") else panic("no coins are shown")
  price = coins_beside(screen, "{key} {label}")
  var works = copy @app.game().world.works, kept = purse
  expect purse == @app.game().coins and (price is none) == works.has(work)
  match price {
    none => _ = works.swap_remove(work)
    some(cost) => if cost <= purse {
      works.add(work)
      kept -= cost
    }
  }

  expect coins_beside(@press(key), "Year") == kept and @app.game().world.works == works
}

test "each market and school costs the price beside it, and nothing else is opened or closed" {
  var player = Player(year: each(0, 750))

  // The first round buys as much as the coins allow, and the second closes that.
  for _ in 0..2 {
    for site in Site.all {
      player.toggle_as_shown("s", "School", :school(site))
      player.toggle_as_shown("m", "Market", :market(site))
      _ = player.press(right)
    }
  }
}

test "markets and schools are marked on the map, and one that's too dear is refused" {
  var player = Player()
  expect player.press("m").contains("▸Alder $◂")
  expect player.press("s").contains("A school in Alder costs 30 coins, and you have 10.")
  expect player.press("nnnns").contains("▸Alder $ §◂")
  expect player.press("m").contains("The market in Alder has closed.")
  player.wait(4s)
  expect not player.press().contains("has closed")
}

test "a village's marks aren't hidden by its neighbor on the smallest screen" {
  var player = Player(size: (60, 20))
  screen = player.press("n".repeat(100) + right + "ms" + left + "ms")
  expect screen.contains("▸Alder $ §◂") and screen.contains("Brine $ §")
}

test "the newest change is in the news" {
  var player = Player()
  screen = player.press("n".repeat(20))
  wave = player.app.game().world.waves.last() else panic("no change in a century")
  expect screen.contains("{wave.origin.title} began a new habit: {wave.habit}.")
}

test "a long history is cut short in its panel, and whole on its page, where time stands still" {
  var player = Player(word_file: "water = tapu")
  while player.app.game().world.word(:alder, 0).history().size < 30 {
    player.app.timeline.pass_turn()
  }

  word = copy player.app.game().world.word(:alder, 0)
  screen = player.press(" ")
  expect screen.contains("“water” is {written(word.spelling)} in Alder")
  expect screen.contains("Settlers tapu")
    and screen.contains("{word.history().size - 4} more steps")

  year = player.app.game().world.year
  expect player.press("h").contains(" {word.history()[0].year} {word.history()[0].site.title}")
  expect player.press(page_end)
    .contains("{word.history()[29].year} {word.history()[29].site.title}")
  player.wait(3s)
  expect player.app.game().world.year == year and player.press("h").contains("▸Alder◂")
}

// The lines that a word's history should have, with single spaces.
fn history_lines(word: Word) -> List<Text> {
  var spelling = copy word.ancestor.value
  var lines: List<Text> = ["Settlers {written(spelling)} the ancestor"]
  for step in word.history() {
    if step.cause is :changed(habit) { spelling = habit.change.apply(spelling) }
    cause = match step.cause {
      :changed(habit) => "{habit}"
      :borrowed(lender) => "borrowed from {lender.title}"
    }

    lines.push("{step.year} {step.site.title} {written(spelling)} {cause}")
  }

  lines
}

test "the history that's shown is the chosen word's in the chosen village, line for line" {
  var player = Player(year: 750, size: (100, 45)), loans = 0, cut_short = 0
  for _ in Site.all {
    panel = history_in(player.press(right + down))
    whole = history_lines(player.app.game().world.word(player.app.site, player.app.meaning))
    expect history_in(player.press("h")) == whole
    _ = player.press("h")

    // The panel has 13 lines, and keeps the latest steps.
    if whole.size <= 13 {
      expect panel == whole
    } else {
      expect panel[..2] == [whole[0], "… {whole.size - 12} more steps: press h"]
      expect panel[2..] == whole.last_items(11)
      cut_short += 1
    }

    loans += whole.count(line => line.contains("borrowed"))
  }

  expect loans > 0 and 0 < cut_short < 10
}

test "the second change with a wording has its number in the news and in the list" {
  expect Player(year: 125)
    .press()
    .contains("In 125, Fern began a new habit: t → st between vowels (2).")

  var player = Player(year: 300), screens = player.press("\t\t")
  for _ in player.app.game().world.waves { screens.add(player.press(down)) }
  expect screens.contains("▸  75 t → st between vowels  ")
  expect screens.contains("▸ 125 t → st between vowels (2) ")
}

test "at 80 by 24, the list shows every change of a long game by its whole name, with its reach" {
  var player = Player(year: 2000)
  waves = copy player.app.game().world.waves
  _ = player.press("\t\t")
  for wave in reverse waves {
    reach = Site.all.count(site => wave.has_reached(site))
    expect single_spaced(player.press()).contains("{wave.year} {wave.habit} {reach}/10")
    _ = player.press(down)
  }

  expect waves.any(wave => "{wave.habit}".char_count() >= 29)
}

test "a history names the change that the word underwent, also where the word was lent" {
  var player = Player(year: 300)
  expect history_in(player.press(down + right.repeat(5) + "h"))
    .has("125 Fern hasta t → st between vowels (2)")
  expect history_in(player.press(left)).has("160 Eddy hasta t → st between vowels")

  in_dune = history_in(player.press(left))
  expect in_dune.has("160 Eddy hasta t → st between vowels")
  expect in_dune.any(line => line.starts_with("180 Dune ") and line.ends_with("borrowed from Eddy"))
}

test "the history under the map shortens a change's wording, and keeps its number" {
  var player = Player(year: 1000), shortened = 0
  for meaning in 0..100 {
    history = copy player.app.game().world.word(:alder, meaning).history()
    rows = history_in(player.press())
    for back in 1..=min(history.size, 4) {
      (step, row) = (history[history.size - back], rows[rows.size - back])
      :changed(habit) = step.cause else continue
      if habit.number == 1 { continue }
      expect row.ends_with(" {habit}") or row.ends_with("… ({habit.number})")
      if row.contains("…") { shortened += 1 }
    }

    _ = player.press(down)
  }

  expect shortened > 0
}

// What each step under the map has after its first parenthesis.
fn Player.step_numbers_at(edit self, size: (Int, Int)) -> List<Text> {
  @session.resize(size)
  history_in(@press()).map(row => "{row.cut('(').1 else ""}")
}

test "at 60 by 20, the steps under the map have the numbers that they have at 80 by 24" {
  var player = Player(year: 1000)
  _ = player.press(down.repeat(28))
  expect player.step_numbers_at((60, 20))[2..] == ["2)", "", "", "2)"]
  expect history_in(player.press())[2..].map(row => "{row[..3]}") == ["830", "865", "870", "985"]
  for _ in 0..100 {
    expect player.step_numbers_at((60, 20)) == player.step_numbers_at((80, 24))
    _ = player.press(down)
  }
}

fn check_step(row: Str, step: Step, spelling: Str) {
  occasion = "{step.year} {step.site.title} "
  (spelled, cause) = row.trim_prefix(occasion).cut(' ')
  expect row.starts_with(occasion) and is_shown_as(spelling, spelled)
  :changed(habit) = step.cause else return
  if cause is some(name) {
    expect wording_in(name, habit) == "…" or spelled == spelling
  } else {
    expect habit.number == 1 and spelled.ends_with("…")
  }
}

// A file of words that are of these sizes.
fn words_of(sizes: [Size]) -> Text {
  sizes.map(size => "{"tapuki".repeat(size)[..size]}").join("\n")
}

test "at any width and in any year, a step keeps its year and number, and then its spelling" {
  set_time_limit(120s)
  var player = Player(year: 10_100, word_file: words_of([4, 9, 14, 25, 60]))
  for leaps in [0, 10, 80, 10] {
    _ = player.press("<".repeat(leaps))
    for meaning in 0..5 {
      player.app.meaning = meaning
      word = copy player.app.game().world.word(:alder, meaning)
      (steps, stages) = (word.history().reversed(), word.stages().reversed())
      for columns in 60..=100 {
        player.session.resize((columns, 20 + columns % 3 * 10))
        rows = history_in(player.press())[1..].filter(row => not row.starts_with("…"))
        expect rows.size >= min(steps.size, 4)
        for back, row in rows.reversed() { check_step(row, steps[back], written(stages[back])) }
      }
    }
  }
}

test "however a history's page is wrapped and scrolled, no wording is parted from its number" {
  set_time_limit(120s)
  var player = Player(year: 2000, word_file: words_of([each(14, 25, 60)]))
  history = player.app.game().world.word(:alder, 0).history()
  names = history.filter_map(step => {
    if step.cause is :changed(habit) and habit.number > 1 { some("{habit}") } else { none }
  })

  expect names.size > 3
  _ = player.press("h")
  for columns in 60..=100 {
    // The page scrolls by rows, so each name has to be on one.
    player.session.resize((columns, 200))
    screen = player.press()
    for name in names { expect screen.contains(name) }
  }
}

test "the help says what a change's number means" {
  var player = Player()
  expect player.press("?" + page_end).contains("A number after a change means")
}

test "the lens of tongues shows how well the chosen village understands each other one" {
  var player = Player()
  expect map_in(player.press("\t")).count("A 100%") == 10

  _ = player.press(right.repeat(3) + "12" + right + "3" + "n".repeat(199))
  screen = player.press()
  survey = player.app.game().survey
  expect survey.tongues().size > 2 and screen.contains("{survey.tongues().size} tongues")
  expect Site.all.all(site => map_in(screen).contains(" {survey.between(:eddy, site)}%"))

  _ = player.press(down)
  expect survey.tongue_of(player.app.site) == (survey.tongue_of(:eddy) + 1) % survey.tongues().size
}

test "the lens of changes shows where one began, and who taught it to whom" {
  var player = Player()
  expect player.press("\t\t" + up + down).contains("No sound has changed yet.")

  _ = player.press("n".repeat(40) + "\t\t\t")
  waves = copy player.app.game().world.waves
  expect player.app.wave == waves.size - 1

  screen = player.press(down.repeat(100))
  expect screen.contains("{waves[0].habit}") and map_in(screen).contains("began {waves[0].year}")
  for site in Site.all {
    if waves[0].arrival(site) is some(arrival) and arrival.teacher is some(teacher) {
      expect map_in(screen).contains("{teacher.title} {arrival.year}")
    }
  }
}

test "at 60 by 20, the news has a change's number" {
  var player = Player(year: 185, size: (60, 20))
  expect player.press().lines()[10]
    == "In 185, Cairn began a new habit: a lost as a weak ending (2)"
}

test "at 60 by 20, the lens of changes has whole years, numbers and reaches, and the chosen name" {
  var player = Player(year: 1000, size: (60, 20))
  newest = player.press("\t\t")
  expect list_in(newest)[..2] == ["▸ 980 e → a at … (2) 1/10", "975 r → l everywh… 2/10"]
  expect newest.contains("beg… 980")

  screen = player.press(down.repeat(3))
  expect list_in(screen)[3] == "▸ 925 p → f at … (2) 4/10"
  for text in ["p → f at the start (2)", "beg… 925", "Gull 930", "Gull 935", "Hav… 940"] {
    expect screen.contains(text)
  }

  player.session.resize((80, 24))
  wide = player.press()
  expect wide.contains("│▸ 925 p → f at the start (2)      4/10 new   │")
  expect wide.count("p → f at the start (2)") == 1 and wide.contains("Haven 940")
}

fn check_change_row(row: Str, wave: Wave) {
  (year, reach) = ("{wave.year} ", " {Site.all.count(site => wave.has_reached(site))}/10")
  plain = row.trim_prefix("▸ ").trim_suffix(" new")
  expect plain.starts_with(year) and plain.ends_with(reach)
  wording = wording_in(plain.trim_prefix(year).trim_suffix(reach), wave.habit)
  expect not (wording.ends_with("…") and row.ends_with(" new"))
}

fn check_news(screen: Str, wave: Wave) {
  opening = "In {wave.year}, {wave.origin.title} began a new habit: "
  news = news_in(screen)
  expect news.starts_with(opening)
  _ = wording_in(news.trim_prefix(opening).trim_suffix("."), wave.habit)
}

// The only numbers on the map are the years in which the change arrived, each after its teacher.
fn check_arrivals(screen: Str, wave: Wave) {
  drawn = map_in(screen).replace("\n", " ").char_list()
  var legible = ""
  for at, cell in drawn {
    // Two neighbors' captions can touch.
    if at > 0 and drawn[at - 1].is_digit() and not cell.is_digit() { legible.push(' ') }
    legible.push_char(if "▀·•▲".chars.has(cell) { ' ' } else { cell })
  }

  legible = legible.replace("not here", " ")
  parts = legible.words().list()
  pairs = List.filled_by(parts.size - 1, at => (parts[at], parts[at + 1]))
  arrivals = Site.all.filter_map(site => wave.arrival(site))
  expect parts.filter_map(part => part.to_int()).sorted()
    == arrivals.map(arrival => arrival.year).sorted()
  for arrival in arrivals {
    teacher = arrival.teacher?.title else "began"
    expect pairs.any(((word, year)) => is_shown_as(teacher, word) and year == "{arrival.year}")
  }
}

test "at any width and in any year, a change's year, number and reach are whole wherever it's shown" {
  set_time_limit(120s)
  var player = Player(year: 10_100)
  _ = player.press("\t\t")
  for leaps in [0, 10, 80, 2, 8] {
    _ = player.press("<".repeat(leaps))
    waves = player.app.game().world.waves.reversed()
    for chosen in 0..8 {
      for columns in 60..=100 {
        player.session.resize((columns, 20 + columns % 3 * 10))
        screen = player.press()
        rows = list_in(screen)
        marked = rows.find_where(row => row.starts_with("▸")) else panic("no row is marked")
        for at, row in rows { check_change_row(row, waves[chosen - marked + at]) }
        check_news(screen, waves[0])
        check_arrivals(screen, waves[chosen])
        expect screen.lines().any(line => "{line} ".contains(" {waves[chosen].habit} "))
        expect screen.contains("h history  d ") and screen.contains("? help  q quit")
      }

      _ = player.press(down)
    }
  }
}

test "the news has every change's number, on a narrow screen too" {
  set_time_limit(120s)
  var player = Player(year: 50)
  for turn in 0..600 {
    player.app.timeline.pass_turn()
    player.session.resize((60 + turn % 5, 20))
    check_news(player.press(), player.app.game().world.waves.last() else panic("no change yet"))
  }
}

test "the dictionary has the chosen village's words, and puts one on the map" {
  var player = Player(word_file: "water = tapu\nfish = ika")
  screen = player.press("n".repeat(150) + "\td" + left)
  said = written(player.app.game().world.word(:jetty, 1).spelling)
  expect screen.contains("▸Jetty◂") and not screen.contains("Alder")
  expect screen.lines()
    .any(line => line.contains("fish") and line.contains(" ika ") and line.contains(said))
  expect player.press(page_end + "\r").contains("“goodbye” is ")
}

test "the years stop for the verdict, and can then go on" {
  var player = Player(aim: each(Aim.all))
  screen = player.press("n".repeat(199) + "+++ ")
  expect not screen.contains("A thousand years")
  player.wait(2s)
  expect player.press("n ").contains("A thousand years") and player.app.game().world.year == 1000
  expect player.press().contains("You win")
    == player.app.game().aim.is_met(player.app.game().survey)
  expect player.press("\rn").contains("Year 1005 paused")
}

test "the verdict tells a winner so" {
  var player = Player(aim: :babel)
  while player.app.dialog is none {
    if Site.all.first_where(site => not player.app.game().world.has(:school(site))) is some(site) {
      player.app.toggle(:school(site))
    }

    player.app.pass_turn()
  }

  expect player.app.game().has_won == true and player.press().contains("You win!")
}

test "the help can be read to its end" {
  var player = Player()
  expect player.press("?").contains("How to play") and player.press(page_end).contains("the catch")
  expect player.press("?").contains("▸Alder◂")
}

test "a terminal that's too small for the map says so" {
  expect Player(size: (59, 24)).press().contains("at least 60 by 20")
  expect Player(size: (60, 20)).press().contains("Jetty")
}

test "no keys break the screen or run up a debt" (choices: List<u8>) {
  set_time_limit(120s)
  var player = Player()
  _ = player.press("nnnnnnnn")
  for choice in choices.first_items(40) {
    events = player.session.active_events()
    player.session.send_event(events[choice % events.size])
    expect player.press().contains("Year") and player.app.game().coins >= 0
    if player.session.has_quit() { return }
  }
}

// Returns a player who has made no move, and has dismissed the verdict.
fn after_verdict() -> Player {
  var player = Player(year: 995)
  expect player.press("n").contains("A thousand years")
  _ = player.press("\r")
  player
}

test "an earlier year has its own coins, words and news, and nothing can be founded in it" {
  var player = after_verdict()
  screen = player.press("<".repeat(7))
  expect header_in(screen)
    == "Year 300 of 1000 paused 338 coins +4 1 tongue 59% understood (aim 70%)"
  expect screen.contains("“water” is laxo in Alder")
  expect screen.contains("In 300, Haven began a new habit: h → k at the start.")

  refused = player.press(each("m", "s", "1"))
  expect refused.contains("This is the past") and map_in(refused) == map_in(screen)
  expect header_in(refused) == header_in(screen)

  first = player.press("<".repeat(4))
  expect first.contains("Year 0 of 1000") and map_in(first).count(" lošo") == 10
  expect first.contains("The settlers have landed")

  present = player.press(escape)
  expect header_in(present) == "Year 1000 paused 898 coins +3 9 tongues 30% understood (aim 70%)"
  expect not present.contains("A thousand years") and player.app.game().world.works.size == 5
}

test "an earlier year has the word that a loan replaced, and only the changes that had begun" {
  var player = after_verdict()
  screen = player.press(down + right.repeat(3) + "h" + page_end + "<".repeat(8) + ",,,,")
  expect screen.contains("Year 180 of 1000") and screen.contains("“fish” is hasta in Dune")
  expect history_in(screen).last() == "180 Dune hasta borrowed from Eddy"

  before = player.press(",")
  expect before.contains("Year 175 of 1000")
  expect history_in(before).last_items(2)
    == ["90 Dune sata borrowed from Eddy", "110 Dune sätä a → ä everywhere"]

  list = player.press("h" + ",".repeat(10) + "\t\t")
  expect list.contains("Year 125 of 1000") and player.app.game().world.waves.size == 16
  expect list.contains("▸ 125 t → st between vowels (2)")

  shorter = player.press(",")
  expect player.app.game().world.waves.size == 15 and not shorter.contains("vowels (2)")
  expect player.press(".") == list
}

test "a year is shown before the moves in it, and the clock runs from there to the present" {
  var player = with_market()
  expect player.press().contains("Year 100 paused  131 coins")

  after = player.press(",".repeat(9))
  expect after.contains("Year 55 of 100 paused  68 coins") and after.contains("▸Dune $◂")

  before = player.press(",")
  expect before.contains("Year 50 of 100 paused  111 coins") and before.contains("▸Dune◂")

  _ = player.press(" ")
  player.wait(3s)
  expect player.press().contains("Year 65 of 100 ▸▸")
  player.wait(20s)
  expect player.press().contains("Year 100 paused  131 coins")
  expect player.press("n".repeat(180)).contains("A thousand years")
  expect player.tally() == (1000, 118, 1304, 1, 56)
}

test "the keys for the years stop at both ends, stop the clock, and keep what's chosen" {
  var player = Player(year: 130)
  page = each("", "\t", "\t\t" + down, "h", "d")
  present = player.press(right + down + page)
  for (key, year) in [
    (".", "130"),
    (">", "130"),
    (",", "125 of 130"),
    ("<", "25 of 130"),
    ("<", "0 of 130"),
    (",", "0 of 130"),
    (".", "5 of 130"),
    (">", "105 of 130"),
    (">", "130"),
  ] {
    player.app.is_running = true
    expect player.press(key).starts_with("Year {year} paused")
  }

  expect player.press() == present
}

test "the past is passed through without the verdict" {
  var player = Player(year: each(1000, 1010))
  year = player.app.game().world.year
  _ = player.press("<" + each("n".repeat(20), "+++ ", " " + escape))
  player.wait(3s)
  expect player.press().contains("Year {year} paused") and player.app.dialog is none
}

test "Esc leaves a page before it leaves the past, and doesn't stop the clock in the present" {
  var player = Player(year: 100)
  screen = player.press("," + each("h", "d", "?") + escape)
  expect screen.contains("Year 95 of 100") and player.app.page == :map
  expect player.press(escape).contains("Year 100 paused")
  expect player.press(" " + escape).contains("Year 100 ▸▸")
}

test "the arrows move from the change that stands in for a later one" {
  var player = Player(year: 300)
  _ = player.press("\t\t<<" + down)
  expect player.app.wave == player.app.game().world.waves.size - 2
}

test "every earlier year shows the screen that it arrived with, and looking alters nothing" {
  var player = Player(), screens = List<List<Text>>()
  _ = player.press(each("", "\t"))
  for turn in 0..60 {
    player.app.notice.clear()
    screens.push(copy player.press().lines().map(line => "{line}")[1..23])
    _ = player.press(["m", "1", "s", "", "ss"][turn % 5] + "n")
  }

  _ = player.press("1")
  (present, moves) = (described(player.app.game()), copy player.app.timeline.moves)
  for arrived in reverse screens {
    expect player.press(",").lines().map(line => "{line}")[1..23] == arrived
    _ = player.press("ms1")
  }

  _ = player.press(escape)
  expect described(player.app.game()) == present and player.app.timeline.moves == moves
}

fn Player.water_in(self, site: Site) -> Text { written(@app.game().world.word(site, 0).spelling) }

test "playing on from an earlier year asks first, and then the lost years leave no trace" {
  var player = with_market()
  _ = player.press("n".repeat(180) + "\r" + "<".repeat(9) + ",".repeat(10))
  expect player.press(" r").contains("The years from 50 to 1000 will be lost")
  player.wait(3s)
  expect player.press(each(escape, "n")).contains("Year 50 of 1000") and player.app.dialog is none

  screen = player.press("ry")
  expect screen.contains("Year 50 paused  111 coins") and screen.contains("▸Dune◂")
  expect player.press(".") == screen and player.press("r") == screen

  expect player.press("n".repeat(190)).contains("A thousand years")
  expect player.tally() == (1000, 134, 898, 9, 30) and player.water_in(:alder) == "aröž"
  expect described(player.app.game()) == described(Player(year: 1000).app.game())
}

test "one more ferry in an earlier year gives another game" {
  var player = after_verdict()
  screen = player.press("<".repeat(9) + "ry1")
  expect screen.contains("Alder and Cairn is open")
    and screen.contains("Year 100 paused  141 coins")
  expect player.press("n".repeat(180)).contains("A thousand years")
  expect player.tally() == (1000, 121, 1063, 1, 50)
  expect player.water_in(:alder) == "dag" and player.water_in(:jetty) == "noŋgo"
}

test "playing on from the year of the verdict doesn't repeat it" {
  var player = after_verdict()
  expect player.press("nn,,ry").contains("Year 1000 paused") and player.app.dialog is none
  expect player.press("n").contains("Year 1005") and player.app.dialog is none
  expect player.app.game().has_won == false
}

test "a change that was chosen in the lost years is forgotten" {
  var player = Player(year: 300)
  _ = player.press("\t\t<<ry")
  expect player.app.wave == player.app.game().world.waves.size - 1
}

test "at 60 by 20, the header of an earlier year is whole, and the key line has help and quit" {
  var player = after_verdict()
  player.session.resize((60, 20))
  screen = player.press("<".repeat(7))
  expect header_in(screen) == "Year 300 of 1000 paused 338 coins +4 59% (aim 70%)"
  expect key_line_in(screen) == "space run  , . year  r play on  esc present  ? help  q quit"
}

test "at any width, the header and the key line keep what they must, also late in a long game" {
  set_time_limit(120s)
  var player = Player(year: 10_100, aim: each(Aim.all))
  for keys in ["", ",", " \t\t", "<".repeat(91), "<".repeat(10), escape] {
    _ = player.press(keys)
    game = copy player.app.game()
    of_present = if player.app.is_in_past() { " of 10100" } else { "" }
    for columns in 60..=100 {
      player.session.resize((columns, 20))
      screen = player.press()
      top = header_in(screen)
      expect top.starts_with("Year {game.world.year}{of_present} ") and not top.contains("…")
      expect top.contains(" {game.coins} coins +{game.income()} ")
      expect match game.aim {
        :trade => top.replace(" understood", "").ends_with(" {game.survey.average()}% (aim 70%)")
        :babel =>
          top.replace("tongues", "tongue").ends_with(" {game.survey.tongues().size} tongue (aim 8)")
      }

      expect key_line_in(screen).ends_with("  ? help  q quit")
    }
  }
}

test "the key line points to looking back and saving, and has every key where there's room" {
  expect key_line_in(Player(size: (each(60, 80), 20)).press()).contains(", past  w save")
  expect key_line_in(Player(size: (100, 20)).press())
    == "space run  ←→ village  , past  w save  tab view  ↑↓ word  h history  d words  ? help  q quit"
  expect key_line_in(Player(size: (60, 20)).press(each("h", "d"))).ends_with("  esc back")
}

test "the help teaches looking back, playing on and saving, and gives the seed" {
  screen = Player().press("?")
  expect screen.contains(each("seed is 7", ", . < >", "Play on from", "Save the whole game"))
}

test "a market that's taken back is refunded, and the game goes as if it had never been" {
  var player = Player()
  expect player.press("m").contains("10 coins +6")

  screen = player.press("u")
  expect coins_beside(screen, "Year") == 60 and coins_beside(screen, "m Market") == 50
  expect news_in(screen) == "Took back: the market in Alder."
  expect player.press("n".repeat(200)).contains("A thousand years")
  expect player.tally() == (1000, 134, 898, 9, 30)
}

test "a ferry that was closed opens again for nothing, whichever village is chosen" {
  var player = Player()
  expect player.press(right.repeat(3) + "2").contains("60 coins +5")

  screen = player.press(right.repeat(6) + "u")
  expect screen.contains("60 coins +6") and screen.contains("▸Jetty◂")
  expect news_in(screen) == "Took back: the ferry between Dune and Eddy. It's open now."
  expect player.app.game().world.has(:ferry(:dune_eddy))
}

test "moves are taken back one by one, the latest first" {
  var player = Player(year: 200)
  expect coins_beside(player.press(), "Year") == 258
  expect coins_beside(player.press("m" + right + "m" + left + "ms"), "Year") == 78

  screens = List.filled_by(4, _ => player.press("u"))
  expect screens.map(screen => coins_beside(screen, "Year") else -1) == [108, 108, 208, 258]
  expect screens[1].contains("▸Alder $◂") and screens[1].contains("Brine $")
  expect not map_in(screens[1]).contains("§") and not map_in(screens[3]).contains("$")
  expect coins_beside(screens[3], "m Market") == 50
}

test "a refused move isn't taken back, and neither is taking back" {
  var player = Player()
  expect player.press("sm").contains("costs 50 coins, and you have 30.")

  screen = player.press("u")
  expect news_in(screen) == "Took back: the school in Alder." and coins_beside(screen, "Year") == 60

  again = player.press("u")
  expect news_in(again) == "There's nothing to take back." and coins_beside(again, "Year") == 60
}

test "the moves before the one that's taken back are kept" {
  var player = Player(year: 50)
  expect coins_beside(player.press(right.repeat(3) + "ms"), "Year") == 31

  screen = player.press("u")
  expect screen.contains("61 coins +7") and screen.contains("▸Dune $◂")
  expect player.press("n".repeat(190)).contains("A thousand years")
  expect player.tally() == (1000, 118, 1304, 1, 56)
}

test "in an earlier year, u only says that it's the past" {
  var player = Player(year: 50)
  _ = player.press(right.repeat(3) + "m,")
  screen = player.press(" u")
  expect screen.contains("Year 45 of 50 ▸▸") and news_in(screen).starts_with("This is the past.")

  present = player.press(escape)
  expect present.contains("Year 50 paused  61 coins") and present.contains("▸Dune $◂")
  expect player.press("u").contains("Year 50 paused  111 coins")
}

test "a move can't be taken back once years have passed, and the game is as it was" {
  var player = with_market()
  (before, file) = (described(player.app.game()), savefile.encode(player.app.timeline))
  screen = player.press(each("", "su") + " u")
  expect news_in(screen) == "Too late to take back your move in 50: years have passed."
  expect screen.contains("Year 100 paused") and described(player.app.game()) == before
  expect savefile.encode(player.app.timeline) == file
}

test "the moves that were lost by playing on can't be taken back" {
  var player = with_market()
  screen = player.press("s" + ",".repeat(10) + "ryu")
  expect news_in(screen) == "There's nothing to take back." and screen.contains("111 coins")
}

test "taking back stops the clock, and leaves the screen and the file as if there'd been no move" {
  var player = Player(year: 200)
  before = player.press(right + down + each("", "\t", "\t\t" + down))
  file = savefile.encode(player.app.timeline)
  _ = player.press(each("m", "s", "1", "2") + " u")
  player.wait(4s)
  expect player.press() == before and savefile.encode(player.app.timeline) == file
}

test "u takes nothing back on another page, or under a dialog" {
  var player = Player()
  _ = player.press("m" + each("h", "d", "?", "q", "w") + "u")
  expect player.app.game().coins == 10
}

test "the help teaches taking back, and still has every key on its first screen" {
  screen = Player().press("?")
  expect screen.contains("u            Take back this year's moves")
    and screen.contains("--load FILE")
}

test "the notice after a move points to u, for as long as that would take it back" {
  var player = Player()
  expect news_in(player.press("m")) == "The market in Alder is open. Press u to take it back."
  expect news_in(player.press("s")) == "A school in Alder costs 30 coins, and you have 10."
  expect news_in(player.press("m ")) == "The market in Alder has closed. Press u to take it back."
  player.wait(1s)
  expect player.press().contains("Year 5 ")
  expect news_in(player.press()) == "The market in Alder has closed."
}

test "the longest notice points to u where there's room, and is whole where there isn't" {
  var player = Player()
  expect news_in(player.press(left + "2"))
    == "The ferry between Inlet and Jetty has closed. Press u to take it back."
  player.session.resize((60, 24))
  expect news_in(player.press()) == "The ferry between Inlet and Jetty has closed."
  expect news_in(player.press("u"))
    == "Took back: the ferry between Inlet and Jetty. It's open now."
}

test "at 80 by 24, the map names h and d beside its other keys, in any view and any year" {
  (lens, choice) = each(("", "word"), ("\t", "tongue"), ("\t\t", "change"))
  (year, back, keys) = each(
    (0, "", "←→ village  , past  w save  tab view  ↑↓ {choice}"),
    (50, ",", ", . year  r play on  esc present  w save  ←→ village"),
  )

  // Eddy's panel has the most rows.
  screen = Player(year: year).press(right.repeat(4) + lens + back)
  expect screen.lines()[21].starts_with("│s School")
  expect screen.lines()[22].starts_with("╰ h history  d dictionary ──────╯╰──")
  expect key_line_in(screen) == "space run  {keys}  ? help  q quit"
}

test "at any width, the map names d once" {
  var player = Player(year: 50)
  _ = player.press(each("", ","))
  for columns in 60..=130 {
    player.session.resize((columns, 20))
    screen = player.press()
    expect screen.contains("h history")
    expect screen.count("d dictionary") + screen.count("d words") == 1
  }
}

test "a notice that reads like the one before gets its own 3 seconds" {
  var player = Player()
  (keys, notice) = each(
    ("w{clear_input}no/x\r", "Can't save: no such file or folder (no/x)."),
    ("m", "A market in Alder costs 50 coins, and you have 30."),
  )

  _ = player.press("s" + keys)
  player.wait(2.8s)
  _ = player.press(keys)
  player.wait(2.5s)
  expect news_in(player.press()) == notice
  player.wait(1s)
  expect news_in(player.press()).starts_with("The settlers have landed.")
}

// Each of these brings a notice, in the present and in the past.
const notice_keys: List<Text> = ["m", "u", "w\r", "w{clear_input}no/x\r", "w{clear_input}taken\rn"]

test "a notice stays for 3 seconds, whatever came before it, and whether or not the years pass" {
  set_time_limit(120s)
  Fs.files["taken"] = [1]
  var player = Player(year: 50)
  _ = player.press(each("", "<") + each("", " ") + notice_keys[each(0..notice_keys.size)])
  player.wait(each(0s, 1.5s, 2.9s))
  _ = player.press(notice_keys[each(0..notice_keys.size)])
  notice = copy player.app.notice.text
  player.wait(2.9s)
  expect news_in(player.press()).starts_with(notice)
  player.wait(0.2s)
  expect not news_in(player.press()).starts_with(notice)
}

test "the keys that leave an earlier year clear a notice at once" {
  var player = Player(year: 50)
  expect player.press(",,w\r").contains("Saved as")
  expect not player.press(each("n", ",", ".", "<", ">", "ry", escape)).contains("Saved as")
}

test "when the clock reaches the present, only the notice that this is the past goes early" {
  var player = Player(year: 50)
  (keys, news) = each(("m", "In 45, Dune began"), ("w\r", "Saved as"))
  _ = player.press(", " + keys)
  player.wait(2s)
  expect player.press().contains("Year 50 paused") and news_in(player.press()).starts_with(news)
}
