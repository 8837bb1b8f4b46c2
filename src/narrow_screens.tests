// What stays whole, and what gives way, where a screen has no room for everything.
import ./chart { Site }
import ./game { Aim }
import ./playing { Player, after_verdict, down, escape, left, right }
import ./screens {
  header_in, history_in, is_shown_as, key_line_in, list_in, map_in, news_in, single_spaced,
  wording_in,
}
import ./sounds { written }
import ./words { Step }
import ./world { Wave }

// What each step under the map has after its first parenthesis.
fn Player.step_numbers_at(edit self, size: (Int, Int)) -> List<Text> {
  @session.resize(size)
  history_in(@press()).map(row => "{row.cut('(').1 else ""}")
}

fn check_step(row: Str, step: Step, spelling: Str) {
  occasion = "{step.year} {step.site.title} "
  (spelled, cause) = row.trim_prefix(occasion).cut(' ')
  expect row.starts_with(occasion) and is_shown_as(spelling, spelled)
  :changed(habit) = step.cause else return
  if cause is some(name) {
    expect wording_in(name, habit) == "…" or spelled == spelling
  } else {
    expect habit.number == 1 and spelled.ends_with("…")
  }
}

// A file of words that are of these sizes.
fn words_of(sizes: [Size]) -> Text {
  sizes.map(size => "{"tapuki".repeat(size)[..size]}").join("\n")
}

fn check_change_row(row: Str, wave: Wave) {
  (year, reach) = ("{wave.year} ", " {Site.all.count(site => wave.has_reached(site))}/10")
  plain = row.trim_prefix("▸ ").trim_suffix(" new")
  expect plain.starts_with(year) and plain.ends_with(reach)
  wording = wording_in(plain.trim_prefix(year).trim_suffix(reach), wave.habit)
  expect not (wording.ends_with("…") and row.ends_with(" new"))
}

fn check_news(screen: Str, wave: Wave) {
  opening = "In {wave.year}, {wave.origin.title} began a new habit: "
  news = news_in(screen)
  expect news.starts_with(opening)
  _ = wording_in(news.trim_prefix(opening).trim_suffix("."), wave.habit)
}

// The only numbers on the map are the years in which the change arrived, each after its teacher.
fn check_arrivals(screen: Str, wave: Wave) {
  drawn = map_in(screen).replace("\n", " ").char_list()
  var legible = ""
  for at, cell in drawn {
    // Two neighbors' captions can touch.
    if at > 0 and drawn[at - 1].is_digit() and not cell.is_digit() { legible.push(' ') }
    legible.push_char(if "▀·•▲".chars.has(cell) { ' ' } else { cell })
  }

  legible = legible.replace("not here", " ")
  parts = legible.words().list()
  pairs = List.filled_by(parts.size - 1, at => (parts[at], parts[at + 1]))
  arrivals = Site.all.filter_map(site => wave.arrival(site))
  expect parts.filter_map(part => part.to_int()).sorted()
    == arrivals.map(arrival => arrival.year).sorted()
  for arrival in arrivals {
    teacher = arrival.teacher?.title else "began"
    expect pairs.any(((word, year)) => is_shown_as(teacher, word) and year == "{arrival.year}")
  }
}

test "a terminal that's too small for the map says so" {
  expect Player(size: (59, 24)).press().contains("at least 60 by 20")
  expect Player(size: (60, 20)).press().contains("Jetty")
}

test "a village's marks aren't hidden by its neighbor on the smallest screen" {
  var player = Player(size: (60, 20))
  screen = player.press("n".repeat(100) + right + "ms" + left + "ms")
  expect screen.contains("▸Alder $ §◂") and screen.contains("Brine $ §")
}

test "at 60 by 20, the header of an earlier year is whole, and the key line has help and quit" {
  var player = after_verdict()
  player.session.resize((60, 20))
  screen = player.press("<".repeat(7))
  expect header_in(screen) == "Year 300 of 1000 paused 338 coins +4 59% (aim 70%)"
  expect key_line_in(screen) == "space run  , . year  r play on  esc present  ? help  q quit"
}

test "at any width, the header and the key line keep what they must, also late in a long game" {
  set_time_limit(120s)
  var player = Player(year: 10_100, aim: each(Aim.all))
  for keys in ["", ",", " \t\t", "<".repeat(91), "<".repeat(10), escape] {
    _ = player.press(keys)
    game = copy player.app.game()
    of_present = if player.app.is_in_past() { " of 10100" } else { "" }
    for columns in 60..=100 {
      player.session.resize((columns, 20))
      screen = player.press()
      top = header_in(screen)
      expect top.starts_with("Year {game.world.year}{of_present} ") and not top.contains("…")
      expect top.contains(" {game.coins} coins +{game.income()} ")
      expect match game.aim {
        :trade => top.replace(" understood", "").ends_with(" {game.survey.average()}% (aim 70%)")
        :babel =>
          top.replace("tongues", "tongue").ends_with(" {game.survey.tongues().size} tongue (aim 8)")
      }

      expect key_line_in(screen).ends_with("  ? help  q quit")
    }
  }
}

test "the key line points to looking back and saving, and has every key where there's room" {
  expect key_line_in(Player(size: (each(60, 80), 20)).press()).contains(", past  w save")
  expect key_line_in(Player(size: (100, 20)).press())
    == "space run  ←→ village  , past  w save  tab view  ↑↓ word  h history  d words  ? help  q quit"
  expect key_line_in(Player(size: (60, 20)).press(each("h", "d"))).ends_with("  esc back")
}

test "at 80 by 24, the map names h and d beside its other keys, in any view and any year" {
  (lens, choice) = each(("", "word"), ("\t", "tongue"), ("\t\t", "change"))
  (year, back, keys) = each(
    (0, "", "←→ village  , past  w save  tab view  ↑↓ {choice}"),
    (50, ",", ", . year  r play on  esc present  w save  ←→ village"),
  )

  // Eddy's panel has the most rows.
  screen = Player(year: year).press(right.repeat(4) + lens + back)
  expect screen.lines()[21].starts_with("│s School")
  expect screen.lines()[22].starts_with("╰ h history  d dictionary ──────╯╰──")
  expect key_line_in(screen) == "space run  {keys}  ? help  q quit"
}

test "at any width, the map names d once" {
  var player = Player(year: 50)
  _ = player.press(each("", ","))
  for columns in 60..=130 {
    player.session.resize((columns, 20))
    screen = player.press()
    expect screen.contains("h history")
    expect screen.count("d dictionary") + screen.count("d words") == 1
  }
}

test "the history under the map shortens a change's wording, and keeps its number" {
  var player = Player(year: 1000), shortened = 0
  for meaning in 0..100 {
    history = copy player.app.game().world.word(:alder, meaning).history()
    rows = history_in(player.press())
    for back in 1..=min(history.size, 4) {
      (step, row) = (history[history.size - back], rows[rows.size - back])
      :changed(habit) = step.cause else continue
      if habit.number == 1 { continue }
      expect row.ends_with(" {habit}") or row.ends_with("… ({habit.number})")
      if row.contains("…") { shortened += 1 }
    }

    _ = player.press(down)
  }

  expect shortened > 0
}

test "at 60 by 20, the steps under the map have the numbers that they have at 80 by 24" {
  var player = Player(year: 1000)
  _ = player.press(down.repeat(28))
  expect player.step_numbers_at((60, 20))[2..] == ["2)", "", "", "2)"]
  expect history_in(player.press())[2..].map(row => "{row[..3]}") == ["830", "865", "870", "985"]
  for _ in 0..100 {
    expect player.step_numbers_at((60, 20)) == player.step_numbers_at((80, 24))
    _ = player.press(down)
  }
}

test "at any width and in any year, a step keeps its year and number, and then its spelling" {
  set_time_limit(120s)
  var player = Player(year: 10_100, word_file: words_of([4, 9, 14, 25, 60]))
  for leaps in [0, 10, 80, 10] {
    _ = player.press("<".repeat(leaps))
    for meaning in 0..5 {
      player.app.meaning = meaning
      word = copy player.app.game().world.word(:alder, meaning)
      (steps, stages) = (word.history().reversed(), word.stages().reversed())
      for columns in 60..=100 {
        player.session.resize((columns, 20 + columns % 3 * 10))
        rows = history_in(player.press())[1..].filter(row => not row.starts_with("…"))
        expect rows.size >= min(steps.size, 4)
        for back, row in rows.reversed() { check_step(row, steps[back], written(stages[back])) }
      }
    }
  }
}

test "however a history's page is wrapped and scrolled, no wording is parted from its number" {
  set_time_limit(120s)
  var player = Player(year: 2000, word_file: words_of([each(14, 25, 60)]))
  history = player.app.game().world.word(:alder, 0).history()
  names = history.filter_map(step => {
    if step.cause is :changed(habit) and habit.number > 1 { some("{habit}") } else { none }
  })

  expect names.size > 3
  _ = player.press("h")
  for columns in 60..=100 {
    // The page scrolls by rows, so each name has to be on one.
    player.session.resize((columns, 200))
    screen = player.press()
    for name in names { expect screen.contains(name) }
  }
}

test "at 80 by 24, the list shows every change of a long game by its whole name, with its reach" {
  var player = Player(year: 2000)
  waves = copy player.app.game().world.waves
  _ = player.press("\t\t")
  for wave in reverse waves {
    reach = Site.all.count(site => wave.has_reached(site))
    expect single_spaced(player.press()).contains("{wave.year} {wave.habit} {reach}/10")
    _ = player.press(down)
  }

  expect waves.any(wave => "{wave.habit}".char_count() >= 29)
}

test "at 60 by 20, the news has a change's number" {
  var player = Player(year: 185, size: (60, 20))
  expect player.press().lines()[10]
    == "In 185, Cairn began a new habit: a lost as a weak ending (2)"
}

test "at 60 by 20, the lens of changes has whole years, numbers and reaches, and the chosen name" {
  var player = Player(year: 1000, size: (60, 20))
  newest = player.press("\t\t")
  expect list_in(newest)[..2] == ["▸ 980 e → a at … (2) 1/10", "975 r → l everywh… 2/10"]
  expect newest.contains("beg… 980")

  screen = player.press(down.repeat(3))
  expect list_in(screen)[3] == "▸ 925 p → f at … (2) 4/10"
  for text in ["p → f at the start (2)", "beg… 925", "Gull 930", "Gull 935", "Hav… 940"] {
    expect screen.contains(text)
  }

  player.session.resize((80, 24))
  wide = player.press()
  expect wide.contains("│▸ 925 p → f at the start (2)      4/10 new   │")
  expect wide.count("p → f at the start (2)") == 1 and wide.contains("Haven 940")
}

test "at any width and in any year, a change's year, number and reach are whole wherever it's shown" {
  set_time_limit(120s)
  var player = Player(year: 10_100)
  _ = player.press("\t\t")
  for leaps in [0, 10, 80, 2, 8] {
    _ = player.press("<".repeat(leaps))
    waves = player.app.game().world.waves.reversed()
    for chosen in 0..8 {
      for columns in 60..=100 {
        player.session.resize((columns, 20 + columns % 3 * 10))
        screen = player.press()
        rows = list_in(screen)
        marked = rows.find_where(row => row.starts_with("▸")) else panic("no row is marked")
        for at, row in rows { check_change_row(row, waves[chosen - marked + at]) }
        check_news(screen, waves[0])
        check_arrivals(screen, waves[chosen])
        expect screen.lines().any(line => "{line} ".contains(" {waves[chosen].habit} "))
        expect screen.contains("h history  d ") and screen.contains("? help  q quit")
      }

      _ = player.press(down)
    }
  }
}

test "the news has every change's number, on a narrow screen too" {
  set_time_limit(120s)
  var player = Player(year: 50)
  for turn in 0..600 {
    player.app.timeline.pass_turn()
    player.session.resize((60 + turn % 5, 20))
    check_news(player.press(), player.app.game().world.waves.last() else panic("no change yet"))
  }
}
