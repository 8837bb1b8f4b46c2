import fnv
import ./helpers { new_game, new_timeline }
import ./sounds { written }

test "a work is paid for when it opens, and closing it is free" {
  var game = new_game(1)
  expect game.toggle(:market(:eddy)) == :opened and game.coins == 10
  expect game.price(:market(:fern)) == 100 and game.price(:school(:fern)) == 30
  expect game.toggle(:ferry(:alder_cairn)) == :too_dear and game.coins == 10
  expect not game.world.has(:ferry(:alder_cairn))
  expect game.toggle(:market(:eddy)) == :closed and game.coins == 10
}

test "each market or school that's open makes the next dearer, until it closes" {
  var game = new_game(1)
  game.coins = 10_000
  for count, site in Site.all {
    expect game.price(:market(site)) == 50 + 50 * count
      and game.price(:school(site)) == 30 + 5 * count
    expect game.toggle(:market(site)) == :opened and game.toggle(:school(site)) == :opened
  }

  expect game.coins == 10_000 - 2750 - 525 and game.price(:ferry(:alder_cairn)) == 20
  _ = game.toggle(:school(:dune))
  expect game.price(:school(:dune)) == 75
}

test "a ferry earns only as far as its ends understand each other" {
  var game = new_game(1)
  for _ in 0..200 { game.pass_turn() }
  understood = first_ferries.sum(lane => game.survey.between(lane.west, lane.east))
  expect understood < 500 and game.income() == 1 + understood / 100
}

test "ferries earn by their traffic, and fishing goes on without them" {
  var game = new_game(1)
  expect game.income() == 6
  _ = game.toggle(:market(:eddy))
  expect game.income() == 8
  for lane in first_ferries { _ = game.toggle(:ferry(lane)) }
  game.pass_turn()
  expect game.coins == 11
}

test "the aim is judged once, in the year 1000, and the game goes on" {
  var game = new_game(1)
  while game.world.year < 995 {
    game.pass_turn()
    expect game.survey == Survey.new(game.world)
  }

  expect game.has_won is none
  game.pass_turn()
  verdict = game.has_won
  expect verdict == game.aim.is_met(game.survey)
  for _ in 0..20 { game.pass_turn() }
  expect game.has_won == verdict and game.world.year == 1100
  expect game.survey == Survey.new(game.world)
}

test "with --seed 1 and no moves, Dune takes up two changes that read alike in 905" {
  game = new_timeline(1, year: 905).present
  alike = game.world.waves.filter(wave => {
    "{wave.habit.change}" == "a → o as first vowel" and wave.arrival(:dune)?.year == 905
  })

  expect alike.map(wave => (wave.origin, wave.year)) == [(:gull, 805), (:cairn, 860)]
}

test "with --seed 7 and no moves, the year 1000 is as it has always been" {
  game = new_timeline(7, year: 1000).present
  expect game.world.waves.size == 134 and game.coins == 898
  expect game.survey.tongues().size == 9 and game.survey.average() == 30
  expect written(game.world.word(:alder, 0).spelling) == "aröž"
  expect written(game.world.word(:jetty, 0).spelling) == "röžu"
}

// Plays a thousand years with a move in every tenth turn, and returns a hash of all that happened.
fn fingerprint(seed: Int, word_file: Str) -> u32 {
  var game = new_game(seed, word_file)
  for at, site in Site.all {
    for work in [
      Work.ferry(Lane.all[at]),
      if at % 2 == 0 { :market(site) } else { :school(site) },
    ] {
      _ = game.toggle(work)
      for _ in 0..10 { game.pass_turn() }
    }
  }

  var record = "{game.coins}"
  for wave in game.world.waves { record.add(" {wave.habit.change}") }
  for site in Site.all {
    for wave in game.world.waves { record.add(" {wave.arrival(site)?.year else -1}") }
    for word in game.world.words(site) {
      record.add(" {word.stages().map(stage => written(stage)).join(" ")}")
      for step in word.history() { record.add(" {step.year} {step.site.title}") }
    }
  }

  fnv.hash_32(record)
}

// The hashes were taken before there were long vowels, or numbers in the names of changes.
test "a game with no long vowel goes as it always has" {
  expect fingerprint(1, "") == 2776388396
  expect fingerprint(2, "water = aqua\nfish = i'a\ncafé\nstraße") == 3399139218
  expect fingerprint(3, "àáâãäåæèéêë\nìíîïòóôõöøùúûü\nçčðñŋšþž\nu") == 3809237177
}

// Buys the works in order as coins allow, and returns how many of ten games that wins.
fn wins(aim: Aim, plan: [Work]) -> Int {
  var count = 0
  for seed in 1..=10 {
    var game = new_game(seed, aim: aim)
    while game.has_won is none {
      if plan.first_where(work => not game.world.has(work)) is some(work) { _ = game.toggle(work) }
      game.pass_turn()
    }

    if game.has_won == true { count += 1 }
  }

  count
}

const busiest_first: List<Site> = [
  :eddy,
  :dune,
  :gull,
  :fern,
  :haven,
  :brine,
  :jetty,
  :inlet,
  :alder,
  :cairn,
]

test "doing nothing seldom wins" {
  set_time_limit(120s)
  expect wins(each(Aim.all), []) <= 2
}

test "ferries and markets usually keep trade understandable" {
  set_time_limit(120s)
  markets = busiest_first.map(site => Work.market(site))
  expect wins(:trade, markets[..1] + Lane.all.map(lane => Work.ferry(lane)) + markets[1..]) >= 7
}

test "schools usually grow many tongues" {
  set_time_limit(120s)
  expect wins(:babel, busiest_first.map(site => Work.school(site))) >= 6
}
