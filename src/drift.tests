import ./chart { Lane }
import ./helpers { new_world }
import ./sounds { Change, written }
import ./words { Step, Word }
import ./world { Work }

fn pass_turns(edit world: World, count: Int, edit rng: Rng) {
  for _ in 0..count { pass_turn(edit world, Survey.new(world), edit rng) }
}

// Returns a world whose hundred words are all spelled alike.
fn speaking(word: Str) -> World {
  new_world(List.filled_by(word_count, n => "thing {n} = {word}").join("\n"))
}

fn can_meet(works: Set<Work>, a: Site, b: Site) -> Bool {
  if a.island == b.island { return a != b }
  works.any(work => work is :ferry(lane) and Set.of([lane.west, lane.east]) == Set.of([a, b]))
}

// Checks one turn against the spec, from the world before and after it alone.
fn check_turn(before: World, after: World) {
  expect after.year == before.year + 5 and after.works == before.works
  names = after.waves.map(wave => "{wave.habit}")
  expect Set.of(names).size == names.size
  expect names[..before.waves.size] == before.waves.map(wave => "{wave.habit}")
  for index, wave in after.waves {
    for site in Site.all {
      had_it = before.waves.get(index) is some(earlier) and earlier.has_reached(site)
      if had_it {
        expect wave.arrival(site) == before.waves[index].arrival(site)
      }

      if had_it or not wave.has_reached(site) { continue }
      if wave.arrival(site)?.teacher is some(teacher) {
        expect can_meet(before.works, teacher, site) and before.waves[index].has_reached(teacher)
      } else {
        expect site == wave.origin and index >= before.waves.size
      }
    }
  }

  for site in Site.all {
    taken_up = after.waves.filter(wave => wave.arrival(site)?.year == after.year)
    for meaning, word in after.words(site) {
      check_word(
        before.word(site, meaning),
        word,
        site,
        taken_up.map(wave => wave.habit.change),
        after,
      )
    }
  }
}

fn check_word(before: Word, after: Word, site: Site, taken_up: [Change], world: World) {
  expect after.ancestor == before.ancestor
  fresh = after.history().filter(step => step.year == world.year)
  if fresh.is_empty() {
    expect after == before and not taken_up.any(change => change.matches(before.spelling))
  }

  for step in fresh {
    match step.cause {
      :borrowed(lender) => expect can_meet(world.works, lender, step.site)
      // The step is listed once, and names one change, which has just reached the village.
      :changed(habit) => {
        named = world.waves.filter(wave => wave.habit == habit)
        expect named.size == 1 and named[0].arrival(step.site)?.year == world.year
        expect fresh.count(other => other == step) == 1
      }
    }
  }

  // The word's history is one unbroken journey that ends here.
  var place = after.history().first()?.site
  for at, step in after.history() {
    if at > 0 {
      expect place == if step.cause is :borrowed(lender) { lender } else { step.site }
    }

    place = step.site
  }

  expect place is none or place == site
}

type Toggles = List<Work> where it.size <= 12

test "whatever the player does, changes and words move only by contact" (
  seed: Int,
  toggles: Toggles,
) {
  set_time_limit(120s)
  var world = new_world(seed: seed), rng = random.new(seed)
  for work in toggles {
    if world.has(work) { world.close(work) } else { world.open(work) }
    for _ in 0..2 {
      before = copy world
      pass_turns(edit world, 1, edit rng)
      check_turn(before, world)
    }
  }
}

test "every turn of a busy thousand years keeps the rules" {
  var world = new_world(), rng = random.new(each(1, 2))
  for site in Site.all { world.open(:market(site)) }
  for _ in 0..200 {
    work = Work.ferry(Lane.all[rng.below(Lane.all.size)])
    if world.has(work) { world.close(work) } else { world.open(work) }
    before = copy world
    pass_turns(edit world, 1, edit rng)
    check_turn(before, world)
  }

  expect world.waves.any(wave => Site.all.all(site => wave.has_reached(site)))
  expect world.words(:jetty).any(word => word.history().any(step => step.site == :alder))
}

test "with no ferries, nothing ever leaves its island" {
  var world = new_world(), rng = random.new(each(1, 2, 3))
  for site in Site.all { world.open(:market(site)) }
  pass_turns(edit world, 200, edit rng)
  for site in Site.all {
    expect world.waves.all(wave => wave.origin.island == site.island or not wave.has_reached(site))
    expect world.words(site)
      .all(word => word.history().all(step => step.site.island == site.island))
  }

  expect world.waves.any(wave => wave.origin == :alder and wave.has_reached(:brine))
}

test "a village that has a change doesn't take it up again, however long it's catching" {
  // This change would alter the word anew each time.
  doubling = Change { from: 'ß', to: :two('ß', 'ß'), place: :anywhere }
  var world = speaking("aßa"), rng = random.new(each(1, 2, 3))
  for site in Site.all { world.open(:market(site)) }
  world.start_change(:alder, doubling)
  pass_turns(edit world, 30, edit rng)
  for site in [Site.alder, :brine] {
    times = world.words(site).map(word => {
      word.history().count(
        step => step.site == site and step.cause is :changed(habit) and habit.change == doubling
      )
    })

    expect times.max() == 1
  }
}

test "a change is catching from the turn after it arrives, for a hundred years" {
  var world = new_world()
  world.start_change(:alder, Change { from: 'p', to: :one('f'), place: :anywhere })
  expect [0, 5, 100, 105].map(year => is_catching(world.waves[0], :alder, year))
    == [false, true, true, false]
  expect not is_catching(world.waves[0], :brine, 5)
}

// How many of 200 tries bring Alder's new habit to Brine in one turn, and how many of Alder's words
// Brine borrows in them. They understand each other as well as they do in `understood`.
fn copying(works: [Work], understood: World) -> (Int, Int) {
  var start = speaking("tapu"), rng = random.new(1), habits = 0, loans = 0
  for work in works { start.open(work) }
  start.start_change(:alder, Change { from: 'p', to: :one('f'), place: :anywhere })
  survey = Survey.new(understood)
  for _ in 0..200 {
    var world = copy start
    pass_turn(edit world, survey, edit rng)
    if world.waves[0].has_reached(:brine) { habits += 1 }
    loans += world.words(:brine)
      .count(word => word.history().any(step => step.cause == :borrowed(:alder)))
  }

  (habits, loans)
}

test "a school stops its own village from copying, and not others from copying it" {
  (habits, loans) = copying([:school(:brine)], new_world())
  expect habits < 5 and loans < 10
  (taught, lent) = copying([:school(:alder)], new_world())
  expect taught > 20 and lent > 60
}

test "habits need understanding, and loans don't" {
  var estranged = speaking("a")
  estranged.start_change(:alder, Change { from: 'a', to: :one('o'), place: :anywhere })
  (habits, loans) = copying([], estranged)
  expect habits == 0 and loans > 60
}

// The average understanding after a thousand years with every ferry, and these works too.
fn understanding_with(works: [Work], seed: Int) -> Int {
  var world = new_world(seed: seed), rng = random.new(seed)
  for lane in Lane.all { world.open(:ferry(lane)) }
  for work in works { world.open(work) }
  pass_turns(edit world, 200, edit rng)
  Survey.new(world).average()
}

test "markets draw the islands together, and schools drive them apart" {
  seed = each(1, 2)
  plain = understanding_with([], seed)
  expect understanding_with(Site.all.map(site => Work.market(site)), seed) > plain
  expect understanding_with(Site.all.map(site => Work.school(site)), seed) < plain
}
