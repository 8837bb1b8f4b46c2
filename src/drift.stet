// What chance does in a turn: villagers visit, pick up habits and words, and start new habits.
import random { Rng }
import ./chart { Site }
import ./repertoire
import ./tongues { Survey }
import ./turn { is_turn }
import ./vocabulary { Meaning, word_count }
import ./world { Wave, World }

// Visitors can catch a habit only while it's still new in the village that they meet.
pub const catching_years = 100

// Each is the chance in one turn, and the last two are for each unit of traffic.
const start_chance = 0.06
const catch_chance = 0.2
const loan_chance = 0.6

// How many people travel between two villages: a footpath or a ferry, and a market at either end.
pub fn traffic(world: World, a: Site, b: Site) -> Int {
  if not world.are_in_contact(a, b) { return 0 }
  1 + [a, b].count(site => world.has(:market(site)))
}

// A habit never moves on in the turn that it arrives, so the player can always stop a ferry first.
pub fn is_catching(wave: Wave, site: Site, year: Int) -> Bool {
  claim if result { wave.had_reached(site, year) }

  wave.arrival(site) is some(arrival) and arrival.year < year <= arrival.year + catching_years
}

// `survey` is of the world as the turn begins.
pub fn pass_turn(edit world: World, survey: Survey, edit rng: Rng) {
  claim is_turn(old world, world)

  world.begin_turn()
  for host in Site.all {
    // After any number of visits, the world is one that a whole turn could have left.
    invariant is_turn(old world, world)

    for guest in Site.all {
      // Each visit needs that, and keeps it so.
      invariant is_turn(old world, world)

      if world.are_in_contact(host, guest) {
        visit(edit world, host, guest, survey, edit rng, proof_only(old world))
      }
    }
  }

  for site in Site.all {
    invariant is_turn(old world, world)

    if rng.chance(start_chance) and repertoire.choose(world.words(site), edit rng) is some(change) {
      world.start_change(site, change)
    }
  }
}

// The guests may take home their hosts' new habits, and some of their words. `start` is the world
// as the turn began.
fn visit(
  edit world: World,
  host: Site,
  guest: Site,
  survey: Survey,
  edit rng: Rng,
  start: ProofOnly<World>,
) {
  proved require world.are_in_contact(host, guest)
  proved require is_turn(start, world)
  claim is_turn(start, world)

  // A school keeps its own village from copying others.
  openness = if world.has(:school(guest)) { 0.02 } else { 1.0 }
  influence = F64(traffic(world, host, guest)) * openness

  // People imitate those whom they understand, so a split deepens once it has begun.
  imitation = catch_chance * influence * F64(survey.between(host, guest)) / 100.0
  for index in 0..world.waves.size {
    invariant is_turn(start, world)

    wave = world.waves[index]
    if is_catching(wave, host, world.year)
        and not wave.has_reached(guest)
        and rng.chance(imitation) {
      world.pass_on(index, host, guest)
    }
  }

  // Words are borrowed even from those who are hard to understand.
  for _ in 0..traffic(world, host, guest) {
    invariant is_turn(start, world)

    if not rng.chance(loan_chance * openness) { continue }
    meaning: Meaning = rng.below(word_count)
    if world.word(host, meaning).spelling != world.word(guest, meaning).spelling {
      world.lend(meaning, host, guest)
    }
  }
}
