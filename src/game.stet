// The player's side: coins, prices and the aim.
import random { Rng }
import ./chart { Lane, Site }
import ./drift
import ./tongues { Survey }
import ./turn { is_turn }
import ./vocabulary { Vocabulary }
import ./world { Work, World }

pub const judgment_year = 1000
pub const understanding_needed = 70
pub const tongues_needed = 8

const starting_coins = 60
const fishing_income = 1

// The way that the settlers came, which leaves every village within reach of the others.
const first_ferries: List<Lane> = [:brine_dune, :dune_eddy, :eddy_fern, :gull_haven, :inlet_jetty]

pub type Aim = trade | babel

pub fn Aim.is_met(self, survey: Survey) -> Bool {
  match self {
    :trade => survey.average() >= understanding_needed
    :babel => survey.tongues().size >= tongues_needed
  }
}

pub type Game {
  pub readonly world: World,
  pub readonly aim: Aim,
  pub readonly coins: Int = starting_coins,
  // Of the world as it is now.
  pub readonly survey: Survey,
  // Whether the aim was met in the year of judgment, once that has come.
  pub readonly has_won: Bool? = none,
  rng: Rng,
}
  // The player is never in debt.
  claim @coins >= 0
  // Only the player opens and closes things, or spends coins.
  claim every method except [toggle] {
    identical(@world.works, old @world.works) and @coins >= old @coins
  }
  // Only a turn moves time, alters a word or spreads a habit.
  claim every method except [pass_turn] { @world.is_same_but_for_works(old @world) }

pub fn Game.new(vocabulary: Vocabulary, aim: Aim, take rng: Rng) -> Game {
  claim result.world.is_same_but_for_works(World.new(vocabulary))

  var world = World.new(vocabulary)
  for lane in first_ferries { world.open(:ferry(lane)) }
  Game { world, aim, survey: Survey.new(world), rng }
}

// Each market or school costs more than the last.
pub fn Game.price(self, work: Work) -> Int {
  claim result > 0

  match work {
    :ferry(_) => 20
    :market(_) => 50 + 50 * Site.all.count(site => @world.has(:market(site)))
    :school(_) => 30 + 5 * Site.all.count(site => @world.has(:school(site)))
  }
}

pub type Toggled = opened | closed | too_dear

// Opens a work at its price, or closes it for nothing.
pub fn Game.toggle(edit self, work: Work) -> Toggled {
  claim (result is :closed) == (old self).world.has(work)
  claim (result is :opened)
    == (not (old self).world.has(work) and old @coins >= (old self).price(work))
  claim @coins == old @coins - if result is :opened { (old self).price(work) } else { 0 }
  claim @world.has(work) == (result is :opened)
  claim every other: Work {
    other == work or @world.has(other) == (old self).world.has(other)
  }

  if @world.has(work) {
    @world.close(work)
    return :closed
  }

  price = @price(work)
  if @coins < price { return :too_dear }
  @coins -= price
  @world.open(work)
  :opened
}

// The coins that a turn brings. A ferry earns by its traffic, as far as its two ends understand
// each other.
pub fn Game.income(self) -> Int {
  claim result > 0

  var hundredths = 0
  for lane in Lane.all {
    hundredths += drift.traffic(@world, lane.west, lane.east)
      * @survey.between(lane.west, lane.east)
  }

  fishing_income + hundredths / 100
}

pub fn Game.pass_turn(edit self) {
  claim @coins == old @coins + (old self).income()
  claim is_turn(old @world, @world)

  @coins += @income()
  drift.pass_turn(edit @world, @survey, edit @rng)
  @survey = Survey.new(@world)
  if @world.year == judgment_year { @has_won = @aim.is_met(@survey) }
}
