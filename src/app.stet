// A game in progress: what the player is looking at, and what they can do.
import ./chart { Site, site_count }
import ./game { Game }
import ./vocabulary { Meaning, word_count }
import ./world { Work }

pub table Pace | turn_time: Duration {
  slow         | 2s
  steady       | 1s
  fast         | 400ms
  racing       | 100ms
}

// Time passes only on the map.
pub type Page = map | history

pub data App {
  game: Game,
  page: Page = :map,
  site: Site = :alder,
  meaning: Meaning = 0,
  pace: Pace = :steady,
  is_running: Bool = false,
  // The answer to the player's last move.
  notice: Text = "",
}

pub fn App.move_site(edit self, step: Int) {
  @site = Site.all[(Int(@site) + step).floor_mod(site_count)]
}

pub fn App.move_meaning(edit self, step: Int) { @meaning = (@meaning + step).floor_mod(word_count) }

pub fn App.change_pace(edit self, step: Int) {
  if Pace.all.get(Int(@pace) + step) is some(pace) { @pace = pace }
}

pub fn App.pass_turn(edit self) { @game.pass_turn() }

pub fn App.toggle(edit self, work: Work) {
  name = match work {
    :ferry(lane) => "ferry between {lane.west.title} and {lane.east.title}"
    :market(site) => "market in {site.title}"
    :school(site) => "school in {site.title}"
  }

  @notice = match @game.toggle(work) {
    :opened => "The {name} is open."
    :closed => "The {name} has closed."
    :too_dear => "A {name} costs {@game.price(work)} coins, and you have {@game.coins}."
  }
}
