// A game in progress: what the player is looking at, and what they can do.
import ./chart { Site, site_count }
import ./game { Game }
import ./vocabulary { Meaning, word_count }

pub table Pace | turn_time: Duration {
  slow         | 2s
  steady       | 1s
  fast         | 400ms
  racing       | 100ms
}

pub data App {
  game: Game,
  site: Site = :alder,
  meaning: Meaning = 0,
  pace: Pace = :steady,
  is_running: Bool = false,
}

pub fn App.move_site(edit self, step: Int) {
  @site = Site.all[(Int(@site) + step).floor_mod(site_count)]
}

pub fn App.move_meaning(edit self, step: Int) { @meaning = (@meaning + step).floor_mod(word_count) }

pub fn App.change_pace(edit self, step: Int) {
  if Pace.all.get(Int(@pace) + step) is some(pace) { @pace = pace }
}

pub fn App.pass_turn(edit self) { @game.pass_turn() }
