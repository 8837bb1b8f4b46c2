// A game in progress: what the player is looking at, and what they can do.
import ./chart { Site, site_count }
import ./game { Game, judgment_year }
import ./timeline { Timeline }
import ./turn { is_turn }
import ./vocabulary { Meaning, word_count }
import ./world { Work }

pub table Pace | turn_time: Duration {
  slow         | 2s
  steady       | 1s
  fast         | 400ms
  racing       | 100ms
}

// Time passes only on the map, with no dialog over it.
pub type Page = map | history | dictionary | help
pub type Dialog = verdict | quitting

// What the map says about each village.
pub type Lens = word | tongues | changes

pub data App {
  timeline: Timeline,
  page: Page = :map,
  dialog: Dialog? = none,
  lens: Lens = :word,
  site: Site = :alder,
  meaning: Meaning = 0,
  // The position of the chosen sound change, once there is one.
  wave: Size = 0,
  pace: Pace = :steady,
  is_running: Bool = false,
  // The answer to the player's last move.
  notice: Text = "",
}

// The game in the year that's shown.
pub fn App.game(self) -> read Game { @timeline.present }

pub fn App.move_site(edit self, step: Int) {
  @site = Site.all[(Int(@site) + step).floor_mod(site_count)]
}

// The lens of changes begins at the newest.
pub fn App.next_lens(edit self) {
  @lens = Lens.all[(Int(@lens) + 1) % Lens.all.size]
  @wave = max(@game().world.waves.size - 1, 0)
}

// Moves down or up the lens's list, of words, tongues or changes.
pub fn App.move_choice(edit self, step: Int) {
  match @lens {
    :word => @meaning = (@meaning + step).floor_mod(word_count)
    :tongues => {
      tongues = @game().survey.tongues()
      @site = tongues[(@game().survey.tongue_of(@site) + step).floor_mod(tongues.size)][0]
    }
    :changes => if 0 <= @wave - step < @game().world.waves.size { @wave -= step }
  }
}

pub fn App.change_pace(edit self, step: Int) {
  if Pace.all.get(Int(@pace) + step) is some(pace) { @pace = pace }
}

pub fn App.pass_turn(edit self) {
  claim is_turn(old @timeline.present.world, @timeline.present.world)

  @timeline.pass_turn()
  if @game().world.year == judgment_year { (@dialog, @is_running) = (:verdict, false) }
}

pub fn App.toggle(edit self, work: Work) {
  name = match work {
    :ferry(lane) => "ferry between {lane.west.title} and {lane.east.title}"
    :market(site) => "market in {site.title}"
    :school(site) => "school in {site.title}"
  }

  @notice = match @timeline.toggle(work) {
    :opened => "The {name} is open."
    :closed => "The {name} has closed."
    :too_dear => "A {name} costs {@game().price(work)} coins, and you have {@game().coins}."
  }
}
