// A game in progress: what the player is looking at, and what they can do.
import ./chart { Site, site_count }
import ./game { Game, judgment_year }
import ./notice { Mover, NoticeBoard }
import ./saving { LastSave }
import ./timeline { Timeline }
import ./turn { is_turn }
import ./vocabulary { Meaning, word_count }
import ./world { Work, years_per_turn }

// How far a long step back or forward goes.
pub const years_per_leap = 100

pub table Pace | turn_time: Duration {
  slow         | 2s
  steady       | 1s
  fast         | 400ms
  racing       | 100ms
}

// Time passes only on the map, with no dialog over it.
pub type Page = map | history | dictionary | help
pub type Dialog = verdict | quitting | playing_on | naming(SaveRequest) | replacing(SaveRequest)

// A save that the player has asked for.
pub data SaveRequest { name: Text, then_quits: Bool }

// What the map says about each village.
pub type Lens = word | tongues | changes

pub data App {
  timeline: Timeline,
  // How far the year that's shown is from the present.
  turns_back: Size = 0,
  page: Page = :map,
  dialog: Dialog? = none,
  lens: Lens = :word,
  site: Site = :alder,
  meaning: Meaning = 0,
  // The chosen wave's position in `World.waves`. It may not have begun by the year that's shown.
  wave_index: Size = 0,
  pace: Pace = :steady,
  is_running: Bool = false,
  board: NoticeBoard = NoticeBoard(),
  last_save: LastSave? = none,
}

// The game in the year that's shown.
pub fn App.game(self) -> read Game { @timeline.game_in(@timeline.present_turn() - @turns_back) }

pub fn App.is_in_past(self) -> Bool { @turns_back > 0 }

// Until the chosen wave has begun, the newest stands in for it.
pub fn App.shown_wave_index(self) -> Size { min(@wave_index, max(@game().world.waves.size - 1, 0)) }

// Shows an earlier or a later year, from year 0 to the present, and stops the clock.
pub fn App.move_year(edit self, years: Int) {
  claim identical(@timeline, old @timeline)

  @turns_back = (@turns_back - years / years_per_turn).clamp(0, @timeline.present_turn())
  @is_running = false
  @board.update(:year_chosen)
}

pub fn App.return_to_present(edit self) {
  if @is_in_past() { @move_year(@turns_back * years_per_turn) }
}

// Makes the earlier year that's shown the present.
pub fn App.play_on(edit self) {
  require @is_in_past()

  @wave_index = @shown_wave_index()
  @timeline.go_back_to(@timeline.present_turn() - @turns_back)
  (@turns_back, @is_running) = (0, false)
  @board.update(:year_chosen)
}

pub fn App.move_site(edit self, step: Int) {
  @site = Site.all[(Int(@site) + step).floor_mod(site_count)]
}

// The lens of changes begins at the newest.
pub fn App.next_lens(edit self) {
  @lens = Lens.all[(Int(@lens) + 1) % Lens.all.size]
  @wave_index = max(@game().world.waves.size - 1, 0)
}

// Moves down or up the lens's list, of words, tongues or changes.
pub fn App.move_choice(edit self, step: Int) {
  match @lens {
    :word => @meaning = (@meaning + step).floor_mod(word_count)
    :tongues => {
      tongues = @game().survey.tongues()
      @site = tongues[(@game().survey.tongue_of(@site) + step).floor_mod(tongues.size)][0]
    }
    :changes => {
      index = @shown_wave_index() - step
      if 0 <= index < @game().world.waves.size { @wave_index = index }
    }
  }
}

pub fn App.change_pace(edit self, step: Int) {
  if Pace.all.get(Int(@pace) + step) is some(pace) { @pace = pace }
}

// In the past, this only goes on to what happened next.
pub fn App.pass_turn(edit self, mover: Mover) {
  claim if (old self).is_in_past() {
    identical(@timeline, old @timeline) and @dialog == old @dialog
  } else {
    is_turn(old @timeline.present.world, @timeline.present.world)
  }

  if @is_in_past() {
    @turns_back -= 1
    @is_running = @is_running and @is_in_past()
    @board.update(:past_turn(mover, reaches_present: not @is_in_past()))
    return
  }

  @timeline.pass_turn()
  @board.update(:new_turn)
  if @game().world.year == judgment_year { (@dialog, @is_running) = (:verdict, false) }
}

pub fn App.toggle(edit self, work: Work) {
  claim if (old self).is_in_past() { identical(@timeline, old @timeline) }

  if @is_in_past() { return @board.post(:in_past) }

  name = name_of(work)
  match @timeline.toggle(work) {
    :opened => @board.post(:move_made("The {name} is open."))
    :closed => @board.post(:move_made("The {name} has closed."))
    :too_dear => {
      (price, coins) = (@game().price(work), @game().coins)
      @board.post(:plain("A {name} costs {price} coins, and you have {coins}."))
    }
  }
}

pub fn App.take_back(edit self) {
  claim if (old self).is_in_past() { identical(@timeline, old @timeline) } else { not @is_running }

  // It asks nothing, and keeps the year and all that's chosen.
  claim @timeline.present.world.year == old @timeline.present.world.year
  claim identical(self, App {
    ..old self,
    timeline: @timeline,
    is_running: @is_running,
    board: @board,
  })

  if @is_in_past() { return @board.post(:in_past) }

  @is_running = false
  text = match @timeline.take_back() {
    some(work) if @game().world.has(work) => "Took back: the {name_of(work)}. It's open now."
    some(work) => "Took back: the {name_of(work)}."
    none => match @timeline.moves.find_last_where(works => not works.is_empty()) {
      some(turn) => "Too late to take back your move in {turn * years_per_turn}: years have passed."
      none => "There's nothing to take back."
    }
  }

  @board.post(:plain(text))
}

fn name_of(work: Work) -> Text {
  match work {
    :ferry(lane) => "ferry between {lane.west.title} and {lane.east.title}"
    :market(site) => "market in {site.title}"
    :school(site) => "school in {site.title}"
  }
}
