// What each lens writes on the map, and in the panel that goes with it.
import extra/term_ui as ui
import extra/tui { Color, Run, Style }
import ./app { App }
import ./chart { Site, site_count }
import ./drift
import ./etymology
import ./fitting { shortened_name }
import ./map { Caption }
import ./sounds { Habit, written }
import ./world { Wave, years_per_turn }

const group_colors: [u8; site_count] = [230, 153, 218, 157, 222, 183, 123, 216, 252, 191]
const catching_color = Color.numbered(214)
const settled_color = Color.numbered(230)
const unreached_color = Color.numbered(245)
const chosen_style = Style { color: :yellow }

// How many words of each tongue its row shows.
const sample_size = 5

// The reaches line up at the end of this many columns. That's room for the longest wording, as in
// "a → ai before a consonant  10/10", so only a name with a number can push one out of line.
const name_and_reach_width = 32

pub fn captions(app: App) -> List<Caption> {
  match app.lens {
    :word => word_captions(app)
    :tongues => tongue_captions(app)
    :changes => Site.all.map(site => change_caption(app, site))
  }
}

pub fn panel(app: App) {
  match app.lens {
    :word => etymology.panel(app)
    :tongues => tongues_panel(app)
    :changes => changes_panel(app)
  }
}

// Villages that say the word alike share a color.
fn word_captions(app: App) -> List<Caption> {
  spellings = Site.all.map(site => written(app.game().world.word(site, app.meaning).spelling))
  spellings.map(text => {
    first = spellings.find(text) else panic("it came from that list")
    Caption { text, color: :numbered(group_colors[first]) }
  })
}

fn tongue_letter(tongue: Size) -> Char { Char(u8('A' + tongue)) }

fn tongue_captions(app: App) -> List<Caption> {
  survey = app.game().survey
  Site.all.map(site => {
    tongue = survey.tongue_of(site)
    Caption {
      text: "{tongue_letter(tongue)} {survey.between(app.site, site)}%",
      color: :numbered(group_colors[tongue]),
    }
  })
}

fn tongues_panel(app: App) {
  tongues = app.game().survey.tongues()
  title = "Tongues, and how well {app.site.title} follows them"
  ui.panel(title, width: :fill, height: :fill, () => {
    rows_around(app.game().survey.tongue_of(app.site), tongues.size, (tongue, _) => {
      tongue_row(app, tongue, tongues[tongue])
    })
  })
}

fn tongue_row(app: App, tongue: Size, speakers: [Site]) -> List<Run> {
  others = if speakers.size > 1 { "+{speakers.size - 1}" } else { "" }
  sample = app.game().world.words(speakers[0])[..sample_size].map(word => written(word.spelling))
  [
    Run {
      text: " {tongue_letter(tongue)} ",
      style: Style { color: :numbered(16), background: :numbered(group_colors[tongue]) },
    },
    Run { text: " {speakers[0].title} {others}".pad_end(10) },
    Run { text: sample.join(" "), style: Style { italic: true } },
  ]
}

fn will_be_catching(app: App, wave: Wave, site: Site) -> Bool {
  drift.is_catching(wave, site, app.game().world.year + years_per_turn)
}

fn change_caption(app: App, site: Site) -> Caption {
  unreached = Caption { text: "not here", color: unreached_color }
  wave = app.game().world.waves.get(app.shown_wave_index()) else return unreached
  arrival = wave.arrival(site) else return unreached
  Caption {
    text: arrival.teacher?.title else "began",
    kept: " {arrival.year}",
    color: if will_be_catching(app, wave, site) { catching_color } else { settled_color },
  }
}

// The newest is at the top. If the chosen one's name is shortened, the lower border has it whole.
fn changes_panel(app: App) {
  waves = app.game().world.waves
  ui.panel("Sound changes, and who caught them", width: :fill, height: :fill, () => {
    if waves.is_empty() { return ui.label("No sound has changed yet.") }

    chosen = waves.size - 1 - app.shown_wave_index()
    var is_chosen_shortened = false
    rows_around(chosen, waves.size, (index, width) => {
      wave = waves[waves.size - 1 - index]
      reach = Site.all.count(site => wave.has_reached(site))
      is_spreading = reach < site_count and Site.all.any(site => will_be_catching(app, wave, site))
      row = change_row(wave.year, wave.habit, reach, is_spreading, width)
      if index == chosen { is_chosen_shortened = row.is_shortened }
      row.runs
    })

    // A name that's wider than the panel spreads to the left, over the next one's border.
    if is_chosen_shortened {
      ui.overlay(
        :below,
        () => ui.label(" {waves[app.shown_wave_index()].habit} ", style: chosen_style),
      )
    }
  })
}

data ChangeRow { runs: List<Run>, is_shortened: Bool }

// A long name takes up the padding before its reach, and only then pushes that to the right. Where
// the row is too wide even with no padding, "new" gives way, and then the wording.
fn change_row(year: Int, habit: Habit, reach: Int, is_spreading: Bool, width: Int) -> ChangeRow {
  (date, share, flag) = ("{year} ".pad_start(5), " {reach}/{site_count}", " new")
  whole_name = "{habit}"
  name_width = tui.display_width(whole_name)
  var room = width - tui.display_width(date) - tui.display_width(share)
  is_flagged = is_spreading and name_width + tui.display_width(flag) <= room
  if is_flagged { room -= tui.display_width(flag) }
  is_shortened = name_width > room
  name = if is_shortened { shortened_name(habit, room) } else { whole_name }
  padded_width = min(name_and_reach_width - tui.display_width(share), room)
  runs: List<Run> = [
    Run { text: date, style: Style { dim: true } },
    Run { text: name.pad_end(padded_width) + share },
    Run { text: if is_flagged { flag } else { "" }, style: Style { color: catching_color } },
  ]

  ChangeRow { runs, is_shortened }
}

// Shows as many of a list's rows as fit, around the chosen one. `row` is given a row's position and
// its width.
fn rows_around(chosen: Size, count: Size, row: fn(Size, Int) -> List<Run>) {
  ui.with_size((width, height) => {
    first = max(min(chosen - height / 2, count - height), 0)
    for index in first..min(first + height, count) {
      marker = Run { text: if index == chosen { "▸" } else { " " }, style: chosen_style }
      ui.styled_text([marker] + row(index, width - 1), wraps: false)
    }
  })
}
