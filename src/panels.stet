// The panels and the line of news below the map.
import extra/term_ui as ui
import extra/tui { Run, Style }
import ./app { App }
import ./fitting { shortened }
import ./world { Work }

const key_style = Style { color: :cyan, bold: true }
const quiet = Style { dim: true }

// What can be opened and closed in the chosen village, each with its key.
pub fn village(app: App) {
  ui.panel(app.site.title, width: :fixed(33), height: :fill, () => {
    for index, lane in app.site.lanes() {
      other = lane.across_from(app.site)
      understood = "{app.game().survey.between(app.site, other)}%"
      work_row(app, "{index + 1}", "Ferry to {other.title}", :ferry(lane), understood)
    }

    work_row(app, "m", "Market $", :market(app.site))
    work_row(app, "s", "School §", :school(app.site))
  })
}

fn work_row(app: App, key: Str, title: Str, work: Work, note: Str = "") {
  price = app.game().price(work)
  state = if app.game().world.has(work) {
    Run { text: "open".pad_start(9), style: Style { color: :green } }
  } else {
    Run {
      text: "{price} coins".pad_start(9),
      style: Style { color: :yellow, dim: price > app.game().coins },
    }
  }

  ui.styled_text(
    [
      Run { text: key, style: key_style },
      Run { text: " {title.pad_end(15)}" },
      state,
      Run { text: note.pad_start(5), style: quiet },
    ],
    wraps: false,
  )
}

// The notice, if there is one, or else the newest sound change.
pub fn news(app: App, columns: Int) {
  if app.board.notice is some(notice) {
    hinted = notice.with_hint()
    line = if tui.display_width(hinted) <= columns { hinted } else { "{notice}" }
    return ui.label(line, style: Style { color: :yellow })
  }

  wave = app.game().world.waves.last()
    else return ui.label("The settlers have landed. Space starts and stops the years.")

  wording = "In {wave.year}, {wave.origin.title} began a new habit: {wave.habit.change}"
  sentence = shortened(wording, wave.habit.suffix(), columns)
  ui.label(if tui.display_width(sentence) < columns { "{sentence}." } else { sentence })
}

// Each pair is a key and what it does.
pub fn key_line(keys: [(Str, Str)]) {
  var runs = List<Run>()
  for (key, action) in keys {
    runs.push(Run { text: key, style: key_style })
    runs.push(Run { text: " {action}  ", style: quiet })
  }

  tui.trim_row_end(edit runs)
  ui.styled_text(runs, wraps: false)
}

// Shows as many of the first `keys` as leave room for those that are `kept`.
pub fn fitted_key_line(keys: [(Str, Str)], kept: [(Str, Str)]) {
  ui.with_size(height: :fixed(1), (columns, _) => {
    var count = keys.size
    while count > 0 and line_width(keys[..count] + kept) > columns { count -= 1 }
    key_line(keys[..count] + kept)
  })
}

// Writes more keys on the lower border of the panel that's just above the key line. Call it right
// after that line: nothing fits below it, so the overlay goes above.
pub fn keys_on_border(keys: [(Str, Str)]) {
  ui.overlay(:below, () => ui.row(() => {
    ui.label("╰ ")
    key_line(keys)
    ui.label(" ")
  }))
}

pub fn line_width(keys: [(Str, Str)]) -> Int {
  keys.map(((key, action)) => "{key} {action}").join("  ").char_count()
}
