// The line of news and the chosen village's panel, which are under the map in every lens.
import extra/term_ui as ui
import extra/tui { Run, Style }
import ./app { App }
import ./fitting { shortened_name }
import ./key_lines { key_style }
import ./world { Work }

// What can be opened and closed in the chosen village, each with its key.
pub fn village(app: App) {
  ui.panel(app.site.title, width: :fixed(33), height: :fill, () => {
    for index, lane in app.site.lanes() {
      other = lane.across_from(app.site)
      understood = "{app.game().survey.between(app.site, other)}%"
      work_row(app, "{index + 1}", "Ferry to {other.title}", :ferry(lane), understood)
    }

    work_row(app, "m", "Market $", :market(app.site))
    work_row(app, "s", "School §", :school(app.site))
  })
}

fn work_row(app: App, key: Str, title: Str, work: Work, note: Str = "") {
  price = app.game().price(work)
  state = if app.game().world.has(work) {
    Run { text: "open".pad_start(9), style: Style { color: :green } }
  } else {
    Run {
      text: "{price} coins".pad_start(9),
      style: Style { color: :yellow, dim: price > app.game().coins },
    }
  }

  ui.styled_text(
    [
      Run { text: key, style: key_style },
      Run { text: " {title.pad_end(15)}" },
      state,
      Run { text: note.pad_start(5), style: Style { dim: true } },
    ],
    wraps: false,
  )
}

// The notice, if there is one, or else the newest habit.
pub fn news(app: App, columns: Int) {
  if app.board.notice is some(notice) {
    hinted = notice.with_hint()
    line = if tui.display_width(hinted) <= columns { hinted } else { "{notice}" }
    return ui.label(line, style: Style { color: :yellow })
  }

  wave = app.game().world.waves.last()
    else return ui.label("The settlers have landed. Space starts and stops the years.")

  opening = "In {wave.year}, {wave.origin.title} began a new habit: "
  sentence = opening + shortened_name(wave.habit, columns - tui.display_width(opening))
  ui.label(if tui.display_width(sentence) < columns { "{sentence}." } else { sentence })
}
