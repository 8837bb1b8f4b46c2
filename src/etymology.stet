// The history of a word, as the player reads it.
import extra/term_ui as ui
import extra/tui { Run, Style }
import ./app { App }
import ./sounds { written }
import ./words { Word }

// One line for the ancestor, and one for each step with the spelling that it left.
fn lines(word: Word) -> List<List<Run>> {
  stages = word.stages().map(stage => written(stage))
  width = stages.map(stage => stage.char_count()).max() else panic("there's always the ancestor")
  var rows: List<List<Run>> = [
    line("Settlers", stages[0].pad_end(width), Run {
      text: "the ancestor",
      style: Style { dim: true },
    }),
  ]
  for index, step in word.history {
    cause = match step.cause {
      :changed(change) => Run { text: "{change}" }
      :borrowed(lender) => Run {
        text: "borrowed from {lender.title}",
        style: Style { color: :cyan },
      }
    }

    rows.push(
      line("{step.year} {step.site.title.pad_end(5)}", stages[index + 1].pad_end(width), cause)
    )
  }

  rows
}

fn line(when: Str, spelling: Str, cause: Run) -> List<Run> {
  [
    Run { text: "{when.pad_start(9)} ", style: Style { dim: true } },
    Run { text: "{spelling}  ", style: Style { color: :yellow, bold: true } },
    cause,
  ]
}

fn title(app: App) -> Text {
  world = app.game.world
  spelling = written(world.word(app.site, app.meaning).spelling)
  "“{world.vocabulary[app.meaning].meaning}” is {spelling} in {app.site.title}"
}

// Shows the ancestor, and as many of the latest steps as fit.
pub fn panel(app: App) {
  rows = lines(app.game.world.word(app.site, app.meaning))
  ui.panel(title(app), width: :fill, height: :fill, () => ui.with_size((_, height) => {
    ui.styled_text(rows[0], wraps: false)
    hidden = if rows.size > height { min(rows.size - height + 1, rows.size - 1) } else { 0 }
    if hidden > 0 {
      ui.label("        … {hidden} more steps: press h", style: Style { dim: true })
    }

    for row in rows[1 + hidden..] { ui.styled_text(row, wraps: false) }
  }))
}

// Shows every step.
pub fn page(app: App) {
  rows = lines(app.game.world.word(app.site, app.meaning))
  ui.panel(title(app), height: :fill, padding: (1, 0), () => {
    ui.scroll_list("history in {app.site.name}", rows.size, index => ui.styled_text(rows[index]))
  })
}
