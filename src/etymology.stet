// The history of a word, as the player reads it.
import extra/term_ui as ui
import extra/tui { Run, Style }
import ./app { App }
import ./sounds { written }
import ./words { Step, Word }

// One line for the ancestor, and one for each step with the spelling that it left.
fn lines(word: Word) -> List<List<Run>> {
  var occasions: List<Text> = ["Settlers"]
  var causes: List<Run> = [Run { text: "the ancestor", style: Style { dim: true } }]
  for step in word.history() {
    occasions.push("{step.year} {step.site.title.pad_end(5)}")
    causes.push(match step.cause {
      :changed(habit) => Run { text: "{habit}" }
      :borrowed(lender) => Run {
        text: "borrowed from {lender.title}",
        style: Style { color: :cyan },
      }
    })
  }

  stages = word.stages().map(stage => written(stage))
  (occasion_width, stage_width) = (widest(occasions), widest(stages))
  List.filled_by(stages.size, at => [
    Run { text: "{occasions[at].pad_start(occasion_width)} ", style: Style { dim: true } },
    Run {
      text: "{stages[at].pad_end(stage_width)}  ",
      style: Style { color: :yellow, bold: true },
    },
    causes[at],
  ])
}

fn widest(texts: [Text]) -> Size {
  texts.map(text => text.char_count()).max() else panic("there's always the ancestor")
}

fn title(app: App) -> Text {
  world = app.game().world
  spelling = written(world.word(app.site, app.meaning).spelling)
  "“{world.vocabulary[app.meaning].meaning}” is {spelling} in {app.site.title}"
}

// Shows the ancestor, and as many of the latest steps as fit.
pub fn panel(app: App) {
  word = app.game().world.word(app.site, app.meaning)
  (rows, history) = (lines(word), word.history())
  ui.panel(title(app), width: :fill, height: :fill, () => ui.with_size((width, height) => {
    ui.styled_text(rows[0], wraps: false)
    hidden = if rows.size > height { min(rows.size - height + 1, rows.size - 1) } else { 0 }
    if hidden > 0 {
      ui.label("        … {hidden} more steps: press h", style: Style { dim: true })
    }

    for at in hidden..history.size {
      ui.styled_text(fitted(rows[1 + at], history[at], width), wraps: false)
    }
  }))
}

// Where a step's line is too long, it's the wording that's cut short, since only the number tells a
// change from those like it.
fn fitted(take line: List<Run>, step: Step, width: Int) -> List<Run> {
  :changed(habit) = step.cause else return line
  room = width - line[0].text.char_count() - line[1].text.char_count() - habit.suffix().size
  line[2].text = tui.truncate("{habit.change}", max(room, 1)) + habit.suffix()
  line
}

// Shows every step.
pub fn page(app: App) {
  rows = lines(app.game().world.word(app.site, app.meaning))
  ui.panel(title(app), height: :fill, padding: (1, 0), () => {
    ui.scroll_list("history in {app.site.name}", rows.size, index => ui.styled_text(rows[index]))
  })
}
