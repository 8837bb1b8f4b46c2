// The history of a word, as the player reads it.
import extra/term_ui as ui
import extra/tui { Run, Style }
import ./app { App }
import ./sounds { Habit, written }
import ./words { Word }

// One line for the ancestor, and one for each step with the spelling that it left. The names of
// changes are shortened to fit `width`, if there is one.
fn lines(word: Word, width: Int? = none) -> List<List<Run>> {
  var occasions: List<Text> = ["Settlers"]
  for step in word.history { occasions.push("{step.year} {step.site.title.pad_end(5)}") }

  stages = word.stages().map(stage => written(stage))
  (occasion_width, stage_width) = (widest(occasions), widest(stages))
  room = width.map(columns => columns - (occasion_width + 1) - (stage_width + 2))
  var causes: List<Run> = [Run { text: "the ancestor", style: Style { dim: true } }]
  for step in word.history {
    causes.push(match step.cause {
      :changed(habit) => Run { text: name_within(habit, room) }
      :borrowed(lender) => Run {
        text: "borrowed from {lender.title}",
        style: Style { color: :cyan },
      }
    })
  }

  List.filled_by(stages.size, at => [
    Run { text: "{occasions[at].pad_start(occasion_width)} ", style: Style { dim: true } },
    Run {
      text: "{stages[at].pad_end(stage_width)}  ",
      style: Style { color: :yellow, bold: true },
    },
    causes[at],
  ])
}

// It's the wording that's cut short, since only the number tells a change from those like it.
fn name_within(habit: Habit, room: Int?) -> Text {
  columns = room else return "{habit}"
  tui.truncate("{habit.change}", max(columns - habit.suffix().size, 1)) + habit.suffix()
}

fn widest(texts: [Text]) -> Size {
  texts.map(text => text.char_count()).max() else panic("there's always the ancestor")
}

fn title(app: App) -> Text {
  world = app.game.world
  spelling = written(world.word(app.site, app.meaning).spelling)
  "“{world.vocabulary[app.meaning].meaning}” is {spelling} in {app.site.title}"
}

// Shows the ancestor, and as many of the latest steps as fit.
pub fn panel(app: App) {
  ui.panel(title(app), width: :fill, height: :fill, () => ui.with_size((width, height) => {
    rows = lines(app.game.world.word(app.site, app.meaning), width)
    ui.styled_text(rows[0], wraps: false)
    hidden = if rows.size > height { min(rows.size - height + 1, rows.size - 1) } else { 0 }
    if hidden > 0 {
      ui.label("        … {hidden} more steps: press h", style: Style { dim: true })
    }

    for row in rows[1 + hidden..] { ui.styled_text(row, wraps: false) }
  }))
}

// Shows every step.
pub fn page(app: App) {
  rows = lines(app.game.world.word(app.site, app.meaning))
  ui.panel(title(app), height: :fill, padding: (1, 0), () => {
    ui.scroll_list("history in {app.site.name}", rows.size, index => ui.styled_text(rows[index]))
  })
}
