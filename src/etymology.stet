// The history of a word, as the player reads it.
import extra/term_ui as ui
import extra/tui { Run, Style }
import ./app { App }
import ./fitting { shortened }
import ./sounds { Habit, written }
import ./words { Step, Word }

// One line for the ancestor, and one for each step with the spelling that it left.
fn lines(word: Word) -> List<List<Run>> {
  var occasions: List<Text> = ["Settlers"]
  var causes: List<Run> = [Run { text: "the ancestor", style: Style { dim: true } }]
  for step in word.history() {
    occasions.push("{step.year} {step.site.title.pad_end(5)}")
    causes.push(match step.cause {
      :changed(habit) => Run { text: "{habit}" }
      :borrowed(lender) => Run {
        text: "borrowed from {lender.title}",
        style: Style { color: :cyan },
      }
    })
  }

  stages = word.stages().map(stage => written(stage))
  (occasion_width, stage_width) = (widest(occasions), widest(stages))
  List.filled_by(stages.size, at => [
    Run { text: "{occasions[at].pad_start(occasion_width)} ", style: Style { dim: true } },
    Run {
      text: "{stages[at].pad_end(stage_width)}  ",
      style: Style { color: :yellow, bold: true },
    },
    causes[at],
  ])
}

fn widest(texts: [Text]) -> Size {
  texts.map(text => text.char_count()).max() else panic("there's always the ancestor")
}

fn title(app: App) -> Text {
  world = app.game().world
  spelling = written(world.word(app.site, app.meaning).spelling)
  "“{world.vocabulary[app.meaning].meaning}” is {spelling} in {app.site.title}"
}

// Shows the ancestor, and as many of the latest steps as fit.
pub fn panel(app: App) {
  word = app.game().world.word(app.site, app.meaning)
  (rows, history) = (lines(word), word.history())
  ui.panel(title(app), width: :fill, height: :fill, () => ui.with_size((width, height) => {
    ui.styled_text(rows[0], wraps: false)
    hidden = if rows.size > height { min(rows.size - height + 1, rows.size - 1) } else { 0 }
    if hidden > 0 {
      ui.label("        … {hidden} more steps: press h", style: Style { dim: true })
    }

    for at in hidden..history.size {
      ui.styled_text(fitted(rows[1 + at], history[at], width), wraps: false)
    }
  }))
}

// Where a step's line is too long, the wording is cut short and then the spelling, since only the
// number tells a change from those like it. A line with no number can just lose its end.
fn fitted(take line: List<Run>, step: Step, width: Int) -> List<Run> {
  habit = numbered_habit(step) else return line
  room = width - line[0].text.char_count()
  line[2].text = shortened("{habit.change}", habit.suffix(), room - line[1].text.char_count())
  if tui.row_width(line) > width {
    spelling_room = room - line[2].text.char_count()
    line[1].text = shortened(line[1].text.trim_end(), " ", spelling_room).pad_end(spelling_room)
  }

  line
}

// Where wrapping would split a change's name, that begins a new row. Otherwise the page could end
// between the wording and its number.
fn with_name_unbroken(take line: List<Run>, step: Step, width: Size) -> List<Run> {
  habit = numbered_habit(step) else return line
  is_whole = tui.wrap(line, width).any(row => row.any(run => run.text == "{habit}"))
  if not is_whole { line[1].text = "{line[1].text.trim_end()}\n" }
  line
}

fn numbered_habit(step: Step) -> Habit? {
  if step.cause is :changed(habit) and habit.number > 1 { habit } else { none }
}

// Shows every step.
pub fn page(app: App) {
  word = app.game().world.word(app.site, app.meaning)
  (rows, history) = (lines(word), word.history())
  ui.panel(title(app), height: :fill, padding: (1, 0), () => {
    ui.scroll_list("history in {app.site.name}", rows.size, index => {
      if index == 0 { return ui.styled_text(rows[0]) }
      ui.with_size(height: :fit, (width, _) => {
        ui.styled_text(with_name_unbroken(rows[index], history[index - 1], width))
      })
    })
  })
}
