// The history of a word, as the player reads it.
import extra/term_ui as ui
import extra/tui { Run, Style }
import ./app { App }
import ./fitting { shortened, shortened_name }
import ./sounds { Habit, written }
import ./words { Cause, Step, Word }

// The ancestor, or a step with the spelling that it left. `occasion` and `spelling` include the
// spaces that line them up with the other lines'.
data Line {
  occasion: Text,
  spelling: Text,
  explanation: Text,
  cause: Cause? = none,  // The ancestor has none.
}

// The ancestor's line comes first.
fn lines_of(word: Word) -> List<Line> {
  stages = word.stages()
  var lines: List<Line> = [
    Line { occasion: "Settlers", spelling: written(stages[0]), explanation: "the ancestor" },
  ]

  for done, step in word.history() { lines.push(step_line(step, stages[done + 1])) }

  occasion_width = widest(lines, line => line.occasion.char_count())
  spelling_width = widest(lines, line => line.spelling.char_count())
  for edit line in lines {
    line.occasion = line.occasion.pad_start(occasion_width) + " "
    line.spelling = line.spelling.pad_end(spelling_width + 2)
  }

  lines
}

fn step_line(step: Step, spelling: [Char]) -> Line {
  Line {
    occasion: "{step.year} {step.site.title.pad_end(5)}",
    spelling: written(spelling),
    explanation: match step.cause {
      :changed(habit) => "{habit}"
      :borrowed(lender) => "borrowed from {lender.title}"
    },
    cause: step.cause,
  }
}

fn widest(lines: [Line], width: fn(Line) -> Size) -> Size {
  lines.map(width).max() else panic("there's always the ancestor")
}

fn Line.runs(self) -> List<Run> {
  explanation_style = match @cause {
    none => Style { dim: true }
    some(:changed(_)) => Style {}
    some(:borrowed(_)) => Style { color: :cyan }
  }

  [
    Run { text: @occasion, style: Style { dim: true } },
    Run { text: @spelling, style: Style { color: :yellow, bold: true } },
    Run { text: @explanation, style: explanation_style },
  ]
}

fn Line.numbered_habit(self) -> Habit? {
  if @cause is some(:changed(habit)) and habit.number > 1 { habit } else { none }
}

// Where a line is too long, the wording is cut short and then the spelling, since only the number
// tells a habit from those like it. A line with no number can just lose its end.
fn Line.fitted(take self, width: Int) -> Line {
  habit = @numbered_habit() else return self
  room = width - tui.display_width(@occasion)
  spelling_width = tui.display_width(@spelling)
  @explanation = shortened_name(habit, room - spelling_width)
  spelling_room = room - tui.display_width(@explanation)
  if spelling_width > spelling_room {
    @spelling = shortened(@spelling.trim_end(), " ", spelling_room).pad_end(spelling_room)
  }

  self
}

// Where wrapping would split a habit's name, that begins a new row. Otherwise the page could end
// between the wording and its number.
fn Line.with_name_unbroken(take self, width: Size) -> Line {
  if @numbered_habit() is none { return self }
  is_whole = tui.wrap(@runs(), width).any(row => row.any(run => run.text == @explanation))
  if not is_whole { @spelling = "{@spelling.trim_end()}\n" }
  self
}

fn title(app: App) -> Text {
  world = app.game().world
  spelling = written(world.word(app.site, app.meaning).spelling)
  "“{world.vocabulary[app.meaning].meaning}” is {spelling} in {app.site.title}"
}

// Shows the ancestor, and as many of the latest steps as fit.
pub fn panel(app: App) {
  lines = lines_of(app.game().world.word(app.site, app.meaning))
  (ancestor, steps) = (lines[0], lines[1..])
  ui.panel(title(app), width: :fill, height: :fill, () => ui.with_size((width, height) => {
    ui.styled_text(ancestor.runs(), wraps: false)

    // The ancestor takes a row, and so does the count of the steps that are left out.
    shown = if lines.size <= height { steps } else { steps.last_items(max(height - 2, 0)) }
    hidden = steps.size - shown.size
    if hidden > 0 {
      ui.label("        … {hidden} more steps: press h", style: Style { dim: true })
    }

    for line in shown { ui.styled_text(line.fitted(width).runs(), wraps: false) }
  }))
}

// Shows every step.
pub fn page(app: App) {
  lines = lines_of(app.game().world.word(app.site, app.meaning))
  ui.panel(title(app), height: :fill, padding: (1, 0), () => {
    ui.scroll_list("history in {app.site.name}", lines.size, index => {
      line = lines[index]
      if line.cause is none { return ui.styled_text(line.runs()) }
      ui.with_size(height: :fit, (width, _) => {
        ui.styled_text(line.with_name_unbroken(width).runs())
      })
    })
  })
}
