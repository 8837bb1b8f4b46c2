// The top line of every page of a game: the year, the coins, and how the aim is going.
import extra/term_ui as ui
import extra/tui { Style }
import ./app { App }
import ./game { tongues_needed, understanding_needed }

pub const height = 1

// One way to word the header. `aside` is the measure that isn't the aim.
data Form { time: Text, aside: Text = "", score: Text }

pub fn show(app: App) {
  ui.with_size(height: :fixed(height), (columns, _) => draw(app, columns))
}

fn draw(app: App, columns: Int) {
  game = app.game()
  purse = "{game.coins} coins +{game.income()}  "
  form = fullest_form(app, columns - tui.display_width(purse))
  ui.row(() => {
    ui.label("{form.time}  ", style: Style { bold: true })
    ui.label(purse, style: Style { color: :yellow })
    ui.spacer()
    ui.label(form.aside)
    ui.label(form.score, style: Style {
      color: if game.aim.is_met(game.survey) { :green } else { :red },
      bold: true,
    })
  })
}

// Where there's no room for everything, the aside goes first, then the word after the percentage,
// and then the clock.
fn fullest_form(app: App, room: Int) -> Form {
  game = app.game()
  of_present = if app.is_in_past() { " of {app.timeline.present.world.year}" } else { "" }
  year = "Year {game.world.year}{of_present}"
  clock = if app.is_running { "▸".repeat(Int(app.pace) + 1) } else { "paused" }
  percent = "{game.survey.average()}%"
  tongues = game.survey.tongues().size.with_noun("tongue", "tongues")
  (progress, brief, needed, other) = match game.aim {
    :trade => ("{percent} understood", percent, "{understanding_needed}%", tongues)
    :babel => (tongues, tongues, "{tongues_needed}", "{percent} understood")
  }

  (time, score) = ("{year} {clock}", "{progress} (aim {needed})")
  barest = Form { time: year, score: "{brief} (aim {needed})" }
  fuller = [Form { time, aside: "{other}  ", score }, Form { time, score }, Form { ..barest, time }]
  fuller.first_where(form => form.width() <= room) else barest
}

fn Form.width(self) -> Int { tui.display_width("{@time}  {@aside}{@score}") }
