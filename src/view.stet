// Lays out the screen of a game: the header, a page with its controls, and any dialog over them.
import extra/term_ui as ui
import ./app { App }
import ./controls
import ./dialogs
import ./dictionary
import ./etymology
import ./header
import ./help
import ./lenses
import ./map
import ./panels
import ./save_or_quit
import ./saving

// Below this, the villages would cover each other.
const least_columns = 60
const least_rows = 20

pub fn show(edit app: App) {
  // Unless the player has said yes, a game is left only if its file still holds it.
  claim before ui.quit() {
    ui.is_pressed(:char('y')) returned true or saving.is_on_disk returned true
  }

  header.show(app)
  match app.page {
    :map => ui.with_size((columns, rows) => map_page(edit app, columns, header.height + rows))
    :history => {
      etymology.page(app)
      controls.on_history(edit app)
    }
    :dictionary => {
      dictionary.page(edit app)
      controls.on_dictionary(edit app)
    }
    :help => {
      help.page(app.timeline.beginning.seed)
      controls.on_help(edit app)
    }
  }

  controls.on_every_page(edit app)
  match app.dialog {
    some(:verdict) => dialogs.verdict(edit app)
    some(:quitting) => save_or_quit.quit_dialog(edit app)
    some(:playing_on) => dialogs.playing_on(edit app)
    some(:naming(request)) => save_or_quit.name_dialog(edit app, request)
    some(:replacing(request)) => save_or_quit.replace_dialog(edit app, request)
    none => {}
  }
}

// `columns` and `rows` are the size of the whole screen.
fn map_page(edit app: App, columns: Int, rows: Int) {
  if columns < least_columns or rows < least_rows { return too_small_page(app) }

  ui.canvas((edit frame) => map.draw(edit frame, app.game().world, app.site, lenses.captions(app)))
  panels.news(app, columns)
  ui.row(height: :fixed(max(rows / 3, 8)), () => {
    panels.village(app)
    lenses.panel(app)
  })

  controls.on_map(edit app)
  app.board.run_timer()
}

// It has the notice too, since a save on quitting can fail here.
fn too_small_page(app: App) {
  answer = app.board.notice.map(notice => "{notice}") else ""
  ui.text("The map needs a terminal of at least {least_columns} by {least_rows}. {answer}")
}
