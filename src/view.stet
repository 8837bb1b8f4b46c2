// What the screen shows, and what each key does.
import extra/term_ui as ui
import ./app { App, years_per_leap }
import ./dialogs
import ./dictionary
import ./etymology
import ./header
import ./help
import ./key_lines { fitted_key_line, key_line, keys_on_border }
import ./lenses
import ./map
import ./panels
import ./saving
import ./world { years_per_turn }

// Below this, the villages would cover each other.
const least_columns = 60
const least_rows = 20

pub fn show(edit app: App) {
  // Unless the player has said yes, a game is left only if its file still holds it.
  claim before ui.quit() {
    ui.is_pressed(:char('y')) returned true or saving.is_on_disk returned true
  }

  header.show(app)
  match app.page {
    :map => ui.with_size((columns, rows) => map_page(edit app, columns, header.height + rows))
    :history => history_page(edit app)
    :dictionary => dictionary_page(edit app)
    :help => help_page(edit app)
  }

  if ui.is_pressed(:left) { app.move_site(-1) }
  if ui.is_pressed(:right) { app.move_site(1) }
  if ui.is_pressed(:escape) {
    if app.page is :map { app.return_to_present() } else { app.page = :map }
  }

  if ui.is_pressed(:char('q')) { saving.quit_or_ask(edit app) }

  match app.dialog {
    some(:verdict) => dialogs.verdict(edit app)
    some(:quitting) => match dialogs.quitting("The game isn't saved.", offers_save: true) {
      some(:stay) => app.dialog = none
      some(:save) => app.ask_to_save(then_quits: true)
      none => {}
    }
    some(:playing_on) => dialogs.playing_on(edit app)
    some(:naming(request)) => saving.name_dialog(edit app, request)
    some(:replacing(request)) => saving.replace_dialog(edit app, request)
    none => {}
  }
}

fn history_page(edit app: App) {
  etymology.page(app)
  key_line([("←→", "village"), ("↑↓", "scroll"), (", .", "year"), ("esc", "back")])
  year_keys(edit app)
  if ui.is_pressed(:char('h')) { app.page = :map }
}

fn dictionary_page(edit app: App) {
  dictionary.page(edit app)
  _ = fitted_key_line(
    [
      ("←→", "village"),
      ("↑↓", "word"),
      ("enter", "show on the map"),
      ("h", "history"),
      (", .", "year"),
    ],
    kept: [("esc", "back")],
  )
  year_keys(edit app)
  if ui.is_pressed(:enter) { (app.page, app.lens) = (:map, :word) }
  if ui.is_pressed(:char('h')) { app.page = :history }
  if ui.is_pressed(:char('d')) { app.page = :map }
}

fn help_page(edit app: App) {
  help.page(app.timeline.beginning.seed)
  key_line([("↑↓", "scroll"), ("esc", "back")])
  if ui.is_pressed(:char('?')) { app.page = :map }
}

// `columns` and `rows` are the size of the whole screen.
fn map_page(edit app: App, columns: Int, rows: Int) {
  if columns < least_columns or rows < least_rows { return too_small_page(app) }

  ui.canvas((edit frame) => map.draw(edit frame, app.game().world, app.site, lenses.captions(app)))
  panels.news(app, columns)
  ui.row(height: :fixed(max(rows / 3, 8)), () => {
    panels.village(app)
    lenses.panel(app)
  })

  map_key_line(app)
  map_keys(edit app)
  year_keys(edit app)
  if app.is_running and app.dialog is none and ui.every("turn", app.pace.turn_time) {
    app.pass_turn(:clock)
  }

  app.board.run_timer()
}

// It has the notice too, since a save on quitting can fail here.
fn too_small_page(app: App) {
  answer = app.board.notice.map(notice => "{notice}") else ""
  ui.text("The map needs a terminal of at least {least_columns} by {least_rows}. {answer}")
}

// The most useful keys come first.
fn map_key_line(app: App) {
  choice = match app.lens {
    :word => "word"
    :tongues => "tongue"
    :changes => "change"
  }

  var keys: List<(Str, Str)> = [("space", if app.is_running { "stop" } else { "run" })]
  if app.is_in_past() {
    keys.extend([(", .", "year"), ("r", "play on"), ("esc", "present"), ("w", "save")])
    keys.push(("←→", "village"))
  } else {
    keys.extend([("←→", "village"), (",", "past"), ("w", "save")])
  }

  keys.extend([("tab", "view"), ("↑↓", choice), ("h", "history"), ("d", "words")])
  has_every_key = fitted_key_line(keys, kept: [("?", "help"), ("q", "quit")])
  if not has_every_key { keys_on_border([("h", "history"), ("d", "dictionary")]) }
}

fn map_keys(edit app: App) {
  if ui.is_pressed(:tab) { app.next_lens() }
  if ui.is_pressed(:up) { app.move_choice(-1) }
  if ui.is_pressed(:down) { app.move_choice(1) }
  for index, lane in app.site.lanes() {
    if ui.is_pressed(:char("1234".char_list()[index])) { app.toggle(:ferry(lane)) }
  }

  if ui.is_pressed(:char('m')) { app.toggle(:market(app.site)) }
  if ui.is_pressed(:char('s')) { app.toggle(:school(app.site)) }
  if ui.is_pressed(:char('u')) { app.take_back() }
  if ui.is_pressed(:char(' ')) { app.is_running = not app.is_running }
  if ui.is_pressed(:char('n')) { app.pass_turn(:key) }
  if ui.is_pressed(:char('r')) and app.is_in_past() { app.dialog = :playing_on }
  if ui.is_pressed(:char('w')) { app.ask_to_save() }
  if ui.is_pressed(:char('+')) or ui.is_pressed(:char('=')) { app.change_pace(1) }
  if ui.is_pressed(:char('-')) { app.change_pace(-1) }
  if ui.is_pressed(:char('?')) { app.page = :help }
  if ui.is_pressed(:char('d')) { app.page = :dictionary }
  if ui.is_pressed(:char('h')) { app.page = :history }
}

fn year_keys(edit app: App) {
  if ui.is_pressed(:char(',')) { app.move_year(-years_per_turn) }
  if ui.is_pressed(:char('.')) { app.move_year(years_per_turn) }
  if ui.is_pressed(:char('<')) { app.move_year(-years_per_leap) }
  if ui.is_pressed(:char('>')) { app.move_year(years_per_leap) }
}
