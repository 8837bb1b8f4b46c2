// What the keys do on each page of a game, and the line that names them. The map also has the
// clock, which passes turns with no key.
import extra/term_ui as ui
import ./app { App, years_per_leap }
import ./key_lines { fitted_key_line, key_line, keys_on_border }
import ./save_or_quit
import ./world { years_per_turn }

pub fn on_every_page(edit app: App) {
  if ui.is_pressed(:left) { app.move_site(-1) }
  if ui.is_pressed(:right) { app.move_site(1) }
  if ui.is_pressed(:escape) {
    if app.page is :map { app.return_to_present() } else { app.page = :map }
  }

  if ui.is_pressed(:char('q')) { save_or_quit.quit_or_ask(edit app) }
}

pub fn on_history(edit app: App) {
  key_line([("←→", "village"), ("↑↓", "scroll"), (", .", "year"), ("esc", "back")])
  year_keys(edit app)
  if ui.is_pressed(:char('h')) { app.page = :map }
}

pub fn on_dictionary(edit app: App) {
  _ = fitted_key_line(
    [
      ("←→", "village"),
      ("↑↓", "word"),
      ("enter", "show on the map"),
      ("h", "history"),
      (", .", "year"),
    ],
    kept: [("esc", "back")],
  )
  year_keys(edit app)
  if ui.is_pressed(:enter) { (app.page, app.lens) = (:map, :word) }
  if ui.is_pressed(:char('h')) { app.page = :history }
  if ui.is_pressed(:char('d')) { app.page = :map }
}

pub fn on_help(edit app: App) {
  key_line([("↑↓", "scroll"), ("esc", "back")])
  if ui.is_pressed(:char('?')) { app.page = :map }
}

pub fn on_map(edit app: App) {
  map_key_line(app)
  map_keys(edit app)
  year_keys(edit app)
  run_clock(edit app)
}

// The most useful keys come first.
fn map_key_line(app: App) {
  choice = match app.lens {
    :word => "word"
    :tongues => "tongue"
    :changes => "change"
  }

  var keys: List<(Str, Str)> = [("space", if app.is_running { "stop" } else { "run" })]
  if app.is_in_past() {
    keys.extend([(", .", "year"), ("r", "play on"), ("esc", "present"), ("w", "save")])
    keys.push(("←→", "village"))
  } else {
    keys.extend([("←→", "village"), (",", "past"), ("w", "save")])
  }

  keys.extend([("tab", "view"), ("↑↓", choice), ("h", "history"), ("d", "words")])
  has_every_key = fitted_key_line(keys, kept: [("?", "help"), ("q", "quit")])
  if not has_every_key { keys_on_border([("h", "history"), ("d", "dictionary")]) }
}

fn map_keys(edit app: App) {
  if ui.is_pressed(:tab) { app.next_lens() }
  if ui.is_pressed(:up) { app.move_choice(-1) }
  if ui.is_pressed(:down) { app.move_choice(1) }
  for index, lane in app.site.lanes() {
    if ui.is_pressed(:char("1234".char_list()[index])) { app.toggle(:ferry(lane)) }
  }

  if ui.is_pressed(:char('m')) { app.toggle(:market(app.site)) }
  if ui.is_pressed(:char('s')) { app.toggle(:school(app.site)) }
  if ui.is_pressed(:char('u')) { app.take_back() }
  if ui.is_pressed(:char(' ')) { app.is_running = not app.is_running }
  if ui.is_pressed(:char('n')) { app.pass_turn(:key) }
  if ui.is_pressed(:char('r')) and app.is_in_past() { app.dialog = :playing_on }
  if ui.is_pressed(:char('w')) { save_or_quit.ask_for_name(edit app) }
  if ui.is_pressed(:char('+')) or ui.is_pressed(:char('=')) { app.change_pace(1) }
  if ui.is_pressed(:char('-')) { app.change_pace(-1) }
  if ui.is_pressed(:char('?')) { app.page = :help }
  if ui.is_pressed(:char('d')) { app.page = :dictionary }
  if ui.is_pressed(:char('h')) { app.page = :history }
}

fn year_keys(edit app: App) {
  if ui.is_pressed(:char(',')) { app.move_year(-years_per_turn) }
  if ui.is_pressed(:char('.')) { app.move_year(years_per_turn) }
  if ui.is_pressed(:char('<')) { app.move_year(-years_per_leap) }
  if ui.is_pressed(:char('>')) { app.move_year(years_per_leap) }
}

fn run_clock(edit app: App) {
  if app.is_running and app.dialog is none and ui.every("turn", app.pace.turn_time) {
    app.pass_turn(:clock)
  }
}
