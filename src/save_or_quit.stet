// What the player is asked and told on saving or quitting a game. Each can lead to the other.
import extra/term_ui as ui
import ./app { App, SaveRequest }
import ./dialogs { is_declined, quitting_title }
import ./key_lines { key_line }
import ./saving

pub fn ask_for_name(edit app: App, then_quits: Bool = false) {
  name = app.last_save?.name else "islands-{app.timeline.beginning.seed}.game"
  app.dialog = :naming(SaveRequest { name, then_quits })
}

pub fn name_dialog(edit app: App, take request: SaveRequest) {
  ui.dialog("naming", "Save the game as", gap: 1, () => {
    is_done = ui.text_input("name", edit request.name)
    app.dialog = :naming(request)
    key_line([
      ("enter", if request.then_quits { "save and quit" } else { "save" }),
      ("esc", "cancel"),
    ])
    if is_done { try_saving(edit app, request, is_confirmed: false) }
    if ui.is_pressed(:escape) { app.dialog = none }
  })
}

pub fn replace_dialog(edit app: App, request: SaveRequest) {
  ui.dialog("replacing", "Replace the file?", gap: 1, () => {
    ui.text("There's already a file named {request.name}.")
    key_line([("y", "replace it"), ("esc", "keep it")])
    if ui.is_pressed(:char('y')) { try_saving(edit app, request, is_confirmed: true) }
    if is_declined() { report(edit app, "The game wasn't saved.") }
  })
}

pub fn quit_or_ask(edit app: App) {
  // It's this game that's looked for, in its own last file.
  claim before saving.is_on_disk(timeline, last_save) {
    identical(timeline, old app.timeline) and identical(last_save, old app.last_save)
  }

  if saving.is_on_disk(app.timeline, app.last_save) { ui.quit() } else { app.dialog = :quitting }
}

pub fn quit_dialog(edit app: App) {
  ui.dialog("quitting", quitting_title, gap: 1, () => {
    ui.text("The game isn't saved.")
    key_line([("y", "quit"), ("w", "save and quit"), ("esc", "stay")])
    if ui.is_pressed(:char('y')) { ui.quit() }
    if ui.is_pressed(:char('w')) { ask_for_name(edit app, then_quits: true) }
    if is_declined() { app.dialog = none }
  })
}

fn try_saving(edit app: App, request: SaveRequest, is_confirmed: Bool) {
  // The save goes by the name that was asked for, and by this game's own last file.
  claim before saving.save(_, name, last_save, _) {
    name == request.name and identical(last_save, old app.last_save)
  }

  match saving.save(app.timeline, request.name, app.last_save, is_confirmed) {
    :saved(last_save) => {
      app.last_save = last_save
      report(edit app, "Saved as {request.name}.")
      if request.then_quits { quit_or_ask(edit app) }
    }
    :needs_confirming => app.dialog = :replacing(request)
    :needs_name => report(edit app, "Can't save: the file needs a name.")
    // The reason comes first, since a long name would push it off the screen.
    :failed(e) => report(edit app, "Can't save: {e.reason} ({request.name}).")
  }
}

// Closes the dialog. Only the map shows a notice.
fn report(edit app: App, text: Str) {
  (app.dialog, app.page) = (none, :map)
  app.board.post(:plain(text))
}
