// The dialogs of the verdict and of playing on, and what other dialogs have in common.
import extra/term_ui as ui
import extra/tui { Style }
import ./app { App }
import ./game { Aim }
import ./key_lines { key_line }

pub const quitting_title = "Leave the islands?"

table ending(aim: Aim, has_won: Bool) -> Str {
  :trade | true  => "You win! A trader can still haggle from Alder to Jetty."
  :trade | false => "You lose. The traders get by with pointing and shouting."
  :babel | true  => "You win! Every ferry needs an interpreter."
  :babel | false => "You lose. Too many villages can still follow each other's gossip."
}

// This appears by itself, so it ignores the keys that the player may have been pressing.
pub fn verdict(edit app: App) {
  has_won = app.game().has_won else panic("the verdict is shown once it's given")
  survey = app.game().survey
  ui.dialog("verdict", "A thousand years have passed", width: :fixed(60), gap: 1, () => {
    ui.text(ending(app.game().aim, has_won), style: Style {
      color: if has_won { :green } else { :red },
      bold: true,
    })

    ui.text(
      "After {app.game().world.waves.size} sound changes, the islands have {survey.tongues().size.with_noun("tongue", "tongues")}, and the villages understand {survey.average()}% of each other's speech."
    )
    key_line([("enter", "look around, or play on")])
    if ui.is_pressed(:enter) or ui.is_pressed(:escape) { app.dialog = none }
  })
}

pub fn playing_on(edit app: App) {
  (shown, present) = (app.game().world.year, app.timeline.present.world.year)
  ui.dialog("playing on", "Play on from {shown}?", gap: 1, () => {
    ui.text("The years from {shown} to {present} will be lost, with your moves in them.")
    key_line([("y", "play on from here"), ("esc", "keep them")])
    if ui.is_pressed(:char('y')) {
      app.play_on()
      app.dialog = none
    }

    if is_declined() { app.dialog = none }
  })
}

pub fn is_declined() -> Bool { ui.is_pressed(:char('n')) or ui.is_pressed(:escape) }
