// A player for the tests, who types at the game's view with no terminal. screens.tests reads what
// it shows.
import extra/term_ui as ui
import ./app { App }
import ./game { Aim }
import ./helpers { new_timeline }
import ./view

pub const escape = "\x1b"
pub const up = "\x1b[A"
pub const down = "\x1b[B"
pub const right = "\x1b[C"
pub const left = "\x1b[D"
pub const page_end = "\x1b[F"
pub const clear_input = "\x15"

pub data Player { app: App, session: ui.Session }

// The game has --seed 7, and has reached `year` with no moves and no dialog.
pub fn Player.new(
  year: Int = 0,
  word_file: Str = "",
  aim: Aim = :trade,
  size: (Int, Int) = (80, 24),
) -> Player {
  timeline = new_timeline(7, word_file, aim, year)
  Player { app: App { timeline }, session: ui.Session.new(size) }
}

// Types the keys, and returns the text on the screen.
pub fn Player.press(edit self, keys: Str = "") -> Text {
  @session.send_keys(keys)
  @session.render((edit provider) => with ui.View = edit provider { view.show(edit @app) }).text()
}

// Draws the screen every tenth of a second, which is as often as a turn can pass.
pub fn Player.wait(edit self, time: Duration) {
  for _ in 0..time.ms() / 100 {
    @session.advance(100ms)
    _ = @press()
  }
}

// The year, and the numbers of changes, coins, tongues and percent understood.
pub fn Player.tally(self) -> (Int, Int, Int, Int, Int) {
  game = @app.game()
  (world, survey) = (game.world, game.survey)
  (world.year, world.waves.size, game.coins, survey.tongues().size, survey.average())
}

// Returns a player who founded a market in Dune in 50, and has played to 100.
pub fn with_market() -> Player {
  var player = Player(year: 50)
  _ = player.press(right.repeat(3) + "m" + "n".repeat(10))
  player
}

// Returns a player who has made no move, and has dismissed the verdict.
pub fn after_verdict() -> Player {
  var player = Player(year: 995)
  expect player.press("n").contains("A thousand years")
  _ = player.press("\r")
  player
}
