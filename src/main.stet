// Islands of Drifting Words: reads the options, and runs the game on the terminal.
import cli
import io
import screen_io { ScreenIo }
import system
import terminal
import extra/term_ui as ui
import ./app { App }
import ./savefile
import ./saving
import ./setup { Setup }
import ./view
import ./vocabulary { Entry }

// Nothing but a save writes to a file.
claim never uses files except [files.read, saving.save]

// Only the player's y confirms that a file may be replaced.
claim before saving.save(_, _, _, is_confirmed) inside view.show {
  not is_confirmed or ui.is_pressed(:char('y')) returned true
}

// Open and close ferry routes while one language slowly becomes many.
data Options {
  // up to 100 words for the settlers, with a line such as "water = aqua" for each
  words: cli.File?,
  seed: Int?,       // the same seed and the same moves give the same game
  load: cli.File?,  // go on with a saved game
} where load is none or (words is none and seed is none), "--load can't go with --seed or --words"

Options is cli.Cli {
  words as "--words FILE", seed as "--seed N", load as "--load FILE"
}

// How long the program has to finish after a signal such as SIGTERM.
const time_to_stop = 5s

type Stage = preparing(Setup) | playing(App)

fn show(edit stage: Stage) {
  match edit stage {
    :preparing(choices) => if setup.show(edit choices) is some(timeline) {
      stage = :playing(App { timeline })
    }
    :playing(app) => view.show(edit app)
  }
}

// Takes over the terminal, runs the view until it ends, and then puts the terminal back.
fn run_on_screen(edit stage: Stage) -> ui.Ending {
  (ending, received) = terminal.full_screen(time_to_stop, screen => with ScreenIo = screen.io() {
    // No key uses Alt, so Esc and a quick second key count as two.
    options = ui.Options { uses_alt: false }
    ui.run(edit stage, options, (edit draft, edit provider) => with ui.View = edit provider {
      show(edit draft)
    })
  })

  // If a signal stopped the program, it exits by that signal once main has returned.
  if received is some(signal) { Signals.exit_with_signal(signal) }
  ending
}

fn read_words(file: cli.File?) -> List<Entry> {
  if file is some(named) { vocabulary.parse(io.read_text(named.path())) } else { [] }
}

fn main() -> u8 {
  options = cli.read<Options>("islands") catch e { return cli.report(e) }
  if options.load is some(file) {
    (timeline, last_save) = saving.load(file.path(), file.text()) catch e {
      return match e {
        io.Error(reason) => io.report(2, "islands: can't load the game: {reason}")
        savefile.Flaw(flaw) => io.report(2, "islands: can't load {file}: {flaw.message}")
      }
    }

    return play(:playing(App { timeline, last_save }))
  }

  supplied = read_words(options.words) catch e {
    return match e {
      io.Error(reason) => io.report(2, "islands: can't read the words: {reason}")
      vocabulary.BadLine(bad) => io.report(
        2,
        "islands: line {bad.number} of the words: {system.unquoted_line("{bad.mistake}")}",
      )
    }
  }

  play(:preparing(Setup.new(supplied, options.seed else Random.below(1_000_000))))
}

// Returns the exit code.
fn play(take stage: Stage) -> u8 {
  ending = run_on_screen(edit stage) catch e {
    return io.report(1, "islands: can't use the terminal: {e}")
  }

  match ending {
    :quit => 0
    :interrupted => 130  // as a shell reports Ctrl-C
  }
}
