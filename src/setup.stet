// The first screen, where the player picks an aim and may respell the settlers' words.
import random { Rng }
import extra/term_ui as ui
import extra/tui { Style }
import ./dialogs { is_declined, quitting_title }
import ./game { Aim, judgment_year, tongues_needed, understanding_needed }
import ./key_lines { key_line }
import ./sounds { written }
import ./timeline { Beginning, Timeline }
import ./vocabulary { Entry, Meaning, Vocabulary, parse_spelling, word_count }

const cell_width = 19
const meaning_width = 8

pub type Setup {
  seed: Int,
  words: Vocabulary,
  // The words as they were before any was respelled.
  first_words: Vocabulary,
  rng: Rng,
  aim: Aim = :trade,
  meaning: Meaning = 0,
  // What the player has typed, while they're respelling the chosen word.
  draft: Text? = none,
  warning: Text = "",
  is_quitting: Bool = false,
}

pub fn Setup.new(supplied: [Entry], seed: Int) -> Setup {
  claim supplied.is_prefix_of(result.words)

  var rng = random.new(seed)
  words = vocabulary.complete(supplied, edit rng)
  Setup { seed, words, first_words: words, rng }
}

fn Setup.respell(edit self, typed: Str) {
  spelling = parse_spelling(typed) catch mistake {
    @warning = "Sorry, {mistake}."
    return
  }

  @words[@meaning].spelling = spelling
  @draft = none
}

// Returns the game once the player sets sail.
pub fn show(edit setup: Setup) -> Timeline? {
  ui.column(height: :fill, padding: (1, 0), () => {
    ui.label("Islands of Drifting Words", style: Style { color: :cyan, bold: true })
    ui.text(
      "Ten villages begin with the same hundred words. Now and then one of them starts to change a sound, and the habit travels with its visitors. You run the ferries, markets and schools."
    )
    ui.panel("Your aim for the year {judgment_year}", () => {
      aim_row(
        setup,
        :trade,
        "t",
        "Trade: the villages understand {understanding_needed}% of each other's speech",
      )
      aim_row(setup, :babel, "b", "Babel: the islands have {tongues_needed} different tongues")
    })

    ui.panel("The settlers' words", height: :fill, () => word_grid(edit setup))
    key_line([
      ("enter", "set sail"),
      ("t b", "aim"),
      ("←↑↓→", "word"),
      ("e", "respell it"),
      ("q", "quit"),
    ])
  })

  if setup.draft is not none { respelling_dialog(edit setup) }
  if setup.is_quitting { quit_dialog(edit setup) }

  if ui.is_pressed(:char('t')) { setup.aim = :trade }
  if ui.is_pressed(:char('b')) { setup.aim = :babel }
  if ui.is_pressed(:char('e')) { (setup.draft, setup.warning) = ("", "") }
  if ui.is_pressed(:char('q')) {
    if setup.words == setup.first_words { ui.quit() } else { setup.is_quitting = true }
  }

  if not ui.is_pressed(:enter) { return none }
  Timeline.new(Beginning { seed: setup.seed, words: setup.words, aim: setup.aim, rng: setup.rng })
}

fn aim_row(setup: Setup, aim: Aim, key: Str, wording: Str) {
  is_chosen = setup.aim == aim
  ui.label("{if is_chosen { "▸" } else { " " }} {key}  {wording}", style: Style {
    color: if is_chosen { :yellow } else { :usual },
    bold: is_chosen,
  })
}

fn word_grid(edit setup: Setup) {
  ui.with_size((width, _) => {
    columns = (width / cell_width).clamp(1, word_count)
    setup.meaning = ui.grid("words", word_count, setup.meaning, columns, gap: 0, meaning => {
      entry = setup.words[meaning]
      ui.with_size(height: :fixed(1), (room, _) => word_cell(entry, room))
    })
  })
}

fn word_cell(entry: Entry, width: Int) {
  ui.styled_text(
    [
      tui.Run { text: fitted_meaning(entry, width), style: Style { dim: true } },
      tui.Run { text: " {written(entry.spelling)}" },
    ],
    wraps: false,
  )
}

// The meaning gives way to the word, and to a space before the next cell. A word that can't be
// whole even so leaves the meaning its usual width.
fn fitted_meaning(entry: Entry, width: Int) -> Text {
  // Each letter takes one column, and measuring a screenful of long words would be slow.
  spare = width - entry.spelling.size - 1
  room = if spare < 1 { meaning_width } else { max(spare - 1, 1) }
  meaning = tui.truncate(entry.meaning, room)
  " ".repeat(max(min(room, meaning_width) - tui.display_width(meaning), 0)) + meaning
}

fn respelling_dialog(edit setup: Setup) {
  entry = setup.words[setup.meaning]
  ui.dialog("respell", "The word for “{entry.meaning}”", () => {
    var typed: Text = setup.draft else ""
    is_done = ui.text_input("spelling", edit typed, placeholder: written(entry.spelling))
    setup.draft = typed
    ui.label(setup.warning, style: Style { color: :red })
    key_line([("enter", "use it"), ("esc", "keep the old one")])
    if is_done { setup.respell(typed) }
    if ui.is_pressed(:escape) { setup.draft = none }
  })
}

fn quit_dialog(edit setup: Setup) {
  ui.dialog("quitting", quitting_title, gap: 1, () => {
    ui.text("The respelled words will be lost.")
    key_line([("y", "quit"), ("esc", "stay")])
    if ui.is_pressed(:char('y')) { ui.quit() }
    if is_declined() { setup.is_quitting = false }
  })
}
