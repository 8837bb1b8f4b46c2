// The page that explains the game.
import extra/term_ui as ui
import extra/tui { Style }
import ./app { years_per_leap }
import ./drift { catching_years }
import ./tongues { same_tongue }
import ./world { years_per_turn }

const topics: List<(Text, Text)> = [
  ("space n + -", "Run or stop the years, pass {years_per_turn} of them, or change the pace."),
  ("← →", "Choose a village."),
  (
    "1 2 3 4",
    "Open or close one of its ferries. A ferry carries habits and words, and earns coins as far as its two ends understand each other.",
  ),
  (
    "m",
    "Found or close its market ($). That brings more visitors, so more coins and more copying.",
  ),
  (
    "s",
    "Found or close its school (§). A village with a school keeps to its own way of speaking, and seldom copies others.",
  ),
  ("u", "Take back this year's moves, the latest first, with a refund."),
  ("tab ↑ ↓", "Show a word, the tongues or a sound change on the map, and choose which."),
  ("h d", "Read the word's whole history, or the dictionary."),
  (
    ", . < >",
    "Go {years_per_turn} years back or forward, or {years_per_leap}. In the past, space and n pass through what happened, and esc on the map returns to the present.",
  ),
  ("r", "Play on from the earlier year that's shown. The later years are lost."),
  ("w q", "Save the whole game, or quit. To go on with a saved game, start with --load FILE."),
  (
    "Changes",
    "A change alters every matching word that a village has. For {catching_years} years after that it shows orange, and visitors can catch it, on foot within an island or by an open ferry.",
  ),
  (
    "(2) (3)",
    "A number after a change means that it reads like an earlier one but began separately: (2) was the second to begin, and so on.",
  ),
  (
    "Tongues",
    "Villages that understand {same_tongue}% of each other speak one tongue, and so does a chain of them.",
  ),
  (
    "Places",
    "A weak ending is a last sound with a vowel earlier in the word, and a later vowel is any but the first. The letter y is a consonant.",
  ),
  (
    "Letters",
    "š as in ship, č chip, ž measure, þ thin, ð this, ŋ sing, ñ canyon, x loch, ä cat, ö and ü as in German, and ' the catch in uh-oh.",
  ),
]

pub fn page(seed: Int) {
  ui.panel("How to play (this game's seed is {seed})", height: :fill, padding: (1, 0), () => {
    ui.scroll_list("help", topics.size, index => ui.row(() => {
      (heading, explanation) = topics[index]
      ui.label(heading, style: Style { color: :cyan, bold: true }, width: :fixed(13))
      ui.text(explanation, width: :fill)
    }))
  })
}
