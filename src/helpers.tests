// Helpers that several modules' tests share.
import random
import ./game { Game }
import ./vocabulary { Entry }
import ./world { World }

fn entries_in(word_file: Str) -> List<Entry> {
  vocabulary.parse(word_file) catch bad { panic("line {bad.number}: {bad.mistake}") }
}

// Returns a world whose first words are those of `word_file`.
pub fn settled(word_file: Str = "", seed: Int = 1) -> World {
  var rng = random.new(seed)
  World.new(vocabulary.complete(entries_in(word_file), edit rng))
}

// Returns the game that begins with this --seed and --words.
pub fn seeded(seed: Int, word_file: Str = "") -> Game {
  var rng = random.new(seed)
  settlers = vocabulary.complete(entries_in(word_file), edit rng)
  Game.new(settlers, :trade, rng)
}
