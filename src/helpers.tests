// Helpers that several modules' tests share.
import random
import ./vocabulary
import ./world { World }

// Returns a world whose first words are those of `word_file`.
pub fn settled(word_file: Str = "", seed: Int = 1) -> World {
  var rng = random.new(seed)
  supplied = vocabulary.parse(word_file) catch bad { panic("line {bad.number}: {bad.mistake}") }
  World.new(vocabulary.complete(supplied, edit rng))
}
