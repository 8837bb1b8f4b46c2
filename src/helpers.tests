// Helpers that several modules' tests share.
import random
import ./chart { Site }
import ./game { Aim, Game }
import ./sounds { written }
import ./timeline { Beginning, Timeline }
import ./vocabulary { Entry }
import ./world { World }

fn entries_in(word_file: Str) -> List<Entry> {
  vocabulary.parse(word_file) catch bad { panic("line {bad.number}: {bad.mistake}") }
}

// Returns a world whose first words are those of `word_file`.
pub fn settled(word_file: Str = "", seed: Int = 1) -> World {
  var rng = random.new(seed)
  World.new(vocabulary.complete(entries_in(word_file), edit rng))
}

// Returns the game that begins with this --seed and --words.
pub fn seeded(seed: Int, word_file: Str = "") -> Game {
  var rng = random.new(seed)
  settlers = vocabulary.complete(entries_in(word_file), edit rng)
  Game.new(settlers, :trade, rng)
}

// The same game, with a timeline to keep its years.
pub fn begun(seed: Int, word_file: Str = "", aim: Aim = :trade) -> Timeline {
  var rng = random.new(seed)
  words = vocabulary.complete(entries_in(word_file), edit rng)
  Timeline.new(Beginning { seed, words, aim, rng })
}

// What a game has, as text, which can't share anything with a game that goes on.
pub fn described(game: Game) -> Text {
  var text = "{game.world.year} {game.coins} {game.world.works.keys()} {game.survey.average()}"
  text.add(" {game.aim} {game.has_won == true} {game.has_won == false}")
  for entry in game.world.vocabulary { text.add(" {entry.meaning}") }
  for wave in game.world.waves {
    text.add(" {wave.habit} {Site.all.map(site => wave.arrival(site)?.year else -1)}")
  }

  for site in Site.all {
    for word in game.world.words(site) {
      text.add(" {written(word.spelling)} {word.history().map(step => step.year)}")
    }
  }

  text
}
