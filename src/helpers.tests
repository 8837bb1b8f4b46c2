// Helpers that several modules' tests share.
import random
import ./chart { Site }
import ./game { Aim, Game }
import ./sounds { written }
import ./timeline { Beginning, Timeline }
import ./vocabulary { Entry }
import ./world { World }

// What the first screen settles with this --seed and --words, if no word is respelled.
fn beginning_with(seed: Int, word_file: Str, aim: Aim) -> Beginning {
  supplied = vocabulary.parse(word_file) catch bad { panic("line {bad.number}: {bad.mistake}") }
  var rng = random.new(seed)
  words = vocabulary.complete(supplied, edit rng)
  Beginning { seed, words, aim, rng }
}

// Just the villages and their words, with no ferries.
pub fn new_world(word_file: Str = "", seed: Int = 1) -> World {
  World.new(beginning_with(seed, word_file, :trade).words)
}

// A game in year 0, which keeps no earlier years as it goes on.
pub fn new_game(seed: Int, word_file: Str = "", aim: Aim = :trade) -> Game {
  beginning = beginning_with(seed, word_file, aim)
  Game.new(beginning.words, aim, beginning.rng)
}

// The same game with all of its years, played to `year` with no moves.
pub fn new_timeline(seed: Int, word_file: Str = "", aim: Aim = :trade, year: Int = 0) -> Timeline {
  var timeline = Timeline.new(beginning_with(seed, word_file, aim))
  play_to(edit timeline, year)
  timeline
}

pub fn play_to(edit timeline: Timeline, year: Int) {
  while timeline.present.world.year < year { timeline.pass_turn() }
}

// What a game has, as text, which can't share anything with a game that goes on.
pub fn described(game: Game) -> Text {
  var text = "{game.world.year} {game.coins} {game.world.works.keys()} {game.survey.average()}"
  text.add(" {game.aim} {game.has_won == true} {game.has_won == false}")
  for entry in game.world.vocabulary { text.add(" {entry.meaning}") }
  for wave in game.world.waves {
    text.add(" {wave.habit} {Site.all.map(site => wave.arrival(site)?.year else -1)}")
  }

  for site in Site.all {
    for word in game.world.words(site) {
      text.add(" {written(word.spelling)} {word.history().map(step => step.year)}")
    }
  }

  text
}
