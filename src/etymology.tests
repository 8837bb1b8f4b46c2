import random
import ./chart { Lane, Site }
import ./game { Game }
import ./helpers { new_world }
import ./playing { Player, down, left, page_end, right }
import ./screens { history_in }
import ./sounds { Change, Outcome, Place }

fn kind(letter: Char?) -> Str {
  if letter is some(sound) {
    if "aeiouàáâãäåæèéêëìíîïòóôõöøùúûüāēīōū".chars.has(sound) { "vowel" } else { "consonant" }
  } else {
    "edge"
  }
}

fn is_in_place(place: Str, before: [Char], after: [Char]) -> Bool {
  (previous, next) = (kind(before.last()), kind(after.first()))
  is_first_syllable = before.all(letter => kind(letter) == "consonant")
  match place {
    "everywhere" => true
    "at the start" => previous == "edge"
    "at the end" => next == "edge"
    "between vowels" => previous == "vowel" and next == "vowel"
    "before e or i" => after.first() == 'e' or after.first() == 'i'
    "before m or n" => after.first() == 'm' or after.first() == 'n'
    "as first vowel" => is_first_syllable
    "as a later vowel" => not is_first_syllable
    "as a weak ending" => next == "edge" and not is_first_syllable
    else => place == "before a {next}" or place == "after a {previous}"
  }
}

// Applies a change as a player would, from its text alone and with none of the game's rules.
fn by_hand(word: Str, rule: Str) -> Text {
  parts = rule.cut('(').0.words().list()
  (replacement, place) = if parts[1] == "lost" { ("", parts[2..]) } else { (parts[2], parts[3..]) }
  letters = word.char_list()
  var changed = ""
  for at, letter in letters {
    is_hit =
      "{letter}" == parts[0] and is_in_place(place.join(" "), letters[..at], letters[at + 1..])
    if is_hit { changed.add(replacement) } else { changed.push_char(letter) }
  }

  changed
}

// Every word of up to `size` letters, from two plain vowels, two long ones and two consonants.
fn short_words(size: Int) -> List<Text> {
  if size == 0 { return [] }
  endings = short_words(size - 1) + [""]
  "aeāēhn".char_list().flat_map(letter => endings.map(ending => "{letter}{ending}"))
}

// The lines that a word's history should have, with single spaces.
fn history_lines(word: Word) -> List<Text> {
  var spelling = copy word.ancestor.value
  var lines: List<Text> = ["Settlers {written(spelling)} the ancestor"]
  for step in word.history() {
    if step.cause is :changed(habit) { spelling = habit.change.apply(spelling) }
    cause = match step.cause {
      :changed(habit) => "{habit}"
      :borrowed(lender) => "borrowed from {lender.title}"
    }

    lines.push("{step.year} {step.site.title} {written(spelling)} {cause}")
  }

  lines
}

test "a change does to every word just what it says, unless that would leave nothing" {
  place = each(Place.all)
  to = each(Outcome.lost, :one('o'), :two('y', 'o'))
  if to is :lost and place is :anywhere | :first_vowel { return }
  change = Change { from: each('a', 'ā', 'h'), to, place }
  for word in short_words(4) {
    read = by_hand(word, "{change}")
    expect written(change.apply(word.char_list())) == if read.is_empty() { word } else { read }
  }
}

test "after a thousand years, every history as it's shown replays to the word as it's shown" {
  set_time_limit(120s)
  seed = each(1, 2, 3)
  long_vowels = each("", "\nmāter\ntāne\nkē\nke\nī\nkōrero\npūpū")
  settlers = new_world("a\nstrength\ncafé\nqueue\nhh{long_vowels}", seed).vocabulary
  var game = Game.new(settlers, :trade, random.new(seed)), loans = 0, changes = 0
  for turn in 0..200 {
    if turn % 7 == 0 { _ = game.toggle(:ferry(Lane.all[turn % Lane.all.size])) }
    game.pass_turn()
  }

  for site in Site.all {
    for meaning, word in game.world.words(site) {
      rows = lines_of(word)
      var spelling = written(settlers[meaning].spelling)
      expect rows[0].spelling.trim() == spelling
      for row in rows[1..] {
        if row.explanation.starts_with("borrowed from ") {
          loans += 1
        } else {
          changed = by_hand(spelling, row.explanation)
          expect changed != spelling
          (spelling, changes) = (changed, changes + 1)
        }

        expect row.spelling.trim() == spelling
      }

      expect spelling == written(word.spelling)
    }
  }

  expect loans > 100 and changes > 1000
}

test "spellings stay in one column when the years reach four digits" {
  var word = Word.new("tapu".char_list())
  for year in [5, 1005] { word = word.lent(:brine, :dune, year) }
  expect lines_of(word).map(row => row.occasion) == ["  Settlers ", "   5 Dune  ", "1005 Dune  "]
}

test "a long history is cut short in its panel, and whole on its page, where time stands still" {
  var player = Player(word_file: "water = tapu")
  while player.app.game().world.word(:alder, 0).history().size < 30 {
    player.app.timeline.pass_turn()
  }

  word = copy player.app.game().world.word(:alder, 0)
  screen = player.press(" ")
  expect screen.contains("“water” is {written(word.spelling)} in Alder")
  expect screen.contains("Settlers tapu")
    and screen.contains("{word.history().size - 4} more steps")

  year = player.app.game().world.year
  expect player.press("h").contains(" {word.history()[0].year} {word.history()[0].site.title}")
  expect player.press(page_end)
    .contains("{word.history()[29].year} {word.history()[29].site.title}")
  player.wait(3s)
  expect player.app.game().world.year == year and player.press("h").contains("▸Alder◂")
}

test "the history that's shown is the chosen word's in the chosen village, line for line" {
  var player = Player(year: 750, size: (100, 45)), loans = 0, cut_short = 0
  for _ in Site.all {
    panel = history_in(player.press(right + down))
    whole = history_lines(player.app.game().world.word(player.app.site, player.app.meaning))
    expect history_in(player.press("h")) == whole
    _ = player.press("h")

    // The panel has 13 lines, and keeps the latest steps.
    if whole.size <= 13 {
      expect panel == whole
    } else {
      expect panel[..2] == [whole[0], "… {whole.size - 12} more steps: press h"]
      expect panel[2..] == whole.last_items(11)
      cut_short += 1
    }

    loans += whole.count(line => line.contains("borrowed"))
  }

  expect loans > 0 and 0 < cut_short < 10
}

test "a history names the change that the word underwent, also where the word was lent" {
  var player = Player(year: 300)
  expect history_in(player.press(down + right.repeat(5) + "h"))
    .has("125 Fern hasta t → st between vowels (2)")
  expect history_in(player.press(left)).has("160 Eddy hasta t → st between vowels")

  in_dune = history_in(player.press(left))
  expect in_dune.has("160 Eddy hasta t → st between vowels")
  expect in_dune.any(line => line.starts_with("180 Dune ") and line.ends_with("borrowed from Eddy"))
}
