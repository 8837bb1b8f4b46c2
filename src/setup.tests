import ./chart
import ./game { Game }

type Sitting { setup: Setup, session: ui.Session, game: Game? = none }

fn Sitting.new(seed: Int = 1) -> Sitting {
  Sitting { setup: Setup.new([], seed), session: ui.Session.new((80, 24)) }
}

// Types the keys, and returns the text on the screen.
fn Sitting.press(edit self, keys: Str) -> Text {
  @session.send_keys(keys)
  frame = @session.render((edit provider) => with ui.View = edit provider {
    if show(edit @setup) is some(started) { @game = started.present }
  })

  frame.text()
}

test "the game begins with the chosen aim, and a respelled word in every village" {
  var sitting = Sitting()
  expect sitting.press("b\x1b[Ce").contains("The word for “fish”")
  expect sitting.press("Quabet\r").contains("fish quabet") and sitting.game is none

  _ = sitting.press("\r")
  game = sitting.game else panic("it didn't begin")
  expect game.aim == :babel and not sitting.session.has_quit()
  expect written(game.world.word(each(chart.Site.all), 1).spelling) == "quabet"
}

test "a word can be respelled with a long vowel" {
  var sitting = Sitting()
  expect sitting.press("e" + each("tāne", "TĀNE", "ta\u{304}ne") + "\r").contains("water tāne")
  expect sitting.setup.words[0].spelling == ['t', 'ā', 'n', 'e']
}

test "a word can be respelled with a curly apostrophe" {
  expect Sitting().press("eka’i\r").contains("water ka'i")
}

test "the first screen shows the words of a file as the settlers spell them" {
  supplied = vocabulary.parse("man = tāne\nmother = MĀTER\nfish = iʻa\nlead = ka’i")
  screen = Sitting { ..Sitting(), setup: Setup.new(supplied, 1) }.press("")
  expect screen.contains(each("man tāne ", "mother māter ", "fish i'a ", "lead ka'i "))
}

test "a spelling that's refused or given up leaves the word as it was" {
  var sitting = Sitting()
  before = copy sitting.setup.words
  expect sitting.press("e\r").contains("a word needs at least one letter")
  expect sitting.press("r2d2\r").contains("the settlers have no letter 2")
  expect not sitting.press("\x1b").contains("The word for")
  expect sitting.setup.words == before and sitting.game is none
}

test "the last aim that's picked is the game's" {
  var sitting = Sitting()
  _ = sitting.press("bt\r")
  expect sitting.game?.aim == :trade
}

test "quitting asks first if a word is respelled, and going back keeps it" {
  var sitting = Sitting(7)
  expect sitting.press("ezuzu\rq").contains("The respelled words will be lost.")
  expect sitting.press("\rb").contains("will be lost") and sitting.game is none

  screen = sitting.press(each("\x1b", "n"))
  expect screen.contains("water zuzu") and not screen.contains("will be lost")
  expect sitting.setup.aim == :trade and not sitting.session.has_quit()

  _ = sitting.press("qy")
  expect sitting.session.has_quit()
}

test "no other key does anything while it asks" {
  var sitting = Sitting()
  _ = sitting.press("\x1b[Fezuzu\r")
  behind = sitting.press("")
  asking = sitting.press("q")
  words = copy sitting.setup.words
  for code in 0x20..0x7f {
    key = Char(u8(code))
    if key is not 'y' | 'n' { expect sitting.press("{key}") == asking }
  }

  for key in ["\r", "\t", "\x7f", "\x1b[A", "\x1b[B", "\x1b[C", "\x1b[D", "\x1b[H", "\x1b[5~"] {
    expect sitting.press(key) == asking
  }

  expect sitting.press("n") == behind and sitting.setup.words == words
  expect sitting.game is none and not sitting.session.has_quit()
}

test "quitting doesn't ask if every word is as the screen began with it" {
  var sitting = Sitting(7)
  expect sitting.press("").contains("water lošo")
  _ = sitting.press(each("", "ezuzu\relošo\rb", "er2d2\r"))
  if sitting.setup.draft is not none { _ = sitting.press("\x1b") }
  _ = sitting.press("q")
  expect sitting.session.has_quit()
}

test "a supplied word counts as respelled only once it differs from the file's" {
  var sitting = Sitting { ..Sitting(), setup: Setup.new(vocabulary.parse("fish = iʻa"), 1) }
  (keys, is_same) = each(("", true), ("eI’A\r", true), ("eia\r", false))
  _ = sitting.press(keys + "q")
  expect sitting.session.has_quit() == is_same
}

fn first_screen(word_file: Str, size: (Int, Int) = (80, 24)) -> Text {
  supplied = vocabulary.parse(word_file) catch bad { panic("{bad.mistake}") }
  Sitting { setup: Setup.new(supplied, 1), session: ui.Session.new(size) }.press("")
}

test "a long meaning is shortened, so that its word is whole" {
  expect first_screen("the feeling of coming home = aqua").contains("│the feeling… aqua")
}

// A cell has only 18 columns at 80 by 24, beside the scroll bar.
test "a word of up to 16 letters is whole in any cell, whatever its meaning" {
  meaning = each("a", "stranger", "the feeling of coming home", "故郷に帰ってきたときの気持ち")
  size = each((60, 20), (80, 24), (99, 50))
  for length in 1..=16 {
    words = "bcdfg".char_list().map(letter => "{letter}".repeat(length))
    lines = List.filled_by(words.size, at => "{meaning}{at} = {words[at]}")
    screen = first_screen(lines.join("\n"), size)
    expect words.all(word => screen.contains(" {word}"))
  }
}

test "a word that's too long for its cell leaves room for some of its meaning" {
  expect first_screen("the feeling of coming home = {"aqua".repeat(9)}")
    .contains("the fee… aquaaqua")
}
