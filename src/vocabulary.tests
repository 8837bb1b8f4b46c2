import ./sounds { written }

fn pairs(entries: [Entry]) -> List<Text> {
  entries.map(entry => "{entry.meaning}={written(entry.spelling)}")
}

fn numbered_lines(count: Int) -> Text { List.filled_by(count, n => "thing {n} = ka").join("\n") }

test "a hundred different words are invented, and a seed repeats them" (seed: Int) {
  var rng = random.new(seed), again = random.new(seed)
  entries = complete([], edit rng)
  expect Set.of(entries.map(entry => entry.meaning)).size == 100
  expect Set.of(entries.map(entry => entry.spelling)).size == 100
  expect entries.all(entry => entry.spelling.all(is_letter))
  expect entries == complete([], edit again)
}

test "a file has meanings with words, bare words, comments and blank lines" {
  text = "\u{feff}# Latin\r\nWater = AQUA\r\n\r\n  harbor \nblack drink=cafe\u{301}"
  expect pairs(parse(text)) == ["water=aqua", "harbor=harbor", "black drink=café"]
}

test "a long vowel is one letter, as a capital or with a combining macron too" {
  expect pairs(parse("man = tāne\nmother = MĀTER")) == ["man=tāne", "mother=māter"]
  expect parse_spelling("ta\u{304}ne") == ['t', 'ā', 'n', 'e']

  typed = each(
    "āēīōū",
    "ĀĒĪŌŪ",
    "a\u{304}e\u{304}i\u{304}o\u{304}u\u{304}",
    "A\u{304}E\u{304}I\u{304}O\u{304}U\u{304}",
  )

  expect parse_spelling(typed) == ['ā', 'ē', 'ī', 'ō', 'ū']
}

test "a macron on any other letter is refused, and so is a breve" {
  word = each("vodă", "y\u{304}", "ä\u{304}", "n\u{304}", "ā\u{304}", "\u{304}a")
  expect parse("man = tāne\nwater = {word}") fails BadLine {
    number: 2,
    mistake: :unknown_letter(_),
  }
}

test "four other marks are the plain apostrophe in a spelling, and stay as typed in a meaning" {
  mark = each("\u{2019}", "\u{2018}", "\u{2bb}", "\u{2bc}")
  expect pairs(parse("i{mark}a\nship{mark}s cat = {mark}a{mark}"))
    == ["i{mark}a=i'a", "ship{mark}s cat='a'"]
}

test "no other mark is an apostrophe" {
  mark = each('`', '´', '′', '‛', '”', 'ʽ')
  expect parse_spelling("i{mark}a") fails :unknown_letter(_)
}

test "a comment ends at a lone carriage return" {
  expect pairs(parse("# Latin\rwater = aqua\rfish = piscis\r")) == ["water=aqua", "fish=piscis"]
}

type LineKind = word | comment | blank

table LineEnding | text: Str {
  lf             | "\n"
  cr_lf          | "\r\n"
  cr             | "\r"
}

type Layout = List<(LineKind, LineEnding)> where it.size <= word_count

test "every word in a file is read and every line counted, however the lines end" (layout: Layout) {
  var text = "", supplied = List<Text>()
  for index, (kind, ending) in layout {
    text.add(match kind {
      :word => "thing {index} = ka"
      :comment => "# note {index} = ka"
      :blank => " "
    })

    text.add(ending.text)
    if kind is :word { supplied.push("thing {index}=ka") }
  }

  expect pairs(parse(text)) == supplied
  expect parse(text + "fish =") fails BadLine { number: layout.size + 1, mistake: :no_letters }
}

test "supplied words are all kept, and no meaning is there twice" {
  supplied = parse(each("", "goodbye = vale\ncomet = stella", numbered_lines(each(99, 100))))
  var rng = random.new(1)
  entries = complete(supplied, edit rng)
  expect entries[..supplied.size] == supplied
  expect Set.of(entries.map(entry => entry.meaning)).size == 100
}

test "the settlers have just these vowels and consonants" {
  letters = List
    .filled_by(0x3000, code => Char.of(u32(code)) else panic("these are all characters"))
    .filter(is_letter)

  expect written(letters.filter(sounds.is_vowel)) == "aeiouàáâãäåæèéêëìíîïòóôõöøùúûüāēīōū"
  expect written(letters.filter(letter => not sounds.is_vowel(letter)))
    == "'bcdfghjklmnpqrstvwxyzßçðñþčŋšž"
}

test "a bad line is refused, with its number" {
  expect parse("a\n\nfish =") fails BadLine { number: 3, mistake: :no_letters }
  expect parse("= ika") fails BadLine { number: 1, mistake: :no_meaning }
  expect parse("fish ika") fails BadLine { number: 1, mistake: :unknown_letter(' ') }
  expect parse("fish = рыба") fails BadLine { number: 1, mistake: :unknown_letter('р') }
  expect parse("\x1b[2J = ika") fails BadLine { number: 1, mistake: :unprintable_meaning }
  expect parse("fish = ika\nFISH") fails BadLine { number: 2, mistake: :repeated_meaning }
  expect parse(numbered_lines(101)) fails BadLine { number: 101, mistake: :too_many_words }
}

test "any file is either refused or made up to a hundred words" (text: Text) {
  supplied = parse(text) catch _ { return }
  var rng = random.new(1)
  expect complete(supplied, edit rng)[..supplied.size] == supplied
}
