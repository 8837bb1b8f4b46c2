// The hundred words that the settlers bring, invented or supplied by the player.
import random { Rng }
import unicode
import ./sounds { Spelling }

pub const word_count = 100

// A word's position, which is the same in every village.
pub type Meaning = Int where 0 <= it < word_count

pub data Entry { meaning: Text, spelling: Spelling }
pub type Vocabulary = List<Entry> where it.size == word_count

const usual_meanings = """
  water fish boat sea island wind rain sun moon star
  fire stone sand salt wave tide storm cloud sky night
  mother father child friend stranger woman man name home village
  net rope sail oar knife pot basket cloth shell pearl
  bread fruit honey oil egg seed root leaf tree flower
  bird dog goat crab whale turtle snake feather tail bone
  hand foot eye ear mouth tongue heart blood hair tooth
  give take buy sell eat drink sleep swim sing speak
  good bad big small new old red white black far
  one two three four five many yes no hello goodbye
  """

const consonants = "bcdfghjklmnpqrstvwxyzçčðñŋšßþž'"

// Every letter that a word may have is one that some sound change knows.
pub fn is_letter(sound: Char) -> Bool { sounds.is_vowel(sound) or consonants.chars.has(sound) }

pub type Mistake =
  | no_letters
  | unknown_letter(Char)
  | no_meaning
  | unprintable_meaning
  | repeated_meaning
  | too_many_words

pub Mistake is Shown {
  fn text(self) -> Text {
    match self {
      :no_letters => "a word needs at least one letter"
      :unknown_letter(' ') => "a word can't have a space in it"
      :unknown_letter(letter) if letter.is_unsafe_to_print() => "a word can only have letters"
      :unknown_letter(letter) => "the settlers have no letter {letter}"
      :no_meaning => "there's no meaning before the ="
      :unprintable_meaning => "the meaning has a character that can't be shown"
      :repeated_meaning => "that meaning already has a word"
      :too_many_words => "the settlers only have room for {word_count} words"
    }
  }
}

pub data BadLine { number: Int, mistake: Mistake }

fn tidied(typed: Str) -> Text { unicode.nfc(unicode.lower(unicode.trim(typed))) }

// Curly quotes, the ʻokina and the modifier apostrophe, which a spelling reads as the plain one.
const apostrophes = "’‘ʻʼ"

pub fn parse_spelling(typed: Str) -> Spelling {
  letters =
    tidied(typed).char_list().map(char => if apostrophes.chars.has(char) { '\'' } else { char })
  if letters.first_where(letter => not is_letter(letter)) is some(unknown) {
    fail Mistake.unknown_letter(unknown)
  }

  Spelling.of(letters) else fail Mistake.no_letters
}

fn is_printable(meaning: Str) -> Bool { not meaning.chars.any(char => char.is_unsafe_to_print()) }

// A line is "meaning = word", or just a word, which then means itself.
fn parse_entry(line: Str) -> Entry {
  (before, after) = line.cut('=')
  spelling = parse_spelling(after else before)
  meaning = tidied(before)
  if meaning.is_empty() { fail Mistake.no_meaning }
  if not is_printable(meaning) { fail Mistake.unprintable_meaning }
  Entry { meaning, spelling }
}

// Reads the player's file of words. Blank lines and those that begin with # are skipped.
pub fn parse(text: Str) -> List<Entry> {
  var entries = List<Entry>()
  with_line_feeds = text.replace("\r\n", "\n").replace("\r", "\n")
  for index, line in with_line_feeds.trim_prefix("\u{feff}").lines() {
    if unicode.trim(line).is_empty() or unicode.trim(line).starts_with("#") { continue }
    number = index + 1
    entry = parse_entry(line) catch mistake { fail BadLine { number, mistake } }
    if entries.any(earlier => earlier.meaning == entry.meaning) {
      fail BadLine { number, mistake: :repeated_meaning }
    }

    if entries.size == word_count { fail BadLine { number, mistake: :too_many_words } }
    entries.push(entry)
  }

  entries
}

// Whether words from elsewhere keep the rules that `parse` holds a player's words to.
pub fn are_allowed(entries: [Entry]) -> Bool {
  Set.of(entries.map(entry => entry.meaning)).size == entries.size and entries.all(entry => {
    not entry.meaning.is_empty() and is_printable(entry.meaning) and entry.spelling.all(is_letter)
  })
}

// The supplied words come first, and invented ones make up the hundred.
pub fn complete(supplied: [Entry], edit rng: Rng) -> Vocabulary {
  require supplied.size <= word_count
  claim supplied.is_prefix_of(result)

  accent = Accent.invent(edit rng)
  var entries = copy supplied
  for meaning in usual_meanings.words() {
    if entries.size == word_count { break }
    if entries.any(entry => entry.meaning == meaning) { continue }
    var spelling = accent.invent_word(edit rng)
    while entries.any(entry => entry.spelling == spelling) {
      spelling = accent.invent_word(edit rng)
    }

    entries.push(Entry { meaning, spelling })
  }

  entries
}

// The sounds that invented words are made of, so that they seem to belong to one language.
type Accent { onsets: List<Char>, endings: List<Char>, ending_chance: F64 }

fn Accent.invent(edit rng: Rng) -> Accent {
  Accent {
    onsets: "ptkmnslr".char_list() + rng.sample("bdgfvhwyzš".char_list(), 4),
    endings: rng.sample("nmslrktŋ".char_list(), 3),
    ending_chance: 0.1 + 0.3 * rng.float(),
  }
}

fn Accent.invent_word(self, edit rng: Rng) -> Spelling {
  var word = List<Char>()
  for syllable in 0..(if rng.chance(0.3) { 3 } else { 2 }) {
    if syllable > 0 or rng.chance(0.85) { word.push(pick(@onsets, edit rng)) }
    word.push(pick("aaaeeiioou".char_list(), edit rng))
  }

  if rng.chance(@ending_chance) { word.push(pick(@endings, edit rng)) }
  word
}

fn pick(choices: [Char], edit rng: Rng) -> Char { choices[rng.below(choices.size)] }
