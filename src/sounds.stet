// Sounds, and what a sound change does to a spelling. Each letter stands for one sound.
//
// What the player calls a sound change is three types here, each of which holds the one before:
//
//   Change      A rule for respelling words, such as "p → f at the start". It can begin many times.
//   Habit       One beginning of a Change, with a name that's unique in its game, such as
//               "p → f at the start (2)". A word's history lists these.
//   world.Wave  A Habit and its spread: where and when it began, and who caught it from whom.

pub type Spelling = List<Char> where it.size > 0

pub fn is_vowel(sound: Char) -> Bool {
  sound is 'a' | 'e' | 'i' | 'o' | 'u' | 'à'..='æ' | 'è'..='ï' | 'ò'..='ö' | 'ø'..='ü'
    or sound is 'ā' | 'ē' | 'ī' | 'ō' | 'ū'
}

// Where in a word a sound has to be for a change to affect it.
pub table Place    | wording: Str {
  anywhere         | "everywhere"
  first            | "at the start"
  last             | "at the end"
  between_vowels   | "between vowels"
  before_e_or_i    | "before e or i"
  before_m_or_n    | "before m or n"
  before_vowel     | "before a vowel"
  before_consonant | "before a consonant"
  after_vowel      | "after a vowel"
  after_consonant  | "after a consonant"
  first_vowel      | "as first vowel"
  later_vowel      | "as a later vowel"
  weak_ending      | "as a weak ending"
}

// What each place means.
spec fn Place.holds(self, word: [Char], at: Int) -> Bool {
  previous = word.get(at - 1)
  next = word.get(at + 1)
  follows_syllable = any earlier in 0..at { word.get(earlier) is some(sound) and is_vowel(sound) }
  match self {
    :anywhere => true
    :first => at == 0
    :last => at == word.size - 1
    :between_vowels => previous is some(a) and is_vowel(a) and next is some(b) and is_vowel(b)
    :before_e_or_i => next == 'e' or next == 'i'
    :before_m_or_n => next == 'm' or next == 'n'
    :before_vowel => next is some(sound) and is_vowel(sound)
    :before_consonant => next is some(sound) and not is_vowel(sound)
    :after_vowel => previous is some(sound) and is_vowel(sound)
    :after_consonant => previous is some(sound) and not is_vowel(sound)
    :first_vowel => not follows_syllable
    :later_vowel => follows_syllable
    :weak_ending => at == word.size - 1 and follows_syllable
  }
}

fn Place.matches(self, word: [Char], at: Size) -> Bool {
  require at < word.size
  claim result == @holds(word, at)

  has_previous = at > 0
  has_next = at + 1 < word.size
  match self {
    :anywhere => true
    :first => not has_previous
    :last => not has_next
    :between_vowels =>
      has_previous and has_next and is_vowel(word[at - 1]) and is_vowel(word[at + 1])
    :before_e_or_i => has_next and word[at + 1] is 'e' | 'i'
    :before_m_or_n => has_next and word[at + 1] is 'm' | 'n'
    :before_vowel => has_next and is_vowel(word[at + 1])
    :before_consonant => has_next and not is_vowel(word[at + 1])
    :after_vowel => has_previous and is_vowel(word[at - 1])
    :after_consonant => has_previous and not is_vowel(word[at - 1])
    :first_vowel => not word[..at].any(is_vowel)
    :later_vowel => word[..at].any(is_vowel)
    :weak_ending => not has_next and word[..at].any(is_vowel)
  }
}

pub type Outcome = lost | one(Char) | two(Char, Char)

// A sound can't be lost in a place that could take in the whole of a word such as "hh".
pub data Change { from: Char, to: Outcome, place: Place }
  where not (to is :lost and place is :anywhere | :first_vowel)

pub Change is Shown {
  fn text(self) -> Text {
    match @to {
      :lost => "{@from} lost {@place.wording}"
      :one(sound) => "{@from} → {sound} {@place.wording}"
      :two(first, second) => "{@from} → {first}{second} {@place.wording}"
    }
  }
}

// `number` counts the game's beginnings of that change, from 1. It's narrow because every step of
// every history holds one.
pub data Habit { change: Change, number: u32 }

// What its name has after the change's wording.
pub fn Habit.suffix(self) -> Text {
  if @number == 1 { "" } else { " ({@number})" }
}

pub Habit is Shown {
  fn text(self) -> Text { "{@change}{@suffix()}" }
}

fn Change.affects(self, word: [Char], at: Size) -> Bool {
  require at < word.size

  if @to is :lost and word.size == 1 { return false }
  word[at] == @from and @place.matches(word, at)
}

// The change's sound is here, in the change's place. The one exception is that a word never loses
// its only sound.
spec fn Change.fits_at(self, word: [Char], at: Int) -> Bool {
  word.get(at) == @from and @place.holds(word, at) and not (@to is :lost and word.size == 1)
}

pub spec fn Change.fits(self, word: [Char]) -> Bool {
  any at in 0..word.size { @fits_at(word, at) }
}

pub fn Change.matches(self, word: [Char]) -> Bool {
  claim result == @fits(word)

  for at in 0..word.size {
    if @affects(word, at) { return true }
  }

  false
}

// What the first `count` sounds of a word become.
spec fn Change.shifted(self, word: [Char], count: Int) -> [Char] {
  if not 0 < count <= word.size { return [] }
  earlier = @shifted(word, count - 1)
  sound = word[count - 1]
  if not @fits_at(word, count - 1) { return earlier + [sound] }
  match @to {
    :lost => earlier
    :one(only) => earlier + [only]
    :two(first, second) => earlier + [first, second]
  }
}

pub spec fn Change.applied(self, word: [Char]) -> [Char] { @shifted(word, word.size) }

pub proof fn no_word_wears_away(change: Change, word: Spelling) {
  claim change.applied(word).size > 0
}

pub proof fn other_words_are_spared(change: Change, word: Spelling) {
  claim if not change.fits(word) { change.applied(word) == word }

  if not change.fits(word) { sounds_are_spared(change, word, word.size) }
}

proof fn sounds_are_spared(change: Change, word: Spelling, count: Int) {
  require not change.fits(word) and 0 <= count <= word.size
  claim change.shifted(word, count) == word[..count]

  if count > 0 { sounds_are_spared(change, word, count - 1) }
}

// Every sound is judged by the word as it was, so a change never feeds on its own results.
pub fn Change.apply(self, word: Spelling) -> Spelling {
  claim result == @applied(word)
  claim if not @fits(word) { result == word }

  var changed = List<Char>()
  for at, sound in word {
    if not @affects(word, at) {
      changed.push(sound)
      continue
    }

    match @to {
      :lost => {}
      :one(only) => changed.push(only)
      :two(first, second) => changed.extend([first, second])
    }
  }

  // No loss takes both a word's first sound and its last.
  prove not (@to is :lost and @affects(word, 0) and @affects(word, word.size - 1))

  // So no word wears away. Without this step, Spelling's rule would only be tested at run time.
  prove changed.size > 0
  changed
}

pub fn written(spelling: [Char]) -> Text {
  var text = ""
  for sound in spelling { text.push_char(sound) }
  text
}
