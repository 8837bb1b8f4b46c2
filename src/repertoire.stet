// The sound changes that can happen, most of them known from real languages, and which of them a
// village starts.
import random { Rng }
import ./sounds { Change, Place, Spelling, is_vowel }
import ./words { Word }

// In a row, "p>b" turns p into b, and "h>" loses h.
const rows: List<(Place, Text)> = [
  (:anywhere, "a>ä ä>e e>i o>u u>ü ü>i o>ö ö>e a>o i>e u>o ä>a ö>o ü>u"),
  (:anywhere, "p>f f>h t>þ þ>f þ>t ð>d ð>z k>x x>h x>k s>h s>š š>s š>x z>r r>l l>r w>v v>b v>w"),
  (:anywhere, "g>ŋ ŋ>n ŋ>g k>' '>k t>k č>š č>t j>ž ž>z ž>y y>j ñ>n ñ>y b>p d>t g>k h>' n>l"),
  (:first, "h> '> w> y> ŋ> k>x p>f t>s s>h w>g y>j r>h l>n m>b n>d d>j f>p h>k b>m v>f z>s"),
  (:first, "a>ha e>ye i>yi o>wo u>vu s>es r>ar"),
  (:last, "n> m> s> t> k> h> '> r> l> x> m>n n>ŋ b>p d>t g>k v>f z>s l>u r>a t>' s>r"),
  (:last, "a>e e>i o>u i>e u>o a>o e>a o>a i>ai u>au"),
  (:between_vowels, "p>b t>d k>g b>v d>ð d>r g>y s>z f>v š>ž č>j þ>ð x>g m>v n>r l>y r>d z>r"),
  (:between_vowels, "h> '> g> ð> w> y> l> b>mb d>nd g>ŋg m>mb n>nd t>st r>dr"),
  (:before_e_or_i, "k>č g>j t>č t>s d>j d>z s>š z>ž n>ñ l>y h>š x>š w>v"),
  (:before_m_or_n, "a>o e>i o>u i>e u>o ä>e a>e"),
  (:before_vowel, "i>y u>w e>i o>u e>y o>w a> ä> ö> ü>"),
  (:before_consonant, "s>š s> l>u r> n> m> ŋ> k>i p>f k>x t>s h> '> y>i w>u d> b>"),
  (:after_vowel, "i>y u>w e> o> a> i> u> ä> ö> ü>"),
  (:after_consonant, "y> w> h> '> r>l l>r t>d p>b k>g b> d> g>"),
  (:first_vowel, "e>ie o>uo i>ai u>au a>ä a>o a>e e>a o>a i>e u>o o>ö u>ü e>i o>u ä>ea ü>yu"),
  (:later_vowel, "a>e e>i o>u i>e u>o e>a o>a u>i i>a ä>a ö>e ü>u"),
  (:weak_ending, "a> e> i> o> u> ä> ö> ü>"),
  // Letters that only a player's own words can have.
  (:anywhere, "c>k q>k ç>s ß>s à>a á>a â>o ã>an å>o æ>e è>e é>i ê>ie ë>e ì>i í>i î>ai ï>i"),
  (:anywhere, "ò>o ó>u ô>uo õ>on ø>ö ù>u ú>u û>au"),
  (:before_e_or_i, "c>s c>č"),
  // A long vowel can shift as well as shorten, since shortening may make two words the same.
  (:anywhere, "ā>a ē>e ī>i ō>o ū>u ā>ō ē>ī ī>ē ō>ū ū>ü"),
]

const changes: List<Change> =
  rows.flat_map(((place, row)) => row.words().map(shorthand => expand(shorthand, place)))

fn expand(shorthand: Str, place: Place) -> Change {
  match shorthand.char_list() {
    [from, '>'] => Change { from, to: :lost, place }
    [from, '>', only] => Change { from, to: :one(only), place }
    [from, '>', first, second] => Change { from, to: :two(first, second), place }
    else => panic("a change is written as p>b")
  }
}

// A change is likelier the more words it matches, up to this many.
const enough_matches = 12

const candidate_count = 5

// Draws a few changes, and returns the one that leaves the words easiest to say, or none if each
// would make two words the same. Without that choice, the centuries wear every word down to a
// grunt.
pub fn choose(speech: [Frozen<Word>], edit rng: Rng) -> Change? {
  weights = changes.map(change => {
    F64(min(speech.count(word => change.matches(word.spelling)), enough_matches))
  })

  distinct_words = Set.of(speech.map(word => word.spelling)).size
  var candidates = List<(Change, Int)>()
  for _ in 0..candidate_count {
    change = changes[try rng.weighted(weights)]
    spellings = speech.map(word => change.apply(word.spelling))
    if Set.of(spellings).size < distinct_words { continue }
    candidates.push((change, spellings.sum(word => awkwardness(word)) + monotony(spellings)))
  }

  (best, _) = try candidates.min_by(((_, trouble)) => trouble)
  best
}

// The chance in 3,000 that two sounds, picked from all the words, are the same.
fn monotony(spellings: [Spelling]) -> Int {
  var uses = Map<Char, Int>()
  for spelling in spellings {
    for sound in spelling { uses.increment(sound) }
  }

  counts = uses.values()
  3000 * counts.sum(count => count * count) / counts.sum().pow(2)
}

fn awkwardness(word: [Char]) -> Int {
  var total = max(4 - word.size, 0) + max(word.size - 7, 0)
  if not word.any(is_vowel) { total += 4 }
  for at in 1..word.size {
    if word[at] == word[at - 1] { total += 1 }
    if is_vowel(word[at]) != is_vowel(word[at - 1]) { continue }
    if at >= 2 and is_vowel(word[at]) == is_vowel(word[at - 2]) { total += 2 }
    if not is_vowel(word[at]) and (at == 1 or at == word.size - 1) { total += 1 }
  }

  total
}
