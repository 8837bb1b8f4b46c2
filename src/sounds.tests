fn after(word: Str, from: Char, to: Outcome, place: Place) -> Text {
  written(Change { from, to, place }.apply(word.char_list()))
}

test "a change affects every sound in its place, and no other" {
  expect after("tatatst", 't', :one('d'), :anywhere) == "dadadsd"
  expect after("tatatst", 't', :one('d'), :first) == "datatst"
  expect after("tatatst", 't', :one('d'), :last) == "tatatsd"
  expect after("tatatst", 't', :one('d'), :between_vowels) == "tadatst"
  expect after("tatatst", 't', :one('d'), :before_vowel) == "dadatst"
  expect after("tatatst", 't', :one('d'), :before_consonant) == "tatadst"
  expect after("tatatst", 't', :one('d'), :after_vowel) == "tadadst"
  expect after("tatatst", 't', :one('d'), :after_consonant) == "tatatsd"
  expect after("kekakik", 'k', :one('č'), :before_e_or_i) == "čekačik"
  expect after("amatana", 'a', :one('o'), :before_m_or_n) == "omatona"
  expect after("patata", 'a', :two('a', 'u'), :first_vowel) == "pautata"
  expect after("patata", 'a', :one('e'), :later_vowel) == "patete"
  expect after("patata", 'a', :lost, :weak_ending) == "patat"
  expect after("pra", 'a', :lost, :weak_ending) == "pra"
}

test "a long vowel is a vowel of its own" {
  expect after("māter", 't', :one('d'), :between_vowels) == "māder"
  expect after("tāna", 'a', :one('o'), :anywhere) == "tāno"
  expect after("tāna", 'ā', :one('o'), :anywhere) == "tona"
  expect after("tāna", 'a', :lost, :weak_ending) == "tān"
  expect after("kēkīke", 'k', :one('č'), :before_e_or_i) == "kēkīče"
  expect after("kē", 'k', :one('č'), :before_e_or_i) == "kē"
}

test "a change doesn't feed on its own results" {
  expect after("kaa", 'a', :lost, :last) == "ka"
  expect after("te", 'e', :two('i', 'e'), :anywhere) == "tie"
  expect after("aiii", 'i', :one('y'), :after_vowel) == "ayyy"
}

test "a word of one repeated sound survives its loss" {
  place = each(Place.all.filter(place => place is not :anywhere | :first_vowel))
  sound = each('h', 'e', 'n')
  expect after("{sound}".repeat(each(1..4)), sound, :lost, place) != ""
}

test "a change is worded for the player" {
  expect "{Change { from: 'h', to: :lost, place: :first }}" == "h lost at the start"
  expect "{Change { from: 'o', to: :two('u', 'o'), place: :anywhere }}" == "o → uo everywhere"
}

test "a word that doesn't match is left alone" (change: Change, word: Spelling) {
  if not change.matches(word) { expect change.apply(word) == word }
}
