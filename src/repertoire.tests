import ./helpers { new_world }
import ./vocabulary { is_letter }

test "every letter can change wherever it is, and becomes only letters" {
  for code in 0..0x200 {
    letter = Char.of(u32(code)) else panic("these are all characters")
    if not is_letter(letter) { continue }
    expect changes.any(change => change.from == letter and change.matches([letter, 'a']))
  }

  expect changes.all(change => change.apply(['a', change.from, 'e', change.from]).all(is_letter))
}

test "no change brings a long vowel to a word that has none" {
  long = "āēīōū".char_list()
  for change in changes {
    if long.has(change.from) { continue }
    match change.to {
      :lost => {}
      :one(only) => expect not long.has(only)
      :two(first, second) => expect not long.has(first) and not long.has(second)
    }
  }
}

test "a long vowel drifts, even where only its length tells two words apart" {
  (long, short) = each(('ā', 'a'), ('ē', 'e'), ('ī', 'i'), ('ō', 'o'), ('ū', 'u'))
  var world = new_world("k{short}ne\nk{long}ne\nm{long}ter\nt{long}pu\nw{long}hi\nr{long}")
  var rng = random.new(1)
  for _ in 0..1000 {
    if choose(world.words(:alder), edit rng) is some(change) { world.start_change(:alder, change) }
    if not world.word(:alder, 1).spelling.has(long) { break }
  }

  expect not world.word(:alder, 1).spelling.has(long)
  expect world.word(:alder, 1).spelling != world.word(:alder, 0).spelling
}

test "no change is listed twice, or does nothing" {
  expect Set.of(changes).size == changes.size
  expect Set.of(changes.map(change => "{change}")).size == changes.size
  expect changes.all(change => change.to != :one(change.from))
}

test "a village only starts a change that matches one of its words" (seed: Int) {
  var rng = random.new(seed)
  world = new_world(seed: seed)
  change = choose(world.words(:alder), edit rng) else return
  expect world.words(:alder).any(word => change.matches(word.spelling))
}

test "after two hundred changes, words can still be said and told apart" {
  var world = new_world(seed: each(1, 2, 3)), rng = random.new(7)
  for _ in 0..200 {
    if choose(world.words(:alder), edit rng) is some(change) { world.start_change(:alder, change) }
  }

  spellings = world.words(:alder).map(word => copy word.spelling)
  expect world.waves.size >= 180 and Set.of(spellings).size == 100
  expect 300 <= spellings.sum(spelling => spelling.size) <= 700
}
