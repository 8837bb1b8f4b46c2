import ./game { Aim }
import ./helpers { new_world }
import ./sounds { Change }

type Letter = Char where 'a' <= it <= 'c'
type ShortWord = List<Letter> where it.size <= 5

fn plain_distance(a: [Char], b: [Char]) -> Int {
  if a.is_empty() or b.is_empty() { return a.size + b.size }
  replaced = plain_distance(a[1..], b[1..]) + if a[0] == b[0] { 0 } else { 1 }
  min(replaced, 1 + min(plain_distance(a[1..], b), plain_distance(a, b[1..])))
}

fn alike(a: Str, b: Str) -> Percent { likeness(a.char_list(), b.char_list()) }

test "the distance agrees with its definition" (a: ShortWord, b: ShortWord) {
  (first, second) = (a.map(letter => Char(letter)), b.map(letter => Char(letter)))
  expect distance(first, second) == plain_distance(first, second)
}

test "a word is less recognizable the more of it differs" {
  expect alike("tapu", "tapu") == 100 and alike("tapu", "tabu") == 63
  expect alike("tapu", "tab") == 25 and alike("tapu", "dab") == 0
  expect alike("a".repeat(500), "a".repeat(12) + "o") == 100
}

test "the settlers speak one tongue" {
  survey = Survey.new(new_world())
  expect survey.average() == 100 and survey.tongues().size == 1
}

test "a chain of dialects is one tongue, until its middle goes" {
  var world = new_world(List.filled_by(100, n => "thing {n} = tapu").join("\n"))
  voicing = Change { from: 'p', to: :one('b'), place: :anywhere }
  lowering = Change { from: 'u', to: :one('o'), place: :anywhere }
  world.start_change(:brine, voicing)
  world.start_change(:eddy, voicing)
  world.start_change(:eddy, lowering)
  chain = Survey.new(world)
  expect chain.between(:alder, :brine) == 63 and chain.between(:eddy, :alder) == 25
  expect chain.tongues().size == 1

  world.start_change(:brine, lowering)
  split = Survey.new(world)
  expect split.tongues()
    == [[:alder, :cairn, :dune, :fern, :gull, :haven, :inlet, :jetty], [:brine, :eddy]]
  expect split.average() == (29 * 100 + 16 * 25) / 45
}

// Returns a survey in which the first `count` villages understand `percent` of each other's speech,
// and the others understand nobody.
fn survey_of(count: Int, percent: Percent) -> Survey {
  var survey = Survey { percents: [[0; site_count]; site_count] }
  for a in 0..count {
    for b in 0..count { survey.percents[a][b] = percent }
  }

  survey
}

test "a tongue takes 60%, trade takes 70%, and Babel takes eight tongues" {
  expect survey_of(10, 60).tongues().size == 1 and survey_of(10, 59).tongues().size == 10
  expect Aim.trade.is_met(survey_of(10, 70)) and not Aim.trade.is_met(survey_of(10, 69))
  expect Aim.babel.is_met(survey_of(3, 100)) and not Aim.babel.is_met(survey_of(4, 100))
}
