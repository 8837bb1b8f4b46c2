import ./sounds { Change, written }

const voicing = Habit {
  change: Change { from: 'p', to: :one('b'), place: :between_vowels },
  number: 1,
}

const clipping = Habit { change: Change { from: 'u', to: :lost, place: :weak_ending }, number: 2 }

test "a history lists the changes that matched, and a loan keeps the lender's" {
  var lenders = Word.new("tapu".char_list())
  lenders.undergo(voicing, :alder, 10)
  var loan = lenders.lent(:alder, :brine, 20)
  loan.undergo(voicing, :brine, 30)
  loan.undergo(clipping, :brine, 40)

  expect loan.history() == [
    Step { year: 10, site: :alder, cause: :changed(voicing) },
    Step { year: 20, site: :brine, cause: :borrowed(:alder) },
    Step { year: 40, site: :brine, cause: :changed(clipping) },
  ]
  expect loan.stages().map(stage => written(stage)) == ["tapu", "tabu", "tabu", "tab"]
  expect written(loan.spelling) == "tab" and written(lenders.spelling) == "tabu"
}

test "the same changes in another order give another word" {
  var word = Word.new("tapu".char_list())
  word.undergo(clipping, :alder, 10)
  word.undergo(voicing, :alder, 20)
  expect written(word.spelling) == "tap"
}

test "a copy of a word keeps its history when the word changes or is lent" {
  var word = Word.new("tapu".char_list())
  word.undergo(voicing, :alder, 10)
  earlier = copy word
  word.undergo(clipping, :alder, 20)
  loan = earlier.lent(:alder, :brine, 30)

  expect earlier.history().map(step => step.year) == [10] and written(earlier.spelling) == "tabu"
  expect word.history().map(step => step.year) == [10, 20]
  expect loan.history().map(step => step.year) == [10, 30]
}
