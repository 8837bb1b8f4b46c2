// A word as one village says it, with the history of how it got that way.
import ./chart { Site }
import ./sounds { Habit, Spelling }

pub type Cause = changed(Habit) | borrowed(lender: Site)

// Something that happened to a word in the village at `site`.
pub data Step { year: Int, site: Site, cause: Cause }

// The steps of a history, from the latest back. Copies of a word share the steps that they have in
// common, so keeping the word as it was in every year takes little room.
type Trail = start | after(earlier: Frozen<Trail>, step: Step)

spec fn Trail.steps(self) -> [Step] {
  match self {
    :start => []
    :after(earlier, step) => earlier.steps() + [step]
  }
}

pub type Word {
  pub readonly ancestor: Frozen<Spelling>,
  trail: Frozen<Trail>,
  pub readonly spelling: Spelling,
}
  // Replaying the history from the ancestor gives exactly the present spelling.
  claim @spelling == replayed(@ancestor, @steps())

pub spec fn Word.steps(self) -> [Step] { @trail.steps() }

// Returns the steps, from the oldest on.
pub fn Word.history(self) -> List<Step> {
  claim result == @steps()

  var steps = List<Step>(), rest = @trail
  while rest is :after(earlier, step) {
    invariant @steps() == rest.steps() + steps.reversed()

    steps.push(step)
    rest = earlier
  }

  steps.reverse()
  steps
}

// A borrowed word is taken just as the lender says it, so only a sound change alters a spelling.
pub spec fn replayed(ancestor: [Char], steps: [Step]) -> [Char] {
  last = steps.last() else return ancestor
  earlier = replayed(ancestor, steps[..steps.size - 1])
  if last.cause is :changed(habit) { habit.change.applied(earlier) } else { earlier }
}

pub fn Word.new(ancestor: Spelling) -> Word {
  claim result.ancestor.value == ancestor and result.steps().is_empty()

  Word { ancestor: Frozen.of(ancestor), trail: Frozen.of(Trail.start), spelling: ancestor }
}

// It's the same word as `before`, respelled by the habit's change. Its history has gained the habit
// if that matched, and nothing else.
pub spec fn Word.has_undergone(self, before: Word, habit: Habit, site: Site, year: Int) -> Bool {
  step = Step { year, site, cause: :changed(habit) }
  @ancestor == before.ancestor
    and @spelling == habit.change.applied(before.spelling)
    and @steps()
      == if habit.change.fits(before.spelling) { before.steps() + [step] } else { before.steps() }
    and (habit.change.fits(before.spelling) or self == before)
}

pub fn Word.undergo(edit self, habit: Habit, site: Site, year: Int) {
  claim @has_undergone(old self, habit, site, year)

  if habit.change.matches(@spelling) {
    @trail = Frozen.of(Trail.after(@trail, Step { year, site, cause: :changed(habit) }))
  }

  @spelling = habit.change.apply(@spelling)
}

// It's the lender's word, with all of its history and then the loan.
pub spec fn Word.is_loan_of(self, source: Word, lender: Site, borrower: Site, year: Int) -> Bool {
  @ancestor == source.ancestor
    and @spelling == source.spelling
    and @steps() == source.steps() + [Step { year, site: borrower, cause: :borrowed(lender) }]
}

// Returns the word as the borrower has it.
pub fn Word.lent(self, lender: Site, borrower: Site, year: Int) -> Word {
  claim result.is_loan_of(self, lender, borrower, year)

  loan = Step { year, site: borrower, cause: :borrowed(lender) }
  Word { ..self, trail: Frozen.of(Trail.after(@trail, loan)) }
}

// Returns the ancestor, and then the spelling after each step of the history.
pub fn Word.stages(self) -> List<Spelling> {
  claim result.size == @steps().size + 1
  claim every done in 0..result.size { result[done] == replayed(@ancestor, @steps()[..done]) }
  claim result[@steps().size] == @spelling

  var stages: List<Spelling> = [@ancestor.value]
  for done, step in @history() {
    stages.push(match step.cause {
      :changed(habit) => habit.change.apply(stages[done])
      :borrowed(_) => stages[done]
    })
  }

  stages
}
