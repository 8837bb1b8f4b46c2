// A word as one village says it, with the history of how it got that way.
import ./chart { Site }
import ./sounds { Habit, Spelling }

pub type Cause = changed(Habit) | borrowed(lender: Site)

// Something that happened to a word in the village at `site`.
pub data Step { year: Int, site: Site, cause: Cause }

pub type Word {
  pub readonly ancestor: Spelling,
  pub readonly history: List<Step>,
  pub readonly spelling: Spelling,
}
  // Replaying the history from the ancestor gives exactly the present spelling.
  claim @spelling == replayed(@ancestor, @history)

// A borrowed word is taken just as the lender says it, so only a sound change alters a spelling.
pub spec fn replayed(ancestor: [Char], steps: [Step]) -> [Char] {
  last = steps.last() else return ancestor
  earlier = replayed(ancestor, steps[..steps.size - 1])
  if last.cause is :changed(habit) { habit.change.applied(earlier) } else { earlier }
}

pub fn Word.new(ancestor: Spelling) -> Word {
  claim result.ancestor == ancestor and result.history.is_empty()

  Word { ancestor, history: [], spelling: ancestor }
}

// It's the same word as `before`, respelled by the change. Its history has gained that change if it
// matched, and nothing else.
pub spec fn Word.has_undergone(self, before: Word, habit: Habit, site: Site, year: Int) -> Bool {
  step = Step { year, site, cause: :changed(habit) }
  @ancestor == before.ancestor
    and @spelling == habit.change.applied(before.spelling)
    and @history
      == if habit.change.fits(before.spelling) { before.history + [step] } else { before.history }
}

pub fn Word.undergo(edit self, habit: Habit, site: Site, year: Int) {
  claim @has_undergone(old self, habit, site, year)

  if habit.change.matches(@spelling) { @history.push(Step { year, site, cause: :changed(habit) }) }
  @spelling = habit.change.apply(@spelling)
}

// It's the lender's word, with all of its history and then the loan.
pub spec fn Word.is_loan_of(self, source: Word, lender: Site, borrower: Site, year: Int) -> Bool {
  @ancestor == source.ancestor
    and @spelling == source.spelling
    and @history == source.history + [Step { year, site: borrower, cause: :borrowed(lender) }]
}

// Returns the word as the borrower has it.
pub fn Word.lent(self, lender: Site, borrower: Site, year: Int) -> Word {
  claim result.is_loan_of(self, lender, borrower, year)

  Word { ..self, history: @history + [Step { year, site: borrower, cause: :borrowed(lender) }] }
}

// Returns the ancestor, and then the spelling after each step of the history.
pub fn Word.stages(self) -> List<Spelling> {
  claim result.size == @history.size + 1
  claim every done in 0..result.size { result[done] == replayed(@ancestor, @history[..done]) }
  claim result[@history.size] == @spelling

  var stages: List<Spelling> = [@ancestor]
  for done, step in @history {
    stages.push(match step.cause {
      :changed(habit) => habit.change.apply(stages[done])
      :borrowed(_) => stages[done]
    })
  }

  stages
}
