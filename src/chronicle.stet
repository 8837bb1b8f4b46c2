// All that has happened to the villages' speech, in order. Only the proofs keep this list, so it
// costs a game nothing.
import ./chart { Site }
import ./sounds { Habit }
import ./vocabulary { Meaning }
import ./words { Step, replayed }

// `wave_index` is a position in `World.waves`.
pub type Deed = took_up(wave_index: Size, habit: Habit) | borrowed(meaning: Meaning, lender: Site)

// Something that the village at `site` did.
pub data Event { year: Int, site: Site, deed: Deed }

// The history that the events leave a village's word with. A habit that the village takes up is
// listed just if the word matches it at that moment, and a loan brings the lender's history.
pub spec fn history_after(
  events: [Event],
  ancestor: [Char],
  site: Site,
  meaning: Meaning,
) -> [Step] {
  last = events.last() else return []
  earlier = events[..events.size - 1]
  steps = history_after(earlier, ancestor, site, meaning)
  match last.deed {
    :took_up(_, habit) if last.site == site and habit.change.fits(replayed(ancestor, steps)) =>
      steps + [Step { year: last.year, site, cause: :changed(habit) }]
    :borrowed(lent, lender) if last.site == site and lent == meaning => history_after(
      earlier, ancestor, lender, meaning,
    ) + [Step { year: last.year, site, cause: :borrowed(lender) }]
    else => steps
  }
}

pub spec fn times_taken_up(events: [Event], site: Site, wave_index: Int) -> Int {
  events.count(
    event => event.site == site and event.deed is :took_up(taken, _) and taken == wave_index
  )
}
