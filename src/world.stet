// The villages, their words and what joins them. Nothing here is left to chance, and nothing else
// can alter a village's words.
import ./chart { Lane, Site, site_count }
import ./chronicle { Event, history_after, times_taken_up }
import ./sounds { Change, Habit }
import ./vocabulary { Meaning, Vocabulary, word_count }
import ./words { Word }

pub const years_per_turn = 5

// Something that the player can open and close.
pub type Work = ferry(Lane) | market(Site) | school(Site)

// When a village took up a habit, and from whom. There's no teacher where the habit began.
pub data Arrival { year: Int, teacher: Site? }

// A habit, and how far it has spread.
pub data Wave { habit: Habit, origin: Site, year: Int, arrivals: [Arrival?; site_count] }

pub fn Wave.arrival(self, site: Site) -> Arrival? { @arrivals[Int(site)] }
pub fn Wave.has_reached(self, site: Site) -> Bool { @arrival(site) is not none }

// The habit began in one village, and each other that has it got it from one that had it in an
// earlier year. So going from teacher to teacher always leads back to where it began.
spec fn Wave.leads_back_to_origin(self) -> Bool {
  @arrival(@origin) == Arrival { year: @year, teacher: none } and every site: Site {
    if site != @origin and @arrival(site) is some(arrival) {
      arrival.teacher is some(teacher) and @had_reached(teacher, arrival.year)
    }
  }
}

// The village had the habit before `year`.
pub spec fn Wave.had_reached(self, site: Site, year: Int) -> Bool {
  @arrival(site) is some(arrival) and arrival.year < year
}

// It's the same habit, by the same name and from the same beginning.
pub spec fn Wave.continues(self, earlier: Wave) -> Bool {
  @habit == earlier.habit and @origin == earlier.origin and @year == earlier.year
}

// The habits of one change are numbered from 1, in the order in which they began.
spec fn are_numbered_in_order(waves: [Frozen<Wave>]) -> Bool {
  every index, wave in waves {
    wave.habit.number == waves[..=index].count(other => other.habit.change == wave.habit.change)
  }
}

proof fn numbers_are_within_count(waves: [Frozen<Wave>], change: Change) {
  require are_numbered_in_order(waves)
  claim every wave in waves {
    if wave.habit.change == change {
      wave.habit.number <= waves.count(other => other.habit.change == change)
    }
  }
}

type Speech = List<Frozen<Word>> where it.size == word_count

// A copy shares the words and waves that it hasn't altered, since one is kept for every year.
pub type World {
  pub readonly year: Int = 0,
  pub readonly vocabulary: Frozen<Vocabulary>,
  pub readonly works: Set<Work> = Set(),
  pub readonly waves: List<Frozen<Wave>> = [],
  pub readonly events: ProofOnly<List<Event>> = proof_only([]),
  speech: List<Speech>,
} where speech.size == site_count
  // Every word descends from the settlers' word for its meaning, and theirs never change.
  claim every site: Site, meaning: Meaning {
    @speech[Int(site)][meaning].ancestor.value == @vocabulary[meaning].spelling
  }
  claim every method { @vocabulary == old @vocabulary }
  claim every wave in @waves { wave.leads_back_to_origin() }
  claim are_numbered_in_order(@waves)
  // No two habits have the same name.
  claim every index, wave in @waves {
    every earlier in 0..index { @waves[earlier].habit != wave.habit }
  }
  // A word's history lists all that has happened to it, and nothing else.
  claim every site: Site, meaning: Meaning {
    @speech[Int(site)][meaning].steps()
      == history_after(@events, @vocabulary[meaning].spelling, site, meaning)
  }
  // A village has taken up each habit that it's recorded as having exactly once, and no other.
  claim every site: Site, wave_index: Size {
    times_taken_up(@events, site, wave_index)
      == if wave_index < @waves.size and @waves[wave_index].has_reached(site) { 1 } else { 0 }
  }
  // What it took up is the habit in the record, by that name and in the year that the record
  // gives.
  claim every event in @events {
    if event.deed is :took_up(wave_index, habit) {
      wave_index < @waves.size
        and @waves[wave_index].habit == habit
        and @waves[wave_index].arrival(event.site)?.year == event.year
    }
  }
  // Opening and closing things, or time alone, never alters a word or spreads a habit.
  claim every method except [start_change, pass_on, lend] {
    @speech == old @speech and @waves == old @waves and @events == old @events
  }

pub fn World.new(vocabulary: Vocabulary) -> World {
  claim result.vocabulary.value == vocabulary and result.waves.is_empty()
  claim every site: Site, meaning: Meaning {
    result.word(site, meaning).spelling == vocabulary[meaning].spelling
      and result.word(site, meaning).steps().is_empty()
  }

  settlers: Speech = vocabulary.map(entry => Frozen.of(Word.new(entry.spelling)))
  World { vocabulary: Frozen.of(vocabulary), speech: List.filled(site_count, settlers) }
}

pub fn World.words(self, site: Site) -> [Frozen<Word>] { @speech[Int(site)] }
pub fn World.word(self, site: Site, meaning: Meaning) -> read Word { @speech[Int(site)][meaning] }

pub spec fn World.is_same_but_for_works(self, other: World) -> Bool {
  identical(self, World { ..other, works: @works })
}

pub fn World.has(self, work: Work) -> Bool { @works.has(work) }
pub fn World.open(edit self, work: Work) { @works.add(work) }
pub fn World.close(edit self, work: Work) { _ = @works.swap_remove(work) }
pub fn World.begin_turn(edit self) { @year += years_per_turn }

pub fn World.are_in_contact(self, a: Site, b: Site) -> Bool {
  claim result
    == (a != b and a.island == b.island or any lane in Lane.all {
      @works.has(:ferry(lane))
        and ((lane.west, lane.east) == (a, b) or (lane.west, lane.east) == (b, a))
    })

  // Nobody crosses the sea unless an open ferry calls at both villages.
  claim if result and a.island != b.island {
    any lane in Lane.all {
      @works.has(:ferry(lane)) and [lane.west, lane.east].has(a) and [lane.west, lane.east].has(b)
    }
  }

  a.has_path_to(b) or Lane.all.any(lane => lane.joins(a, b) and @has(:ferry(lane)))
}

// Every word at `site` has undergone the habit, and every other village's words are as they were.
spec fn has_taken_up(before: World, after: World, site: Site, habit: Habit) -> Bool {
  every village: Site, meaning: Meaning {
    if village == site {
      after.word(site, meaning).has_undergone(before.word(site, meaning), habit, site, before.year)
    } else {
      after.word(village, meaning) == before.word(village, meaning)
    }
  }
}

pub fn World.start_change(edit self, site: Site, change: Change) {
  claim @waves.last() is some(begun) and has_taken_up(old self, self, site, begun.habit)

  // The record gains one wave, which only this village has, and the older ones are as they were.
  claim @waves.size == (old @waves).size + 1 and (old @waves).is_prefix_of(@waves)
  claim @waves.last() is some(begun)
    and begun.habit.change == change
    and begun.origin == site
    and begun.year == @year
    and every village: Site { begun.has_reached(village) == (village == site) }

  habit = Habit { change, number: u32(1 + @waves.count(earlier => earlier.habit.change == change)) }

  // Its number is higher than that of any other habit of this change.
  proof numbers_are_within_count(@waves, change)

  var wave = Wave { habit, origin: site, year: @year, arrivals: [none; site_count] }
  wave.arrivals[Int(site)] = Arrival { year: @year, teacher: none }
  @events = proof_only(@events + [Event { year: @year, site, deed: :took_up(@waves.size, habit) }])
  @waves.push(Frozen.of(wave))
  take_up(edit @speech[Int(site)], habit, site, @year)
}

pub fn World.pass_on(edit self, wave_index: Size, teacher: Site, learner: Site) {
  require wave_index < @waves.size
  proved require @are_in_contact(teacher, learner)
  proved require @waves[wave_index].had_reached(teacher, @year)
    and not @waves[wave_index].has_reached(learner)
  claim has_taken_up(old self, self, learner, (old @waves)[wave_index].habit)

  // The record gains this one arrival, and is otherwise as it was.
  claim @waves.size == (old @waves).size
  claim every index, earlier in old @waves {
    @waves[index].continues(earlier) and every site: Site {
      @waves[index].arrival(site)
        == if index == wave_index and site == learner {
          Arrival { year: @year, teacher }
        } else {
          earlier.arrival(site)
        }
    }
  }

  arrival = Arrival { year: @year, teacher }
  @waves[wave_index].edit_value(record => { record.arrivals[Int(learner)] = arrival })
  habit = @waves[wave_index].habit
  @events =
    proof_only(@events + [Event { year: @year, site: learner, deed: :took_up(wave_index, habit) }])
  take_up(edit @speech[Int(learner)], habit, learner, @year)
}

fn take_up(edit speech: Speech, habit: Habit, site: Site, year: Int) {
  claim every meaning: Meaning {
    speech[meaning].has_undergone((old speech)[meaning], habit, site, year)
  }

  for edit word in speech {
    proof sounds.other_words_are_spared(habit.change, word.spelling)
    if habit.change.matches(word.spelling) {
      word.edit_value(own => own.undergo(habit, site, year))
    }
  }
}

pub fn World.lend(edit self, meaning: Meaning, lender: Site, borrower: Site) {
  proved require @are_in_contact(lender, borrower)
  claim @word(borrower, meaning)
    .is_loan_of((old self).word(lender, meaning), lender, borrower, @year)
  claim @waves == old @waves
  claim every site: Site, other: Meaning {
    site == borrower and other == meaning or @word(site, other) == (old self).word(site, other)
  }

  @speech[Int(borrower)][meaning] = Frozen.of(@word(lender, meaning).lent(lender, borrower, @year))
  spec loan = Event { year: @year, site: borrower, deed: :borrowed(meaning, lender) }
  @events = proof_only(@events + [loan])
}
