// What a whole turn may do to the world, judged by the world before and after it. The numbers of
// years are from README.md, and not the code's constants, so that a slip in those is caught.
import ./chart { Site }
import ./vocabulary { Meaning }
import ./world { Wave, World }

pub spec fn is_turn(before: World, after: World) -> Bool {
  after.year == before.year + 5
    // The ferries, markets and schools stay as the player set them.
    and identical(after.works, before.works)
    and after.vocabulary == before.vocabulary
    and changes_spread_by_contact(before, after)
    and words_follow_events(before, after)
    and altered_words_say_why(before, after)
}

// No wave is forgotten or rewritten. One that's new has reached only the village where it began.
spec fn changes_spread_by_contact(before: World, after: World) -> Bool {
  before.waves.size <= after.waves.size and every index, wave in after.waves {
    if index < before.waves.size {
      has_spread(before.waves[index], wave, before, after.year)
    } else {
      wave.year == after.year
        and every site: Site { wave.has_reached(site) == (site == wave.origin) }
    }
  }
}

// A village that has caught the habit this year met one where it was catching as the turn began.
spec fn has_spread(earlier: Wave, wave: Wave, before: World, year: Int) -> Bool {
  wave.continues(earlier) and every site: Site {
    wave.arrival(site) == earlier.arrival(site)
      or (not earlier.has_reached(site)
        and wave.arrival(site) is some(arrival)
        and arrival.year == year
        and arrival.teacher is some(teacher)
        and before.are_in_contact(teacher, site)
        and earlier.arrival(teacher) is some(source)
        and source.year < year <= source.year + 100)
  }
}

// World's claims say that the events decide every word, and that the habits among them are just
// those in the record. So a turn alters words only by the habits that it records, and by loans
// between villages in contact.
spec fn words_follow_events(before: World, after: World) -> Bool {
  before.events.is_prefix_of(after.events) and every at in before.events.size..after.events.size {
    event = after.events[at]
    event.year == after.year
      and if event.deed is :borrowed(_, lender) { before.are_in_contact(lender, event.site) }
  }
}

// A word is just as it was, unless its history ends with something that happened here this year.
spec fn altered_words_say_why(before: World, after: World) -> Bool {
  every site: Site, meaning: Meaning {
    word = after.word(site, meaning)
    word == before.word(site, meaning)
      or (word.steps().last() is some(step)
        and step.site == site
        and step.year == after.year
        and if step.cause is :borrowed(lender) { before.are_in_contact(lender, site) })
  }
}
