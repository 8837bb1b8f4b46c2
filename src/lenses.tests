import ./sounds { Change, Outcome, Place }

// The list has 47 columns of an 80 by 24 screen.
fn listed(row: [Run]) -> Text {
  var session = ui.Session.new((47, 3))
  session
    .render((edit provider) => with ui.View = edit provider { list_panel("", 1, 0, _ => copy row) })
    .text()
}

test "the list has room for any name and its reach, long after the verdict too" {
  (place, to) = (each(Place.all), each(Outcome.lost, :two('š', 'č')))
  if to is :lost and place is :anywhere | :first_vowel { return }
  for (year, number) in [(5, 1), (995, 9), (9995, 99), (99_995, 999)] {
    habit = Habit { change: Change { from: 'ŋ', to, place }, number: u32(number) }
    for reach in [9, 10] {
      shown = listed(change_row(year, habit, reach, reach < 10)).words().list().join(" ")
      expect shown.contains("{year} {habit} {reach}/10")
      if year < 10_000 { expect shown.contains("/10 new") == (reach < 10) }
    }
  }
}
