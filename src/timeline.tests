import ./chart { Site }
import ./helpers { begun, described, seeded }

test "each year is kept as it arrived, before the moves in it" {
  var timeline = begun(7), plain = seeded(7), arrived = List<Text>()
  for turn in 0..40 {
    arrived.push(described(plain))
    work = if turn % 3 == 0 { Work.market(:dune) } else { Work.school(Site.all[turn % 10]) }
    expect timeline.toggle(work) == plain.toggle(work)
    timeline.pass_turn()
    plain.pass_turn()
  }

  expect described(timeline.present) == described(plain) and timeline.present_turn() == 40
  expect timeline.arrivals[..40].map(game => described(game)) == arrived
}

test "a move is kept with its year, unless it's refused" {
  var timeline = begun(7)
  expect timeline.toggle(:market(:dune)) == :opened and timeline.toggle(:school(:dune)) == :too_dear
  timeline.pass_turn()
  timeline.pass_turn()
  expect timeline.toggle(:market(:dune)) == :closed
  expect timeline.moves == [[:market(:dune)], [], [:market(:dune)]]
}
