import ./chart { Site }
import ./helpers { begun, described, seeded }

test "each year is kept as it arrived, before the moves in it" {
  var timeline = begun(7), plain = seeded(7), arrived = List<Text>()
  for turn in 0..40 {
    arrived.push(described(plain))
    work = if turn % 3 == 0 { Work.market(:dune) } else { Work.school(Site.all[turn % 10]) }
    expect timeline.toggle(work) == plain.toggle(work)
    timeline.pass_turn()
    plain.pass_turn()
  }

  expect described(timeline.present) == described(plain) and timeline.present_turn() == 40
  expect timeline.arrivals[..40].map(game => described(game)) == arrived
}

test "a move is kept with its year, unless it's refused" {
  var timeline = begun(7)
  expect timeline.toggle(:market(:dune)) == :opened and timeline.toggle(:school(:dune)) == :too_dear
  timeline.pass_turn()
  timeline.pass_turn()
  expect timeline.toggle(:market(:dune)) == :closed
  expect timeline.moves == [[:market(:dune)], [], [:market(:dune)]]
}

type Action = toggle(Work) | wait(turns: u8) | go_back(turns: u8)

// The model is a list of the moves that were kept, which it plays straight through on a plain game.
test "after any moves and any going back, a game is the one that its kept moves give" (
  actions: List<Action>,
) {
  set_time_limit(120s)
  var timeline = begun(7), kept = List<(Int, Work)>(), now = 0
  for action in actions.first_items(12) {
    match action {
      :toggle(work) => {
        _ = timeline.toggle(work)
        kept.push((now, work))
      }
      :wait(turns) => for _ in 0..turns % 8 {
        timeline.pass_turn()
        now += 1
      }
      :go_back(turns) => if now > 0 {
        now -= 1 + Int(turns) % now
        timeline.go_back_to(now)
        kept.retain(((turn, _)) => turn < now)
      }
    }
  }

  var plain = seeded(7)
  for turn in 0..=now {
    if turn > 0 { plain.pass_turn() }
    if turn < now { expect described(timeline.game_in(turn)) == described(plain) }
    for (made_in, work) in kept {
      if made_in == turn { _ = plain.toggle(work) }
    }
  }

  expect timeline.present_turn() == now and described(timeline.game_in(now)) == described(plain)
}
