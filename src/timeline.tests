import ./chart { Site }
import ./helpers { described, new_game, new_timeline }

test "each year is kept as it arrived, before the moves in it" {
  var timeline = new_timeline(7), plain = new_game(7), arrived = List<Text>()
  for turn in 0..40 {
    arrived.push(described(plain))
    work = if turn % 3 == 0 { Work.market(:dune) } else { Work.school(Site.all[turn % 10]) }
    expect timeline.toggle(work) == plain.toggle(work)
    timeline.pass_turn()
    plain.pass_turn()
  }

  expect described(timeline.present) == described(plain) and timeline.present_turn() == 40
  expect timeline.arrivals[..40].map(game => described(game)) == arrived
}

test "a move is kept with its year, unless it's refused" {
  var timeline = new_timeline(7)
  expect timeline.toggle(:market(:dune)) == :opened and timeline.toggle(:school(:dune)) == :too_dear
  timeline.pass_turn()
  timeline.pass_turn()
  expect timeline.toggle(:market(:dune)) == :closed
  expect timeline.moves == [[:market(:dune)], [], [:market(:dune)]]
}

test "a move is taken back at the price that was paid, but not once its year has passed" {
  var timeline = new_timeline(7)
  expect timeline.take_back() is none and timeline.toggle(:school(:dune)) == :opened
  for _ in 0..40 { timeline.pass_turn() }
  arrived = described(timeline.present)
  expect timeline.take_back() is none and described(timeline.present) == arrived

  coins = timeline.present.coins
  expect timeline.toggle(:school(:eddy)) == :opened and timeline.toggle(:school(:dune)) == :closed
  expect timeline.take_back() == :school(:dune) and timeline.present.coins == coins - 35
  expect timeline.take_back() == :school(:eddy) and described(timeline.present) == arrived
  expect timeline.take_back() is none and timeline.moves[0] == [:school(:dune)]
}

type Action = toggle(Work) | take_back | wait(turns: u8) | go_back(turns: u8)

// The model is a list of the moves that were kept, which it plays straight through on a plain game.
test "after any moves, taking back and going back, a game is the one that its kept moves give" (
  actions: List<Action>,
) {
  set_time_limit(120s)
  var timeline = new_timeline(7), kept = List<(Int, Work, Toggled)>(), now = 0
  for action in actions.first_items(12) {
    match action {
      :toggle(work) => kept.push((now, work, timeline.toggle(work)))
      :take_back => {
        _ = timeline.take_back()
        latest = kept.find_last_where(((turn, _, toggled)) => turn == now and toggled != :too_dear)
        if latest is some(at) { kept.truncate(at) }
      }
      :wait(turns) => for _ in 0..turns % 8 {
        timeline.pass_turn()
        now += 1
      }
      :go_back(turns) => if now > 0 {
        now -= 1 + Int(turns) % now
        timeline.go_back_to(now)
        kept.retain(((turn, _, _)) => turn < now)
      }
    }
  }

  var plain = new_game(7)
  for turn in 0..=now {
    if turn > 0 { plain.pass_turn() }
    if turn < now { expect described(timeline.game_in(turn)) == described(plain) }
    for (made_in, work, toggled) in kept {
      if made_in == turn { expect plain.toggle(work) == toggled }
    }
  }

  expect timeline.present_turn() == now and described(timeline.game_in(now)) == described(plain)
}
