// A whole game: how it began, the moves that the player kept, and every year that those led to.
import random { Rng }
import ./game { Aim, Game, Toggled }
import ./vocabulary { Vocabulary }
import ./world { Work }

// What the first screen settles. `rng` is as inventing the words left it, so the seed is only for
// the player to read.
pub data Beginning { seed: Int, words: Vocabulary, aim: Aim, rng: Rng }

// What the player opened or closed in one year, in order.
pub type Moves = List<Work>

// A turn's position in these lists is the number of turns before it, so the present is last.
pub type Timeline {
  pub readonly beginning: Frozen<Beginning>,
  pub readonly moves: List<Moves>,
  // The game as each year arrived, before the moves in it.
  pub readonly arrivals: List<Frozen<Game>>,
  pub readonly present: Game,
} where moves.size == arrivals.size and moves.size > 0

pub fn Timeline.new(take beginning: Beginning) -> Timeline {
  present = Game.new(beginning.words, beginning.aim, beginning.rng)
  Timeline { beginning: Frozen.of(beginning), moves: [[]], arrivals: [Frozen.of(present)], present }
}

pub fn Timeline.present_turn(self) -> Size { @moves.size - 1 }

// An earlier turn is as it arrived, and the present has the moves made in it.
pub fn Timeline.game_in(self, turn: Size) -> read Game {
  require turn <= @present_turn()

  if turn == @present_turn() { @present } else { @arrivals[turn].value }
}

// A move that's refused isn't kept.
pub fn Timeline.toggle(edit self, work: Work) -> Toggled {
  toggled = @present.toggle(work)
  if toggled is not :too_dear { @moves[@moves.size - 1].push(work) }
  toggled
}

pub fn Timeline.pass_turn(edit self) {
  @present.pass_turn()
  @arrivals.push(Frozen.of(copy @present))
  @moves.push([])
}

// Makes a turn the present, as it arrived, and forgets all that came after.
pub fn Timeline.go_back_to(edit self, turn: Size) {
  require turn < @present_turn()

  @present = @arrivals[turn].value
  @arrivals.truncate(turn + 1)
  @moves.truncate(turn)
  @moves.push([])
}

// Plays a game straight through. Returns none if it has no year, or if a move is refused.
pub fn Timeline.replay(take beginning: Beginning, moves: [Moves]) -> Timeline? {
  if moves.is_empty() { return none }
  var timeline = Timeline.new(beginning)
  for turn, works in moves {
    if turn > 0 { timeline.pass_turn() }
    for work in works {
      if timeline.toggle(work) is :too_dear { return none }
    }
  }

  timeline
}
