// A whole game: how it began, the moves that the player kept, and every year that those led to.
import random { Rng }
import ./game { Aim, Game, Toggled }
import ./turn { is_turn }
import ./vocabulary { Vocabulary }
import ./world { Work }

// What the first screen settles. `rng` is as inventing the words left it, so the seed is only for
// the player to read.
pub data Beginning { seed: Int, words: Vocabulary, aim: Aim, rng: Rng }

// What the player opened or closed in one year, in order.
pub type Moves = List<Work>

// These five say what playing straight through gives, with no timeline, and only the claims use
// them. A proof reads a call that doesn't return as none.
fn first_game(beginning: Beginning) -> Game? {
  Game.new(beginning.words, beginning.aim, beginning.rng)
}

fn after_move(take game: Game, work: Work) -> Game? {
  _ = game.toggle(work)
  game
}

fn after_turn(take game: Game) -> Game? {
  game.pass_turn()
  game
}

spec fn after_moves(game: Game, works: [Work]) -> Game? {
  last = works.last() else return game
  after_move(try after_moves(game, works[..works.size - 1]), last)
}

// The game as a year arrives, given the moves of each year before it.
spec fn after_years(beginning: Beginning, moves: [Moves]) -> Game? {
  last = moves.last() else return first_game(beginning)
  after_turn(try after_moves(try after_years(beginning, moves[..moves.size - 1]), last))
}

// A turn's position in these lists is the number of turns before it, so the present is last.
pub type Timeline {
  pub readonly beginning: Frozen<Beginning>,
  pub readonly moves: List<Moves>,
  // The game as each year arrived, before the moves in it.
  pub readonly arrivals: List<Frozen<Game>>,
  pub readonly present: Game,
} where moves.size == arrivals.size and moves.size > 0
  // Every year is the one that playing the kept moves straight through gives.
  claim every turn, game in @arrivals {
    identical(some(game.value), after_years(@beginning, @moves[..turn]))
  }
  claim identical(some(@present), after_moves(@arrivals[@moves.size - 1], @moves[@moves.size - 1]))
  claim every turn, game in @arrivals { game.world.year == 5 * turn }
  claim @present.world.year == 5 * (@moves.size - 1)
  claim every method { identical(@beginning, old @beginning) }

// However two games came by their moves, the same moves make them the same in every year.
pub proof fn moves_decide_the_game(a: Timeline, b: Timeline) {
  require identical(a.beginning, b.beginning) and a.moves == b.moves
  claim identical(a.present, b.present)
  claim every turn, game in a.arrivals { identical(game.value, b.arrivals[turn].value) }
}

pub fn Timeline.new(take beginning: Beginning) -> Timeline {
  claim identical(result.beginning.value, beginning) and result.moves == [[]]

  present = Game.new(beginning.words, beginning.aim, beginning.rng)
  Timeline { beginning: Frozen.of(beginning), moves: [[]], arrivals: [Frozen.of(present)], present }
}

pub fn Timeline.present_turn(self) -> Size { @moves.size - 1 }

// An earlier turn is as it arrived, and the present has the moves made in it.
pub fn Timeline.game_in(self, turn: Size) -> read Game {
  require turn <= @present_turn()
  claim result.world.year == 5 * turn
  claim turn == @moves.size - 1 or identical(some(result), after_years(@beginning, @moves[..turn]))

  if turn == @present_turn() { @present } else { @arrivals[turn].value }
}

// A move that's refused isn't kept.
pub fn Timeline.toggle(edit self, work: Work) -> Toggled {
  spec earlier = (old @moves)[..(old @moves).size - 1]
  spec made = (old @moves)[(old @moves).size - 1]
  claim @moves == earlier + [if result is :too_dear { made } else { made + [work] }]
  claim identical(some(@present), after_move(old @present, work))
  claim identical(@arrivals, old @arrivals)

  toggled = @present.toggle(work)
  if toggled is not :too_dear { @moves[@moves.size - 1].push(work) }
  toggled
}

// Forgets the present year's latest move, and returns it. An earlier year's can't be taken back,
// since the years that followed depend on it.
pub fn Timeline.take_back(edit self) -> Work? {
  spec earlier = (old @moves)[..(old @moves).size - 1]
  spec made = (old @moves)[(old @moves).size - 1]
  claim result == made.last()
  claim if result is none {
    identical(self, old self)
  } else {
    @moves == earlier + [made[..made.size - 1]]
  }

  claim identical(@arrivals, old @arrivals)

  // It alters no word, no wave and no year.
  claim @present.world.is_same_but_for_works(old @present.world)

  turn = @present_turn()
  latest = try @moves[turn].pop()
  @present = @arrivals[turn].value
  for done, work in @moves[turn] {
    invariant identical(some(@present), after_moves(@arrivals[turn], @moves[turn][..done]))

    _ = @present.toggle(work)
  }

  latest
}

// A move that's taken back leaves no trace in the coins, in any year or in what's saved.
pub proof fn taking_back_undoes_a_move(before: Timeline, work: Work) {
  claim if made_and_taken_back(before, work) is some(after) { identical(after, before) }
}

// Only that claim uses this.
fn made_and_taken_back(take timeline: Timeline, work: Work) -> Timeline? {
  if timeline.toggle(work) is not :too_dear { _ = timeline.take_back() }
  timeline
}

pub fn Timeline.pass_turn(edit self) {
  claim @moves == old @moves + [[]] and is_turn(old @present.world, @present.world)

  @present.pass_turn()
  @arrivals.push(Frozen.of(copy @present))
  @moves.push([])
}

// Makes a turn the present, as it arrived, and forgets all that came after.
pub fn Timeline.go_back_to(edit self, turn: Size) {
  require turn < @present_turn()
  claim @moves == (old @moves)[..turn] + [[]] and identical(@present, (old @arrivals)[turn].value)

  @present = @arrivals[turn].value
  @arrivals.truncate(turn + 1)
  @moves.truncate(turn)
  @moves.push([])
}

// Plays a game straight through. Returns none if it has no year, or if a move is refused.
pub fn Timeline.replay(take beginning: Beginning, moves: [Moves]) -> Timeline? {
  claim if result is some(timeline) {
    identical(timeline.beginning.value, beginning) and timeline.moves == moves
  }

  if moves.is_empty() { return none }
  var timeline = Timeline.new(beginning)
  for turn, works in moves {
    invariant if turn == 0 { timeline.moves == [[]] } else { timeline.moves == moves[..turn] }

    if turn > 0 { timeline.pass_turn() }
    for done, work in works {
      invariant timeline.moves == moves[..turn] + [works[..done]]

      if timeline.toggle(work) is :too_dear { return none }
    }
  }

  timeline
}
