import ./chart { Site }
import ./helpers { described, new_timeline, play_to }
import ./vocabulary { Entry }

fn game_with_moves() -> Timeline {
  var timeline = new_timeline(7, "man = tāne\nit’s 日本 = iʻa", :babel)
  for turn in 0..30 {
    _ = timeline.toggle(:school(Site.all[turn % 3]))
    timeline.pass_turn()
  }

  _ = timeline.toggle(:ferry(:dune_eddy))
  timeline
}

test "a game reads back with every year and the moves of its present, and goes on the same" {
  var original = game_with_moves()
  var loaded = decode(encode(original))
  expect loaded.beginning.seed == 7 and loaded.moves == original.moves
  for _ in 0..20 {
    original.pass_turn()
    loaded.pass_turn()
  }

  for turn in 0..=50 {
    expect described(loaded.game_in(turn)) == described(original.game_in(turn))
  }
}

test "a file that's cut short anywhere, or has more at its end, is refused" {
  file = encode(game_with_moves())
  for size in 0..signature.size { expect decode(file[..size]) fails :not_a_game }
  for size in signature.size..file.size { expect decode(file[..size]) fails :damaged }
  expect decode(concat([file, "\n"])) fails :damaged
}

test "a file with any bit flipped is refused" {
  var file = encode(game_with_moves())
  for at in 0..file.size {
    for bit in [u8(1), 2, 4, 8, 16, 32, 64, 128] {
      file[at] = file[at] ^ bit
      expect decode(file) fails Flaw
      file[at] = file[at] ^ bit
    }
  }
}

// Returns a file with a true checksum, whatever it holds.
fn forged(moves: List<Moves> = [[]], first_word: Entry? = none) -> List<u8> {
  var beginning = copy new_timeline(7).beginning.value
  if first_word is some(entry) { beginning.words[0] = entry }
  sealed(bytes.encode(Contents { beginning, moves }))
}

test "a file with no year, or a move that couldn't be paid for, is refused" {
  expect decode(forged([[:market(:dune)], []])).present.coins == 18
  expect decode(forged([[:market(:dune)], [:school(:dune)]])) fails :damaged
  expect decode(forged([])) fails :damaged
}

test "a file with a word that no player could have brought is refused" {
  expect decode(forged(first_word: Entry { meaning: "rum", spelling: ['ā'] })) succeeds
  (meaning, spelling) =
    each(("rum", "r2"), ("rum", "A"), ("rum", "\x1b"), ("", "a"), ("\x1b[2J", "a"), ("fish", "a"))
  expect decode(forged(first_word: Entry {
    meaning,
    spelling: spelling.char_list(),
  })) fails :damaged
}

test "whatever is under a true checksum, a file is refused or is a game by the rules" (
  edits: List<(u16, u8)>,
) {
  var body =
    bytes.encode(Contents { beginning: new_timeline(7).beginning, moves: [[:market(:dune)], []] })
  for (at, byte) in edits.first_items(3) { body[body.size - 1 - Int(at) % body.size] = byte }
  var timeline = decode(sealed(body)) catch _ { return }
  timeline.pass_turn()
  expect timeline.present.coins >= 0 and timeline.present.world.year == 5 * timeline.present_turn()
  expect timeline.beginning.words.all(entry => entry.spelling.all(vocabulary.is_letter))
}

// The program wrote this before moves could be taken back, with --seed 7 and the word "man = tāne".
// The numbers below are from its screen.
const old_file: [u8] = embed "before_taking_back.game"

test "a file from before moves could be taken back loads as the game that it was" {
  var timeline = decode(old_file)
  expect timeline.present.world.year == 200 and timeline.present.coins == 133
  expect timeline.present.survey.average() == 61 and timeline.game_in(20).coins == 133
  expect timeline.moves[0] == [:school(:alder), :school(:alder)]
  expect timeline.moves[20] == [:market(:dune), :ferry(:dune_eddy)]
  expect timeline.moves[40] == [:ferry(:dune_eddy), :school(:dune), :market(:dune)]

  play_to(edit timeline, 1000)
  game = timeline.present
  expect (game.world.waves.size, game.coins, game.survey.average()) == (129, 748, 29)
}
