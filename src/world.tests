import ./helpers { new_world }
import ./sounds { written }
import ./words { Step }

const voicing = Change { from: 'p', to: :one('b'), place: :between_vowels }

fn World.said(self, site: Site) -> Text {
  @words(site)[..3].map(word => written(word.spelling)).join(" ")
}

test "every village begins with the same words" {
  world = new_world("tapu\npipi\nmano")
  expect world.words(each(Site.all)) == world.words(:alder)
  expect world.said(:jetty) == "tapu pipi mano"
}

test "a change affects every matching word, in just the villages that have taken it up" {
  var world = new_world("tapu\npipi\nmano")
  world.start_change(:alder, voicing)
  expect world.said(:alder) == "tabu pibi mano" and world.said(:brine) == "tapu pipi mano"

  world.begin_turn()
  world.pass_on(0, :alder, :brine)
  expect world.said(:brine) == "tabu pibi mano" and world.said(:cairn) == "tapu pipi mano"
  expect world.waves[0].arrival(:brine) == Arrival { year: 5, teacher: :alder }
}

test "a word of one letter changes along with the others that start or end with it" {
  var world = new_world("u\ntapu\nuta")
  world.start_change(:eddy, Change { from: 'u', to: :one('o'), place: :last })
  world.start_change(:dune, Change { from: 'u', to: :two('v', 'u'), place: :first })
  expect world.said(:eddy) == "o tapo uta" and world.said(:dune) == "vu tapu vuta"
}

test "starting a change marks only its own village, and leaves the older changes alone" {
  var world = new_world()
  world.start_change(:alder, voicing)
  world.begin_turn()
  world.pass_on(0, :alder, :brine)
  older = copy world.waves[0]
  world.start_change(:dune, voicing)
  expect world.waves.size == 2 and world.waves[0] == older
  expect Site.all.filter(site => world.waves[1].has_reached(site)) == [:dune]
  expect world.waves[1].arrival(:dune) == Arrival { year: 5, teacher: none }
}

test "each beginning is a change of its own, which a village takes up even if it has one just like it" {
  clipping = Change { from: 'a', to: :lost, place: :last }
  var world = new_world("kaaa\npipi\nmana")
  world.start_change(:alder, clipping)
  world.start_change(:brine, clipping)
  expect world.said(:brine) == "kaa pipi man"

  world.begin_turn()
  world.pass_on(0, :alder, :brine)
  expect world.said(:brine) == "ka pipi man" and world.said(:alder) == "kaa pipi man"
}

test "changes that read alike are numbered as they begin, within one year too" {
  var world = new_world()
  world.start_change(:jetty, voicing)
  world.start_change(:alder, Change { ..voicing, place: :first })
  world.begin_turn()
  world.start_change(:dune, voicing)
  world.start_change(:alder, voicing)
  world.begin_turn()
  world.pass_on(3, :alder, :brine)
  world.start_change(:jetty, voicing)
  expect world.waves.map(wave => "{wave.habit}") == [
    "p → b between vowels",
    "p → b at the start",
    "p → b between vowels (2)",
    "p → b between vowels (3)",
    "p → b between vowels (4)",
  ]
}

test "a history says which of two changes that read alike made each step, also after a loan" {
  clipping = Change { from: 'a', to: :lost, place: :last }
  var world = new_world("kaaa")
  world.start_change(:alder, clipping)
  world.start_change(:brine, clipping)
  world.begin_turn()
  world.pass_on(0, :alder, :brine)
  world.lend(0, :brine, :alder)
  expect world.word(:alder, 0).history().map(step => step.cause) == [
    :changed(Habit { change: clipping, number: 2 }),
    :changed(Habit { change: clipping, number: 1 }),
    :borrowed(:brine),
  ]
}

test "a word that's borrowed after a change escapes it" {
  var world = new_world("tapu\npipi\nmano")
  world.start_change(:alder, voicing)
  world.lend(0, :brine, :alder)
  expect world.said(:alder) == "tapu pibi mano"
}

test "a word that's borrowed before a change undergoes it" {
  var world = new_world("tapu\npipi\nmano")
  world.start_change(:brine, Change { from: 'n', to: :one('p'), place: :anywhere })
  world.lend(2, :brine, :alder)
  world.start_change(:alder, voicing)
  expect world.said(:alder) == "tabu pibi mabo"
}

test "a word keeps the settlers' ancestor, and lists each change and loan with its year and village" {
  var world = new_world("tapu\npipi\nmano")
  world.start_change(:alder, voicing)
  world.begin_turn()
  world.lend(0, :alder, :brine)
  expect written(world.word(:brine, 0).ancestor) == "tapu"
  expect world.word(:brine, 0).history() == [
    Step { year: 0, site: :alder, cause: :changed(Habit { change: voicing, number: 1 }) },
    Step { year: 5, site: :brine, cause: :borrowed(:alder) },
  ]
  expect world.word(:alder, 0).history().size == 1 and world.word(:alder, 2).history().is_empty()
}

test "villages are in contact on one island, or while a ferry runs between them" {
  var world = new_world()
  expect world.are_in_contact(:alder, :brine) and not world.are_in_contact(:brine, :dune)
  world.open(:ferry(:brine_dune))
  expect world.are_in_contact(:brine, :dune) and world.are_in_contact(:dune, :brine)
  expect not world.are_in_contact(:alder, :dune) and not world.are_in_contact(:dune, :dune)
  world.close(:ferry(:brine_dune))
  expect not world.are_in_contact(:brine, :dune)
}
