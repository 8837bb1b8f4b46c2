import ./helpers { settled }
import ./sounds { written }

const voicing = Change { from: 'p', to: :one('b'), place: :between_vowels }

fn World.said(self, site: Site) -> Text {
  @words(site)[..3].map(word => written(word.spelling)).join(" ")
}

test "every village begins with the same words" {
  world = settled("tapu\npipi\nmano")
  expect world.words(each(Site.all)) == world.words(:alder)
  expect world.said(:jetty) == "tapu pipi mano"
}

test "a change affects every matching word, in just the villages that have taken it up" {
  var world = settled("tapu\npipi\nmano")
  world.start_change(:alder, voicing)
  expect world.said(:alder) == "tabu pibi mano" and world.said(:brine) == "tapu pipi mano"

  world.begin_turn()
  world.pass_on(0, :alder, :brine)
  expect world.said(:brine) == "tabu pibi mano" and world.said(:cairn) == "tapu pipi mano"
  expect world.waves[0].arrival(:brine) == Arrival { year: 5, teacher: :alder }
}

test "a word that's borrowed after a change escapes it" {
  var world = settled("tapu\npipi\nmano")
  world.start_change(:alder, voicing)
  world.lend(0, :brine, :alder)
  expect world.said(:alder) == "tapu pibi mano"
}

test "a word that's borrowed before a change undergoes it" {
  var world = settled("tapu\npipi\nmano")
  world.start_change(:brine, Change { from: 'n', to: :one('p'), place: :anywhere })
  world.lend(2, :brine, :alder)
  world.start_change(:alder, voicing)
  expect world.said(:alder) == "tabu pibi mabo"
}

test "villages are in contact on one island, or while a ferry runs between them" {
  var world = settled()
  expect world.are_in_contact(:alder, :brine) and not world.are_in_contact(:brine, :dune)
  world.open(:ferry(:brine_dune))
  expect world.are_in_contact(:brine, :dune) and world.are_in_contact(:dune, :brine)
  expect not world.are_in_contact(:alder, :dune) and not world.are_in_contact(:dune, :dune)
  world.close(:ferry(:brine_dune))
  expect not world.are_in_contact(:brine, :dune)
}
