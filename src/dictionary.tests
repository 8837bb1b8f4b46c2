import ./playing { Player, left, page_end, right }
import ./screens { single_spaced }

// The titles of the columns, and then each word's row, with single spaces.
fn rows_in(screen: Str) -> List<Text> {
  screen.lines()[2..].map(line => single_spaced(line.replace("│", " ").replace("┃", " ")))
}

test "the dictionary has the chosen village's words, and puts one on the map" {
  var player = Player(word_file: "water = tapu\nfish = ika")
  screen = player.press("n".repeat(150) + "\td" + left)
  said = written(player.app.game().world.word(:jetty, 1).spelling)
  expect screen.contains("▸Jetty◂") and not screen.contains("Alder")
  expect screen.lines()
    .any(line => line.contains("fish") and line.contains(" ika ") and line.contains(said))
  expect player.press(page_end + "\r").contains("“goodbye” is ")
}

test "the dictionary has as many villages as fit, around the chosen one" {
  var player = Player(year: 1000)
  expect rows_in(player.press("d"))[0] == "Meaning Settlers ▸Alder◂ Brine Cairn Dune"
  expect rows_in(player.press(right.repeat(4)))[..2]
    == ["Meaning Settlers Cairn Dune ▸Eddy◂ Fern", "water lošo nöž alož arož naož"]

  player.session.resize((60, 20))
  expect rows_in(player.press(right.repeat(5)))[0] == "Meaning Settlers Inlet ▸Jetty◂"
}
