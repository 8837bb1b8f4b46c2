import ./playing { Player, left, page_end }

test "the dictionary has the chosen village's words, and puts one on the map" {
  var player = Player(word_file: "water = tapu\nfish = ika")
  screen = player.press("n".repeat(150) + "\td" + left)
  said = written(player.app.game().world.word(:jetty, 1).spelling)
  expect screen.contains("▸Jetty◂") and not screen.contains("Alder")
  expect screen.lines()
    .any(line => line.contains("fish") and line.contains(" ika ") and line.contains(said))
  expect player.press(page_end + "\r").contains("“goodbye” is ")
}
