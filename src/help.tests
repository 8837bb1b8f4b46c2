import ./playing { Player, page_end }

test "the help can be read to its end" {
  var player = Player()
  expect player.press("?").contains("How to play") and player.press(page_end).contains("the catch")
  expect player.press("?").contains("▸Alder◂")
}

test "the help says what a change's number means" {
  var player = Player()
  expect player.press("?" + page_end).contains("A number after a change means")
}

test "the help teaches looking back, playing on and saving, and gives the seed" {
  screen = Player().press("?")
  expect screen.contains(each("seed is 7", ", . < >", "Play on from", "Save the whole game"))
}

test "the help teaches taking back, and still has every key on its first screen" {
  screen = Player().press("?")
  expect screen.contains("u            Take back this year's moves")
    and screen.contains("--load FILE")
}
