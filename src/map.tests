import ./helpers { new_world }
import ./playing { Player, down }
import ./screens { caption_under, map_in }
import ./sounds { written }
import ./vocabulary { is_letter }

test "no village's name, marks or caption are covered or off the edge, on a map of any size" {
  set_time_limit(120s)
  var world = new_world()
  for site in Site.all {
    world.open(:market(site))
    world.open(:school(site))
  }

  // The smallest terminal, of 60 by 20, leaves the map 9 rows.
  size = (each(60..=100), each(9, 10, 11, 12, 13, 16, 40))
  captions = Site.all.map(site => Caption { text: site.name.repeat(9), color: :usual })
  room = size.0 * caption_width / 100
  for selected in Site.all {
    var frame = Frame.new(size)
    draw(edit frame, world, selected, captions)
    drawn = frame.text()
    for site in Site.all {
      name = "{site.title} $ §"
      expect drawn.contains(if site == selected { "▸{name}◂" } else { name })
      expect drawn.contains(tui.truncate(captions[Int(site)].text, room))
    }
  }
}

test "the map shows the chosen word in every village" {
  var player = Player(word_file: "water = tapu\nfish = ika")
  expect map_in(player.press()).count(" tapu") == 10
  expect map_in(player.press(down)).count(" ika") == 10

  screen = map_in(player.press("n".repeat(150)))
  for site in Site.all {
    expect screen.contains(site.title)
    expect screen.contains(" {written(player.app.game().world.word(site, 1).spelling)}")
  }
}

test "each village's word is under its own name" {
  var player = Player(year: 750), most_spellings = 0
  for meaning in 1..=10 {
    screen = player.press(down)
    said = Site.all.map(site => written(player.app.game().world.word(site, meaning).spelling))
    captions = Site.all.map(site => caption_under(screen, site).char_list())
    expect captions.map(caption => written(caption.filter(is_letter))) == said
    most_spellings = max(most_spellings, Set.of(said).size)
  }

  expect most_spellings > 3
}

test "markets and schools are marked on the map, and one that's too dear is refused" {
  var player = Player()
  expect player.press("m").contains("▸Alder $◂")
  expect player.press("s").contains("A school in Alder costs 30 coins, and you have 10.")
  expect player.press("nnnns").contains("▸Alder $ §◂")
  expect player.press("m").contains("The market in Alder has closed.")
  player.wait(4s)
  expect not player.press().contains("has closed")
}
