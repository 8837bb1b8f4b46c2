import ./helpers { new_world }

test "no village's name, marks or caption are covered or off the edge, on a map of any size" {
  set_time_limit(120s)
  var world = new_world()
  for site in Site.all {
    world.open(:market(site))
    world.open(:school(site))
  }

  // The smallest terminal, of 60 by 20, leaves the map 9 rows.
  size = (each(60..=100), each(9, 10, 11, 12, 13, 16, 40))
  captions = Site.all.map(site => Caption { text: site.name.repeat(9), color: :usual })
  room = size.0 * caption_width / 100
  for selected in Site.all {
    var frame = Frame.new(size)
    draw(edit frame, world, selected, captions)
    drawn = frame.text()
    for site in Site.all {
      name = "{site.title} $ §"
      expect drawn.contains(if site == selected { "▸{name}◂" } else { name })
      expect drawn.contains(tui.truncate(captions[Int(site)].text, room))
    }
  }
}
