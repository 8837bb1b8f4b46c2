// What the map says about each village.
import extra/tui { Color }
import ./app { App }
import ./chart { Site, site_count }
import ./map { Caption }
import ./sounds { written }

const group_colors: [u8; site_count] = [230, 153, 218, 157, 222, 183, 123, 216, 252, 191]

// Villages that have something in common share the color of the westernmost.
fn group_color(first: Site) -> Color { :numbered(group_colors[Int(first)]) }

pub fn word_captions(app: App) -> List<Caption> {
  spellings = Site.all.map(site => written(app.game.world.word(site, app.meaning).spelling))
  spellings.map(text => {
    first = spellings.find(text) else panic("it came from that list")
    Caption { text, color: group_color(Site.all[first]) }
  })
}
