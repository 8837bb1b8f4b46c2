// Draws the islands, the ferries between them, and a caption for each village.
import math { pi }
import extra/tui { Color, Frame, Style }
import ./chart { Lane, Site }
import ./fitting { shortened }
import ./world { World, years_per_turn }

// What's written under a village's name, and on what color. `kept` follows the text, and stays
// whole where that's shortened.
pub data Caption { text: Text, kept: Text = "", color: Color }

table Ground | color: Color {
  deep       | :numbered(17)
  shallow    | :numbered(24)
  beach      | :numbered(180)
  grass      | :numbered(29)
}

// The land around a village, as fractions of the map's width and height.
const land_width = 0.092
const land_height = 0.19

// A caption can take this percentage of the map's width without touching the next.
const caption_width = 14

// Land lies around each village, and around the middle of each footpath.
const hills: List<(F64, F64)> = Site.all.flat_map(site => {
  Site.all[Int(site)..]
    .filter(other => other.island == site.island)
    .map(other => (F64(site.x + other.x) / 200.0, F64(site.y + other.y) / 200.0))
})

// x and y are fractions of the map's width and height.
fn ground_at(x: F64, y: F64) -> Ground {
  var nearest = F64.infinity()
  for (hill_x, hill_y) in hills {
    (across, down) = ((x - hill_x) / land_width, (y - hill_y) / land_height)
    nearest = min(nearest, (across * across + down * down).sqrt())
  }

  ragged =
    nearest + 0.07 * (pi * (17.0 * x + 5.0 * y)).sin() + 0.05 * (pi * (29.0 * x - 9.0 * y)).sin()
  if ragged < 0.8 { return :grass }
  if ragged < 0.97 { return :beach }
  if ragged < 1.2 { :shallow } else { :deep }
}

// A cell is two pixels, one above the other.
fn grounds_in(frame: Frame, column: Int, row: Int) -> (Ground, Ground) {
  x = (F64(column) + 0.5) / F64(frame.columns)
  (
    ground_at(x, (F64(row) + 0.25) / F64(frame.rows)),
    ground_at(x, (F64(row) + 0.75) / F64(frame.rows)),
  )
}

// The cell in the middle of a village's caption.
fn position(frame: Frame, site: Site) -> (Int, Int) {
  (site.x * frame.columns / 100, (site.y * frame.rows + 50) / 100)
}

// There's one caption for each village.
pub fn draw(edit frame: Frame, world: World, selected: Site, captions: [Caption]) {
  draw_ground(edit frame)
  for lane in Lane.all { draw_lane(edit frame, world, lane) }
  for site in Site.all {
    draw_village(edit frame, world, site, site == selected, captions[Int(site)])
  }
}

fn draw_ground(edit frame: Frame) {
  for row in 0..frame.rows {
    for column in 0..frame.columns {
      (upper, lower) = grounds_in(frame, column, row)
      if upper == lower {
        frame.put(column, row, " ", Style { background: upper.color })
      } else {
        frame.put(column, row, "▀", Style { color: upper.color, background: lower.color })
      }
    }
  }
}

// The cells of a lane that are over water, from its west end.
fn crossing(frame: Frame, lane: Lane) -> List<(Int, Int)> {
  (west_column, west_row) = position(frame, lane.west)
  (east_column, east_row) = position(frame, lane.east)
  (across, down) = (east_column - west_column, east_row - west_row)
  steps = max(max(across.abs(), down.abs()), 1)
  cells = List.filled_by(steps, step => {
    (west_column + across * step / steps, west_row + (2 * down * step - steps).ceil_div(2 * steps))
  })

  cells.filter(
    ((column, row)) => grounds_in(frame, column, row) is (:deep | :shallow, :deep | :shallow)
  )
}

fn put_on_water(edit frame: Frame, cell: (Int, Int), text: Str, color: Color) {
  (water, _) = grounds_in(frame, cell.0, cell.1)
  frame.put(cell.0, cell.1, text, Style { color, background: water.color })
}

fn draw_lane(edit frame: Frame, world: World, lane: Lane) {
  cells = crossing(frame, lane)
  if not world.has(:ferry(lane)) {
    for cell in cells { put_on_water(edit frame, cell, "·", :numbered(110)) }
    return
  }

  for cell in cells { put_on_water(edit frame, cell, "•", :numbered(159)) }
  if cells.is_empty() { return }

  // The boat goes back and forth, a cell in each turn.
  leg = (world.year / years_per_turn + Int(lane)) % (2 * cells.size)
  put_on_water(edit frame, cells[min(leg, 2 * cells.size - 1 - leg)], "▲", :numbered(231))
}

fn draw_village(edit frame: Frame, world: World, site: Site, is_selected: Bool, caption: Caption) {
  (_, row) = position(frame, site)
  var name = "{site.title}"
  if world.has(:market(site)) { name.add(" $") }
  if world.has(:school(site)) { name.add(" §") }
  if is_selected {
    put_label(edit frame, site, row - 1, "▸{name}◂", Style {
      color: :numbered(16),
      background: :numbered(226),
      bold: true,
    })
  } else {
    put_label(edit frame, site, row - 1, name, Style {
      color: :numbered(231),
      background: Ground.grass.color,
      bold: true,
    })
  }

  room = frame.columns * caption_width / 100
  padded = " {caption.text}{caption.kept} "
  text = if tui.display_width(padded) <= room {
    padded
  } else {
    shortened(caption.text, caption.kept, room)
  }

  put_label(edit frame, site, row, text, Style { color: :numbered(16), background: caption.color })
}

// Centers the text on the village, as far as that keeps it to the village's own half of its island.
fn put_label(edit frame: Frame, site: Site, row: Int, text: Str, style: Style) {
  (column, _) = position(frame, site)
  width = tui.display_width(text)
  var start = column - width / 2
  if Site.all.first_where(other => site.has_path_to(other)) is some(neighbor) {
    (neighbor_column, _) = position(frame, neighbor)
    east_half = (column + neighbor_column) / 2 + 1
    start = if column < neighbor_column {
      min(start, east_half - width)
    } else {
      max(start, east_half)
    }
  }

  frame.put(start, row, text, style)
}
