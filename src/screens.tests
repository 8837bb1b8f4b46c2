// Reads the parts of a screen from its text, for the tests.
import ./chart { Site }
import ./sounds { Habit, written }

pub fn single_spaced(text: Str) -> Text { text.words().list().join(" ") }

pub fn header_in(screen: Str) -> Text { single_spaced(screen.lines()[0]) }

// The news is between the map and the panels, on a screen of any size.
fn news_row(screen: Str) -> Size {
  panels_row = screen.lines().find_last_where(line => line.starts_with("╭")) else panic("no panel")
  panels_row - 1
}

pub fn map_in(screen: Str) -> Text { screen.lines()[1..news_row(screen)].join("\n") }
pub fn news_in(screen: Str) -> Text { screen.lines()[news_row(screen)].trim_end() }

pub fn key_line_in(screen: Str) -> Text { screen.lines().last() else panic("the screen is empty") }

// What the map has just under a village's name, at 80 columns, with some ground on either side.
pub fn caption_under(screen: Str, site: Site) -> Text {
  rows = map_in(screen).lines().map(row => row.pad_end(80).char_list())
  name_row = rows.find_where(row => written(row).contains(site.title)) else panic("it isn't shown")
  middle = site.x * 80 / 100
  written(rows[name_row + 1][middle - 5..=middle + 5])
}

// The number before " coins" in the first line that has `label`.
pub fn coins_beside(screen: Str, label: Str) -> Int? {
  line = screen.lines().first_where(line => line.contains(label)) else panic("no {label} is shown")
  (before, some(_)) = line.cut_text(" coins") else return none
  (try before.words().last()).to_int()
}

// The lines inside the last panel on the screen, from the ancestor's on, with single spaces.
pub fn history_in(screen: Str) -> List<Text> {
  inside = screen.lines()
    .filter(line => line.ends_with("│"))
    .map(line => line.cut_text("││").1 else line)
    .map(line => single_spaced(line.replace("│", " ")))
    .filter(line => not line.is_empty())

  copy inside[(inside.find_where(line => line.starts_with("Settlers")) else panic("no history"))..]
}

// The rows of the list of changes or of tongues, with single spaces.
pub fn list_in(screen: Str) -> List<Text> {
  screen.lines()
    .filter_map(line => line.cut_text("││").1)
    .map(row => single_spaced(row.replace("│", "").replace("▸", "▸ ")))
    .filter(row => not row.is_empty())
}

// Either it's whole, or it's a beginning and then an ellipsis.
pub fn is_shown_as(whole: Str, shown: Str) -> Bool {
  shown == whole or (shown.strip_suffix("…") is some(start) and whole.starts_with(start))
}

// Checks that `shown` ends in the habit's whole number, and returns the wording before that.
pub fn wording_in(shown: Str, habit: Habit) -> Text {
  number = if habit.number == 1 { "" } else { " ({habit.number})" }
  wording = shown.trim_suffix(number)
  expect shown.ends_with(number) and is_shown_as("{habit.change}", wording)
  wording
}
