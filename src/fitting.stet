// Fitting text to a narrow place. The widgets cut off a line's end, which is where its numbers are.
//
// Whether a text fits is measured in columns, by `tui.display_width`. Padding goes by characters,
// since `pad_start` and `pad_end` do. Every letter and sign of the game's own is one column wide,
// so the two differ only for a word's meaning, which may have any character.
import extra/tui
import ./sounds { Habit }

// Shortens `text` to fit in `room` columns with the whole of `kept` after it. At least the ellipsis
// is left, even if that's too wide.
pub fn shortened(text: Str, kept: Str, room: Int) -> Text {
  tui.truncate(text, max(room - tui.display_width(kept), 1)) + kept
}

test shortened {
  "began", " 925", 9 => "began 925"
  "began", " 925", 8 => "beg… 925"
  "began", " 925", 0 => "… 925"
}

// Shortens the wording of a habit's name, and keeps its number.
pub fn shortened_name(habit: Habit, room: Int) -> Text {
  shortened("{habit.change}", habit.suffix(), room)
}
