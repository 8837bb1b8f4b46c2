// Draws the lines that say which keys a screen or a dialog takes.
import extra/term_ui as ui
import extra/tui { Run, Style }

pub const key_style = Style { color: :cyan, bold: true }
const gap = "  "

// Each pair is a key and what it does.
pub fn key_line(keys: [(Str, Str)]) {
  var runs = List<Run>()
  for (key, action) in keys {
    runs.push(Run { text: key, style: key_style })
    runs.push(Run { text: " {action}{gap}", style: Style { dim: true } })
  }

  tui.trim_row_end(edit runs)
  ui.styled_text(runs, wraps: false)
}

// Shows as many of the first `keys` as leave room for those that are `kept`. Returns whether that's
// all of them.
pub fn fitted_key_line(keys: [(Str, Str)], kept: [(Str, Str)]) -> Bool {
  var count = keys.size
  ui.with_size(height: :fixed(1), (columns, _) => {
    var width = keys.sum(entry_width) + kept.sum(entry_width) - tui.display_width(gap)
    while count > 0 and width > columns {
      count -= 1
      width -= entry_width(keys[count])
    }

    key_line(keys[..count] + kept)
  })

  count == keys.size
}

// This includes the gap, which a line's last entry doesn't have.
fn entry_width(entry: (Str, Str)) -> Int {
  (key, action) = entry
  tui.display_width("{key} {action}{gap}")
}

// Writes more keys on the lower border of the panel that's just above the key line. Call it right
// after that line: nothing fits below it, so the overlay goes above.
pub fn keys_on_border(keys: [(Str, Str)]) {
  ui.overlay(:below, () => ui.row(() => {
    ui.label("╰ ")
    key_line(keys)
    ui.label(" ")
  }))
}
