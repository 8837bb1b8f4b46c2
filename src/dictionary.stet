// All hundred words, side by side in as many villages as fit.
import extra/term_ui as ui
import extra/tui { Style }
import ./app { App }
import ./chart { Site, site_count }
import ./sounds { written }
import ./vocabulary { Meaning, word_count }

const column_width = 11

// The meaning and the ancestor come before the villages.
const leading_columns = 2

pub fn page(edit app: App) {
  ui.panel("Dictionary", height: :fill, () => ui.with_size((width, _) => {
    shown = (width / (column_width + 1) - leading_columns).clamp(1, site_count)
    first = (Int(app.site) - shown / 2).clamp(0, site_count - shown)
    sites = Site.all[first..first + shown]
    names = sites.map(site => if site == app.site { "▸{site.title}◂" } else { "{site.title}" })
    var titles: List<Text> = ["Meaning", "Settlers"]
    titles.append(names)
    columns = titles.map(title => ui.TableColumn { title })
    app.meaning = ui.table_list("words", columns, word_count, app.meaning, (meaning, column) => {
      cell(app, meaning, column, sites)
    })
  }))
}

// A word that's still as the settlers said it is dim.
fn cell(app: App, meaning: Meaning, column: Size, sites: [Site]) {
  entry = app.game().world.vocabulary[meaning]
  match column {
    0 => ui.label(entry.meaning, style: Style { color: :cyan })
    1 => ui.label(written(entry.spelling))
    else => {
      spelling = app.game().world.word(sites[column - leading_columns], meaning).spelling
      ui.label(written(spelling), style: Style { dim: spelling == entry.spelling })
    }
  }
}
