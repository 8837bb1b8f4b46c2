// Saving a game: checking its file, and writing it.
import file_details
import io
import system
import ./app { App, SaveRequest }
import ./save_or_quit { quit_or_ask, report }
import ./savefile

// Whether the game is as it was last saved or loaded, and that file still holds what it did then.
pub fn is_on_disk(app: App) -> Bool {
  claim if result {
    app.last_save is some(last)
      and last.moves == app.timeline.moves
      and was_read(system.any_path(last.name), last.contents)
  }

  last = app.last_save else return false

  // The same moves give the same game, so it doesn't matter what was played and lost in between.
  last.moves == app.timeline.moves and holds(path_of(last.name), last.contents)
}

// The player typed the name, so it may lead anywhere.
fn path_of(name: Str) -> Path { system.any_path(name) }

// Whether it's an ordinary file with just these contents. One that can't be read isn't. This never
// waits for a pipe, or reads on through a larger file.
fn holds(path: Path, contents: [u8]) -> Bool {
  file = file_details.open_regular_file(path) catch _ { return false }
  found = file.read_all(max_bytes: contents.size) catch _ { return false }
  found == contents
}

// The name may be spelled another way. If there's no telling, the player will be asked.
fn is_last_file_unchanged(app: App, path: Path) -> Bool {
  last = app.last_save else return false
  (io.is_same_file(path_of(last.name), path) catch _ { false }) and holds(path, last.contents)
}

// A link to the file can outlast it, and `io.save_new` would take that for a file.
fn is_link_to_lost_file(app: App, name: Str) -> Bool {
  path = path_of(name)
  (app.last_save?.name == name and io.exists(path) and io.stat(path) is none) catch _ { false }
}

// This call has read the whole of an ordinary file at `path`, and found just these contents.
spec fn was_read(path: Path, contents: [u8]) -> Bool {
  any file_details.open_regular_file(opened) returned file {
    opened == path and any io.File.read_all(source, _) returned found {
      source.name == file.name and found == contents
    }
  }
}

// Either way of writing leaves an earlier file whole until the new one is.
pub fn save(edit app: App, request: SaveRequest, is_confirmed: Bool) {
  claim never uses files except [files.read, io.save, io.save_new]

  // Unless the player has said yes, it replaces only what this game last saved or loaded.
  claim before io.save(target, _, _) {
    is_confirmed
      or io.stat(target) returned none
      or ((old app).last_save is some(last) and was_read(target, last.contents))
  }

  // It writes to the file that the player named, and to no other.
  claim before io.save(target, _, _) { target == system.any_path(request.name) }
  claim before io.save_new(target, _, _) { target == system.any_path(request.name) }

  if request.name.is_empty() {
    return report(edit app, "Can't save: the file needs a name.")
  }

  (path, file) = (path_of(request.name), savefile.encode(app.timeline))
  may_replace =
    is_confirmed or is_last_file_unchanged(app, path) or is_link_to_lost_file(app, request.name)
  (if may_replace { io.save(path, file) } else { io.save_new(path, file) }) catch e {
    if e.reason is :exists and not may_replace {
      app.dialog = :replacing(request)
    } else {
      // The reason comes first, since a long name would push it off the screen.
      report(edit app, "Can't save: {e.reason} ({request.name}).")
    }

    return
  }

  app.mark_saved(request.name, file)
  report(edit app, "Saved as {request.name}.")
  if request.then_quits { quit_or_ask(edit app) }
}
