// A game's file on the disk: loading it, saving it, and checking that it still holds what it did.
// save_or_quit.stet asks the player the questions, and savefile.stet has the format.
import file_details
import io
import system
import ./savefile
import ./timeline { Moves, Timeline }

// The file that was last saved or loaded, what it held then, and the moves of that game.
pub data LastSave { name: Text, contents: Frozen<List<u8>>, moves: List<Moves> }

pub type SaveOutcome = saved(LastSave) | needs_name | needs_confirming | failed(io.Error)

fn LastSave.new(name: Str, take contents: List<u8>, timeline: Timeline) -> LastSave {
  LastSave { name, contents: Frozen.of(contents), moves: timeline.moves }
}

// `name` is the path as the player wrote it. The rest of a file isn't read unless it begins as a
// game does, since it could be of any size.
pub fn load(path: Path, name: Str) -> (Timeline, LastSave) {
  var input = io.reader(path)
  _ = input.fill(savefile.signature.size)
  if not input.buffered().starts_with(savefile.signature) { fail savefile.Flaw.not_a_game }
  contents = input.read_all()
  timeline = savefile.decode(contents)
  last_save = LastSave(name, contents, timeline)
  (timeline, last_save)
}

// `is_confirmed` is whether the player has agreed to replace a file of that name.
pub fn save(
  timeline: Timeline,
  name: Str,
  last_save: LastSave?,
  is_confirmed: Bool,
) -> SaveOutcome {
  claim never uses files except [files.read, io.save, io.save_new]

  // Unless the player has said yes, it replaces only what this game last saved or loaded.
  claim before io.save(target, _, _) {
    is_confirmed
      or io.stat(target) returned none
      or (last_save is some(last) and was_read(target, last.contents))
  }

  // It writes to the file that the player named, and to no other.
  claim before io.save(target, _, _) { target == system.any_path(name) }
  claim before io.save_new(target, _, _) { target == system.any_path(name) }

  if name.is_empty() { return :needs_name }

  (path, contents) = (path_of(name), savefile.encode(timeline))
  may_replace = is_confirmed or (last_save is some(last) and last.allows_replacing(name))

  // Either way of writing leaves an earlier file whole until the new one is.
  (if may_replace { io.save(path, contents) } else { io.save_new(path, contents) }) catch e {
    return if e.reason is :exists and not may_replace { :needs_confirming } else { :failed(e) }
  }

  :saved(LastSave(name, contents, timeline))
}

// Whether `name` leads to this file, and nothing but this save would be lost with it.
fn LastSave.allows_replacing(self, name: Str) -> Bool {
  // The name may be spelled another way. If there's no telling, the player will be asked.
  path = path_of(name)
  is_same_file = io.is_same_file(path_of(@name), path) catch _ { false }
  (is_same_file and holds(path, @contents)) or (name == @name and is_dangling_link(path))
}

// Whether the game is as it was last saved or loaded, and that file still holds what it did then.
pub fn is_on_disk(timeline: Timeline, last_save: LastSave?) -> Bool {
  claim if result {
    last_save is some(last)
      and last.moves == timeline.moves
      and was_read(system.any_path(last.name), last.contents)
  }

  last = last_save else return false

  // The same moves give the same game, so it doesn't matter what was played and lost in between.
  last.moves == timeline.moves and holds(path_of(last.name), last.contents)
}

// The player typed the name, so it may lead anywhere.
fn path_of(name: Str) -> Path { system.any_path(name) }

// A link to a file can outlast it, and `io.save_new` would take that for a file.
fn is_dangling_link(path: Path) -> Bool {
  (io.exists(path) and io.stat(path) is none) catch _ { false }
}

// Whether it's an ordinary file with just these contents. One that can't be read isn't. This never
// waits for a pipe, or reads on through a larger file.
fn holds(path: Path, contents: [u8]) -> Bool {
  file = file_details.open_regular_file(path) catch _ { return false }
  found = file.read_all(max_bytes: contents.size) catch _ { return false }
  found == contents
}

// This call has read the whole of an ordinary file at `path`, and found just these contents.
spec fn was_read(path: Path, contents: [u8]) -> Bool {
  any file_details.open_regular_file(opened) returned file {
    opened == path and any io.File.read_all(source, _) returned found {
      source.name == file.name and found == contents
    }
  }
}
