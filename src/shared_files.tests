// Two players share two files, which someone else meddles with too.
import io
import system { FakeDisk }
import extra/term_ui as ui
import ./playing { Player, clear_input, escape }
import ./save_or_quit { year_saved_in }

with Fs, Disk, FileInfo, FileControl = FakeDisk.new()

type Seat = first | second
type Slot = a | b

type Deed =
  | play(Seat)
  | save(Seat, Slot, says_yes: Bool)
  | quit(Seat)
  | remove(Slot)
  | copy_over(from: Slot, to: Slot)
  | alter_last_byte(Slot)
  | lengthen(Slot)
  | cut_short(Slot)

type Deeds = List<Deed> where it.size <= 16

// What a player last saved, and the year that it has.
data Kept { name: Text, contents: List<u8>, year: Int }

fn Player.save_as(edit self, name: Str, says_yes: Bool, edit kept: Kept?) {
  before = copy Fs.files
  is_own = kept is some(last) and last.name == name and before.get(name) == last.contents
  asks = @press("w{clear_input}{name}\r").contains("Replace the file?")
  expect asks == (before.has(name) and not is_own)
  if asks {
    _ = @press(if says_yes { "y" } else { "n" })
  }

  if asks and not says_yes {
    expect Fs.files == before
    return
  }

  year = @app.game().world.year
  expect year_saved_in(name) == year
  kept = Kept { name, contents: Fs.files[name], year }
}

// If the player quits, the game goes on in a new session.
fn Player.try_quitting(edit self, kept: Kept?) {
  is_kept = kept is some(last)
    and last.year == @app.game().world.year
    and Fs.files.get(last.name) == last.contents
  asks = @press("q").contains("w save and quit")
  expect @session.has_quit() == is_kept and asks != is_kept
  if asks { _ = @press(escape) } else { @session = ui.Session.new((80, 24)) }
}

fn meddle_with(slot: Slot, altered: fn([u8]) -> List<u8>) {
  contents = copy Fs.files.get(slot.name) else return
  if not contents.is_empty() { Fs.write_file(slot.name, altered(contents)) }
}

test "whatever happens to the files, a player is asked just when something could be lost" (
  deeds: Deeds,
) {
  set_time_limit(120s)
  var players = [Player(), Player()], kept: [Kept?; 2] = [none, none]
  opening: List<Deed> = [:save(:first, :a, true), :save(:second, :a, true)]
  closing: List<Deed> = [
    :play(:first),
    :save(:first, :a, false),
    :save(:second, :a, false),
    :quit(:first),
    :quit(:second),
  ]
  for deed in opening + deeds + closing {
    match deed {
      :play(seat) => _ = players[Int(seat)].press("n")
      :save(seat, slot, says_yes) =>
        players[Int(seat)].save_as(slot.name, says_yes, edit kept[Int(seat)])
      :quit(seat) => players[Int(seat)].try_quitting(kept[Int(seat)])
      :remove(slot) => io.remove("./{slot.name}")
      :copy_over(from, to) => if Fs.files.has(from.name) {
        Fs.write_file(to.name, copy Fs.files[from.name])
      }
      :alter_last_byte(slot) => meddle_with(slot, had => had[..had.size - 1] + [~had[had.size - 1]])
      :lengthen(slot) => meddle_with(slot, had => concat([had, "\n"]))
      :cut_short(slot) => meddle_with(slot, had => copy had[..had.size - 1])
    }
  }
}
