// A notice answers the player's last key, in place of the news. This module says how it reads, and
// decides when it goes.
import extra/term_ui as ui

const time_shown = 3s

pub type Notice =
  | plain(Text)
  | move_made(Text)  // The move can still be taken back.
  | in_past          // The key only works in the present.

pub Notice is Shown {
  fn text(self) -> Text {
    match self {
      :plain(text) | :move_made(text) => text
      :in_past => "This is the past. Press r to play on from here."
    }
  }
}

// How it reads where there's room.
pub fn Notice.with_hint(self) -> Text {
  if self is :move_made(_) { "{self} Press u to take it back." } else { "{self}" }
}

// What made a turn pass.
pub type Mover = key | clock

// All that can end or alter a notice, apart from a newer one.
pub type Happening =
  | time_up
  | year_chosen  // The player went back or forward, or played on from an earlier year.
  | past_turn(mover: Mover, reaches_present: Bool)
  | new_turn

// Returns none if the notice goes.
fn Notice.after(self, happening: Happening) -> Notice? {
  match happening {
    :time_up | :year_chosen | :past_turn(:key, _) => none
    :past_turn(:clock, reaches_present) if reaches_present and self is :in_past => none
    :past_turn(:clock, _) => self
    :new_turn => if self is :move_made(text) { Notice.plain(text) } else { self }
  }
}

pub type NoticeBoard {
  pub readonly notice: Notice? = none,
  // Tells a notice from earlier ones, even those that read the same.
  posts: Int = 0,
}

pub fn NoticeBoard.new() -> NoticeBoard { NoticeBoard {} }

pub fn NoticeBoard.post(edit self, take notice: Notice) {
  @notice = notice
  @posts += 1
}

pub fn NoticeBoard.update(edit self, happening: Happening) { @notice = @notice?.after(happening) }

// Each notice has a timer of its own. It runs while the map's page goes on calling this, and starts
// afresh after another page.
pub fn NoticeBoard.run_timer(edit self) {
  if @notice is not none and ui.after("notice {@posts}", time_shown) { @update(:time_up) }
}
