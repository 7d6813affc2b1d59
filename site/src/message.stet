// What the viewer is told in a toast, when a command can't do all that was asked.
import ./rules/jukebox { Shortfall }
import ./tools { Refusal }

// A tool can refuse a stroke, and Undo can fall short.
pub type Message = refused(Refusal) | fell_short(Shortfall)

pub fn Message.text(self) -> Str {
  match self {
    :refused(:no_room) => "A rail needs a longer stretch of open wall."
    :refused(:no_rail) => "An arm needs a rail to stand on."
    :refused(:rail_is_full) => "That rail has no room for another arm."
    :fell_short(:rail) => "A rail can't come back, as a newer one is in its way."
    :fell_short(:arm) => "That arm can't come back, as its rail is now full."
    :fell_short(:disc) => "Not every disc can come back, as things have moved on since."
  }
}
