// The keys that play the game.
import widgets/shortcuts { Command }
import ./focus
import ./game
import ./pace

pub type Move = ring | pause | step | hurry

pub const commands: List<Command<Move>> = [
  Command { id: Move.ring, label: "Ring the bell", keys: "space" },
  Command { id: Move.pause, label: "Pause or resume", keys: "p" },
  Command { id: Move.step, label: "Step ten minutes", keys: "right" },
  Command { id: Move.hurry, label: "Hurry to midnight", keys: "h" },
]

var listener = shortcuts.Listener()

// Returns whether the game took the key.
pub fn press(event: KeyEvent) -> Bool {
  // A key that's held down would otherwise spend each day's ring on the stroke of midnight.
  if event.repeat and event.key is " " | "Enter" {
    event.prevent_default()
    return true
  }

  if shortcuts.keys_of(event) is some("tab" | "shift+tab") { focus.note_tab() }
  if event.key == " " and focus.is_on_button_that_takes_space() { return false }
  if not pace.is_under_way { return false }
  move = @listener.press(event, commands) else return false
  if event.repeat and move != :step { return true }
  match move {
    :ring => game.ring()
    :pause => game.start_or_pause()
    :step => game.step()
    :hurry => game.toggle_hurry()
  }

  true
}
