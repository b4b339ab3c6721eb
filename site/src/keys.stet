// The page's keys: what they're called, what they do, and where they work.
import widgets/shortcuts { Command }
import ./state/clock
import ./state/edits
import ./state/overlay
import ./state/rewind
import ./state/session

pub type Shortcut = play_or_pause | advance_one_second | switch_method | help

pub const commands: List<Command<Shortcut>> = [
  Command { id: :play_or_pause, label: "Play or pause", keys: "p" },
  Command { id: :advance_one_second, label: "Step on by one second", keys: "s" },
  Command { id: :switch_method, label: "Switch the dispatch method", keys: "d" },
  Command { id: :help, label: "Show this help", keys: "?" },
]

fn run(shortcut: Shortcut) {
  // A key can get past the comparison's dialog, from a toast that's showing above it.
  if overlay.shown == :comparison { return }

  // The method to switch from is the one at the time that she has chosen.
  rewind.finish()
  match shortcut {
    :play_or_pause => clock.play_or_pause()
    :advance_one_second => clock.advance_one_second()
    :switch_method =>
      edits.make(:method(if session.settings.method == :buttons { :keypads } else { :buttons }))
    :help => overlay.show_help()
  }
}

var listener = shortcuts.Listener()

// This hears a key anywhere on the page, but leaves a text field or a select its letters.
pub fn press(event: KeyEvent) {
  if @listener.press(event, commands) is some(shortcut) { run(shortcut) }
}

// A parking floor is a select, but there the letters belong to the page.
pub fn press_on_parking_floor(event: KeyEvent) {
  if chooses_an_option(event) {
    // The floors that she passes then fall in one second, and replace each other.
    clock.pause()
  } else if types_a_character(event) {
    // The browser would choose the next floor whose name starts with it.
    event.prevent_default()
    pressed = shortcuts.keys_of(event)
    if commands.first_where(it => it.keys == pressed) is some(command) { run(command.id) }
  }
}

fn chooses_an_option(event: KeyEvent) -> Bool {
  event.key.starts_with("Arrow") or event.key is "Home" | "End" | "PageUp" | "PageDown"
}

// Space doesn't count, since it opens a select's menu.
fn types_a_character(event: KeyEvent) -> Bool {
  event.key.char_count() == 1 and event.key != " " and not (event.ctrl or event.alt or event.meta)
}
