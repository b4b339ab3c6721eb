// The keyboard's shortcuts.
import widgets/shortcuts { Command }

pub type Shortcut = play_or_pause | step | switch_method | help

pub const commands: List<Command<Shortcut>> = [
  Command { id: :play_or_pause, label: "Play or pause", keys: "p" },
  Command { id: :step, label: "Step on by one second", keys: "s" },
  Command { id: :switch_method, label: "Switch the dispatch method", keys: "d" },
  Command { id: :help, label: "Show this help", keys: "?" },
]
