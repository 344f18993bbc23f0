// The keyboard's shortcuts, and the keys that a control keeps for itself.
import widgets/shortcuts { Command }

pub type Order = nudge(degrees: Int, power: Int) | throw | undo | cancel

pub const commands: List<Command<Order>> = [
  Command { id: :nudge(-2, 0), label: "Aim counterclockwise", keys: "left" },
  Command { id: :nudge(2, 0), label: "Aim clockwise", keys: "right" },
  Command { id: :nudge(0, 2), label: "More power", keys: "up" },
  Command { id: :nudge(0, -2), label: "Less power", keys: "down" },
  Command { id: :throw, label: "Throw", keys: "space" },
  Command { id: :undo, label: "Undo", keys: "z" },
  Command { id: :cancel, label: "Cancel a pull", keys: "escape" },
]

pub type MakerOrder = nudge(right: Int, down: Int) | remove

pub const maker_commands: List<Command<MakerOrder>> = [
  Command { id: :nudge(-1, 0), label: "Move left", keys: "left" },
  Command { id: :nudge(1, 0), label: "Move right", keys: "right" },
  Command { id: :nudge(0, -1), label: "Move up", keys: "up" },
  Command { id: :nudge(0, 1), label: "Move down", keys: "down" },
  Command { id: :remove, label: "Remove the peg", keys: "delete" },
  Command { id: :remove, label: "Remove the peg", keys: "backspace" },
]

// A slider or a choice that has the focus moves by the arrow keys, in place of the shortcuts.
pub fn keep_arrows(event: KeyEvent) {
  if event.key.starts_with("Arrow") { event.stop_propagation() }
}

// A button that has the focus is pressed by Space, in place of a throw.
pub fn keep_space(event: KeyEvent) {
  if event.key == " " and not event.target_is_self { event.stop_propagation() }
}
