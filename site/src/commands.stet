// The keys that work anywhere on the page. A dial's own keys are with the dial.
import widgets/shortcuts { Command }
import ./clock
import ./drag
import ./hints
import ./turns

pub type Order = hint | pause | undo | redo | cancel_drag | help

pub const all: List<Command<Order>> = [
  Command { id: :hint, label: "Hint", keys: "h" },
  Command { id: :pause, label: "Pause or drive", keys: "p" },
  Command { id: :undo, label: "Undo", keys: "mod+z" },
  Command { id: :redo, label: "Redo", keys: "mod+shift+z" },
  Command { id: :cancel_drag, label: "Put back a dragged dial", keys: "escape" },
  Command { id: :help, label: "How to play", keys: "?" },
]

pub var shows_help = false
var listener = shortcuts.Listener()

pub fn open_help() {
  drag.cancel()
  @shows_help = true
}

pub fn close_help() { @shows_help = false }

pub fn press(key: KeyEvent) {
  order = @listener.press(key, all) else return
  match order {
    :hint => hints.give()
    :pause => clock.toggle()
    :undo => turns.undo()
    :redo => turns.redo()
    :cancel_drag => drag.cancel()
    :help => open_help()
  }
}
