// The keys that work anywhere on the page. A dial's own keys are with the dial.
import widgets/shortcuts { Command }
import ./clock
import ./game
import ./refusal
import ./views/focus

pub type Order = hint | pause | undo | redo | cancel_drag | help

pub const all: List<Command<Order>> = [
  Command { id: :hint, label: "Hint", keys: "h" },
  Command { id: :pause, label: "Pause or drive", keys: "p" },
  Command { id: :undo, label: "Undo", keys: "mod+z" },
  Command { id: :redo, label: "Redo", keys: "mod+shift+z" },
  Command { id: :cancel_drag, label: "Put back a dragged dial", keys: "escape" },
  Command { id: :help, label: "How to play", keys: "?" },
]

pub var shows_help = false
var listener = shortcuts.Listener()

pub fn open_help() {
  game.cancel_drag()
  @shows_help = true
}

pub fn close_help() { @shows_help = false }

pub fn give_hint() {
  choice = game.ask_for_hint() else return
  refusal.drop()
  focus.go_to(choice)
}

pub fn press(key: KeyEvent) {
  order = @listener.press(key, all) else return
  match order {
    :hint => give_hint()
    :pause => clock.toggle()
    :undo => game.undo()
    :redo => game.redo()
    :cancel_drag => game.cancel_drag()
    :help => open_help()
  }
}
