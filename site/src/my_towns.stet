// What can be done from the list of the player's own towns.
import widgets/dialog
import widgets/toasts
import ./game

pub var is_listing = false

pub fn open_list() {
  game.cancel_drag()
  @is_listing = true
}

pub fn close_list() { @is_listing = false }

pub fn play(id: Text) {
  if game.open_own(id) {
    close_list()
  } else {
    toasts.show("That town can't be played as it is. Edit it to see why.", kind: :error)
  }
}

pub action delete(id: Text, title: Text) {
  skip if running

  if await dialog.confirm(
    "Delete “{title}”?",
    detail: "Its dials and stars go with it.",
    accept: "Delete",
    is_destructive: true,
  ) {
    game.delete(id)
  }
}
