// What can be done from the list of the player's own towns.
import page
import widgets/dialog
import widgets/toasts
import ./drag
import ./editing { Job }
import ./game
import ./rules/draft { Draft }
import ./rules/listing
import ./rules/plan { Plan }
import ./saves
import ./travel

pub var is_listing = false

pub fn open_list() {
  drag.cancel()
  @is_listing = true
}

pub fn close_list() { @is_listing = false }

pub fn play(id: Text) {
  if travel.go_to_town(id) {
    close_list()
  } else {
    toasts.show("That town can't be played as it is. Edit it to see why.", kind: :error)
  }
}

pub action delete(id: Text, title: Text) {
  skip if running

  if await dialog.confirm(
    "Delete “{title}”?",
    detail: "Its dials and stars go with it.",
    accept: "Delete",
    is_destructive: true,
  ) {
    saves.delete_town(id)
  }
}

fn open_editor(take job: Job) {
  close_list()
  editing.open(job)
}

fn build_from(plan: Plan) {
  open_editor(Job { title: "New town", id: page.uuid(), draft: Draft.of(plan), seen: none })
}

pub fn build_new() { build_from(draft.starter) }

pub fn copy_map() { build_from(Plan.of(game.map.title, game.town)) }

pub fn change(id: Text, stored: Plan) {
  open_editor(Job { title: "Edit town", id, draft: listing.draft_of(stored), seen: stored })
}
