// What can be done from the list of the player's own towns.
import page
import widgets/dialog
import widgets/toasts
import ./drag
import ./game
import ./rules/draft
import ./rules/own_town { OwnTown }
import ./rules/plan { Plan }
import ./saves
import ./travel

// The editor's heading, the plan that it starts from, and the id that the town will be saved under.
pub data Job { heading: Text, plan: Plan, id: Text }

pub var is_listing = false
pub var job: Job? = none

// The game is drawn afresh after the editor, and then has to take back the focus.
pub var has_left_editor = false

pub fn open_list() {
  drag.cancel()
  @is_listing = true
}

pub fn close_list() { @is_listing = false }

pub fn play(id: Text) {
  if travel.go_to_town(id) {
    close_list()
  } else {
    toasts.show("That town can't be played as it is. Edit it to see why.", kind: :error)
  }
}

pub action delete(id: Text, title: Text) {
  skip if running

  if await dialog.confirm(
    "Delete “{title}”?",
    detail: "Its dials and stars go with it.",
    accept: "Delete",
    is_destructive: true,
  ) {
    saves.delete_town(id)
  }
}

fn open_editor(heading: Str, plan: Plan, id: Text) {
  close_list()
  @job = Job { heading, plan, id }
}

pub fn build_new() { open_editor("New town", draft.starter, page.uuid()) }

pub fn copy_map() {
  open_editor("New town", Plan.of(game.map.title, game.town), page.uuid())
}

pub fn change(id: Text, plan: Plan) { open_editor("Edit town", plan, id) }

pub fn close_editor() {
  @job = none
  @has_left_editor = true
}

pub action save(job: Job, built: OwnTown) {
  skip if running

  // The town may be edited again while a question is open, and that edit needs one of its own.
  loop {
    stored = saves.shelf.towns.get(job.id)?.plan
    is_edited = saves.shelf.is_edited(job.id, job.plan)
    is_cleared = saves.shelf.would_clear(job.id, built.plan)
    if (is_edited or is_cleared) and not await ask_to_save(is_edited, is_cleared) { return }
    if saves.keep_town(job.id, built, stored) { break }
  }

  travel.go_to_town_just_saved(job.id)
  close_editor()
}

fn ask_to_save(is_edited: Bool, is_cleared: Bool) -> Bool {
  (title, detail) = if is_edited {
    also = if is_cleared { ", and clears its dials and stars" } else { "" }
    (
      "Replace the other edit?",
      "This town has been edited elsewhere since you opened it. Saving puts your whole draft in its place{also}.",
    )
  } else {
    (
      "Clear this town's dials and stars?",
      Text("More than its title and names have changed, so it starts afresh."),
    )
  }

  await dialog.confirm(
    title,
    detail: detail,
    accept: if is_cleared { "Save and clear" } else { "Save and replace" },
    decline: "Keep editing",
    is_destructive: true,
  )
}
