// The town that's in the editor, and saving it.
import widgets/dialog
import ./rules/draft { Draft }
import ./rules/own_town { OwnTown }
import ./rules/plan { Plan }
import ./rules/shelf { Loss }
import ./saves
import ./travel

pub data Job {
  title: Text,   // This is the editor's title, and not the town's.
  id: Text,      // The town is saved under this.
  draft: Draft,  // The fields start with this.
  seen: Plan?,   // This is what was stored when the editor opened, and none for a new town.
}

pub var job: Job? = none

// The game is drawn afresh after the editor, and then has to take back the focus.
pub var has_left_editor = false

pub fn open(take job: Job) { @job = job }

pub fn close() {
  @job = none
  @has_left_editor = true
}

// The player only agrees to replace the town as it was stored when they were asked. If another tab
// has edited it since, the shelf refuses the save, and that edit gets a question of its own.
pub action save(job: Job, built: OwnTown) {
  skip if running

  loop {
    stored = saves.shelf.towns.get(job.id)?.plan
    if saves.shelf.loss_by_saving(job.id, built.plan, job.seen) is some(loss) {
      if not await agrees_to(loss) { return }
    }

    if saves.keep_town(job.id, built, replacing: stored) { break }
  }

  travel.go_to_town_just_saved(job.id)
  close()
}

data Question { title: Text, detail: Text, accept: Text }

const replaces = "This town has been edited elsewhere since you opened it. Saving puts your whole draft in its place"

fn question_about(loss: Loss) -> Question {
  match loss {
    :progress => Question {
      title: "Clear this town's dials and stars?",
      detail: "More than its title and names have changed, so it starts afresh.",
      accept: "Save and clear",
    }
    :other_edit => Question {
      title: "Replace the other edit?",
      detail: "{replaces}.",
      accept: "Save and replace",
    }
    :both => Question {
      title: "Replace the other edit?",
      detail: "{replaces}, and clears its dials and stars.",
      accept: "Save and clear",
    }
  }
}

fn agrees_to(loss: Loss) -> Bool {
  question = question_about(loss)
  await dialog.confirm(
    question.title,
    detail: question.detail,
    accept: question.accept,
    decline: "Keep editing",
    is_destructive: true,
  )
}
