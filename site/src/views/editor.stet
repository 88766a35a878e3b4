// The form in which a player builds a town.
import icons { Icon }
import ../editing { Job }
import ../rules/complaints { describe, end_of }
import ../rules/draft { Draft, Entry }
import ../rules/limits { Problem }
import ../rules/own_town { Ruling }
import ../rules/plan { town_of }
import ../rules/town { Avenue }
import ./preview { Preview }

// A huge paste would freeze the browser as it's drawn. A field counts up to two units for a code
// point, so whatever it cuts short here is still too long for a title or a name.
const field_length = 2 * (limits.title_sizes.most * limits.longest_character + 1)

pub view Editor(job: Job) {
  var typed = job.draft
  live problems = @typed.problems()
  live ruling = @typed.ruling()

  <form class="editor" on.submit={if @ruling is :fit(built) { editing.save(job, built) }}>
    <h1 tabindex="-1" autofocus>{job.title}</h1>
    <div class="fields">
      <div class="pair">
        <label>
          "Title"
          <input
            maxlength={field_length}
            value={edit @typed.title}
            aria-invalid={@problems.has(:title)}
          />
        </label>
        <label>
          "Cycle"
          <input
            inputmode="numeric"
            value={edit @typed.cycle}
            aria-invalid={@problems.has(:cycle)}
          />
        </label>
      </div>
      <p class="note">
        "Every number is in whole seconds. A place is how long it takes to drive there, and a dial is the second at which a green starts."
      </p>
      <section aria-label={Avenue.main.title}>
        <h2>{Avenue.main.title}</h2>
        <Junctions typed={edit @typed} avenue={:main} problems={@problems}/>
      </section>
      <CrossAvenue typed={edit @typed} problems={@problems}/>
    </div>
    <div class="charts">
      if @problems.is_empty() {
        plan = @typed.plan()
        <Preview town={town_of(plan.cycle, plan.rows)}/>
      } else {
        <p class="note">"The charts show while the town keeps the limits."</p>
      }
    </div>
    <footer>
      <div class="ruling" class.refused={@ruling is not :fit(_)} role="status">
        if @problems.size > 1 { <strong>"{@problems.size} things to fix"</strong> }
        for i, sentence in sentences(@typed, @ruling) key i { <p>{sentence}</p> }
      </div>
      <button type="button" on.click={editing.close()}>"Cancel"</button>
      <button class="primary" disabled={@ruling is not :fit(_)}>"Save"</button>
    </footer>
  </form>
}

fn sentences(typed: Draft, ruling: Ruling) -> List<Text> {
  match ruling {
    :fit(built) => ["Best score: {built.goals.best()} s. It opens at {built.town.narrowest()} s."]
    :breaks_limits => typed.problems().map(problem => describe(typed, problem))
    :stays_blocked => [
      "Best score: 0 s. This town can't be unblocked, however its dials are turned.",
    ]
    :opens_at_best(best) => [
      "Best score: {best} s. This town opens at its best score, which leaves nothing to solve.",
    ]
  }
}

view CrossAvenue(edit typed: Draft, problems: [Problem]) {
  live is_misplaced = @typed.entries.find_where(entry => entry.id == @typed.crossing?.shared)
      is some(index)
    and is_place_wrong(problems, index, :crossing)

  <section aria-label={Avenue.crossing.title}>
    <header>
      <h2>{Avenue.crossing.title}</h2>
      <button
        type="button"
        on.click={
          if @typed.crossing is none { @typed.add_crossing() } else { @typed.remove_crossing() }
        }
      >
        if @typed.crossing is none { "Add Cross Avenue" } else { "Remove Cross Avenue" }
      </button>
    </header>
    if @typed.crossing is some(crossing) {
      <div class="pair">
        <label>
          "Shared junction"
          <select value={edit crossing.shared} aria-invalid={problems.has(:sharing)}>
            if crossing.shared is none { <option value="">"Choose one"</option> }
            for index, entry in @typed.entries if entry.avenue == :main {
              <option value={entry.id}>{@typed.label(index)}</option>
            }
          </select>
        </label>
        <label>
          "From north"
          <input inputmode="numeric" value={edit crossing.place} aria-invalid={@is_misplaced}/>
        </label>
      </div>
      <p class="note">"The shared junction's green and dial are Grand Avenue's."</p>
      <Junctions typed={edit @typed} avenue={:crossing} problems={problems}/>
    }
  </section>
}

fn is_place_wrong(problems: [Problem], index: Int, avenue: Avenue) -> Bool {
  problems.any(problem => match problem {
    :too_close(one, other, along) => along == avenue and (one == index or other == index)
    else => problem == :place(index, avenue)
  })
}

// The rows stay in the order that they were entered, so that none moves while it's being typed in.
view Junctions(edit typed: Draft, avenue: Avenue, problems: [Problem]) {
  <div class="junction titles" aria-hidden="true">
    <span>"Name"</span>
    <span>"From {end_of(avenue)}"</span>
    <span>"Green"</span>
    <span>"Dial"</span>
    <span>"Lock"</span>
  </div>
  for index, entry in @typed.entries if entry.avenue == avenue {
    label = @typed.label(index)
    is_misnamed =
      problems.any(problem => problem is :name(one) | :same_name(one, _) and one == index)
    <div class="junction">
      <input
        id="name-{entry.id}"
        aria-label="{label}'s name"
        autocomplete="off"
        maxlength={field_length}
        value={edit @typed.entries[index].name}
        aria-invalid={is_misnamed}
      />
      <input
        aria-label="{label}'s place from the {end_of(avenue)}"
        inputmode="numeric"
        value={edit @typed.entries[index].place}
        aria-invalid={is_place_wrong(problems, index, avenue)}
      />
      <input
        aria-label="{label}'s green"
        inputmode="numeric"
        value={edit @typed.entries[index].green}
        aria-invalid={problems.has(:green(index))}
      />
      <input
        aria-label="{label}'s dial"
        inputmode="numeric"
        value={edit @typed.entries[index].start}
        aria-invalid={problems.has(:start(index))}
      />
      <input
        type="checkbox"
        aria-label="Lock {label}"
        checked={edit @typed.entries[index].is_locked}
      />
      <button
        type="button"
        class="icon"
        aria-label="Remove {label}"
        on.click={
          Window.focus("add-{avenue.name}")
          @typed.remove(entry.id)
        }
      >
        <Icon name={icons.trash_2}/>
      </button>
    </div>
  }
  <button
    type="button"
    id="add-{avenue.name}"
    aria-label="Add junction to {avenue.title}"
    on.click={Window.focus("name-{@typed.add(avenue)}")}
  >
    <Icon name={icons.plus}/>"Add junction"
  </button>
}
