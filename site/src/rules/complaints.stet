// What the editor says of each limit that a draft breaks.
import ./draft { Draft }
import ./light { all_red }
import ./limits {
  Bounds, Problem, has_long_character, longest_character, shortest_block, shortest_phase,
}
import ./town { Avenue }

const too_long = "has a character that's made of more than {longest_character} code points, such as a letter with too many accents."

fn span(bounds: Bounds) -> Text { "{bounds.least} to {bounds.most}" }

pub table end_of(avenue: Avenue) -> Str {
  :main     => "west"
  :crossing => "north"
}

pub fn describe(draft: Draft, problem: Problem) -> Text {
  plan = draft.plan()
  match problem {
    :title if has_long_character(plan.title) => "The title {too_long}"
    :title => "The title needs {span(limits.title_sizes)} characters, and not only spaces."
    :cycle => "The cycle must be a whole number from {span(limits.cycles)}."
    :count(avenue) => "{avenue.title} needs {span(limits.counts(avenue))} junctions, and has {limits.count_on(plan, avenue)}."
    :sharing => "Cross Avenue must share exactly one junction with Grand Avenue."
    :name(index) if has_long_character(plan.rows[index].name) =>
      "{draft.label(index)}'s name {too_long}"
    :name(index) => "{draft.label(index)} needs a name of {span(limits.name_sizes)} characters, and not only spaces."
    :same_name(index, other) => "{draft.label(index)} has the same name as {draft.label(other)}. Names must differ by more than case."
    :place(index, avenue) => "{draft.label(index)}'s place from the {end_of(avenue)} must be a whole number from {span(limits.places(avenue))}."
    :too_close(index, other, avenue) => "{draft.label(other)} and {draft.label(index)} must be at least {shortest_block} apart on {avenue.title}."
    :green(index) => {
      row = plan.rows[index]
      reason = if row.site is :on_both(_, _) {
        "each avenue gets at least {shortest_phase} s of green, with {all_red} s of red for both in between"
      } else {
        "it has at least {shortest_phase} s of green and {shortest_phase} s of red"
      }

      "{draft.label(index)}'s green must be a whole number from {span(limits.greens(plan, row))}, so that {reason}."
    }
    :start(index) =>
      "{draft.label(index)}'s dial must be a whole number from {span(limits.starts(plan))}."
  }
}
