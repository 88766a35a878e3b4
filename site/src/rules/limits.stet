// The limits on a town that a player builds, and which of them a plan breaks.
import unicode
import ./light { all_red }
import ./plan { Plan, Row }
import ./town { Avenue, Heading, distance_to }

// The limits, in the owner's own numbers. This never runs, and shares no code with the checks
// below.
pub spec fn keeps_limits(plan: Plan) -> Bool {
  is_sound_as_a_whole(plan) and every i, row in plan.rows {
    is_in_bounds(row, plan.cycle) and every j in 0..i { are_apart(plan.rows[j], row) }
  }
}

spec fn is_sound_as_a_whole(plan: Plan) -> Bool {
  on_main = plan.rows.count(row => row.site is not :on_crossing(_))
  on_crossing = plan.rows.count(row => row.site is not :on_main(_))
  shared = plan.rows.count(row => row.site is :on_both(_, _))
  is_text_up_to(plan.title, 30)
    and 30 <= plan.cycle <= 90
    and 2 <= on_main <= 7
    and (on_crossing == 0 or (2 <= on_crossing <= 4 and shared == 1))
}

spec fn is_text_up_to(text: Str, most: Int) -> Bool {
  1 <= unicode.grapheme_count(text) <= most
    and not unicode.trim(text).is_empty()
    and every character in unicode.graphemes(text).list() { character.char_count() <= 32 }
}

spec fn is_in_bounds(row: Row, cycle: Int) -> Bool {
  is_text_up_to(row.name, 8)
    and 0 <= row.start < cycle
    and row.green >= 5
    and cycle - row.green >= 5
    and (row.site is not :on_both(_, _) or cycle - row.green - 8 >= 5)
    and (if distance_to(row.site, :east) is some(from_west) { 8 <= from_west <= 73 })
    and (if distance_to(row.site, :south) is some(from_north) { 4 <= from_north <= 36 })
}

spec fn are_apart(a: Row, b: Row) -> Bool {
  unicode.name_key(a.name) != unicode.name_key(b.name) and every heading: Heading {
    if distance_to(a.site, heading) is some(first)
        and distance_to(b.site, heading) is some(second) {
      first - second >= 10 or second - first >= 10
    }
  }
}

pub data Bounds { least: Int, most: Int }

pub fn Bounds.has(self, number: Int) -> Bool { @least <= number <= @most }

pub const title_sizes = Bounds { least: 1, most: 30 }
pub const name_sizes = Bounds { least: 1, most: 8 }

// In code points. Putting a character's accents in order, or drawing them, takes time that grows
// with the square of their number.
pub const longest_character = 32

pub const cycles = Bounds { least: 30, most: 90 }
pub const shortest_block = 10

// Each avenue sees at least this much green at a light, and this much red.
pub const shortest_phase = 5

pub table counts(avenue: Avenue) -> Bounds {
  :main     => Bounds { least: 2, most: 7 }
  :crossing => Bounds { least: 2, most: 4 }
}

pub table places(avenue: Avenue) -> Bounds {
  :main     => Bounds { least: 8, most: 73 }
  :crossing => Bounds { least: 4, most: 36 }
}

// A cycle that's wrong, perhaps because it's half typed, mustn't put every light in the wrong.
fn cycle_to_check_by(plan: Plan) -> Int {
  if cycles.has(plan.cycle) { plan.cycle } else { cycles.most }
}

pub fn greens(plan: Plan, row: Row) -> Bounds {
  gaps = if row.site is :on_both(_, _) { 2 * all_red } else { 0 }
  Bounds { least: shortest_phase, most: cycle_to_check_by(plan) - gaps - shortest_phase }
}

pub fn starts(plan: Plan) -> Bounds { Bounds { least: 0, most: cycle_to_check_by(plan) - 1 } }

// A junction is given by its index in the plan's rows.
pub type Problem =
  | title
  | cycle
  | count(Avenue)
  | sharing
  | name(Int)
  | place(Int, Avenue)
  | green(Int)
  | start(Int)
  | same_name(Int, other: Int)
  | too_close(Int, other: Int, avenue: Avenue)

pub fn problems(plan: Plan, stops_early: Bool = false) -> List<Problem> {
  claim result.is_empty() == keeps_limits(plan)

  var found = town_problems(plan)
  for index in 0..plan.rows.size {
    invariant found.is_empty()
      == (is_sound_as_a_whole(plan) and every i in 0..index {
        is_in_bounds(plan.rows[i], plan.cycle)
          and every j in 0..i { are_apart(plan.rows[j], plan.rows[i]) }
      })

    if stops_early and not found.is_empty() { break }
    found.append(row_problems(plan, index))
  }

  found
}

// A link can hold any number of junctions, with names of any length. This stops at the first
// problem, so it never compares more than a few short ones.
pub fn are_kept(plan: Plan) -> Bool {
  claim result == keeps_limits(plan)

  problems(plan, stops_early: true).is_empty()
}

// A character is what a reader takes for one, such as a letter with its accents.
fn fits(text: Str, sizes: Bounds) -> Bool {
  sizes.has(unicode.grapheme_count(text))
    and not unicode.trim(text).is_empty()
    and not has_long_character(text)
}

pub fn has_long_character(text: Str) -> Bool {
  unicode.graphemes(text).list().any(character => character.char_count() > longest_character)
}

pub fn count_on(plan: Plan, avenue: Avenue) -> Int {
  plan.rows.count(row => row.site.place_on(avenue) is not none)
}

fn town_problems(plan: Plan) -> List<Problem> {
  claim result.is_empty() == is_sound_as_a_whole(plan)

  var found = List<Problem>()
  if not fits(plan.title, title_sizes) { found.push(:title) }
  if not cycles.has(plan.cycle) { found.push(:cycle) }
  if not counts(:main).has(count_on(plan, :main)) { found.push(:count(:main)) }
  if count_on(plan, :crossing) > 0 {
    if not counts(:crossing).has(count_on(plan, :crossing)) { found.push(:count(:crossing)) }
    if plan.rows.count(row => row.site is :on_both(_, _)) != 1 { found.push(:sharing) }
  }

  found
}

fn row_problems(plan: Plan, index: Int) -> List<Problem> {
  require 0 <= index < plan.rows.size
  claim if 30 <= plan.cycle <= 90
      and every j in 0..index { is_in_bounds(plan.rows[j], plan.cycle) } {
    result.is_empty()
      == (is_in_bounds(plan.rows[index], plan.cycle)
        and every j in 0..index { are_apart(plan.rows[j], plan.rows[index]) })
  }

  row = plan.rows[index]
  var found = List<Problem>()
  if not fits(row.name, name_sizes) {
    found.push(:name(index))
  } else if plan.rows[..index].find_where(
    other => unicode.name_key(other.name) == unicode.name_key(row.name)
  ) is some(other) {
    found.push(:same_name(index, other))
  }

  if place_problem(plan, index, :main) is some(problem) { found.push(problem) }
  if place_problem(plan, index, :crossing) is some(problem) { found.push(problem) }

  if not greens(plan, row).has(row.green) { found.push(:green(index)) }
  if not starts(plan).has(row.start) { found.push(:start(index)) }
  found
}

fn place_problem(plan: Plan, index: Int, avenue: Avenue) -> Problem? {
  place = try plan.rows[index].site.place_on(avenue)
  if not places(avenue).has(place) { return :place(index, avenue) }
  other = try plan.rows[..index].find_where(row => {
    row.site.place_on(avenue) is some(at)
      and places(avenue).has(at)
      and (at - place).abs() < shortest_block
  })

  :too_close(index, other, avenue)
}
