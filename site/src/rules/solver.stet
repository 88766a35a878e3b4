// Works out how wide a town's ribbons can be, and which dials to turn to get there.
//
// Every ribbon passes through one junction, the pivot. Once its dial is set, and each ribbon has a
// place within its green, the other dials no longer affect each other. So those are the only
// choices that have to be searched. What a pair of places asks of the other dials doesn't depend on
// the pivot's, so that's worked out just once.
import ./light { Light, same_remainder }
import ./score { has_band, has_ribbons, is_band, lets_through, opens_at, stays_open }
import ./town {
  Avenue, Heading, Junction, Town, distance_to, has_traffic, is_setting_of, is_turn_of,
}

part proofs/greens
part proofs/misses_nothing
part proofs/turns_work

pub data Turn { junction: Int, seconds: Int }

pub spec fn is_moved(setting: Town, town: Town, index: Int) -> Bool {
  0 <= index < min(setting.junctions.size, town.junctions.size)
    and setting.junctions[index].light.start != town.junctions[index].light.start
}

// How many dials stand somewhere else in `setting` than they do in `town`.
pub spec fn dials_moved(setting: Town, town: Town) -> Int {
  range_list(0, town.junctions.size).count(index => is_moved(setting, town, index))
}

pub spec fn turned_by(turns: [Turn], index: Int) -> Int {
  turns.sum(turn => if turn.junction == index { turn.seconds } else { 0 })
}

// Whether `setting` is `town` once these turns have been made.
pub spec fn is_after(setting: Town, town: Town, turns: [Turn]) -> Bool {
  is_setting_of(setting, town) and every i, was in town.junctions {
    was.is_locked
      or setting.junctions[i].light.start
        == (was.light.start + turned_by(turns, i)).floor_mod(town.cycle)
  }
}

// The town once a player has made these turns.
pub fn with_turns(take town: Town, turns: [Turn]) -> Town {
  claim is_after(result, old town, turns)

  spec before = town
  for done, turn in turns {
    invariant is_after(town, before, turns[..done])

    town.turn(turn.junction, turn.seconds)
    proof remainder_of_sum(
      turn.seconds,
      before.junctions[turn.junction].light.start + turned_by(turns[..done], turn.junction),
      town.cycle,
    )
  }

  town
}

// The greatest score that any setting of the dials can get.
pub fn best_width(town: Town) -> Int {
  claim result == 0 or (result > 0 and fewest_turns(town, result) is not none)
  claim every setting: Town {
    if is_setting_of(setting, town) { not has_ribbons(setting, result + 1) }
  }

  shortest_green = town.junctions.map(junction => junction.light.green).min() else 0
  prove every setting: Town {
    if is_setting_of(setting, town) { not has_ribbons(setting, shortest_green + 1) }
  } by {
    if town.junctions.find_where(junction => junction.light.green == shortest_green)
        is some(index) {
      if has_ribbons(setting, shortest_green + 1) {
        fits_every_green(setting, shortest_green + 1, index)
      }
    }
  }

  var reached = 0, limit = shortest_green
  while reached < limit {
    // Some setting gets as far as `reached`, and none gets past `limit`.
    invariant 0 <= reached <= limit and (reached == 0 or fewest_turns(town, reached) is not none)
    invariant every setting: Town {
      if is_setting_of(setting, town) { not has_ribbons(setting, limit + 1) }
    }

    width = limit - (limit - reached) / 2
    if fewest_turns(town, width) is none { limit = width - 1 } else { reached = width }
  }

  reached
}

// This is what the page says when it gives the third star.
pub proof fn no_setting_does_better(town: Town, setting: Town) {
  require is_setting_of(setting, town)
  claim if best_width(town) returns best { setting.narrowest() <= best }

  if best_width(town) returns best {
    if best < town.cycle { score.is_greatest_width(setting, best + 1) }
  }
}

// The solver's turns do what they're said to.
pub proof fn turns_reach_width(town: Town, width: Int) {
  require width > 0
  claim if fewest_turns(town, width) returns some(turns) {
    if with_turns(town, turns) returns solved { solved.narrowest() >= width }
  }

  if fewest_turns(town, width) returns some(turns) {
    if with_turns(town, turns) returns solved { town_is_solved(solved, town, turns, width) }
  }
}

// The fewest dials to turn so that every ribbon is at least `width` wide, if that can be done.
pub fn fewest_turns(town: Town, width: Int) -> List<Turn>? {
  require width > 0
  claim if result is some(turns) { solves(turns, town, width) }

  // If any setting is that wide, the search finds one, and by turning no more dials.
  claim every setting: Town {
    if is_setting_of(setting, town) and has_ribbons(setting, width) {
      result is some(turns) and turns.size <= dials_moved(setting, town)
    }
  }

  pivot = town.shared_index() else 0
  settings = if town.junctions[pivot].is_locked { 1 } else { town.cycle }
  main = costs_along(town, :main, pivot, width)
  crossing = if town.has_crossing() { costs_along(town, :crossing, pivot, width) } else { [] }

  var best: List<Turn>? = none
  for seconds in 0..settings {
    invariant if best is some(kept) { solves(kept, town, width) }
    invariant every setting: Town {
      if is_setting_of(setting, town)
          and has_ribbons(setting, width)
          and (setting.junctions[pivot].light.start - town.junctions[pivot].light.start).floor_mod(
            town.cycle
          ) < seconds {
        is_within(best, dials_moved(setting, town))
      }
    }

    turns = turns_with(town, Turn { junction: pivot, seconds }, width, main, crossing) else continue
    keep_shorter(edit best, turns)
  }

  best
}

fn turns_with(town: Town, pivot: Turn, width: Int, main: Costs, crossing: Costs) -> List<Turn>? {
  proved require is_pivot(town, pivot.junction) and width > 0
  proved require are_costs(main, town, :main, pivot.junction, width)
  proved require not town.has_crossing()
    or are_costs(crossing, town, :crossing, pivot.junction, width)
  proved require pivot.seconds == 0 or not town.junctions[pivot.junction].is_locked
  claim if result is some(turns) { solves(turns, town, width) }
  claim every setting: Town {
    if is_pivot_turned(setting, town, pivot)
        and has_ribbons(setting, width)
        and 0 <= pivot.seconds < town.cycle {
      is_within(result, dials_moved(setting, town))
    }
  }

  var turns: List<Turn> = if pivot.seconds == 0 { [] } else { [pivot] }
  turns.append(try turns_along(town, :main, pivot, width, main))
  if town.has_crossing() {
    turns.append(try turns_along(town, :crossing, pivot, width, crossing))
  }

  prove every setting: Town {
    if is_pivot_turned(setting, town, pivot)
        and has_ribbons(setting, width)
        and 0 <= pivot.seconds < town.cycle {
      turns.size <= dials_moved(setting, town)
    }
  } by {
    moves_add_up(setting, town, pivot.junction, town.junctions.size)
  }

  turns
}

// The two ribbons of one avenue, given by the second at which each reaches the pivot.
data Ribbons { pivot_place: Int, forward: Int, backward: Int, width: Int }

// `costs[forward][backward]` is how many dials have to turn for ribbons that reach the pivot at
// those seconds of the cycle, or none if they can't both get through.
type Costs = List<List<Int?>>

fn costs_along(town: Town, avenue: Avenue, pivot: Int, width: Int) -> Costs {
  proved require is_pivot(town, pivot) and width > 0
  claim are_costs(result, town, avenue, pivot, width)

  pivot_place = town.junctions[pivot].place_on(avenue) else panic("the pivot is on every avenue")
  List.filled_by(town.cycle, forward => List.filled_by(town.cycle, backward => {
    turns_to_admit(town, avenue, pivot, Ribbons { pivot_place, forward, backward, width })?.size
  }))
}

fn turns_along(town: Town, avenue: Avenue, pivot: Turn, width: Int, costs: Costs) -> List<Turn>? {
  proved require is_pivot(town, pivot.junction) and width > 0
  proved require are_costs(costs, town, avenue, pivot.junction, width)
  claim if result is some(turns) { solves_along(turns, town, avenue, pivot, width) }
  claim is_best_along(result, town, avenue, pivot, width)

  junction = town.junctions[pivot.junction]
  pivot_place = junction.place_on(avenue) else panic("the pivot is on every avenue")
  light = junction.light_for(avenue).turned(pivot.seconds)
  latest = light.start + light.green - width

  var best: List<Turn>? = none
  for forward in light.start..latest + 1 {
    invariant every earlier in light.start..forward {
      every backward in light.start..=latest {
        is_best_for(best, town, avenue, pivot.junction, Ribbons {
          pivot_place,
          forward: earlier,
          backward,
          width,
        })
      }
    }

    spec before = best
    row = costs[forward % town.cycle]
    for backward in light.start..latest + 1 {
      invariant if best is some(kept) { solves_along(kept, town, avenue, pivot, width) }
      invariant if before is some(kept) { is_within(best, kept.size) }
      invariant every earlier in light.start..backward {
        is_best_for(best, town, avenue, pivot.junction, Ribbons {
          pivot_place,
          forward,
          backward: earlier,
          width,
        })
      }

      proof cost_repeats(costs, town, avenue, pivot.junction, Ribbons {
        pivot_place,
        forward,
        backward,
        width,
      })

      cost = row[backward % town.cycle] else continue
      if best is some(kept) and kept.size <= cost { continue }
      ribbons = Ribbons { pivot_place, forward, backward, width }
      proof pivot_admits(
        junction,
        pivot.seconds,
        avenue,
        junction.light_for(avenue),
        light,
        ribbons,
      )
      turns = turns_to_admit(town, avenue, pivot.junction, ribbons) else continue
      keep_shorter(edit best, turns)
    }
  }

  prove every setting: Town {
    if is_pivot_turned(setting, town, pivot) and has_bands(setting, avenue, width) {
      is_within(best, moved_along(setting, town, avenue, pivot.junction, town.junctions.size))
    }
  } by {
    pivot_is_shown(setting, town, avenue, pivot, junction.light_for(avenue), light)
    ribbons_are_searched(setting, avenue, pivot.junction, light, pivot_place, width)
  }

  best
}

fn turns_to_admit(town: Town, avenue: Avenue, pivot: Int, ribbons: Ribbons) -> List<Turn>? {
  proved require is_pivot(town, pivot) and ribbons.width > 0
  claim if result is some(turns) {
    lets_in(turns, town, avenue, pivot, ribbons, town.junctions.size)
  }

  claim is_best_for(result, town, avenue, pivot, ribbons)

  var turns = List<Turn>()
  for index, junction in town.junctions {
    invariant lets_in(turns, town, avenue, pivot, ribbons, index)
    invariant every setting: Town {
      if is_setting_of(setting, town) and all_admit(setting, avenue, ribbons) {
        turns.size <= moved_along(setting, town, avenue, pivot, index)
      }
    }

    if index == pivot { continue }
    distance = (junction.place_on(avenue) else continue) - ribbons.pivot_place
    arrivals = (ribbons.forward + distance, ribbons.backward - distance)
    seconds = try turn_to_admit(junction.light, arrivals, ribbons.width)
    if seconds == 0 { continue }
    if junction.is_locked { return none }
    turns.push(Turn { junction: index, seconds })
  }

  turns
}

// A green that holds both ribbons still does if it's slid until it starts with the earlier one.
fn turn_to_admit(light: Light, arrivals: (Int, Int), width: Int) -> Int? {
  claim (result == 0) == holds_both(light, light.start, arrivals, width)
  claim if result is some(seconds) { holds_both(light, light.start + seconds, arrivals, width) }
  claim every start: Int {
    if holds_both(light, start, arrivals, width) { result is not none }
  }

  prove every start: Int {
    if holds_both(light, start, arrivals, width) {
      holds_both(light, arrivals.0, arrivals, width)
        or holds_both(light, arrivals.1, arrivals, width)
    }
  } by {
    slides(light, start, arrivals, width)
  }

  proof turns_to(light, arrivals.0, arrivals, width)
  proof turns_to(light, arrivals.1, arrivals, width)

  for start in [light.start, arrivals.0, arrivals.1] {
    wait =
      max((arrivals.0 - start).floor_mod(light.cycle), (arrivals.1 - start).floor_mod(light.cycle))
    if wait + width <= light.green { return (start - light.start).floor_mod(light.cycle) }
  }

  none
}

fn keep_shorter(edit best: List<Turn>?, take turns: List<Turn>) {
  if best is some(kept) and kept.size <= turns.size { return }
  best = turns
}
