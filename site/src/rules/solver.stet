// Works out how wide a town's ribbons can be, and which dials to turn to get there.
//
// Every ribbon passes through one junction, the pivot. Once its dial is set, and each ribbon has a
// place within its green, the other dials no longer affect each other. So those are the only
// choices that have to be searched.
import ./light { Light }
import ./score
import ./town { Avenue, Town }

pub data Turn { junction: Int, seconds: Int }

// The greatest score that any setting of the dials can get.
pub fn best_width(town: Town) -> Int {
  shortest_green = town.junctions.map(junction => junction.light.green).min() else 0
  for width in reverse 1..=shortest_green {
    if fewest_turns(town, width) is not none { return width }
  }

  0
}

// The fewest dials to turn so that every ribbon is at least `width` wide, if that can be done.
pub fn fewest_turns(town: Town, width: Int) -> List<Turn>? {
  pivot = town.shared_index() else 0
  settings = if town.junctions[pivot].is_locked { 1 } else { town.cycle }

  var best: List<Turn>? = none
  for seconds in 0..settings {
    turns = turns_with(town, Turn { junction: pivot, seconds }, width) else continue
    keep_shorter(edit best, turns)
  }

  best
}

fn turns_with(town: Town, pivot: Turn, width: Int) -> List<Turn>? {
  var turns: List<Turn> = if pivot.seconds == 0 { [] } else { [pivot] }
  for avenue in town.avenues() { turns.append(try turns_along(town, avenue, pivot, width)) }

  turns
}

// The two ribbons of one avenue, given by the second at which each reaches the pivot.
data Ribbons { pivot_place: Int, forward: Int, backward: Int, width: Int }

fn turns_along(town: Town, avenue: Avenue, pivot: Turn, width: Int) -> List<Turn>? {
  junction = town.junctions[pivot.junction]
  pivot_place = junction.place_on(avenue) else panic("the pivot is on every avenue")
  light = junction.light_for(avenue).turned(pivot.seconds)
  latest = light.start + light.green - width

  var best: List<Turn>? = none
  for forward in light.start..=latest {
    for backward in light.start..=latest {
      ribbons = Ribbons { pivot_place, forward, backward, width }
      turns = turns_to_admit(town, avenue, pivot.junction, ribbons) else continue
      keep_shorter(edit best, turns)
    }
  }

  best
}

fn turns_to_admit(town: Town, avenue: Avenue, pivot: Int, ribbons: Ribbons) -> List<Turn>? {
  var turns = List<Turn>()
  for index, junction in town.junctions {
    if index == pivot { continue }
    distance = (junction.place_on(avenue) else continue) - ribbons.pivot_place
    arrivals = (ribbons.forward + distance, ribbons.backward - distance)
    seconds = try turn_to_admit(junction.light, arrivals, ribbons.width)
    if seconds == 0 { continue }
    if junction.is_locked { return none }
    turns.push(Turn { junction: index, seconds })
  }

  turns
}

// A green that holds both ribbons still does if it's slid until it starts with the earlier one.
fn turn_to_admit(light: Light, arrivals: (Int, Int), width: Int) -> Int? {
  for start in [light.start, arrivals.0, arrivals.1] {
    wait =
      max((arrivals.0 - start).floor_mod(light.cycle), (arrivals.1 - start).floor_mod(light.cycle))
    if wait + width <= light.green { return (start - light.start).floor_mod(light.cycle) }
  }

  none
}

fn keep_shorter(edit best: List<Turn>?, take turns: List<Turn>) {
  if best is some(kept) and kept.size <= turns.size { return }
  best = turns
}
