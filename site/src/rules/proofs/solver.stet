// The terms and the lemmas of the solver's proofs. None of this runs.
part of solver

// Whether a green that begins at `start` holds all `width` seconds from `arrival`.
spec fn holds(start: Int, green: Int, cycle: Int, arrival: Int, width: Int) -> Bool {
  (arrival - start).floor_mod(cycle) + width <= green
}

spec fn holds_both(light: Light, start: Int, arrivals: (Int, Int), width: Int) -> Bool {
  holds(start, light.green, light.cycle, arrivals.0, width)
    and holds(start, light.green, light.cycle, arrivals.1, width)
}

spec fn place_of(junction: Junction, avenue: Avenue) -> Int? {
  match (junction.site, avenue) {
    (:on_main(at), :main) | (:on_both(at, _), :main) => at
    (:on_crossing(at), :crossing) | (:on_both(_, at), :crossing) => at
    else => none
  }
}

// Whether a junction would let both ribbons through, once its dial had been turned by `seconds`.
spec fn admits(junction: Junction, seconds: Int, avenue: Avenue, ribbons: Ribbons) -> Bool {
  place = place_of(junction, avenue) else return true
  distance = place - ribbons.pivot_place
  start = opens_at(junction, avenue) + seconds
  green = stays_open(junction, avenue)
  holds(start, green, junction.light.cycle, ribbons.forward + distance, ribbons.width)
    and holds(start, green, junction.light.cycle, ribbons.backward - distance, ribbons.width)
}

spec fn all_admit(setting: Town, avenue: Avenue, ribbons: Ribbons) -> Bool {
  every junction in setting.junctions { admits(junction, 0, avenue, ribbons) }
}

// No other junction is shared.
spec fn is_pivot(town: Town, pivot: Int) -> Bool {
  0 <= pivot < town.junctions.size
    and every i, junction in town.junctions { i == pivot or junction.site is not :on_both(_, _) }
}

spec fn has_bands(setting: Town, avenue: Avenue, width: Int) -> Bool {
  if avenue == :main {
    has_band(setting, :east, width) and has_band(setting, :west, width)
  } else {
    has_band(setting, :south, width) and has_band(setting, :north, width)
  }
}

spec fn is_pivot_turned(setting: Town, town: Town, pivot: Turn) -> Bool {
  is_setting_of(setting, town)
    and 0 <= pivot.junction < town.junctions.size
    and setting.junctions[pivot.junction].light.start
      == (town.junctions[pivot.junction].light.start + pivot.seconds).floor_mod(town.cycle)
}

// How many of an avenue's dials before `end` have been moved, apart from the pivot's.
spec fn moved_along(setting: Town, town: Town, avenue: Avenue, pivot: Int, end: Int) -> Int {
  range_list(0, end).count(
    i => i != pivot
      and is_moved(setting, town, i)
      and town.junctions.get(i) is some(junction)
      and place_of(junction, avenue) is not none
  )
}

// Whether these turns exist, and are no more than `limit`.
spec fn is_within(turns: List<Turn>?, limit: Int) -> Bool {
  turns is some(found) and found.size <= limit
}

// A run of green seconds lies within one green.
proof fn run_is_held(start: Int, green: Int, cycle: Int, arrival: Int, width: Int) {
  require 0 < green < cycle and width > 0
  claim holds(start, green, cycle, arrival, width)
    == every second in arrival..arrival + width { (second - start).floor_mod(cycle) < green }

  spec red = arrival + max(green - (arrival - start).floor_mod(cycle), 0)
  prove (red - start).floor_mod(cycle) >= green
}

spec fn holds_band(junction: Junction, heading: Heading, start: Int, width: Int) -> Bool {
  distance = distance_to(junction.site, heading) else return true
  holds(
    opens_at(junction, heading.avenue),
    stays_open(junction, heading.avenue),
    junction.light.cycle,
    start + distance,
    width,
  )
}

proof fn junction_holds(junction: Junction, heading: Heading, start: Int, width: Int) {
  require width > 0
  claim holds_band(junction, heading, start, width)
    == every departure in start..start + width { lets_through(junction, heading, departure) }

  if distance_to(junction.site, heading) is some(distance) {
    spec opens = opens_at(junction, heading.avenue)
    spec green = stays_open(junction, heading.avenue)
    run_is_held(opens - distance, green, junction.light.cycle, start, width)
  }
}

proof fn band_is_held(setting: Town, heading: Heading, start: Int, width: Int) {
  require width > 0
  claim is_band(setting, heading, start, width)
    == every junction in setting.junctions { holds_band(junction, heading, start, width) }

  prove every junction in setting.junctions {
    holds_band(junction, heading, start, width)
      == every departure in start..start + width { lets_through(junction, heading, departure) }
  } by {
    junction_holds(junction, heading, start, width)
  }
}

proof fn same_remainder(second: Int, cycles: Int, cycle: Int) {
  require cycle > 0
  claim (second + cycles * cycle).floor_mod(cycle) == second.floor_mod(cycle)
}

// Whole cycles can be dropped from any part of a sum.
proof fn remainder_of_sum(second: Int, part: Int, cycle: Int) {
  require cycle > 0
  claim (second + part.floor_mod(cycle)).floor_mod(cycle) == (second + part).floor_mod(cycle)
  claim (second - part.floor_mod(cycle)).floor_mod(cycle) == (second - part).floor_mod(cycle)
}

proof fn slides_to(light: Light, start: Int, first: Int, second: Int, width: Int) {
  claim if holds(start, light.green, light.cycle, second, width)
      and (first - start).floor_mod(light.cycle) <= (second - start).floor_mod(light.cycle) {
    holds_both(light, first, (first, second), width)
  }

  remainder_of_sum(second - start, first - start, light.cycle)
}

proof fn slides(light: Light, start: Int, arrivals: (Int, Int), width: Int) {
  claim if holds_both(light, start, arrivals, width) {
    holds_both(light, arrivals.0, arrivals, width) or holds_both(light, arrivals.1, arrivals, width)
  }

  slides_to(light, start, arrivals.0, arrivals.1, width)
  slides_to(light, start, arrivals.1, arrivals.0, width)
}

// Turning by the remainder comes to the same as moving the green to `start`.
proof fn turns_to(light: Light, start: Int, arrivals: (Int, Int), width: Int) {
  claim holds_both(
    light,
    light.start + (start - light.start).floor_mod(light.cycle),
    arrivals,
    width,
  ) == holds_both(light, start, arrivals, width)

  remainder_of_sum(arrivals.0 - light.start, start - light.start, light.cycle)
  remainder_of_sum(arrivals.1 - light.start, start - light.start, light.cycle)
}

// Whether a band that gets this far at `arrival` is held by every junction.
spec fn arrives(setting: Town, heading: Heading, distance: Int, arrival: Int, width: Int) -> Bool {
  every junction in setting.junctions { holds_band(junction, heading, arrival - distance, width) }
}

proof fn band_repeats(setting: Town, heading: Heading, start: Int, width: Int, cycles: Int) {
  claim every junction in setting.junctions {
    holds_band(junction, heading, start + cycles * setting.cycle, width)
      == holds_band(junction, heading, start, width)
  }

  prove every junction in setting.junctions {
    holds_band(junction, heading, start + cycles * setting.cycle, width)
      == holds_band(junction, heading, start, width)
  } by {
    if distance_to(junction.site, heading) is some(distance) {
      same_remainder(start + distance - opens_at(junction, heading.avenue), cycles, setting.cycle)
    }
  }
}

// Whether `light` is what this junction shows to the avenue.
spec fn is_shown(light: Light, junction: Junction, avenue: Avenue) -> Bool {
  light.cycle == junction.light.cycle
    and light.green == stays_open(junction, avenue)
    and light.start == opens_at(junction, avenue).floor_mod(light.cycle)
}

// Every band has a twin that reaches the pivot within the green that's searched.
proof fn band_is_searched(
  setting: Town,
  heading: Heading,
  pivot: Int,
  light: Light,
  distance: Int,
  width: Int,
) {
  require width > 0 and 0 <= pivot < setting.junctions.size
  require is_shown(light, setting.junctions[pivot], heading.avenue)
  require distance_to(setting.junctions[pivot].site, heading) == distance
  claim if has_band(setting, heading, width) {
    any arrival in light.start..=light.start + light.green - width {
      arrives(setting, heading, distance, arrival, width)
    }
  }

  prove every start in 0..setting.cycle {
    if is_band(setting, heading, start, width) {
      any arrival in light.start..=light.start + light.green - width {
        arrives(setting, heading, distance, arrival, width)
      }
    }
  } by {
    spec late = start + distance - light.start
    band_is_held(setting, heading, start, width)
    remainder_of_sum(
      start + distance,
      opens_at(setting.junctions[pivot], heading.avenue),
      light.cycle,
    )
    band_repeats(setting, heading, start, width, -late.floor_div(light.cycle))
  }
}

// Whether these turns are as few as those of any setting that lets these two ribbons through.
spec fn is_best_for(
  turns: List<Turn>?,
  town: Town,
  avenue: Avenue,
  pivot: Int,
  ribbons: Ribbons,
) -> Bool {
  every setting: Town {
    if is_setting_of(setting, town) and all_admit(setting, avenue, ribbons) {
      is_within(turns, moved_along(setting, town, avenue, pivot, town.junctions.size))
    }
  }
}

proof fn ribbons_are_searched(
  setting: Town,
  avenue: Avenue,
  pivot: Int,
  light: Light,
  pivot_place: Int,
  width: Int,
) {
  require width > 0 and 0 <= pivot < setting.junctions.size
  require is_shown(light, setting.junctions[pivot], avenue)
    and place_of(setting.junctions[pivot], avenue) == pivot_place
  require light.start + light.green <= Int.max_value() and has_bands(setting, avenue, width)
  claim any forward in light.start..=light.start + light.green - width {
    any backward in light.start..=light.start + light.green - width {
      all_admit(setting, avenue, Ribbons { pivot_place, forward, backward, width })
    }
  }

  spec onward = if avenue == :main { Heading.east } else { Heading.south }
  spec back = if avenue == :main { Heading.west } else { Heading.north }
  band_is_searched(setting, onward, pivot, light, pivot_place, width)
  band_is_searched(setting, back, pivot, light, avenue.length - pivot_place, width)
  prove every forward in light.start..=light.start + light.green - width {
    every backward in light.start..=light.start + light.green - width {
      if arrives(setting, onward, pivot_place, forward, width)
          and arrives(setting, back, avenue.length - pivot_place, backward, width) {
        all_admit(setting, avenue, Ribbons { pivot_place, forward, backward, width })
      }
    }
  }
}

spec fn is_best_along(
  turns: List<Turn>?,
  town: Town,
  avenue: Avenue,
  pivot: Turn,
  width: Int,
) -> Bool {
  every setting: Town {
    if is_pivot_turned(setting, town, pivot) and has_bands(setting, avenue, width) {
      is_within(turns, moved_along(setting, town, avenue, pivot.junction, town.junctions.size))
    }
  }
}

// Turning the pivot's dial turns what it shows to either avenue.
proof fn pivot_is_shown(
  setting: Town,
  town: Town,
  avenue: Avenue,
  pivot: Turn,
  before: Light,
  light: Light,
) {
  require is_pivot_turned(setting, town, pivot)
    and is_shown(before, town.junctions[pivot.junction], avenue)
  require light.cycle == before.cycle
    and light.green == before.green
    and light.start == (before.start + pivot.seconds).floor_mod(before.cycle)
  claim is_shown(light, setting.junctions[pivot.junction], avenue)

  spec junction = town.junctions[pivot.junction]
  remainder_of_sum(pivot.seconds, opens_at(junction, avenue), town.cycle)
  remainder_of_sum(
    opens_at(junction, avenue) - junction.light.start,
    junction.light.start + pivot.seconds,
    town.cycle,
  )
}

// Every dial is the pivot's, or is on just one avenue.
proof fn moves_add_up(setting: Town, town: Town, pivot: Int, end: Int) {
  require is_pivot(town, pivot) and 0 <= end <= town.junctions.size
  claim range_list(0, end).count(index => is_moved(setting, town, index))
    == moved_along(setting, town, :main, pivot, end)
      + moved_along(setting, town, :crossing, pivot, end)
      + Int(pivot < end and is_moved(setting, town, pivot))

  if end > 0 { moves_add_up(setting, town, pivot, end - 1) }
}

// No ribbon is wider than a green that it passes through.
proof fn fits_every_green(setting: Town, width: Int, index: Int) {
  require 0 <= index < setting.junctions.size and width > 0 and has_ribbons(setting, width)
  claim width <= setting.junctions[index].light.green

  spec junction = setting.junctions[index]
  spec heading = if junction.site is :on_crossing(_) { Heading.south } else { Heading.east }
  prove every start in 0..setting.cycle {
    if is_band(setting, heading, start, width) { width <= junction.light.green }
  } by {
    junction_holds(junction, heading, start, width)
  }
}

// Whether these turns, all of them along one avenue, let both ribbons through its other junctions.
spec fn lets_in(
  turns: [Turn],
  town: Town,
  avenue: Avenue,
  pivot: Int,
  ribbons: Ribbons,
  end: Int,
) -> Bool {
  every i, junction in town.junctions {
    if i < end and i != pivot and place_of(junction, avenue) is not none {
      admits(junction, turned_by(turns, i), avenue, ribbons)
        and (not junction.is_locked or turned_by(turns, i) == 0)
    } else {
      turned_by(turns, i) == 0
    }
  } and every turn in turns { 0 <= turn.junction < town.junctions.size }
}

spec fn solves_along(turns: [Turn], town: Town, avenue: Avenue, pivot: Turn, width: Int) -> Bool {
  0 <= pivot.junction < town.junctions.size and any ribbons: Ribbons {
    ribbons.width == width
      and admits(town.junctions[pivot.junction], pivot.seconds, avenue, ribbons)
      and lets_in(turns, town, avenue, pivot.junction, ribbons, town.junctions.size)
  }
}

spec fn all_admit_after(turns: [Turn], town: Town, avenue: Avenue, width: Int) -> Bool {
  any ribbons: Ribbons {
    ribbons.width == width and every i, junction in town.junctions {
      admits(junction, turned_by(turns, i), avenue, ribbons)
    }
  }
}

// Whether these turns leave the locked dials alone, and let two ribbons along each avenue.
spec fn solves(turns: [Turn], town: Town, width: Int) -> Bool {
  all_admit_after(turns, town, :main, width)
    and (not has_traffic(town, :south) or all_admit_after(turns, town, :crossing, width))
    and every turn in turns { 0 <= turn.junction < town.junctions.size }
    and every i, junction in town.junctions { not junction.is_locked or turned_by(turns, i) == 0 }
}

// The pivot's green holds every pair of ribbons that's searched.
proof fn pivot_admits(
  junction: Junction,
  seconds: Int,
  avenue: Avenue,
  before: Light,
  light: Light,
  ribbons: Ribbons,
) {
  require is_shown(before, junction, avenue)
    and place_of(junction, avenue) == ribbons.pivot_place
    and ribbons.width > 0
  require light.green == before.green
    and light.start == (before.start + seconds).floor_mod(before.cycle)
  require light.start <= ribbons.forward <= light.start + light.green - ribbons.width
  require light.start <= ribbons.backward <= light.start + light.green - ribbons.width
  claim admits(junction, seconds, avenue, ribbons)

  remainder_of_sum(seconds, opens_at(junction, avenue), before.cycle)
  remainder_of_sum(ribbons.forward, opens_at(junction, avenue) + seconds, before.cycle)
  remainder_of_sum(ribbons.backward, opens_at(junction, avenue) + seconds, before.cycle)
}

proof fn admits_once_turned(
  junction: Junction,
  was: Junction,
  seconds: Int,
  avenue: Avenue,
  ribbons: Ribbons,
) {
  require is_turn_of(junction, was)
    and junction.light.start == (was.light.start + seconds).floor_mod(was.light.cycle)
  claim admits(junction, 0, avenue, ribbons) == admits(was, seconds, avenue, ribbons)

  if place_of(was, avenue) is some(place) {
    spec shift = place - ribbons.pivot_place
    spec delay = opens_at(was, avenue) - was.light.start
    remainder_of_sum(ribbons.forward + shift - delay, was.light.start + seconds, was.light.cycle)
    remainder_of_sum(ribbons.backward - shift - delay, was.light.start + seconds, was.light.cycle)
  }
}

proof fn held_band_gets_through(setting: Town, heading: Heading, start: Int, width: Int) {
  require width > 0
    and every junction in setting.junctions { holds_band(junction, heading, start, width) }
  claim has_band(setting, heading, width)

  band_repeats(setting, heading, start, width, -start.floor_div(setting.cycle))
  band_is_held(setting, heading, start.floor_mod(setting.cycle), width)
}

proof fn admitted_ribbons_get_through(setting: Town, avenue: Avenue, ribbons: Ribbons) {
  require ribbons.width > 0 and all_admit(setting, avenue, ribbons)
  claim has_bands(setting, avenue, ribbons.width)

  spec onward = if avenue == :main { Heading.east } else { Heading.south }
  spec back = if avenue == :main { Heading.west } else { Heading.north }
  held_band_gets_through(setting, onward, ribbons.forward - ribbons.pivot_place, ribbons.width)
  held_band_gets_through(
    setting,
    back,
    ribbons.backward + ribbons.pivot_place - avenue.length,
    ribbons.width,
  )
}

proof fn avenue_is_solved(setting: Town, town: Town, turns: [Turn], avenue: Avenue, width: Int) {
  require width > 0
    and is_after(setting, town, turns)
    and all_admit_after(turns, town, avenue, width)
  require every i, junction in town.junctions { not junction.is_locked or turned_by(turns, i) == 0 }
  claim has_bands(setting, avenue, width)

  prove every ribbons: Ribbons {
    if ribbons.width == width and every i, junction in town.junctions {
      admits(junction, turned_by(turns, i), avenue, ribbons)
    } {
      has_bands(setting, avenue, width)
    }
  } by {
    prove every i, junction in setting.junctions { admits(junction, 0, avenue, ribbons) } by {
      admits_once_turned(junction, town.junctions[i], turned_by(turns, i), avenue, ribbons)
    }

    admitted_ribbons_get_through(setting, avenue, ribbons)
  }
}

proof fn town_is_solved(setting: Town, town: Town, turns: [Turn], width: Int) {
  require width > 0 and is_after(setting, town, turns) and solves(turns, town, width)
  claim has_ribbons(setting, width) and width <= setting.narrowest()

  avenue_is_solved(setting, town, turns, :main, width)
  if has_traffic(town, :south) { avenue_is_solved(setting, town, turns, :crossing, width) }
  score.is_greatest_width(setting, width)
}
