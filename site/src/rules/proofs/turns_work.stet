// The proof that the solver's turns give ribbons as wide as they're said to.
part of solver

// Whether these turns, all of them along one avenue, let both ribbons through its other junctions.
spec fn lets_in(
  turns: [Turn],
  town: Town,
  avenue: Avenue,
  pivot: Int,
  ribbons: Ribbons,
  end: Int,
) -> Bool {
  every i, junction in town.junctions {
    if i < end and i != pivot and place_of(junction, avenue) is not none {
      admits(junction, turned_by(turns, i), avenue, ribbons)
        and (not junction.is_locked or turned_by(turns, i) == 0)
    } else {
      turned_by(turns, i) == 0
    }
  } and every turn in turns { 0 <= turn.junction < town.junctions.size }
}

// Whether these turns and the pivot's let some pair of ribbons along the avenue.
spec fn solves_along(turns: [Turn], town: Town, avenue: Avenue, pivot: Turn, width: Int) -> Bool {
  0 <= pivot.junction < town.junctions.size and any ribbons: Ribbons {
    ribbons.width == width
      and admits(town.junctions[pivot.junction], pivot.seconds, avenue, ribbons)
      and lets_in(turns, town, avenue, pivot.junction, ribbons, town.junctions.size)
  }
}

spec fn all_admit_after(turns: [Turn], town: Town, avenue: Avenue, width: Int) -> Bool {
  any ribbons: Ribbons {
    ribbons.width == width and every i, junction in town.junctions {
      admits(junction, turned_by(turns, i), avenue, ribbons)
    }
  }
}

// Whether these turns leave the locked dials alone, and let two ribbons along each avenue.
spec fn solves(turns: [Turn], town: Town, width: Int) -> Bool {
  all_admit_after(turns, town, :main, width)
    and (not has_traffic(town, :south) or all_admit_after(turns, town, :crossing, width))
    and every turn in turns { 0 <= turn.junction < town.junctions.size }
    and every i, junction in town.junctions { not junction.is_locked or turned_by(turns, i) == 0 }
}

// Turning by the remainder comes to the same as moving the green to `start`.
proof fn turns_to(light: Light, start: Int, arrivals: (Int, Int), width: Int) {
  claim holds_both(
    light,
    light.start + (start - light.start).floor_mod(light.cycle),
    arrivals,
    width,
  ) == holds_both(light, start, arrivals, width)

  remainder_of_sum(arrivals.0 - light.start, start - light.start, light.cycle)
  remainder_of_sum(arrivals.1 - light.start, start - light.start, light.cycle)
}

// The pivot's green holds every pair of ribbons that's searched.
proof fn pivot_admits(
  junction: Junction,
  seconds: Int,
  avenue: Avenue,
  before: Light,
  light: Light,
  ribbons: Ribbons,
) {
  require is_shown(before, junction, avenue)
    and place_of(junction, avenue) == ribbons.pivot_place
    and ribbons.width > 0
  require light.green == before.green
    and light.start == (before.start + seconds).floor_mod(before.cycle)
  require light.start <= ribbons.forward <= light.start + light.green - ribbons.width
  require light.start <= ribbons.backward <= light.start + light.green - ribbons.width
  claim admits(junction, seconds, avenue, ribbons)

  remainder_of_sum(seconds, opens_at(junction, avenue), before.cycle)
  remainder_of_sum(ribbons.forward, opens_at(junction, avenue) + seconds, before.cycle)
  remainder_of_sum(ribbons.backward, opens_at(junction, avenue) + seconds, before.cycle)
}

proof fn admits_once_turned(
  junction: Junction,
  was: Junction,
  seconds: Int,
  avenue: Avenue,
  ribbons: Ribbons,
) {
  require is_turn_of(junction, was)
    and junction.light.start == (was.light.start + seconds).floor_mod(was.light.cycle)
  claim admits(junction, 0, avenue, ribbons) == admits(was, seconds, avenue, ribbons)

  if place_of(was, avenue) is some(place) {
    spec shift = place - ribbons.pivot_place
    spec delay = opens_at(was, avenue) - was.light.start
    remainder_of_sum(ribbons.forward + shift - delay, was.light.start + seconds, was.light.cycle)
    remainder_of_sum(ribbons.backward - shift - delay, was.light.start + seconds, was.light.cycle)
  }
}

proof fn held_band_gets_through(setting: Town, heading: Heading, start: Int, width: Int) {
  require width > 0
    and every junction in setting.junctions { holds_band(junction, heading, start, width) }
  claim has_band(setting, heading, width)

  band_repeats(setting, heading, start, width, -start.floor_div(setting.cycle))
  band_is_held(setting, heading, start.floor_mod(setting.cycle), width)
}

// Two ribbons that every junction admits are a band in each direction.
proof fn admitted_ribbons_get_through(setting: Town, avenue: Avenue, ribbons: Ribbons) {
  require ribbons.width > 0 and all_admit(setting, avenue, ribbons)
  claim has_bands(setting, avenue, ribbons.width)

  spec onward = if avenue == :main { Heading.east } else { Heading.south }
  spec back = if avenue == :main { Heading.west } else { Heading.north }
  held_band_gets_through(setting, onward, ribbons.forward - ribbons.pivot_place, ribbons.width)
  held_band_gets_through(
    setting,
    back,
    ribbons.backward + ribbons.pivot_place - avenue.length,
    ribbons.width,
  )
}

proof fn avenue_is_solved(setting: Town, town: Town, turns: [Turn], avenue: Avenue, width: Int) {
  require width > 0
    and is_after(setting, town, turns)
    and all_admit_after(turns, town, avenue, width)
  require every i, junction in town.junctions { not junction.is_locked or turned_by(turns, i) == 0 }
  claim has_bands(setting, avenue, width)

  prove every ribbons: Ribbons {
    if ribbons.width == width and every i, junction in town.junctions {
      admits(junction, turned_by(turns, i), avenue, ribbons)
    } {
      has_bands(setting, avenue, width)
    }
  } by {
    prove every i, junction in setting.junctions { admits(junction, 0, avenue, ribbons) } by {
      admits_once_turned(junction, town.junctions[i], turned_by(turns, i), avenue, ribbons)
    }

    admitted_ribbons_get_through(setting, avenue, ribbons)
  }
}

// Once turns that solve a town have been made, its score is at least their width.
proof fn town_is_solved(setting: Town, town: Town, turns: [Turn], width: Int) {
  require width > 0 and is_after(setting, town, turns) and solves(turns, town, width)
  claim has_ribbons(setting, width) and width <= setting.narrowest()

  avenue_is_solved(setting, town, turns, :main, width)
  if has_traffic(town, :south) { avenue_is_solved(setting, town, turns, :crossing, width) }
  score.is_greatest_width(setting, width)
}
