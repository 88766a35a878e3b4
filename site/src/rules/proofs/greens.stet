// What it takes for a green to hold a ribbon, which both halves of the solver's proof use.
part of solver

// Whether a green that begins at `start` holds all `width` seconds from `arrival`.
spec fn holds(start: Int, green: Int, cycle: Int, arrival: Int, width: Int) -> Bool {
  (arrival - start).floor_mod(cycle) + width <= green
}

spec fn holds_both(light: Light, start: Int, arrivals: (Int, Int), width: Int) -> Bool {
  holds(start, light.green, light.cycle, arrivals.0, width)
    and holds(start, light.green, light.cycle, arrivals.1, width)
}

spec fn place_of(junction: Junction, avenue: Avenue) -> Int? {
  match (junction.site, avenue) {
    (:on_main(at), :main) | (:on_both(at, _), :main) => at
    (:on_crossing(at), :crossing) | (:on_both(_, at), :crossing) => at
    else => none
  }
}

// Whether a junction would let both ribbons through, once its dial had been turned by `seconds`.
spec fn admits(junction: Junction, seconds: Int, avenue: Avenue, ribbons: Ribbons) -> Bool {
  place = place_of(junction, avenue) else return true
  distance = place - ribbons.pivot_place
  start = opens_at(junction, avenue) + seconds
  green = stays_open(junction, avenue)
  holds(start, green, junction.light.cycle, ribbons.forward + distance, ribbons.width)
    and holds(start, green, junction.light.cycle, ribbons.backward - distance, ribbons.width)
}

// Whether both ribbons get through, with the dials as they stand.
spec fn all_admit(setting: Town, avenue: Avenue, ribbons: Ribbons) -> Bool {
  every junction in setting.junctions { admits(junction, 0, avenue, ribbons) }
}

// Whether a band this wide gets along the avenue in both directions.
spec fn has_bands(setting: Town, avenue: Avenue, width: Int) -> Bool {
  if avenue == :main {
    has_band(setting, :east, width) and has_band(setting, :west, width)
  } else {
    has_band(setting, :south, width) and has_band(setting, :north, width)
  }
}

// No other junction is shared.
spec fn is_pivot(town: Town, pivot: Int) -> Bool {
  0 <= pivot < town.junctions.size
    and every i, junction in town.junctions { i == pivot or junction.site is not :on_both(_, _) }
}

// Whether `light` is what this junction shows to the avenue.
spec fn is_shown(light: Light, junction: Junction, avenue: Avenue) -> Bool {
  light.cycle == junction.light.cycle
    and light.green == stays_open(junction, avenue)
    and light.start == opens_at(junction, avenue).floor_mod(light.cycle)
}

// Whether one green of this junction holds the whole of a band.
spec fn holds_band(junction: Junction, heading: Heading, start: Int, width: Int) -> Bool {
  distance = distance_to(junction.site, heading) else return true
  holds(
    opens_at(junction, heading.avenue),
    stays_open(junction, heading.avenue),
    junction.light.cycle,
    start + distance,
    width,
  )
}

// Whole cycles can be dropped from any part of a sum.
proof fn remainder_of_sum(second: Int, part: Int, cycle: Int) {
  require cycle > 0
  claim (second + part.floor_mod(cycle)).floor_mod(cycle) == (second + part).floor_mod(cycle)
  claim (second - part.floor_mod(cycle)).floor_mod(cycle) == (second - part).floor_mod(cycle)
}

// A run of green seconds lies within one green.
proof fn run_is_held(start: Int, green: Int, cycle: Int, arrival: Int, width: Int) {
  require 0 < green < cycle and width > 0
  claim holds(start, green, cycle, arrival, width)
    == every second in arrival..arrival + width { (second - start).floor_mod(cycle) < green }

  spec red = arrival + max(green - (arrival - start).floor_mod(cycle), 0)
  prove (red - start).floor_mod(cycle) >= green
}

proof fn junction_holds(junction: Junction, heading: Heading, start: Int, width: Int) {
  require width > 0
  claim holds_band(junction, heading, start, width)
    == every departure in start..start + width { lets_through(junction, heading, departure) }

  if distance_to(junction.site, heading) is some(distance) {
    spec opens = opens_at(junction, heading.avenue)
    spec green = stays_open(junction, heading.avenue)
    run_is_held(opens - distance, green, junction.light.cycle, start, width)
  }
}

// A band gets through just when each junction holds it in one green.
proof fn band_is_held(setting: Town, heading: Heading, start: Int, width: Int) {
  require width > 0
  claim is_band(setting, heading, start, width)
    == every junction in setting.junctions { holds_band(junction, heading, start, width) }

  prove every junction in setting.junctions {
    holds_band(junction, heading, start, width)
      == every departure in start..start + width { lets_through(junction, heading, departure) }
  } by {
    junction_holds(junction, heading, start, width)
  }
}

proof fn band_repeats(setting: Town, heading: Heading, start: Int, width: Int, cycles: Int) {
  claim every junction in setting.junctions {
    holds_band(junction, heading, start + cycles * setting.cycle, width)
      == holds_band(junction, heading, start, width)
  }

  prove every junction in setting.junctions {
    holds_band(junction, heading, start + cycles * setting.cycle, width)
      == holds_band(junction, heading, start, width)
  } by {
    if distance_to(junction.site, heading) is some(distance) {
      same_remainder(start + distance - opens_at(junction, heading.avenue), cycles, setting.cycle)
    }
  }
}
