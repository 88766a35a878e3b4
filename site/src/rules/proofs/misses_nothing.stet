// The proof that no setting has wider ribbons than the solver finds, or turns fewer dials.
part of solver

// Whether this is a setting of the town in which the pivot's dial has had this turn.
spec fn is_pivot_turned(setting: Town, town: Town, pivot: Turn) -> Bool {
  is_setting_of(setting, town)
    and 0 <= pivot.junction < town.junctions.size
    and setting.junctions[pivot.junction].light.start
      == (town.junctions[pivot.junction].light.start + pivot.seconds).floor_mod(town.cycle)
}

// How many of an avenue's dials before `end` have been moved, apart from the pivot's.
spec fn moved_along(setting: Town, town: Town, avenue: Avenue, pivot: Int, end: Int) -> Int {
  range_list(0, end).count(
    i => i != pivot
      and is_moved(setting, town, i)
      and town.junctions.get(i) is some(junction)
      and place_of(junction, avenue) is not none
  )
}

// Whether these turns exist, and are no more than `limit`.
spec fn is_within(turns: List<Turn>?, limit: Int) -> Bool {
  turns is some(found) and found.size <= limit
}

// Whether these turns are as few as those of any setting that lets these two ribbons through.
spec fn is_best_for(
  turns: List<Turn>?,
  town: Town,
  avenue: Avenue,
  pivot: Int,
  ribbons: Ribbons,
) -> Bool {
  every setting: Town {
    if is_setting_of(setting, town) and all_admit(setting, avenue, ribbons) {
      is_within(turns, moved_along(setting, town, avenue, pivot, town.junctions.size))
    }
  }
}

// Whether every setting that lets these two ribbons through has moved at least `cost` dials.
spec fn is_cost_of(cost: Int?, town: Town, avenue: Avenue, pivot: Int, ribbons: Ribbons) -> Bool {
  every setting: Town {
    if is_setting_of(setting, town) and all_admit(setting, avenue, ribbons) {
      cost is some(least)
        and least <= moved_along(setting, town, avenue, pivot, town.junctions.size)
    }
  }
}

spec fn are_costs(costs: Costs, town: Town, avenue: Avenue, pivot: Int, width: Int) -> Bool {
  junction = town.junctions.get(pivot) else return false
  pivot_place = place_of(junction, avenue) else return false
  costs.size == town.cycle and every forward, row in costs {
    row.size == town.cycle and every backward, cost in row {
      is_cost_of(cost, town, avenue, pivot, Ribbons { pivot_place, forward, backward, width })
    }
  }
}

// Ribbons that come a cycle later cost the same.
proof fn cost_repeats(costs: Costs, town: Town, avenue: Avenue, pivot: Int, ribbons: Ribbons) {
  require is_pivot(town, pivot) and are_costs(costs, town, avenue, pivot, ribbons.width)
  require place_of(town.junctions[pivot], avenue) == ribbons.pivot_place
  require ribbons.forward >= 0 and ribbons.backward >= 0

  spec first = Ribbons {
    ..ribbons,
    forward: ribbons.forward % town.cycle,
    backward: ribbons.backward % town.cycle,
  }

  claim is_cost_of(costs[first.forward][first.backward], town, avenue, pivot, ribbons)

  prove every setting: Town {
    if is_setting_of(setting, town) and all_admit(setting, avenue, ribbons) {
      all_admit(setting, avenue, first)
    }
  } by {
    prove every junction in setting.junctions {
      if junction.light.cycle == town.cycle and admits(junction, 0, avenue, ribbons) {
        admits(junction, 0, avenue, first)
      }
    } by {
      spec distance = (place_of(junction, avenue) else 0) - ribbons.pivot_place
      same_remainder(
        first.forward + distance - opens_at(junction, avenue),
        ribbons.forward / town.cycle,
        town.cycle,
      )
      same_remainder(
        first.backward - distance - opens_at(junction, avenue),
        ribbons.backward / town.cycle,
        town.cycle,
      )
    }
  }
}

// Whether these turns are as few as those of any setting that has bands along this avenue.
spec fn is_best_along(
  turns: List<Turn>?,
  town: Town,
  avenue: Avenue,
  pivot: Turn,
  width: Int,
) -> Bool {
  every setting: Town {
    if is_pivot_turned(setting, town, pivot) and has_bands(setting, avenue, width) {
      is_within(turns, moved_along(setting, town, avenue, pivot.junction, town.junctions.size))
    }
  }
}

proof fn slides_to(light: Light, start: Int, first: Int, second: Int, width: Int) {
  claim if holds(start, light.green, light.cycle, second, width)
      and (first - start).floor_mod(light.cycle) <= (second - start).floor_mod(light.cycle) {
    holds_both(light, first, (first, second), width)
  }

  remainder_of_sum(second - start, first - start, light.cycle)
}

// If any green holds two ribbons, so does one that starts with one of them.
proof fn slides(light: Light, start: Int, arrivals: (Int, Int), width: Int) {
  claim if holds_both(light, start, arrivals, width) {
    holds_both(light, arrivals.0, arrivals, width) or holds_both(light, arrivals.1, arrivals, width)
  }

  slides_to(light, start, arrivals.0, arrivals.1, width)
  slides_to(light, start, arrivals.1, arrivals.0, width)
}

// Whether a band that gets this far at `arrival` is held by every junction.
spec fn arrives(setting: Town, heading: Heading, distance: Int, arrival: Int, width: Int) -> Bool {
  every junction in setting.junctions { holds_band(junction, heading, arrival - distance, width) }
}

// Every band has a twin that reaches the pivot within the green that's searched.
proof fn band_is_searched(
  setting: Town,
  heading: Heading,
  pivot: Int,
  light: Light,
  distance: Int,
  width: Int,
) {
  require width > 0 and 0 <= pivot < setting.junctions.size
  require is_shown(light, setting.junctions[pivot], heading.avenue)
  require distance_to(setting.junctions[pivot].site, heading) == distance
  claim if has_band(setting, heading, width) {
    any arrival in light.start..=light.start + light.green - width {
      arrives(setting, heading, distance, arrival, width)
    }
  }

  prove every start in 0..setting.cycle {
    if is_band(setting, heading, start, width) {
      any arrival in light.start..=light.start + light.green - width {
        arrives(setting, heading, distance, arrival, width)
      }
    }
  } by {
    spec late = start + distance - light.start
    band_is_held(setting, heading, start, width)
    remainder_of_sum(
      start + distance,
      opens_at(setting.junctions[pivot], heading.avenue),
      light.cycle,
    )
    band_repeats(setting, heading, start, width, -late.floor_div(light.cycle))
  }
}

// So a setting's two bands are among the pairs of ribbons that are tried.
proof fn ribbons_are_searched(
  setting: Town,
  avenue: Avenue,
  pivot: Int,
  light: Light,
  pivot_place: Int,
  width: Int,
) {
  require width > 0 and 0 <= pivot < setting.junctions.size
  require is_shown(light, setting.junctions[pivot], avenue)
    and place_of(setting.junctions[pivot], avenue) == pivot_place
  require light.start + light.green <= Int.max_value() and has_bands(setting, avenue, width)
  claim any forward in light.start..=light.start + light.green - width {
    any backward in light.start..=light.start + light.green - width {
      all_admit(setting, avenue, Ribbons { pivot_place, forward, backward, width })
    }
  }

  spec onward = if avenue == :main { Heading.east } else { Heading.south }
  spec back = if avenue == :main { Heading.west } else { Heading.north }
  band_is_searched(setting, onward, pivot, light, pivot_place, width)
  band_is_searched(setting, back, pivot, light, avenue.length - pivot_place, width)
  prove every forward in light.start..=light.start + light.green - width {
    every backward in light.start..=light.start + light.green - width {
      if arrives(setting, onward, pivot_place, forward, width)
          and arrives(setting, back, avenue.length - pivot_place, backward, width) {
        all_admit(setting, avenue, Ribbons { pivot_place, forward, backward, width })
      }
    }
  }
}

// Turning the pivot's dial turns what it shows to either avenue.
proof fn pivot_is_shown(
  setting: Town,
  town: Town,
  avenue: Avenue,
  pivot: Turn,
  before: Light,
  light: Light,
) {
  require is_pivot_turned(setting, town, pivot)
    and is_shown(before, town.junctions[pivot.junction], avenue)
  require light.cycle == before.cycle
    and light.green == before.green
    and light.start == (before.start + pivot.seconds).floor_mod(before.cycle)
  claim is_shown(light, setting.junctions[pivot.junction], avenue)

  spec junction = town.junctions[pivot.junction]
  remainder_of_sum(pivot.seconds, opens_at(junction, avenue), town.cycle)
  remainder_of_sum(
    opens_at(junction, avenue) - junction.light.start,
    junction.light.start + pivot.seconds,
    town.cycle,
  )
}

// Every dial is the pivot's, or is on just one avenue.
proof fn moves_add_up(setting: Town, town: Town, pivot: Int, end: Int) {
  require is_pivot(town, pivot) and 0 <= end <= town.junctions.size
  claim range_list(0, end).count(index => is_moved(setting, town, index))
    == moved_along(setting, town, :main, pivot, end)
      + moved_along(setting, town, :crossing, pivot, end)
      + Int(pivot < end and is_moved(setting, town, pivot))

  if end > 0 { moves_add_up(setting, town, pivot, end - 1) }
}

// No ribbon is wider than a green that it passes through.
proof fn fits_every_green(setting: Town, width: Int, index: Int) {
  require 0 <= index < setting.junctions.size and width > 0 and has_ribbons(setting, width)
  claim width <= setting.junctions[index].light.green

  spec junction = setting.junctions[index]
  spec heading = if junction.site is :on_crossing(_) { Heading.south } else { Heading.east }
  prove every start in 0..setting.cycle {
    if is_band(setting, heading, start, width) { width <= junction.light.green }
  } by {
    junction_holds(junction, heading, start, width)
  }
}
