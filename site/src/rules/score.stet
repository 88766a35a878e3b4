// What a score means, in terms of a town's own numbers. None of this runs. It's what the solver's
// claims refer to, and it shares no code with the routes and ribbons that it's proved to match.
import ./light { shows_green }
import ./ribbon { is_all_clear }
import ./route { is_clear }
import ./town { Avenue, Heading, Junction, Town, distance_to, has_traffic }

// Whether a car that sets off in this second, and never slows, is let through this junction.
pub spec fn lets_through(junction: Junction, heading: Heading, departure: Int) -> Bool {
  distance = distance_to(junction.site, heading) else return true
  (departure + distance - opens_at(junction, heading.avenue)).floor_mod(junction.light.cycle)
    < stays_open(junction, heading.avenue)
}

// The crossing avenue has the rest of a shared light's cycle, less four seconds at each end.
pub spec fn opens_at(junction: Junction, avenue: Avenue) -> Int {
  light = junction.light
  if junction.site is :on_both(_, _) and avenue == :crossing {
    light.start + light.green + 4
  } else {
    light.start
  }
}

pub spec fn stays_open(junction: Junction, avenue: Avenue) -> Int {
  light = junction.light
  if junction.site is :on_both(_, _) and avenue == :crossing {
    light.cycle - light.green - 8
  } else {
    light.green
  }
}

// Whether every departure from `start`, for `width` seconds, gets through the whole town.
pub spec fn is_band(town: Town, heading: Heading, start: Int, width: Int) -> Bool {
  every departure in start..start + width {
    every junction in town.junctions { lets_through(junction, heading, departure) }
  }
}

pub spec fn has_band(town: Town, heading: Heading, width: Int) -> Bool {
  any start in 0..town.cycle { is_band(town, heading, start, width) }
}

// Whether a band this wide gets through in every direction.
pub spec fn has_ribbons(town: Town, width: Int) -> Bool {
  every heading: Heading {
    if has_traffic(town, heading) { has_band(town, heading, width) }
  }
}

// The score is the greatest width for which a band gets through in every direction.
pub proof fn is_greatest_width(town: Town, width: Int) {
  require 0 <= width <= town.cycle
  claim has_ribbons(town, width) == (width <= town.narrowest())

  prove every heading: Heading {
    has_band(town, heading, width) == (width <= town.ribbon(heading).width)
  } by {
    ribbon_is_widest(town, heading, width)
  }
}

pub proof fn ribbon_is_widest(town: Town, heading: Heading, width: Int) {
  require 0 <= width <= town.cycle
  claim is_band(town, heading, town.ribbon(heading).start, town.ribbon(heading).width)
  claim has_band(town, heading, width) == (width <= town.ribbon(heading).width)

  prove every start in 0..town.cycle {
    is_band(town, heading, start, width) == is_all_clear(town.route(heading), start, width)
  } by {
    prove every departure in start..start + width {
      is_clear(town.route(heading), departure)
        == every junction in town.junctions { lets_through(junction, heading, departure) }
    } by {
      route_matches(town, heading, departure)
    }
  }
}

proof fn route_matches(town: Town, heading: Heading, departure: Int) {
  claim is_clear(town.route(heading), departure)
    == every junction in town.junctions { lets_through(junction, heading, departure) }

  prove every junction in town.junctions {
    lets_through(junction, heading, departure)
      == if junction.stop_for(heading) is some(stop) {
        shows_green(stop.light, departure + stop.at)
      }
  } by {
    stop_matches(junction, heading, departure)
  }
}

proof fn stop_matches(junction: Junction, heading: Heading, departure: Int) {
  claim lets_through(junction, heading, departure)
    == if junction.stop_for(heading) is some(stop) { shows_green(stop.light, departure + stop.at) }

  prove (junction.place_on(heading.avenue) is none)
      == (distance_to(junction.site, heading) is none) by {
    cases heading
  }
}
