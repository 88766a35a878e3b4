// An avenue as a driver sees it, going one way. All cars keep the same speed, so a distance is
// given as the seconds that it takes to drive.
import ./light { Light, repeats, shows_green }

pub data Stop { at: Int, light: Light }

pub data Route { cycle: Int, length: Int, stops: List<Stop> }
  where cycle > 0 and stops.all(stop => stop.light.cycle == cycle)

// Whether a car that sets off in this second, and never slows, finds every light green.
pub spec fn is_clear(route: Route, departure: Int) -> Bool {
  every stop in route.stops { shows_green(stop.light, departure + stop.at) }
}

pub fn Route.clears(self, departure: Int) -> Bool {
  claim result == is_clear(self, departure)

  @stops.all(stop => stop.light.is_green(departure + stop.at))
}

// The same route with only its first `count` lights.
pub fn Route.first_stops(self, count: Int) -> Route { Route { ..self, stops: @stops[..count] } }

pub proof fn clear_repeats(route: Route, departure: Int, cycles: Int) {
  claim is_clear(route, departure + cycles * route.cycle) == is_clear(route, departure)

  prove every stop in route.stops {
    shows_green(stop.light, departure + cycles * route.cycle + stop.at)
      == shows_green(stop.light, departure + stop.at)
  } by {
    repeats(stop.light, departure + stop.at, cycles)
  }
}
