// One car's drive along a route. In each second it either moves on by one place or stands still.
import ./light { shows_green }
import ./ribbon { Ribbon }
import ./route { Route, is_clear }

// A car stays this many places behind the one in front.
pub const headway = 2

// A car drives on for this many places past the end of the route, to get out of sight.
const run_out = 4

// `places[n]` is where the car is, n seconds after it sets off.
pub data Trip { departure: Int, places: List<Int> }

// A car crosses a stop line in the second that it moves on from the line's place.
pub spec fn obeys_lights(route: Route, trip: Trip) -> Bool {
  every n in 1..trip.places.size {
    trip.places[n] == trip.places[n - 1]
      or (trip.places[n] == trip.places[n - 1] + 1 and every stop in route.stops {
        stop.at != trip.places[n - 1] or shows_green(stop.light, trip.departure + n - 1)
      })
  }
}

pub spec fn goes_all_the_way(route: Route, trip: Trip) -> Bool {
  trip.places.size > route.length and every n, place in trip.places { place == n }
}

// Whether the car drives through its nth second, and is inside the band as it does.
spec fn drives_inside(route: Route, band: Ribbon, trip: Trip, n: Int) -> Bool {
  0 < n < trip.places.size
    and trip.places[n] != trip.places[n - 1]
    and (trip.departure + n - 1 - trip.places[n - 1] - band.start).floor_mod(route.cycle)
      < band.width
}

// Once the car is driving inside the band, neither a red nor the queue at one ever stops it.
pub spec fn is_carried_by(route: Route, band: Ribbon, trip: Trip) -> Bool {
  every later in 1..trip.places.size {
    every n in 1..later {
      if drives_inside(route, band, trip, n) { trip.places[later] != trip.places[later - 1] }
    }
  }
}

pub fn drive(route: Route, departure: Int, leader: Trip?) -> Trip {
  claim result.departure == departure and obeys_lights(route, result)
  claim if leader is none and is_clear(route, departure) { goes_all_the_way(route, result) }

  var places: List<Int> = [0], place = 0
  while place < route.length + run_out {
    second = departure + places.size - 1
    is_held = route.stops.any(stop => stop.at == place and not stop.light.is_green(second))
    is_blocked = leader is some(ahead) and ahead.blocks(place + 1, second + 1)
    if not is_held and not is_blocked { place += 1 }
    places.push(place)
  }

  Trip { departure, places }
}

// Whether the car drives on for good from the first second that it drives inside the band.
pub fn Trip.keeps_up_with(self, route: Route, band: Ribbon) -> Bool {
  claim result == is_carried_by(route, band, self)

  var has_joined = false
  for n in 1..@places.size {
    invariant has_joined == any earlier in 1..n { drives_inside(route, band, self, earlier) }

    place = @places[n - 1]
    if @places[n] == place {
      if has_joined { return false }
    } else if (@departure + n - 1 - place - band.start).floor_mod(route.cycle) < band.width {
      has_joined = true
    }
  }

  true
}

// Whether a following car would be too close if it were at `place` at this time.
fn Trip.blocks(self, place: Int, time: Int) -> Bool {
  ahead = @places.get(time - @departure) else return false
  ahead - place < headway
}
