// The cars that drive a route, the same in every cycle. They depend only on the lights, so the
// street always shows what the dials now say.
//
// Each direction has two lanes. Riders set off inside the ribbon and have the inner lane to
// themselves, so no queue can make them late for a green. Stragglers set off outside it.
import ./ribbon { Ribbon }
import ./route { Route }
import ./town { Heading, Town }
import ./trip { Trip, drive, goes_all_the_way, headway, is_carried_by, obeys_lights }

// A junction is this many places across.
pub const junction_size = 4

pub type Lane = rider | straggler

pub data Traffic { cycle: Int, riders: List<Trip>, stragglers: List<Trip> }

pub data Car { lane: Lane, place: F64, is_waiting: Bool }

pub fn Traffic.of(route: Route) -> Traffic {
  spec band = ribbon.widest(route)
  claim result.riders.size == (band.width + headway - 1) / headway
  claim every rider in result.riders {
    band.start <= rider.departure < band.start + band.width and goes_all_the_way(route, rider)
  }

  // No car that sets off inside the ribbon is gray, and so might have to queue.
  claim every car in result.stragglers {
    (car.departure - band.start).floor_mod(route.cycle) >= band.width
  }

  claim every car in result.riders + result.stragglers { obeys_lights(route, car) }

  // A car inside the ribbon never meets red, whatever its color and wherever it came in.
  claim every car in result.riders + result.stragglers { is_carried_by(route, band, car) }

  widest = ribbon.widest(route)
  Traffic {
    cycle: route.cycle,
    riders: List.filled_by(
      widest.width.ceil_div(headway),
      n => drive(route, widest.start + n * headway, none),
    ),
    stragglers: straggler_trips(route, widest),
  }
}

// The cars go by the very band that the meter reports, even when another is as wide.
pub proof fn rides_reported_ribbon(town: Town, heading: Heading) {
  spec band = town.ribbon(heading)
  spec traffic = Traffic.of(town.route(heading))
  claim traffic.riders.size == band.width.ceil_div(2)
  claim every rider in traffic.riders { band.start <= rider.departure < band.start + band.width }
}

// A straggler that leaves a queue inside the ribbon may find another queue in its way. Such a car
// is left out, and the rest are driven again without it.
fn straggler_trips(route: Route, widest: Ribbon) -> List<Trip> {
  claim every car in result {
    (car.departure - widest.start).floor_mod(route.cycle) >= widest.width
      and obeys_lights(route, car)
      and is_carried_by(route, widest, car)
  }

  var departures = straggler_departures(route, widest)
  loop {
    invariant every second in departures {
      (second - widest.start).floor_mod(route.cycle) >= widest.width
    }

    trips = settled_trips(route, departures)
    stopped = trips.first_where(trip => not trip.keeps_up_with(route, widest)) else return trips
    departures.retain(second => second != stopped.departure)
  }
}

// There are never more stragglers than can queue in the shortest block, so no junction is blocked.
// Nor are there more than the shortest green lets through, or its queue would grow for ever.
fn straggler_departures(route: Route, widest: Ribbon) -> List<Int> {
  var count = route.cycle.ceil_div(8)
  for i in 1..route.stops.size {
    block = route.stops[i].at - route.stops[i - 1].at - junction_size
    count = min(count, max(block / headway, 0))
  }

  var departures = List
    .filled_by(count, n => n * route.cycle / count)
    .filter(second => (second - widest.start).floor_mod(route.cycle) >= widest.width)
  for stop in route.stops { departures.truncate(stop.light.green / headway) }

  departures
}

// A cycle's first car follows the last car of the cycle before. So this starts from an empty
// street, and drives one cycle after another until two come out the same.
fn settled_trips(route: Route, departures: [Int]) -> List<Trip> {
  claim every car in result { departures.has(car.departure) and obeys_lights(route, car) }

  var trips = List<Trip>()
  for _ in 0..route.stops.size + 3 {
    leader = trips.last().map(last => Trip { ..last, departure: last.departure - route.cycle })
    next = drive_in_line(route, departures, leader)
    if next == trips { break }
    trips = next
  }

  trips
}

fn drive_in_line(route: Route, departures: [Int], first_leader: Trip?) -> List<Trip> {
  claim every car in result { departures.has(car.departure) and obeys_lights(route, car) }

  var trips = List<Trip>()
  for departure in departures {
    leader = if trips.is_empty() { first_leader } else { trips.last() }
    trips.push(drive(route, departure, leader))
  }

  trips
}

// Every car that's on the route at this time.
pub fn Traffic.cars_at(self, time: F64) -> List<Car> {
  @riders.flat_map(rider => cars_on(rider, :rider, @cycle, time))
    + @stragglers.flat_map(straggler => cars_on(straggler, :straggler, @cycle, time))
}

// A trip can take longer than a cycle, and then several cars are making it at once.
fn cars_on(journey: Trip, lane: Lane, cycle: Int, time: F64) -> List<Car> {
  // Cars run half a second late, so that they cross a line in the middle of a green second.
  elapsed = (time - 0.5 - F64(journey.departure)).floor_mod(F64(cycle))
  fraction = elapsed - elapsed.floor()

  var cars = List<Car>()
  for n in elapsed.floor().to_int_clamped(0, cycle)..journey.places.size - 1 by cycle {
    (from, to) = (journey.places[n], journey.places[n + 1])
    cars.push(Car { lane, place: F64(from) + F64(to - from) * fraction, is_waiting: from == to })
  }

  cars
}
