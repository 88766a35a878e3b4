import ./light { Light }
import ./maps
import ./plan { town_of }
import ./route { Stop }
import ./samples { Sketch, row }

// The one light is 10 seconds in, and green from 10 to 15.
const lone_light = Route {
  cycle: 24,
  length: 20,
  stops: [Stop { at: 10, light: Light { cycle: 24, green: 5, start: 10 } }],
}

test "a rider sets off in every other second of the ribbon" {
  traffic = Traffic.of(lone_light)
  expect traffic.riders.map(rider => rider.departure) == [0, 2, 4]
  expect traffic.stragglers.map(straggler => straggler.departure) == [8, 16]
}

test "stragglers queue at a red, and leave when it turns green" {
  traffic = Traffic.of(lone_light)
  stragglers_at =
    [33.5, 35.0].map(time => traffic.cars_at(time).filter(car => car.lane == :straggler))
  expect stragglers_at[0].map(car => (car.place, car.is_waiting))
    == [(1.0, false), (10.0, true), (8.0, true)]
  expect stragglers_at[1].map(car => (car.place, car.is_waiting))
    == [(2.5, false), (10.5, false), (8.5, false)]
}

test "a gray car that's driving inside the ribbon isn't stopped by a queue" {
  var town = maps.numbered(1).town
  town.restore([22, 20, 18])
  band = town.ribbon(:east)
  traffic = Traffic.of(town.route(:east))
  expect band.width == 3 and not traffic.stragglers.is_empty()
  for car in traffic.stragglers {
    for n in 2..car.places.size {
      (before, place, next) = (car.places[n - 2], car.places[n - 1], car.places[n])
      is_inside = (car.departure + n - 1 - place - band.start).floor_mod(40) < band.width
      if is_inside and place > before { expect next > place }
    }
  }
}

type MapNumber = Int where 1 <= it <= 2 * maps.all.size

fn shuffled_town(number: MapNumber, turns: [u8]) -> Town {
  var town = maps.numbered(number).town
  for i, seconds in turns { town.turn(i % town.junctions.size, seconds) }

  town
}

// The claims would all hold if every gray car were left out.
test "every direction has some gray cars" (number: MapNumber, turns: List<u8>) {
  town = shuffled_town(number, turns)
  for heading in town.headings() {
    expect not Traffic.of(town.route(heading)).stragglers.is_empty()
  }
}

test "cars in one lane keep their distance, from one cycle into the next" (
  number: MapNumber,
  turns: List<u8>,
) {
  expect_distance_kept(shuffled_town(number, turns))
}

fn expect_distance_kept(town: Town) {
  for heading in town.headings() {
    traffic = Traffic.of(town.route(heading))
    for second in 0..town.cycle {
      cars = traffic.cars_at(F64(second))
      for lane in Lane.all {
        // A long queue at the first light bunches up out of sight, at the very start.
        places =
          cars.filter(car => car.lane == lane and car.place > 0.0).map(car => car.place).sorted()
        for i in 1..places.size { expect places[i] - places[i - 1] >= 2.0 }
      }
    }
  }
}

// A car's nose is at its place, and its tail has left the other lanes a place past the junction.
fn is_in_crossing(town: Town, heading: Heading, traffic: Traffic, time: F64) -> Bool {
  shared = town.junctions[town.shared_index() else return false]
  line = F64((shared.stop_for(heading) else panic("it's on both avenues")).at)
  traffic.cars_at(time).any(car => line < car.place < line + F64(junction_size) + 1.0)
}

test "the two avenues' cars are never in the crossing together" (
  number: MapNumber,
  turns: List<u8>,
) {
  expect_crossing_taken_in_turns(shuffled_town(number, turns))
}

fn expect_crossing_taken_in_turns(town: Town) {
  streams = town.headings().map(heading => (heading, Traffic.of(town.route(heading))))
  for half_seconds in 0..2 * town.cycle {
    time = F64(half_seconds) / 2.0
    inside = streams.filter(((heading, traffic)) => is_in_crossing(town, heading, traffic, time))
    expect inside.all(((heading, _)) => heading.avenue == inside[0].0.avenue)
  }
}

test "in any town that a player can build, cars keep their distance and take turns" (
  sketch: Sketch,
) {
  town = town_of(sketch.plan().cycle, sketch.plan().rows)
  expect_distance_kept(town)
  expect_crossing_taken_in_turns(town)
}

test "a short green doesn't get more gray cars than it can let through" {
  expect_distance_kept(town_of(30, [row("", :on_main(8), 5, 0), row("", :on_main(20), 5, 0)]))
}
