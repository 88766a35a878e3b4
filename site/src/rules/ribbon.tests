import ./light { Light }
import ./route { Stop }

// Each light is given as its place, the start of its green and the length of its green.
fn route_of(cycle: Int, lights: [(Int, Int, Int)]) -> Route {
  stops = lights.map(((at, start, green)) => Stop { at, light: Light { cycle, green, start } })
  Route { cycle, length: 80, stops }
}

test "a ribbon is what's left of the first green once the others have trimmed it" {
  // The lights let through the departures 0 to 20, 5 to 25 and -2 to 16.
  route = route_of(40, [(10, 10, 20), (25, 30, 20), (50, 8, 18)])
  expect widest(route) == Ribbon { start: 5, width: 11 }
}

test "a ribbon across the end of the cycle counts as one" {
  // The lights let through 34 to 64, and 10 to 45. So 10 to 24 is clear, and so is 34 to 45.
  expect widest(route_of(40, [(0, 34, 30), (0, 10, 35)])) == Ribbon { start: 10, width: 14 }

  // Now 16 to 24 is clear, and 34 to 45, which the end of the cycle cuts into 6 and 5.
  route = route_of(40, [(0, 34, 30), (0, 16, 29)])
  expect widest(route) == Ribbon { start: 34, width: 11 }
  expect all(route) == [Ribbon { start: 16, width: 8 }, Ribbon { start: 34, width: 11 }]
}

test "of two bands that are equally wide, the ribbon is the one that starts first" {
  // The lights let through 0 to 30, and 20 to 50.
  route = route_of(40, [(0, 0, 30), (0, 20, 30)])
  expect all(route) == [Ribbon { start: 0, width: 10 }, Ribbon { start: 20, width: 10 }]
  expect widest(route) == Ribbon { start: 0, width: 10 }
}

test "greens that only touch let nothing through" {
  route = route_of(40, [(0, 0, 20), (10, 30, 20)])
  expect widest(route).width == 0 and all(route).is_empty()
}

test "one second is enough for a ribbon" {
  expect widest(route_of(40, [(0, 0, 20), (10, 29, 20)])) == Ribbon { start: 19, width: 1 }
}

type Place = Int where 0 <= it <= 80
type Start = Int where 0 <= it < 24
type Green = Int where 8 <= it < 24

// This model paints each red on a strip that's two cycles long, and measures the gaps.
test "the ribbons match the gaps in a painted strip" (
  first: (Place, Start, Green),
  others: List<(Place, Start, Green)>,
) {
  var lights: List<(Int, Int, Int)> = [(first.0, first.1, first.2)]
  for (at, start, green) in others[..min(others.size, 4)] { lights.push((at, start, green)) }

  var strip = List.filled(48, u8('.'))
  for (at, start, green) in lights {
    for red in start + green..start + 24 {
      strip[(red - at + 96) % 24] = '#'
      strip[(red - at + 96) % 24 + 24] = '#'
    }
  }

  route = route_of(24, lights)
  expect widest(route).width == strip.split('#').list().map(gap => gap.size).max()
  expect all(route).sum(ribbon => ribbon.width) == strip[..24].count(mark => mark == '.')
}
