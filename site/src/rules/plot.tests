import ./maps
import ./route { Stop }

test "a green across the end of the cycle is whole in the middle of the chart" {
  light = Light { cycle: 40, green: 15, start: 30 }
  expect greens(light).map(span => (span.from, span.to)) == [(0, 5), (30, 45), (70, 80)]
  expect reds(light).map(span => (span.from, span.to)) == [(5, 30), (45, 70)]
}

test "a beam ends at the red that stops it" {
  route = Route {
    cycle: 40,
    length: 30,
    stops: [
      Stop { at: 5, light: Light { cycle: 40, green: 10, start: 10 } },
      Stop { at: 20, light: Light { cycle: 40, green: 10, start: 0 } },
    ],
  }

  expect ribbon_strips(route, :west).is_empty()
  expect beam_strips(route, :west) == [
    Strip { from: 30, to: 10, time: 5, width: 10 },
    Strip { from: 30, to: 10, time: 45, width: 10 },
  ]
}

type MapNumber = Int where 1 <= it <= 2 * maps.all.size

fn covers(strip: Strip, place: Int, second: Int) -> Bool {
  0 <= second - strip.time - (place - strip.from).abs() < strip.width
}

test "at every light, a ribbon is drawn at its full width and never over red" (
  number: MapNumber,
  turns: List<u8>,
) {
  var town = maps.numbered(number).town
  for i, seconds in turns { town.turn(i % town.junctions.size, seconds) }

  for heading in town.headings() {
    drawn = ribbon_strips(town.route(heading), heading)
    if tag_spot(town.route(heading), heading) is some((place, second)) {
      expect drawn.any(strip => covers(strip, place, second))
    }

    for junction in town.junctions {
      place = junction.place_on(heading.avenue) else continue
      red = reds(junction.light_for(heading.avenue))
      covered = List
        .filled_by(2 * town.cycle, second => second)
        .filter(second => drawn.any(strip => covers(strip, place, second)))
      expect covered.size == 2 * town.ribbon(heading).width
      expect not covered.any(second => red.any(span => span.from <= second < span.to))
    }
  }
}
