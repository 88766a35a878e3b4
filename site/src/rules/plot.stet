// The shapes on an avenue's chart of distance against time, measured in places and seconds.
import ./light { Light }
import ./ribbon { Ribbon }
import ./route { Route }
import ./town { Heading, Town }

// Two cycles are shown, so that a green or a ribbon that crosses the end of one can be seen whole.
pub const cycles_shown = 2

pub data Span { from: Int, to: Int }

// The first and last spans are cut off at the chart's edges.
fn repeated(start: Int, duration: Int, cycle: Int) -> List<Span> {
  end = cycles_shown * cycle
  var spans = List<Span>()
  for from in start.floor_mod(cycle) - cycle..end by cycle {
    if from + duration > 0 {
      spans.push(Span { from: max(from, 0), to: min(from + duration, end) })
    }
  }

  spans
}

pub fn greens(light: Light) -> List<Span> { repeated(light.start, light.green, light.cycle) }

pub fn reds(light: Light) -> List<Span> {
  repeated(light.start + light.green, light.cycle - light.green, light.cycle)
}

// A slanted strip. Its first car is at the place `from` at `time`, and drives on to `to`.
pub data Strip { from: Int, to: Int, time: Int, width: Int }

pub fn Strip.end_time(self) -> Int { @time + (@to - @from).abs() }

// Whether a strip shows this band, in some cycle, between two distances along its route.
spec fn is_strip_of(
  strip: Strip,
  route: Route,
  heading: Heading,
  band: Ribbon,
  stretch: Span,
) -> Bool {
  strip.width == band.width
    and (strip.time - stretch.from - band.start).floor_mod(route.cycle) == 0
    and if heading is :east | :south {
      strip.from == stretch.from and strip.to == stretch.to
    } else {
      strip.from == route.length - stretch.from and strip.to == route.length - stretch.to
    }
}

// Every repeat of a ribbon that shows on the chart, between two distances along its route.
fn strips(route: Route, heading: Heading, band: Ribbon, stretch: Span) -> List<Strip> {
  claim every strip in result { is_strip_of(strip, route, heading, band, stretch) }
  claim if band.width > 0 and stretch.from <= stretch.to { not result.is_empty() }

  if band.width == 0 { return [] }
  (from, to) = if heading.is_reversed {
    (route.length - stretch.from, route.length - stretch.to)
  } else {
    (stretch.from, stretch.to)
  }

  earliest = 1 - (stretch.to - stretch.from) - band.width
  first = earliest + (band.start + stretch.from - earliest).floor_mod(route.cycle)
  var found = List<Strip>()
  for time in first..cycles_shown * route.cycle by route.cycle {
    found.push(Strip { from, to, time, width: band.width })
  }

  found
}

pub fn ribbon_strips(route: Route, heading: Heading) -> List<Strip> {
  spec band = ribbon.widest(route)
  claim every strip in result {
    is_strip_of(strip, route, heading, band, Span { from: 0, to: route.length })
  }

  claim if route.length >= 0 { result.is_empty() == (band.width == 0) }

  strips(route, heading, ribbon.widest(route), Span { from: 0, to: route.length })
}

// The chart shows the very band that the meter reports, even when another is as wide.
pub proof fn shows_reported_ribbon(town: Town, heading: Heading) {
  spec route = town.route(heading)
  claim ribbon_strips(route, heading).is_empty() == (town.ribbon(heading).width == 0)
  claim every strip in ribbon_strips(route, heading) {
    is_strip_of(strip, route, heading, town.ribbon(heading), Span { from: 0, to: route.length })
  }
}

// The beams show what's left after each light, which guides a player who has no ribbon yet.
pub fn beam_strips(route: Route, heading: Heading) -> List<Strip> {
  var found = List<Strip>()
  for index, stop in route.stops {
    from = if index == 0 { 0 } else { stop.at }
    to = route.stops.get(index + 1)?.at else route.length
    for band in ribbon.all(route.first_stops(index + 1)) {
      found.append(strips(route, heading, band, Span { from, to }))
    }
  }

  found
}

// A place and a second in the middle of a ribbon, and well inside the chart. It's in the first
// block that the cars drive, which keeps the two directions' tags apart.
pub fn tag_spot(route: Route, heading: Heading) -> (Int, Int)? {
  band = ribbon.widest(route)
  if band.width == 0 { return none }
  distance = ((try route.stops.get(0)).at + (try route.stops.get(1)).at) / 2
  margin = route.cycle / 2
  time = (band.start + band.width / 2 + distance - margin).floor_mod(route.cycle) + margin
  (if heading.is_reversed { route.length - distance } else { distance }, time)
}
