// Finds the bands of departure times that get through a route without stopping.
import ./route { Route, clear_repeats, is_clear }

// The departures from `start` up to `start + width`, in every cycle. It may run on past the
// cycle's end. A width of 0 means that nothing gets through.
pub data Ribbon { start: Int, width: Int }

pub spec fn is_all_clear(route: Route, start: Int, width: Int) -> Bool {
  every departure in start..start + width { is_clear(route, departure) }
}

pub fn widest(route: Route) -> Ribbon {
  claim 0 <= result.start < route.cycle and 0 <= result.width <= route.cycle
  claim is_all_clear(route, result.start, result.width)

  // No band is wider, wherever in time it starts.
  claim every start: Int {
    every width in 0..=route.cycle {
      if is_all_clear(route, start, width) { width <= result.width }
    }
  }

  // Of several that are equally wide, it's the one that starts first. So there's just one answer.
  claim every start in 0..result.start { not is_all_clear(route, start, result.width) }

  var best = Ribbon { start: 0, width: 0 }
  for start in 0..route.cycle {
    invariant 0 <= best.start < route.cycle and 0 <= best.width <= route.cycle

    // The best band so far is clear, and no start that's been tried has a wider one.
    invariant is_all_clear(route, best.start, best.width)
    invariant best.width == route.cycle
      or every tried in 0..start { not is_all_clear(route, tried, best.width + 1) }

    width = clear_seconds_from(route, start)
    if width > best.width { best = Ribbon { start, width } }
  }

  prove every start: Int {
    best.width == route.cycle or not is_all_clear(route, start, best.width + 1)
  } by {
    starts_in_first_cycle(route, start, best.width + 1)
  }

  best
}

// Every band that gets through, however narrow.
pub fn all(route: Route) -> List<Ribbon> {
  var ribbons = List<Ribbon>()
  for start in 0..route.cycle {
    if route.clears(start) and not route.clears(start - 1) {
      ribbons.push(Ribbon { start, width: clear_seconds_from(route, start) })
    }
  }

  ribbons
}

// This counts on past the end of the cycle, which is how a ribbon comes to cross it.
fn clear_seconds_from(route: Route, start: Int) -> Int {
  claim 0 <= result <= route.cycle and is_all_clear(route, start, result)
  claim result == route.cycle or not is_clear(route, start + result)

  var width = 0
  while width < route.cycle and route.clears(start + width) { width += 1 }

  width
}

// A clear band has a twin that starts in the first cycle, so that's the only one to search.
proof fn starts_in_first_cycle(route: Route, start: Int, width: Int) {
  claim if is_all_clear(route, start, width) {
    is_all_clear(route, start.floor_mod(route.cycle), width)
  }

  spec twin = start.floor_mod(route.cycle)
  prove every departure in twin..twin + width {
    is_clear(route, departure) == is_clear(route, departure + start - twin)
  } by {
    clear_repeats(route, departure, start.floor_div(route.cycle))
  }
}
