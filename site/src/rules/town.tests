fn junction(site: Site, start: Int, green: Int, is_locked: Bool = false) -> Junction {
  Junction { name: "", site, light: Light { cycle: 40, green, start }, is_locked }
}

fn crossroads() -> Town {
  Town(40, [
    junction(:on_main(20), start: 0, green: 20, is_locked: true),
    junction(:on_both(main: 35, crossing: 12), start: 15, green: 18),
    junction(:on_crossing(30), start: 20, green: 20),
  ])
}

test "each direction has its own ribbon, timed from the end where its cars come in" {
  town = crossroads()

  // Eastbound, the lights are 20 and 35 seconds in, and let through 20 to 40 and 20 to 38.
  expect town.ribbon(:east) == Ribbon { start: 20, width: 18 }

  // Westbound, they're 45 and 60 seconds in, and let through 10 to 28 and 20 to 40.
  expect town.ribbon(:west) == Ribbon { start: 20, width: 8 }

  // The shared light is green for the crossing avenue from 37 to 51. Southbound, that lets
  // through 25 to 39, and the other light 30 to 50. Northbound, they let through 7 to 21 and 8
  // to 28.
  expect town.ribbon(:south) == Ribbon { start: 30, width: 9 }
  expect town.ribbon(:north) == Ribbon { start: 8, width: 13 }
  expect town.narrowest() == 8
}

test "the shared dial moves the ribbons of both avenues" {
  var town = crossroads()
  town.turn(1, 3)
  expect town.headings().map(heading => town.ribbon(heading).width) == [17, 11, 12, 14]
}

test "a route lists its lights in the order that they're met" {
  expect crossroads().route(:west).stops.map(stop => stop.at) == [45, 60]
}

test "a town without a crossing is scored on two directions" {
  town = Town(40, [junction(:on_main(20), start: 0, green: 20)])
  expect town.headings() == [Heading.east, Heading.west] and town.narrowest() == 20
}

test "saved starts can't move a locked dial, and odd ones are ignored" {
  var town = crossroads()
  town.restore([5, 6, 7])
  expect town.starts() == [0, 6, 7]
  town.restore([1, 2])
  town.restore([1, 2, 40])
  town.restore([1, Int.min_value(), 3])
  expect town.starts() == [0, 6, 7]
}
