// A slow, plain model of a map, for the page tests to compare the screen with. It reads a map's
// numbers, and calls none of the rules.
import ./rules/maps
import ./rules/plan { Plan, Row }
import ./rules/town { Avenue, Heading }

// A junction's light as one avenue sees it. `label` is its dial's.
pub data Lamp {
  index: Int,
  name: Text,
  label: Text,
  place: Int,
  cycle: Int,
  start: Int,
  green: Int,
}

pub fn Lamp.is_green(self, second: Int) -> Bool { (second - @start).floor_mod(@cycle) < @green }

// An own town has a plan, and the number 0.
pub data Plain { number: Int, starts: List<Int>, own: Plan? = none }

pub fn Plain.new(number: Int) -> Plain {
  Plain { number, starts: maps.numbered(number).town.junctions.map(it => it.light.start) }
}

pub fn Plain.of(own: Plan) -> Plain {
  Plain { number: 0, starts: own.rows.map(it => it.start), own }
}

fn Plain.map(self) -> Plan {
  if @own is some(own) { return own }
  town = maps.numbered(@number).town
  rows = town.junctions.map(it => Row {
    name: it.name,
    site: it.site,
    green: it.light.green,
    start: 0,
    is_locked: it.is_locked,
  })

  Plan { title: "", cycle: town.cycle, rows }
}

pub fn Plain.turn(edit self, index: Int, seconds: Int) {
  map = @map()
  if map.rows[index].is_locked { return }
  @starts[index] = (@starts[index] + seconds).floor_mod(map.cycle)
}

// An avenue's lights, from the west or the north.
pub fn Plain.lamps(self, avenue: Avenue) -> List<Lamp> {
  map = @map()
  var found = List<Lamp>()
  for index, junction in map.rows {
    (name, cycle, start, green) = (junction.name, map.cycle, @starts[index], junction.green)
    lamp = Lamp { index, name, label: name, place: 0, cycle, start, green }
    found.push(match (avenue, junction.site) {
      (:main, :on_main(place)) | (:crossing, :on_crossing(place)) => Lamp { ..lamp, place }
      (:main, :on_both(place, _)) => Lamp { ..lamp, place, label: "{name}, for Grand Avenue" }
      (:crossing, :on_both(_, place)) => Lamp {
        ..lamp,
        place,
        label: "{name}, for Cross Avenue",
        start: (start + green + 4) % cycle,
        green: cycle - green - 8,
      }
      else => continue
    })
  }

  found.sorted_by(lamp => lamp.place)
}

pub fn Plain.headings(self) -> List<Heading> {
  if @lamps(:crossing).is_empty() { [:east, :west] } else { [:east, :west, :south, :north] }
}

// How long a car has been driving when it gets to a place, and also the other way about.
pub fn driven(heading: Heading, place: Int) -> Int {
  match heading {
    :east | :south => place
    :west => 80 - place
    :north => 42 - place
  }
}

// The start and the width of the first of a direction's widest bands.
pub fn Plain.ribbon(self, heading: Heading) -> (Int, Int) {
  lamps = @lamps(heading.avenue)
  var best = (0, 0)
  for start in 0..lamps[0].cycle {
    var width = 0
    while lamps.all(lamp => lamp.is_green(start + width + driven(heading, lamp.place))) {
      width += 1
    }

    if width > best.1 { best = (start, width) }
  }

  best
}

pub fn Plain.meters(self) -> List<Text> {
  @headings()
    .map(heading => @ribbon(heading).1)
    .map(width => if width == 0 { "Blocked" } else { "{width} s" })
}

pub fn Plain.dial_settings(self) -> List<Text> {
  (@lamps(:main) + @lamps(:crossing)).map(
    lamp => "Green for {lamp.green} seconds, from second {lamp.start}"
  )
}
