// A town's avenues and junctions, and the one change that a player can make: turning a dial.
import json { Json }
import ./light { Light, all_red, shows_green }
import ./ribbon { Ribbon }
import ./route { Route, Stop }

// The main avenue runs from west to east, and the crossing avenue from north to south. A length
// is in seconds of driving.
pub table Avenue | length: Int | title: Str {
  main           | 80          | "Grand Avenue"
  crossing       | 42          | "Cross Avenue"
}

pub table Heading | avenue: Avenue | is_reversed: Bool | title: Str {
  east            | :main          | false             | "Eastbound"
  west            | :main          | true              | "Westbound"
  south           | :crossing      | false             | "Southbound"
  north           | :crossing      | true              | "Northbound"
}

pub fn Avenue.headings(self) -> List<Heading> {
  Heading.all.filter(heading => heading.avenue == self)
}

// How far a junction is from the west end of the main avenue, or the north end of the other.
pub type Site = on_main(Int) | on_crossing(Int) | on_both(main: Int, crossing: Int)
Site is Json

// This is none if the site isn't on that avenue.
pub fn Site.place_on(self, avenue: Avenue) -> Int? {
  match (self, avenue) {
    (:on_main(at), :main) | (:on_both(at, _), :main) => at
    (:on_crossing(at), :crossing) | (:on_both(_, at), :crossing) => at
    else => none
  }
}

// Where the avenues cross there's still just one light, so its two sides can't drift apart.
pub data Junction { name: Text, site: Site, light: Light, is_locked: Bool = false }
  where site is not :on_both(_, _) or light.green + 2 * all_red < light.cycle

pub fn Junction.is_shared(self) -> Bool { @site is :on_both(_, _) }

pub fn Junction.place_on(self, avenue: Avenue) -> Int? { @site.place_on(avenue) }

pub fn Junction.light_for(self, avenue: Avenue) -> Light {
  if @is_shared() and avenue == :crossing { @light.across() } else { @light }
}

// How far a driver has come on reaching a site, or none if it isn't on their way.
pub spec fn distance_to(site: Site, heading: Heading) -> Int? {
  match (heading, site) {
    (:east, :on_main(from_west)) | (:east, :on_both(from_west, _)) => from_west
    (:west, :on_main(from_west)) | (:west, :on_both(from_west, _)) => 80 - from_west
    (:south, :on_crossing(from_north)) | (:south, :on_both(_, from_north)) => from_north
    (:north, :on_crossing(from_north)) | (:north, :on_both(_, from_north)) => 42 - from_north
    else => none
  }
}

pub fn Junction.stop_for(self, heading: Heading) -> Stop? {
  claim result?.at == distance_to(@site, heading)

  // Only the crossing avenue's drivers see the other side of the shared light.
  claim if result is some(stop) {
    if @site is :on_both(_, _) and heading is :south | :north {
      stop.light == @light.across()
    } else {
      stop.light == @light
    }
  }

  place = try @place_on(heading.avenue)
  at = if heading.is_reversed { heading.avenue.length - place } else { place }
  Stop { at, light: @light_for(heading.avenue) }
}

// This is about `light_for`, which the dials and the charts draw. `crossing_paths_take_turns` is
// about `stop_for`, which the cars meet, and no claim says that those two give the same light.
pub proof fn never_green_both_ways(junction: Junction, second: Int) {
  require junction.is_shared()
  claim not (shows_green(junction.light_for(:main), second)
    and shows_green(junction.light_for(:crossing), second))
}

// Drivers whose paths cross are never let into the junction within four seconds of each other.
pub proof fn crossing_paths_take_turns(junction: Junction, along: Heading, over: Heading) {
  require along is :east | :west and over is :south | :north
  claim if junction.stop_for(along) is some(first) and junction.stop_for(over) is some(other) {
    every second: Int {
      every gap in -4..=4 {
        not (shows_green(first.light, second) and shows_green(other.light, second + gap))
      }
    }
  }
}

// Other files can't write `junctions`, so `turn` is the only way to change a light.
pub type Town { pub readonly cycle: Int, pub readonly junctions: List<Junction> }
  claim @cycle > 0 and every junction in @junctions { junction.light.cycle == @cycle }
  claim is_joined_up(@junctions)

// There's a light, the avenues share no more than one, and a crossing avenue always shares one.
fn is_joined_up(junctions: [Junction]) -> Bool {
  shared = junctions.count(junction => junction.is_shared())
  not junctions.is_empty()
    and (shared == 1 or junctions.all(junction => junction.site is :on_main(_)))
}

pub fn Town.new(cycle: Int, take junctions: List<Junction>) -> Town {
  require cycle > 0 and junctions.all(junction => junction.light.cycle == cycle)
  require is_joined_up(junctions)

  Town { cycle, junctions }
}

// Whether `town` is `original` with nothing changed but where its free dials stand.
pub spec fn is_setting_of(town: Town, original: Town) -> Bool {
  town.cycle == original.cycle
    and town.junctions.size == original.junctions.size
    and every i, was in original.junctions { is_turn_of(town.junctions[i], was) }
}

pub spec fn is_turn_of(junction: Junction, was: Junction) -> Bool {
  junction.name == was.name
    and junction.site == was.site
    and junction.is_locked == was.is_locked
    and junction.light.cycle == was.light.cycle
    and junction.light.green == was.light.green
    and (not was.is_locked or junction.light.start == was.light.start)
}

// Turns one junction's dial, unless it's locked.
pub fn Town.turn(edit self, index: Int, seconds: Int) {
  require 0 <= index < @junctions.size
  spec before = old @junctions[index]
  claim @cycle == old @cycle and @junctions.size == old @junctions.size
  claim every i, other in old @junctions { i == index or @junctions[i] == other }
  claim if before.is_locked {
    @junctions[index] == before
  } else {
    @junctions[index] == Junction { ..before, light: before.light.turned(seconds) }
  }

  // No green gets longer or shorter, for either avenue.
  claim every i, junction in old @junctions {
    every avenue: Avenue {
      @junctions[i].light_for(avenue).green == junction.light_for(avenue).green
    }
  }

  junction = @junctions[index]
  if junction.is_locked { return }
  @junctions[index] = Junction { ..junction, light: junction.light.turned(seconds) }
}

pub fn Town.starts(self) -> List<Int> { @junctions.map(junction => junction.light.start) }

// Turns each dial to a saved start. A list that can't have come from this town is ignored.
pub fn Town.restore(edit self, starts: [Int]) {
  claim is_setting_of(self, old self)
  claim if starts.size == @junctions.size and every start in starts { 0 <= start < @cycle } {
    every i, junction in @junctions { junction.is_locked or junction.light.start == starts[i] }
  } else {
    self == old self
  }

  if starts.size != @junctions.size or starts.any(start => not (0 <= start < @cycle)) { return }
  for index, start in starts { @turn(index, start - @junctions[index].light.start) }
}

pub fn Town.shared_index(self) -> Int? { @junctions.find_where(junction => junction.is_shared()) }

pub fn Town.has_crossing(self) -> Bool { @shared_index() is not none }

pub fn Town.avenues(self) -> List<Avenue> {
  if @has_crossing() { [:main, :crossing] } else { [:main] }
}

// Every town has traffic going east and west, and one with a crossing has it going all four ways.
pub spec fn has_traffic(town: Town, heading: Heading) -> Bool {
  heading is :east | :west or any junction in town.junctions { junction.site is :on_both(_, _) }
}

pub fn Town.headings(self) -> List<Heading> {
  claim every heading: Heading { result.has(heading) == has_traffic(self, heading) }

  @avenues().flat_map(avenue => avenue.headings())
}

// The index and the place of each junction on an avenue, from the west or the north.
pub fn Town.places_on(self, avenue: Avenue) -> List<(Int, Int)> {
  var found = List<(Int, Int)>()
  for index, junction in @junctions { found.push((index, junction.place_on(avenue) else continue)) }

  found.sorted_by(((_, place)) => place)
}

// The lights that a driver meets, in the order that they come.
pub fn Town.route(self, heading: Heading) -> Route {
  claim result.cycle == @cycle and result.length == heading.avenue.length
  claim is_permutation(result.stops, @junctions.filter_map(junction => junction.stop_for(heading)))

  stops = @junctions.filter_map(junction => junction.stop_for(heading))
  Route { cycle: @cycle, length: heading.avenue.length, stops: stops.sorted_by(stop => stop.at) }
}

pub fn Town.ribbon(self, heading: Heading) -> Ribbon {
  // Nobody who sets off inside the ribbon finds any of the town's lights red.
  claim every departure in result.start..result.start + result.width {
    every junction in @junctions {
      if junction.stop_for(heading) is some(stop) { shows_green(stop.light, departure + stop.at) }
    }
  }

  // Any band that's a second wider has a departure that finds one of them red.
  claim result.width == @cycle or every start: Int {
    any departure in start..start + result.width + 1 {
      any junction in @junctions {
        junction.stop_for(heading) is some(stop)
          and not shows_green(stop.light, departure + stop.at)
      }
    }
  }

  ribbon.widest(@route(heading))
}

// A town is only as good as its worst direction, so this is the score.
pub fn Town.narrowest(self) -> Int {
  claim every heading: Heading {
    if has_traffic(self, heading) { result <= @ribbon(heading).width }
  }

  claim any heading: Heading {
    has_traffic(self, heading) and result == @ribbon(heading).width
  }

  @headings().map(heading => @ribbon(heading).width).min() else panic("a town has no avenue")
}
