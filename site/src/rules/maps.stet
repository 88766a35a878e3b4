// The maps, in the order that they're played.
import ./generator
import ./plan { Row, town_of }
import ./town { Site, Town }

pub data TownMap { title: Text, brief: Text, town: Town }

// Maps are numbered from 1. The ten in `all` are the city. After them comes the open road, whose
// maps are made up, and go on as long as anyone does.
pub const road_start = all.size + 1
pub const last_number = 999_999

pub fn numbered(number: Int) -> TownMap {
  require 1 <= number <= last_number

  if number < road_start { return all[number - 1] }
  TownMap {
    title: "Open Road {number - all.size}",
    brief: "Past the city limits, there's always another town. Everyone gets the same one at this number.",
    town: generator.town_for(number),
  }
}

fn free(name: Str, site: Site, green: Int, start: Int) -> Row {
  Row { name, site, green, start, is_locked: false }
}

fn locked(name: Str, site: Site, green: Int, start: Int) -> Row {
  Row { name, site, green, start, is_locked: true }
}

pub const all: List<TownMap> = [
  TownMap {
    title: "First Light",
    brief: "Drag a dial round, and its stripes slide along the chart. Eastbound cars have a ribbon of green. Can you open one for westbound cars too?",
    town: town_of(40, [
      free("Mill", :on_main(14), green: 24, start: 5),
      free("Baker", :on_main(49), green: 23, start: 25),
      free("Chapel", :on_main(68), green: 24, start: 21),
    ]),
  },
  TownMap {
    title: "Give and Take",
    brief: "What one direction gains, the other may lose. Only the narrower ribbon counts.",
    town: town_of(40, [
      free("Orchard", :on_main(14), green: 21, start: 23),
      free("Well", :on_main(47), green: 21, start: 16),
      free("Forge", :on_main(67), green: 21, start: 24),
    ]),
  },
  TownMap {
    title: "Market Day",
    brief: "The faint rays show how far traffic gets. Find the red that cuts them off, and turn it out of the way.",
    town: town_of(44, [
      free("Corn", :on_main(12), green: 23, start: 13),
      free("Fish", :on_main(35), green: 23, start: 17),
      free("Honey", :on_main(54), green: 26, start: 5),
      free("Salt", :on_main(70), green: 25, start: 15),
    ]),
  },
  TownMap {
    title: "The Tram Stop",
    brief: "The tram's light is locked to its timetable, and its green runs over the end of the cycle. A ribbon can too.",
    town: town_of(50, [
      locked("Tram", :on_main(9), green: 27, start: 38),
      free("Linden", :on_main(32), green: 27, start: 33),
      free("Museum", :on_main(48), green: 27, start: 35),
      free("Park", :on_main(72), green: 30, start: 2),
    ]),
  },
  TownMap {
    title: "False Friends",
    brief: "A good fit can hide a better one. If no single dial helps, try crossing the ribbons somewhere else.",
    town: town_of(48, [
      free("Quay", :on_main(9), green: 23, start: 14),
      free("Rope", :on_main(26), green: 27, start: 12),
      free("Anchor", :on_main(41), green: 30, start: 30),
      free("Tar", :on_main(57), green: 23, start: 0),
      free("Gull", :on_main(72), green: 30, start: 11),
    ]),
  },
  TownMap {
    title: "The Long Mile",
    brief: "Six lights, on blocks both long and short. Start with the shortest greens, since they have the least to spare.",
    town: town_of(56, [
      free("Ash", :on_main(9), green: 28, start: 51),
      free("Birch", :on_main(20), green: 27, start: 45),
      free("Cedar", :on_main(37), green: 34, start: 13),
      free("Elm", :on_main(52), green: 33, start: 22),
      free("Fir", :on_main(63), green: 29, start: 29),
      free("Hazel", :on_main(73), green: 34, start: 31),
    ]),
  },
  TownMap {
    title: "Crossroads",
    brief: "A second avenue, and four ribbons to fit. The two avenues share one dial, and take turns at its green.",
    town: town_of(56, [
      free("Castle", :on_main(15), green: 32, start: 20),
      free("Square", :on_both(main: 47, crossing: 18), green: 23, start: 8),
      free("Bridge", :on_main(66), green: 26, start: 30),
      free("Hill", :on_crossing(7), green: 29, start: 12),
      free("Dock", :on_crossing(35), green: 30, start: 46),
    ]),
  },
  TownMap {
    title: "Station Approach",
    brief: "The station's light is locked, so the shared dial has to suit it. Settle that avenue first.",
    town: town_of(60, [
      free("Coach", :on_main(9), green: 34, start: 12),
      free("Clock", :on_both(main: 37, crossing: 18), green: 26, start: 5),
      free("Post", :on_main(56), green: 33, start: 20),
      free("Hotel", :on_main(72), green: 27, start: 44),
      free("Signal", :on_crossing(8), green: 25, start: 15),
      locked("Station", :on_crossing(34), green: 32, start: 28),
    ]),
  },
  TownMap {
    title: "Two Masters",
    brief: "Each avenue has a locked light, and both pull on the shared dial. Find where it keeps the peace.",
    town: town_of(54, [
      locked("School", :on_main(10), green: 27, start: 10),
      free("Library", :on_main(26), green: 31, start: 30),
      free("Court", :on_both(main: 45, crossing: 18), green: 23, start: 16),
      free("Garden", :on_main(72), green: 25, start: 40),
      free("Abbey", :on_crossing(8), green: 25, start: 48),
      locked("Ferry", :on_crossing(35), green: 28, start: 39),
    ]),
  },
  TownMap {
    title: "All the Way",
    brief: "Nine lights, two locks and the whole town on its way home. Give them green all the way.",
    town: town_of(60, [
      free("Opera", :on_main(9), green: 34, start: 25),
      locked("Bank", :on_main(19), green: 31, start: 0),
      free("Arcade", :on_main(31), green: 29, start: 8),
      free("Guild", :on_main(43), green: 33, start: 47),
      free("Circus", :on_both(main: 63, crossing: 26), green: 27, start: 36),
      free("Gate", :on_main(73), green: 31, start: 20),
      locked("Zoo", :on_crossing(4), green: 29, start: 8),
      free("Canal", :on_crossing(16), green: 32, start: 55),
      free("Wharf", :on_crossing(36), green: 32, start: 14),
    ]),
  },
]
