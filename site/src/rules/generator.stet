// Makes up towns, for the maps that come after the ten that were chosen by hand.
import random { Rng }
import ./light { Light, all_red }
import ./solver
import ./town { Junction, Site, Town }

// This leaves room for two dials side by side, and for a queue.
const shortest_block = 10

const names: List<Text> = [
  "Barley", "Brook", "Clover", "Copper", "Dove", "Fern", "Flint", "Heron", "Ivy", "Lark", "Maple",
  "Moss", "Otter", "Pear", "Poppy", "Reed", "Rook", "Sage", "Thorn", "Willow", "Wren", "Yew",
]

// The same number always gives the same town, and the even ones have a crossing avenue.
pub fn town_for(number: Int) -> Town {
  var rng = random.new(number)
  loop {
    candidate = draw_town(edit rng, has_crossing: number % 2 == 0)
    if is_worth_playing(candidate) { return candidate }
  }
}

// It starts blocked, takes several dials to get going, and allows ribbons of 10 to 18 seconds.
fn is_worth_playing(town: Town) -> Bool {
  town.narrowest() == 0
    and solver.fewest_turns(town, 19) is none
    and (solver.fewest_turns(town, 10)?.size else 0) >= 3
}

fn draw_town(edit rng: Rng, has_crossing: Bool = false) -> Town {
  cycle = 2 * between(edit rng, if has_crossing { 26 } else { 22 }, 30)
  sites = draw_sites(edit rng, has_crossing)
  chosen_names = rng.sample(names, sites.size)

  var junctions = List<Junction>()
  for i, site in sites {
    green = if site is :on_both(_, _) {
      cycle / 2 - all_red
    } else {
      cycle / 2 + between(edit rng, -3, 6)
    }

    light = Light { cycle, green, start: rng.below(cycle) }
    junctions.push(Junction { name: chosen_names[i], site, light })
  }

  Town(cycle, junctions)
}

fn draw_sites(edit rng: Rng, has_crossing: Bool) -> List<Site> {
  places = draw_places(edit rng, between(edit rng, 4, 6), 8, 73)
  var sites = places.map(place => Site.on_main(place))
  if not has_crossing { return sites }

  across = draw_places(edit rng, 3, 5, 36)
  shared = between(edit rng, 1, places.size - 2)
  sites[shared] = :on_both(main: places[shared], crossing: across[1])
  sites + [:on_crossing(across[0]), :on_crossing(across[2])]
}

// The room that's left once every block has its least is shared out at random.
fn draw_places(edit rng: Rng, count: Int, first: Int, last: Int) -> List<Int> {
  spare = last - first - (count - 1) * shortest_block
  var shifts: List<Int> = [rng.below(3), spare - rng.below(3)]
  while shifts.size < count { shifts.push(between(edit rng, 0, spare)) }

  shifts.sort()
  List.filled_by(count, i => first + i * shortest_block + shifts[i])
}

// The library promises that a seed's `below` and `sample` stay the same from one release to the
// next. It doesn't promise that of its own `between`, and players have saved dials for these towns.
fn between(edit rng: Rng, low: Int, high: Int) -> Int { low + rng.below(high - low + 1) }
