import ./town { Junction, Site }

const cycle = 12

type Place = Int where 0 <= it <= 40
type Start = Int where 0 <= it < cycle
type Green = Int where 1 <= it < cycle
type SharedGreen = Int where 1 <= it <= 3

data Sample { at: Place, start: Start, green: Green, is_locked: Bool }

fn Sample.junction(self, site: Site, green: Int) -> Junction {
  Junction { name: "", site, light: Light { cycle, green, start: @start }, is_locked: @is_locked }
}

// Tries every setting of three dials, and gives each one's score and the number of dials it moves.
fn every_setting(town: Town) -> List<(Int, Int)> {
  var outcomes = List<(Int, Int)>()
  for setting in 0..cycle * cycle * cycle {
    var trial = town
    trial.restore([setting % cycle, setting / cycle % cycle, setting / cycle / cycle])
    moved = [0, 1, 2].count(index => trial.junctions[index] != town.junctions[index])
    outcomes.push((trial.narrowest(), moved))
  }

  outcomes
}

fn expect_agreement(town: Town) {
  outcomes = every_setting(town)
  best = best_width(town)
  expect best == outcomes.map(((score, _)) => score).max()

  for width in 1..=best {
    turns = fewest_turns(town, width) else panic("a narrower ribbon has to fit too")
    expect turns.size
      == outcomes.filter(((score, _)) => score >= width).map(((_, moved)) => moved).min()

    var solved = town
    for turn in turns { solved.turn(turn.junction, turn.seconds) }
    expect solved.narrowest() >= width
  }
}

test "on one avenue, the solver agrees with trying every setting" (
  a: Sample,
  b: Sample,
  c: Sample,
) {
  set_time_limit(120s)
  expect_agreement(Town(cycle, [a, b, c].map(it => it.junction(:on_main(it.at), it.green))))
}

test "at a crossing, the solver agrees with trying every setting" (
  west: Sample,
  shared: Sample,
  from_north: Place,
  green: SharedGreen,
  south: Sample,
) {
  set_time_limit(120s)
  expect_agreement(Town(cycle, [
    west.junction(:on_main(west.at), west.green),
    shared.junction(:on_both(main: shared.at, crossing: from_north), green),
    south.junction(:on_crossing(south.at), south.green),
  ]))
}

// The shared light leaves Cross Avenue 5 seconds, and each wider ribbon has the most places to try.
test "the solver copes with the longest cycle, the most lights and the longest greens" {
  long = Light { cycle: 90, green: 85, start: 0 }
  sites = [8, 18, 28, 48, 58, 68].map(at => Site.on_main(at))
    + [4, 14, 34].map(at => Site.on_crossing(at))
  shared = Junction { name: "", site: :on_both(38, 24), light: Light { ..long, green: 77 } }
  town = Town(90, sites.map(site => Junction { name: "", site, light: long }) + [shared])
  expect best_width(town) == 5
  expect with_turns(town, fewest_turns(town, 5) else []).narrowest() == 5
}
