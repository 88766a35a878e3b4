import ./goals { Goals }
import ./solver

test "every map starts unsolved" {
  expect all.map(map => map.town.narrowest()) == List.filled(all.size, 0)
}

// These were worked out apart from the solver, from how far the two directions are out of step at
// each light.
test "the third star asks for the best that each map allows" {
  bests = all.map(map => Goals.of(map.town).best())
  expect bests == [18, 14, 15, 16, 13, 14, 15, 14, 13, 12]
}

test "every star of every map can be won" {
  for map in all {
    goals = Goals.of(map.town)
    for index, width in goals.widths {
      var town = map.town
      for turn in solver.fewest_turns(town, width) else [] {
        town.turn(turn.junction, turn.seconds)
      }

      expect goals.stars_for(town.narrowest()) > index
    }
  }
}

test "a star is won at its width, and not a second before" {
  goals = Goals.of(all[0].town)
  expect [0, 1, 11, 12, 17, 18].map(score => goals.stars_for(score)) == [0, 1, 1, 2, 2, 3]
  expect goals.next_after(1) == 12 and goals.next_after(18) is none
}

test "the later maps have a crossing avenue, which shares exactly one dial" {
  shared = all.map(map => map.town.junctions.count(junction => junction.is_shared()))
  expect shared == [0, 0, 0, 0, 0, 0, 1, 1, 1, 1]
}
