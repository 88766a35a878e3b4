import ./maps

type MapNumber = Int where 1 <= it <= 2 * maps.all.size

test "from any setting, the hints count down to the width that they promise" (
  number: MapNumber,
  turns: List<u8>,
  stars_won: Stars,
) {
  set_time_limit(120s)
  var town = maps.numbered(number).town
  goals = Goals.of(town)
  for i, seconds in turns { town.turn(i % town.junctions.size, seconds) }

  dials = Hint.find(town, goals, stars_won)?.dials_left else 0
  for left in reverse 1..=dials {
    hint = Hint.find(town, goals, stars_won) else panic("the hints ran out early")
    expect hint.dials_left == left
    town.turn(hint.junction, hint.wanted().light.start - town.junctions[hint.junction].light.start)
  }

  expect goals.stars_for(town.narrowest()) >= min(stars_won + 1, 3)
}

test "a hint is dropped once its width is reached, wherever its dial stands" {
  var town = maps.all[0].town
  hint = Hint.find(town, Goals.of(town), 0) else panic("the first map has a hint")
  for _ in 0..town.cycle {
    expect hint.applies_to(town) == (town.narrowest() == 0)
    town.turn(hint.junction, 1)
  }
}
