import ./goals { Goals }

test "a made-up town starts blocked, can be won, and has room for its dials" (number: Int) {
  set_time_limit(120s)
  town = town_for(number)
  expect town.narrowest() == 0 and 10 <= Goals.of(town).best() <= 18
  expect town.has_crossing() == (number % 2 == 0)
  expect Set.of(town.junctions.map(junction => junction.name)).size == town.junctions.size
  for avenue in town.avenues() {
    places = town.places_on(avenue).map(((_, place)) => place)
    expect places.all(place => 5 <= place <= avenue.length - 6)
    for i in 1..places.size { expect places[i] - places[i - 1] >= 10 }
  }
}
