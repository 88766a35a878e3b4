// Where Open Road goes, given the number and the stars of each map that's been played.
fn road_after(played: List<(Int, Stars)>) -> Int {
  records = Map.of(played, ((number, stars)) => (number, Record { starts: [], stars }))
  Progress { records }.furthest_road()
}

test road_after {
  []                                   => 11
  [(10, 3)]                            => 11
  [(37, 1)]                            => 11
  [(11, 3)]                            => 11
  [(11, 0), (12, 3)]                   => 11
  [(12, 1), (13, 1)]                   => 11
  [(11, 1), (12, 0), (37, 1)]          => 12
  [(11, 1), (12, 1), (14, 1)]          => 12
  [(11, 1), (12, 0), (13, 3)]          => 12
  [(14, 0), (13, 1), (11, 1), (12, 2)] => 14
}

test "the road ends at the last map, even if storage says that a later one was played" {
  expect road_after(List.filled_by(maps.last_number + 1, n => (n + 1, 1))) == maps.last_number
}
