// What's kept between visits.
import json { Json }
import ./board { Board }
import ./goals { Stars }
import ./maps

// Only the starts of the greens are saved, so nothing in storage can change a green's length.
pub data Record { starts: List<Int>, stars: Stars }
Record is Json

pub data Progress { last_map: Int = 1, records: Map<Int, Record> = Map() }
Progress is Json

pub fn Progress.stars(self, number: Int) -> Stars { @records.get(number)?.stars else 0 }

// The made-up maps don't count toward this, so that there's a total to finish.
pub fn Progress.total_stars(self) -> Int {
  List.filled_by(maps.all.size, index => @stars(index + 1)).sum(stars => Int(stars))
}

// Notes how a map's dials stand. A star that's been won is never lost.
pub fn Progress.record(edit self, played: Board, stars: Stars) {
  claim if played.origin is :numbered(number) { @stars(number) == max(old @stars(number), stars) }
  claim if played.origin is :numbered(number) { @records.has(number) }

  claim if played.origin is :numbered(number) {
    if @board(number) returns resumed { resumed == played }
  }

  claim every other: Int {
    played.origin == :numbered(other) or @records.get(other) == old @records.get(other)
  }

  :numbered(number) = played.origin else return
  @records[number] = Record { starts: played.town.starts(), stars: max(stars, @stars(number)) }
}

pub fn Progress.map_to_resume(self) -> Int { @last_map.clamp(1, maps.last_number) }

// Whether this map has been played, and every earlier map of the open road has a star.
spec fn has_reached(progress: Progress, number: Int) -> Bool {
  progress.records.has(number) and every earlier in 11..number { progress.stars(earlier) > 0 }
}

// A player's place on the open road, which a link may have led them past.
pub fn Progress.furthest_road(self) -> Int {
  claim 11 <= result <= maps.last_number
  claim result == 11 or has_reached(self, result)
  claim every further in result + 1..=maps.last_number { not has_reached(self, further) }

  var number = maps.road_start
  while number < maps.last_number and @stars(number) > 0 and @records.has(number + 1) {
    number += 1
  }

  number
}

// No play costs a player their place on the open road, and a far-off map doesn't move it. What's
// required here is what `record` claims.
pub proof fn place_is_kept(before: Progress, after: Progress, played: Int) {
  require after.records.has(played) and after.stars(played) >= before.stars(played)
  require every other: Int {
    other == played or after.records.get(other) == before.records.get(other)
  }

  spec place = before.furthest_road()
  claim after.furthest_road() >= place
  claim if played > place + 1 { after.furthest_road() == place }

  // The next map is still out of reach, and so then is every later one.
  if played > place + 1 and place < maps.last_number {
    prove not has_reached(before, place + 1)
    prove not has_reached(after, place + 1)
    prove if after.furthest_road() > place + 1 { after.stars(place + 1) > 0 }
    prove if after.furthest_road() > place { has_reached(after, place + 1) }
  }
}

// A map, with its dials as they were left.
pub fn Progress.board(self, number: Int) -> Board {
  claim result.origin == :numbered(number)
  claim @records.has(number) or result == Board(:numbered(number))

  var resumed = Board(:numbered(number))
  if @records.get(number) is some(record) { resumed.restore(record.starts) }
  resumed
}
