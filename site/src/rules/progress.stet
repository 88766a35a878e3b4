// What's kept between visits.
import json { Json }
import ./board { Board }
import ./goals { Stars }
import ./maps

// Only the starts of the greens are saved, so nothing in storage can change a green's length.
pub data Record { starts: List<Int>, stars: Stars }
Record is Json

pub data Progress { last_map: Int = 1, records: Map<Int, Record> = Map() }
Progress is Json

pub fn Progress.stars(self, number: Int) -> Stars { @records.get(number)?.stars else 0 }

// The made-up maps don't count toward this, so that there's a total to finish.
pub fn Progress.total_stars(self) -> Int {
  List.filled_by(maps.all.size, index => @stars(index + 1)).sum(stars => Int(stars))
}

// Notes how a map's dials stand. A star that's been won is never lost.
pub fn Progress.record(edit self, played: Board, stars: Stars) {
  claim if played.origin is :numbered(number) { @stars(number) == max(old @stars(number), stars) }

  claim if played.origin is :numbered(number) {
    if @board(number) returns resumed { resumed == played }
  }

  claim every other: Int {
    played.origin == :numbered(other) or @records.get(other) == old @records.get(other)
  }

  :numbered(number) = played.origin else return
  @records[number] = Record { starts: played.town.starts(), stars: max(stars, @stars(number)) }
}

pub fn Progress.map_to_resume(self) -> Int { @last_map.clamp(1, maps.last_number) }

// The furthest of the made-up maps that has been played and has a star on each one before it, or
// else the first of them. A link can lead further, and that mustn't cost a player their place.
pub fn Progress.furthest_road(self) -> Int {
  var number = maps.all.size + 1
  while number < maps.last_number and @stars(number) > 0 and @records.has(number + 1) {
    number += 1
  }

  number
}

// A map, with its dials as they were left.
pub fn Progress.board(self, number: Int) -> Board {
  claim result.origin == :numbered(number)
  claim @records.has(number) or result == Board(:numbered(number))

  var resumed = Board(:numbered(number))
  if @records.get(number) is some(record) { resumed.restore(record.starts) }
  resumed
}
