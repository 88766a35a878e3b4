// A map that's being played.
import ./maps
import ./town { Town, is_setting_of }

// Other files can't write these fields, so no handler can put one map's lights on another, or
// change a green's length.
pub type Board { pub readonly number: Int, pub readonly town: Town }
  claim 1 <= @number <= maps.last_number and is_setting_of(@town, maps.numbered(@number).town)

// The map with its dials as a new player finds them.
pub fn Board.new(number: Int) -> Board {
  require 1 <= number <= maps.last_number
  claim result.number == number and result.town == maps.numbered(number).town

  Board { number, town: maps.numbered(number).town }
}

pub fn Board.turn(edit self, index: Int, seconds: Int) {
  require 0 <= index < @town.junctions.size
  spec was = old @town.junctions[index]
  claim @number == old @number
  claim every i, other in old @town.junctions { i == index or @town.junctions[i] == other }
  claim was.is_locked or @town.junctions[index].light == was.light.turned(seconds)

  @town.turn(index, seconds)
}

pub fn Board.restore(edit self, starts: [Int]) {
  claim @number == old @number

  @town.restore(starts)
}
