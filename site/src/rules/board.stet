// A map that's being played.
import ./maps { TownMap }
import ./own_town { OwnTown }
import ./town { Town, is_setting_of }

// One of the game's maps, or the player's own town that's kept under this id.
pub type Origin = numbered(Int) | own(id: Text, built: OwnTown)

pub fn Origin.number(self) -> Int? {
  if self is :numbered(number) { number } else { none }
}

// Which map or town it is. An own town stays the same one through any edit.
pub type MapId = numbered(Int) | own(Text)

pub fn Origin.id(self) -> MapId {
  match self {
    :numbered(number) => :numbered(number)
    :own(id, _) => :own(id)
  }
}

pub fn Origin.map(self) -> TownMap {
  match self {
    :numbered(number) => maps.numbered(number)
    :own(_, built) => TownMap {
      title: built.plan.title,
      brief: "This is one of your own towns. Edit it or share it from My towns.",
      town: built.town,
    }
  }
}

// Other files can't write these fields, so no handler can put one map's lights on another, or
// change a green's length.
pub type Board { pub readonly origin: Origin, pub readonly town: Town }
  claim match @origin {
    :numbered(number) =>
      1 <= number <= maps.last_number and is_setting_of(@town, maps.numbered(number).town)
    :own(_, built) => is_setting_of(@town, built.town)
  }

// The map with its dials as a new player finds them.
pub fn Board.new(take origin: Origin) -> Board {
  require if origin is :numbered(number) { 1 <= number <= maps.last_number } else { true }
  claim result.origin == origin and result.town == origin.map().town

  town = origin.map().town
  Board { origin, town }
}

pub fn Board.turn(edit self, index: Int, seconds: Int) {
  require 0 <= index < @town.junctions.size
  spec was = old @town.junctions[index]
  claim @origin == old @origin
  claim every i, other in old @town.junctions { i == index or @town.junctions[i] == other }
  claim was.is_locked or @town.junctions[index].light == was.light.turned(seconds)

  @town.turn(index, seconds)
}

pub fn Board.restore(edit self, starts: [Int]) {
  claim @origin == old @origin

  @town.restore(starts)
}
