// The map that's being played.
import ./rules/goals { Goals }
import ./rules/maps

pub var number = 1
pub var town = maps.all[0].town

pub live map = maps.all[@number - 1]
pub live targets = Goals.of(@map.town)
pub live score = @town.narrowest()

pub fn turn(junction: Int, seconds: Int) { @town.turn(junction, seconds) }
