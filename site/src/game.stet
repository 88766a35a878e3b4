// The map that's being played.
import ./rules/maps

pub var town = maps.all[0].town
