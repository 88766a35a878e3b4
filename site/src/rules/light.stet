// One traffic light. Every time here is a whole number of seconds, and "second 7" is all of the
// time from 7 up to 8.

// For this long, both avenues at a crossing see red, so that the junction can empty.
pub const all_red = 4

// The green begins at `start` in every cycle, and may run on past the cycle's end.
pub data Light { cycle: Int, green: Int, start: Int } where 0 < green < cycle and 0 <= start < cycle

// What it means for a light to be green, for the claims to refer to.
pub spec fn shows_green(light: Light, second: Int) -> Bool {
  (second - light.start).floor_mod(light.cycle) < light.green
}

pub fn Light.is_green(self, second: Int) -> Bool {
  claim result == shows_green(self, second)

  moment = second.floor_mod(@cycle)
  if moment >= @start { moment - @start < @green } else { @start - moment > @cycle - @green }
}

// The light after its dial has been turned, to later if `seconds` is positive.
pub fn Light.turned(self, seconds: Int) -> Light {
  claim result.green == @green and result.cycle == @cycle
  claim every second: Int {
    shows_green(result, second + seconds) == shows_green(self, second)
  }

  turned = Light { ..self, start: (@start + seconds).floor_mod(@cycle) }
  prove every second: Int {
    shows_green(turned, second + seconds) == shows_green(self, second)
  } by {
    same_remainder(second - @start, (@start + seconds).floor_div(@cycle), @cycle)
  }

  turned
}

// What the same dial shows to a crossing avenue: the rest of the cycle, less the all-red gaps.
pub fn Light.across(self) -> Light {
  require @green + 2 * all_red < @cycle
  claim result.cycle == @cycle and result.green == @cycle - @green - 2 * all_red

  // Neither is green with the other, or within four seconds of it, so the junction can empty.
  claim every second: Int {
    every gap in -4..=4 {
      not (shows_green(self, second) and shows_green(result, second + gap))
    }
  }

  Light {
    cycle: @cycle,
    green: @cycle - @green - 2 * all_red,
    start: (@start + @green + all_red).floor_mod(@cycle),
  }
}

// Wherever its dial stands, a light is green for exactly `green` seconds of the cycle.
pub proof fn green_lasts(light: Light) {
  claim range_list(0, light.cycle).count(second => shows_green(light, second)) == light.green

  green_so_far(light, light.cycle)
}

// The green seconds before `end` are those from the start, and those left from the last cycle.
proof fn green_so_far(light: Light, end: Int) {
  require 0 <= end <= light.cycle
  claim range_list(0, end).count(second => shows_green(light, second))
    == min(max(end - light.start, 0), light.green)
      + min(max(light.start + light.green - light.cycle, 0), end)

  if end > 0 { green_so_far(light, end - 1) }
}

pub proof fn repeats(light: Light, second: Int, cycles: Int) {
  claim shows_green(light, second + cycles * light.cycle) == shows_green(light, second)
}

pub proof fn same_remainder(second: Int, cycles: Int, cycle: Int) {
  require cycle > 0
  claim (second + cycles * cycle).floor_mod(cycle) == second.floor_mod(cycle)
}
