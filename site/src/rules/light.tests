fn green_seconds(light: Light) -> List<Int> {
  var seconds = List<Int>()
  for second in 0..light.cycle {
    if light.is_green(second) { seconds.push(second) }
  }

  seconds
}

test "a green that starts late runs on into the next cycle" {
  light = Light { cycle: 10, green: 4, start: 8 }
  expect green_seconds(light) == [0, 1, 8, 9]
  expect light.is_green(-1) and light.is_green(21) and not light.is_green(22)
}

test "a dial turns past the end of the cycle in both directions" {
  light = Light { cycle: 10, green: 3, start: 1 }
  expect green_seconds(light.turned(-2)) == [0, 1, 9]
  expect green_seconds(light.turned(24)) == [5, 6, 7]
}

test "the crossing avenue's green has four seconds of red on each side" {
  light = Light { cycle: 16, green: 5, start: 9 }
  expect green_seconds(light) == [9, 10, 11, 12, 13]
  expect green_seconds(light.across()) == [2, 3, 4]
}
