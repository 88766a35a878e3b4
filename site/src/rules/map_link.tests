type MapNumber = Int where 1 <= it <= maps.last_number

// These were made apart from the code. Players have links like them, so if this test fails, put the
// format back.
test "links of the first format still give their maps" {
  for (number, text) in [
    (1, "map-1-cb"), (10, "map-10-pc"), (37, "map-37-zc"), (380, "map-380-bd"),
    (999_999, "map-999999-ph"),
  ] {
    expect write(number) == text and read(text) == number
  }
}

test "a link gives back its map, in capitals too, and has nothing that an address would escape" (
  number: MapNumber,
) {
  text = write(number)
  expect read(text) == number and read(text.upper_ascii()) == number
  expect text.size <= 16 and text.contains("{number}")
  expect text.bytes.all(byte => byte is 'a'..='z' | '0'..='9' | '-')
}

test "a link that's cut short, or has a character dropped, added, changed or swapped, is refused" (
  number: MapNumber,
) {
  text = write(number)
  for at in 0..text.size {
    (before, here, after) = (text[..at], text[at..at + 1], text[at + 1..])
    var slips: List<Text> = [Text(before), before + after]
    if not after.is_empty() { slips.push(before + after[..1] + here + after[1..]) }
    for other in "0123456789-+. abcz".chars {
      slips.append(["{before}{other}{here}{after}", "{before}{other}{after}", "{text}{other}"])
    }

    for slip in slips { expect slip == text or read(slip) is none }
  }
}

test "a number that no map has is refused, whatever its letters" {
  for digits in ["", "0", "-1", "1000000", "9".repeat(40)] {
    for first in letters.chars {
      for second in letters.chars { expect read("map-{digits}-{first}{second}") is none }
    }
  }
}
