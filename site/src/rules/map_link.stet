// A numbered map as the text that follows the # in a link, such as "map-37-zc".
//
// Links that have been sent have to go on working, so this format must never change.
import ./maps

const prefix = "map-"

// With no vowels they spell no words, and with no l none looks like a digit.
const letters = "bcdfghjkmnpqrstvwxz"

// The two letters keep a slip from opening another map. There are 19 to choose from, which is a
// prime, so the first changes if a digit does or two neighbors swap. The second counts the digits.
pub fn write(number: Int) -> Text {
  require 1 <= number <= maps.last_number
  claim result.size <= 16 and appears_at(result.bytes, signed_decimal(number), 4)

  digits = "{number}"
  "{prefix}{digits}-{Char(letters[number % letters.size])}{Char(letters[digits.size - 1])}"
}

// A link that's been read out may be typed in capitals.
pub fn read(typed: Str) -> Int? {
  // A text opens a map only if there is such a map, and the text is its link.
  claim if result is some(number) {
    1 <= number <= maps.last_number and write(number) == typed.lower_ascii()
  }

  text = typed.lower_ascii()
  (digits, _) = (try text.strip_prefix(prefix)).cut('-')
  number = try digits.to_int()
  if 1 <= number <= maps.last_number and write(number) == text { number } else { none }
}

pub proof fn reads_back(number: Int) {
  require 1 <= number <= maps.last_number
  claim read(write(number)) == number
}
