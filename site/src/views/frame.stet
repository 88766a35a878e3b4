// Where things go in an avenue's drawings. The crossing avenue is drawn just as the main one is,
// and then flipped about the diagonal, so that each chart lines up with its own street.
import ../rules/plot { cycles_shown }
import ../rules/town { Avenue, Town }

pub const units_per_place = 10

pub fn along(place: Int) -> Int { place * units_per_place }

pub fn percent_along(avenue: Avenue, place: Int) -> F64 { F64(100 * place) / F64(avenue.length) }

// How many places wide a junction's label can be, without meeting another's or the avenue's end.
pub fn room_at(town: Town, avenue: Avenue, place: Int) -> Int {
  var room = 2 * min(place, avenue.length - place)
  for (_, other) in town.places_on(avenue) {
    if other != place { room = min(room, (other - place).abs()) }
  }

  room
}

// A chart is `length` units along its avenue, and `depth` units along the time axis.
pub data Frame { avenue: Avenue, length: Int, depth: Int, seconds: Int }

// The main chart gives up some room to a crossing avenue. In one column it's drawn small, so
// there it's deeper, to leave a finger enough to aim at.
table chart_depth(avenue: Avenue, has_crossing: Bool, is_narrow: Bool) -> Int {
  :main | true | true => 480
  :main | _    | true => 560
  :main | true | _    => 300
  _     | _    | _    => 420
}

pub fn Frame.of(town: Town, avenue: Avenue, is_narrow: Bool) -> Frame {
  depth = chart_depth(avenue, town.has_crossing(), is_narrow)
  Frame { avenue, length: along(avenue.length), depth, seconds: cycles_shown * town.cycle }
}

pub fn Frame.later(self, seconds: F64) -> F64 { seconds * F64(@depth) / F64(@seconds) }

pub fn Frame.at(self, second: Int) -> F64 { @later(F64(second)) }

pub fn Frame.view_box(self) -> Text {
  if @avenue == :main { "0 0 {@length} {@depth}" } else { "0 0 {@depth} {@length}" }
}

// Flipping twice undoes it, which is how a label stays readable.
pub fn flip(avenue: Avenue) -> Str {
  if avenue == :main { "matrix(1 0 0 1 0 0)" } else { "matrix(0 1 1 0 0 0)" }
}
