// Where things go in an avenue's drawings. The crossing avenue is drawn just as the main one is,
// and then flipped about the diagonal, so that each chart lines up with its own street.
import ../rules/plot { cycles_shown }
import ../rules/town { Avenue, Town }

pub const units_per_place = 10

pub fn along(place: Int) -> Int { place * units_per_place }

pub fn percent_along(avenue: Avenue, place: Int) -> F64 { F64(100 * place) / F64(avenue.length) }

// A chart is `length` units along its avenue, and `depth` units along the time axis.
pub data Frame { avenue: Avenue, length: Int, depth: Int, seconds: Int }

pub fn Frame.of(town: Town, avenue: Avenue) -> Frame {
  // The main chart gives up some room when the town has a crossing avenue to show.
  depth = if avenue == :main and town.shared_index() is not none { 300 } else { 420 }
  Frame { avenue, length: along(avenue.length), depth, seconds: cycles_shown * town.cycle }
}

pub fn Frame.later(self, seconds: F64) -> F64 { seconds * F64(@depth) / F64(@seconds) }

pub fn Frame.at(self, second: Int) -> F64 { @later(F64(second)) }

pub fn Frame.view_box(self) -> Text {
  if @avenue == :main { "0 0 {@length} {@depth}" } else { "0 0 {@depth} {@length}" }
}

// Flipping twice undoes it, which is how a label stays readable.
pub fn flip(avenue: Avenue) -> Str {
  if avenue == :main { "matrix(1 0 0 1 0 0)" } else { "matrix(0 1 1 0 0 0)" }
}
