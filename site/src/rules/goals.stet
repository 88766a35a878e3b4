// The three stars of a map. Each asks that every ribbon be at least so many seconds wide.
import ./solver
import ./town { Town }

pub type Stars = Int where 0 <= it <= 3

pub data Goals { widths: [Int; 3] }

// The first star is for any ribbons at all, and the last is for the best that can be done.
pub fn Goals.of(town: Town) -> Goals {
  best = solver.best_width(town)
  Goals { widths: [1, (2 * best).ceil_div(3), best] }
}

pub fn Goals.best(self) -> Int { @widths[2] }

pub fn Goals.stars_for(self, score: Int) -> Stars { Stars(@widths.count(width => width <= score)) }

// This is none once every star has been won.
pub fn Goals.next_after(self, score: Int) -> Int? { @widths.first_where(width => width > score) }
