// The three stars of a map. Each asks that every ribbon be at least so many seconds wide.
import ./solver
import ./town { Town }

pub type Stars = Int where 0 <= it <= 3

pub type Goals { pub readonly widths: [Int; 3] }
  claim 0 < @widths[0] <= @widths[1] <= @widths[2]

// The stars that a score deserves, on a map that allows no more than `best`.
pub spec fn stars_deserved(score: Int, best: Int) -> Int {
  if score <= 0 { 0 } else if score >= best { 3 } else if 3 * score >= 2 * best { 2 } else { 1 }
}

// The first star is for any ribbons at all, and the last is for the best that can be done.
pub fn Goals.of(town: Town) -> Goals {
  claim result.best() == max(solver.best_width(town), 1)
  claim every score: Int {
    result.stars_for(score) == stars_deserved(score, result.best())
  }

  // However hopeless the map, there's no star while a direction is blocked.
  claim result.stars_for(0) == 0

  Goals.up_to(max(solver.best_width(town), 1))
}

pub fn Goals.up_to(best: Int) -> Goals {
  require best > 0

  Goals { widths: [1, (2 * best).ceil_div(3), best] }
}

pub fn Goals.best(self) -> Int { @widths[2] }

pub fn Goals.stars_for(self, score: Int) -> Stars { Stars(@widths.count(width => width <= score)) }

// This is none once every star has been won.
pub fn Goals.next_after(self, score: Int) -> Int? {
  claim (result is none) == (@stars_for(score) == 3)
  claim if result is some(goal) { @stars_for(goal) > @stars_for(score) }
  claim if result is some(goal) { @stars_for(goal - 1) == @stars_for(score) }

  @widths.first_where(width => width > score)
}
