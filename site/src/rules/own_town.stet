// A town that a player has built, and that's fit to play.
import ./goals { Goals, Stars }
import ./limits { keeps_limits }
import ./plan { Plan, is_town_of, town_of }
import ./solver
import ./town { Town }

// Only `judge` makes one, so it makes no difference whether its plan came from the editor, a link
// or storage.
pub type OwnTown { pub readonly plan: Plan, pub readonly town: Town, pub readonly goals: Goals }
  claim keeps_limits(@plan) and is_town_of(@town, @plan.cycle, @plan.rows)
  // There's something to do, and the solver has turns that win the third star.
  claim @town.narrowest() < @goals.best() and solver.fewest_turns(@town, @goals.best()) is not none

pub type Ruling = fit(OwnTown) | breaks_limits | stays_blocked | opens_at_best(Int)

pub fn judge(given: Plan) -> Ruling {
  spec plan = given.in_order()
  claim (result is :breaks_limits) == not keeps_limits(plan)
  claim if result is :fit(own) { own.plan == plan }

  // The best score is the solver's, and a town is only refused for the reason that's given.
  claim match result {
    :fit(own) => own.goals.best() == solver.best_width(own.town)
    :breaks_limits => true
    :stays_blocked => solver.best_width(town_of(plan.cycle, plan.rows)) == 0
    :opens_at_best(best) => best == solver.best_width(town_of(plan.cycle, plan.rows))
      and town_of(plan.cycle, plan.rows).narrowest() >= best
  }

  ordered = given.in_order()
  if not limits.are_kept(ordered) { return :breaks_limits }
  town = town_of(ordered.cycle, ordered.rows)
  best = solver.best_width(town)
  if best == 0 { return :stays_blocked }
  if town.narrowest() >= best { return :opens_at_best(best) }
  :fit(OwnTown { plan: ordered, town, goals: Goals.up_to(best) })
}

pub fn OwnTown.opening_stars(self) -> Stars { @goals.stars_for(@town.narrowest()) }

pub proof fn third_star_can_be_won(own: OwnTown) {
  claim own.opening_stars() < 3
  claim if solver.fewest_turns(own.town, own.goals.best()) returns found {
    found is some(turns)
      and if solver.with_turns(own.town, turns) returns solved {
        own.goals.stars_for(solved.narrowest()) == 3
      }
  }

  solver.turns_reach_width(own.town, own.goals.best())
}
