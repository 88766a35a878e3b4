// A suggestion of which dial to turn next.
import ./goals { Goals, Stars }
import ./light { Light }
import ./score { has_ribbons }
import ./solver { dials_moved }
import ./town { Avenue, Junction, Town, is_setting_of }

// `after` is the town once the junction's dial has been turned. `dials_left` counts this one, and
// when they've all been turned every ribbon will be at least `width` wide.
pub data Hint { junction: Int, after: Town, dials_left: Int, width: Int }

// A hint's turn may narrow the ribbons for now. So it aims past the stars that have ever been won,
// and not past the present score, or the next hint could just turn the dial back.
pub fn Hint.find(town: Town, goals: Goals, stars_won: Stars) -> Hint? {
  spec next_goal = goals.widths[min(stars_won, 2)]
  claim if result is some(hint) { hint.width == next_goal and is_setting_of(hint.after, town) }

  // That's the least width for the next star, or for the third if they've all been won.
  claim if result is some(hint) {
    goals.stars_for(hint.width - 1) <= min(stars_won, 2) < goals.stars_for(hint.width)
  }

  // The dial that it names is the only one that it turns.
  claim if result is some(hint) {
    every i, was in town.junctions { i == hint.junction or hint.after.junctions[i] == was }
  }

  // There's a hint whenever the solver has a dial to turn, and it counts all of the solver's turns.
  claim (result?.dials_left else 0) == (solver.fewest_turns(town, next_goal)?.size else 0)

  // No setting gets there by fewer dials than the hint says.
  claim if result is some(hint) {
    every setting: Town {
      if is_setting_of(setting, town) and has_ribbons(setting, next_goal) {
        hint.dials_left <= dials_moved(setting, town)
      }
    }
  }

  width = goals.widths.get(stars_won) else goals.best()
  turns = try solver.fewest_turns(town, width)
  turn = try turns.first()

  after = solver.with_turns(town, [turn])
  Hint { junction: turn.junction, after, dials_left: turns.size, width }
}

pub fn Hint.wanted(self) -> read Junction { @after.junctions[@junction] }

// The light that the hint asks for, if it's about this junction.
pub fn Hint.light_at(self, junction: Int, avenue: Avenue) -> Light? {
  if junction == @junction { @wanted().light_for(avenue) } else { none }
}

// A hint holds until it's been followed, its width is reached, or any other dial is turned.
pub fn Hint.applies_to(self, town: Town) -> Bool {
  var followed = town
  followed.turn(@junction, @wanted().light.start - town.junctions[@junction].light.start)
  followed == @after and town != @after and town.narrowest() < @width
}
