// The hint that the player has asked for.
import ./chosen
import ./drag
import ./game
import ./refusal
import ./rules/hint { Hint }
import ./views/focus

pub var shown: Hint? = none

// Shows a hint, and takes the player to its dial.
pub fn give() {
  if drag.is_under_way or game.stars == 3 { return }
  @shown = Hint.find(game.town, game.goals, game.stars_won)
  advice = @shown else return
  chosen.set(chosen.dial_of(game.town, advice.junction))
  refusal.drop()
  focus.go_to(chosen.dial)
}

pub fn drop_if_outdated() {
  if @shown is some(advice) and not advice.applies_to(game.town) { forget() }
}

pub fn forget() { @shown = none }
