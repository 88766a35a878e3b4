// A sentence on where the player stands, or the hint that they asked for.
import ../game
import ../hints
import ../rules/hint { Hint }
import ../rules/maps
import ../rules/town { Avenue }
import ../saves
import ../travel

pub view Verdict() {
  // The open road has only one button in the row of maps, so it needs a way back of its own.
  live has_previous = game.number is some(number) and number > maps.road_start

  <div class="verdict" class.perfect={game.stars == 3} class.two-way={@has_previous}>
    <p role="status">
      if hints.shown is some(hint) { {advice(hint)} } else { {standing()} }
    </p>
    if game.number is some(number) {
      if @has_previous {
        <button on.click={travel.go_to_map(number - 1)}>"Previous map"</button>
      }
      if game.stars_won > 0 and number < maps.last_number {
        <button class.primary={game.stars == 3} on.click={travel.go_to_map(number + 1)}>
          "Next map"
        </button>
      }
    }
  </div>
}

fn advice(hint: Hint) -> Text {
  junction = hint.wanted()
  side = if junction.is_shared() { " on {Avenue.main.title}" } else { "" }
  others = (hint.dials_left - 1).with_noun("more dial", "more dials")
  subject = if hint.dials_left == 1 { "That" } else { "With {others}, that" }
  outcome = if hint.width == 1 {
    "opens every ribbon"
  } else {
    "gets every ribbon to {hint.width} s"
  }

  "Turn {junction.name} to {junction.light.start}{side}. {subject} {outcome}."
}

fn standing() -> Text {
  if game.score == 0 {
    return "Open a ribbon in every direction for the first star."
  }

  if game.goals.next_after(game.score) is some(goal) {
    return "Green all the way! Widen every ribbon to {goal} s for the next star."
  }

  if game.is_in_city and saves.progress.total_stars() == 3 * maps.all.size {
    "That's every star in the city, and everyone's home early. The open road is waiting."
  } else {
    "Perfect! No setting of the dials gives every ribbon more than {game.score} s."
  }
}
