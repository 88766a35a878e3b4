// The dial that the keys and the − and + buttons turn.
import ./game
import ./rules/town { Avenue, Town }

// The shared junction has a dial beside each chart, so a junction alone doesn't say which.
pub data Choice { junction: Int, avenue: Avenue }

pub var dial = first_choice(game.town)

// The keys, the buttons and the focus all go to the chosen dial, so there has to be one.
tested claim is_dial(@dial, game.town)

pub fn set(choice: Choice) { @dial = choice }

fn is_dial(choice: Choice, town: Town) -> Bool {
  town.junctions.get(choice.junction) is some(junction)
    and junction.place_on(choice.avenue) is not none
}

pub fn first_choice(town: Town) -> Choice {
  claim is_dial(result, town)

  dial_of(town, town.junctions.find_where(it => not it.is_locked) else 0)
}

// For the shared junction, this is the dial beside Grand Avenue's chart.
pub fn dial_of(town: Town, junction: Int) -> Choice {
  is_on_main = town.junctions[junction].place_on(:main) is not none
  Choice { junction, avenue: if is_on_main { :main } else { :crossing } }
}
