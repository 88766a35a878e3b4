// The map or town that's in play, and how its dials score.
import ./rules/board { Board }
import ./rules/goals { Goals }
import ./rules/maps
import ./saves

pub var board = saves.board_of(saves.last_opened())
pub live origin = @board.origin
pub live map = @origin.map()
pub live town = @board.town

// This changes just when the player goes elsewhere.
pub live map_id = @origin.id()

// This is none in an own town.
pub live number = @origin.number()
pub live is_in_city = @number is some(open_number) and open_number < maps.road_start

pub live goals = Goals.of(@map.town)
pub live score = @town.narrowest()
pub live stars = @goals.stars_for(@score)
pub live stars_won = max(@stars, saves.stars_of(@map_id))

// This saves nothing and forgets nothing, so it's only for drag.stet, turns.stet and travel.stet.
pub fn set_board(take next: Board) { @board = next }
