// Changing which map or town is in play, because the player asks or because the saves have changed.
import ./chosen
import ./drag
import ./game
import ./hints
import ./refusal
import ./rules/board { Board }
import ./saves
import ./turns

// A link may be to the map that's open here. Another tab may have gone elsewhere since, so it's
// still saved as the one for a reload.
pub fn go_to_map(number: Int) {
  put_in_play(saves.progress.board(number))
  saves.set_last_opened(:numbered(number))
}

// Returns false if the town is gone, or what's stored of it isn't fit to play.
pub fn go_to_town(id: Text) -> Bool {
  put_in_play(saves.shelf.board(id) else return false)
  saves.set_last_opened(:own(id))
  true
}

pub fn go_to_town_just_saved(id: Text) {
  if not go_to_town(id) { panic("a town that's just been saved is fit to play") }
}

// All of a map's dials are saved together, so a tab that kept its own would erase the other's. An
// own town may also have been edited or deleted.
pub fn catch_up_with_saves() { put_in_play(saves.board_of(game.map_id)) }

// Unless this board is already in play, all that was about the one before is forgotten.
fn put_in_play(take board: Board) {
  if board == drag.settled_board() { return }
  if board.origin.id() != game.map_id { refusal.drop() }
  if board.origin != game.origin { chosen.set(chosen.first_choice(board.town)) }
  drag.cancel()
  hints.forget()
  turns.forget()
  game.set_board(board)
}
