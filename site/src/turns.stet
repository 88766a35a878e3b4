// The finished changes to the dials, which are saved and can be undone.
import extra/undo { History }
import ./drag
import ./game
import ./hints
import ./rules/board { Board }
import ./saves

var history = History<Board>.new()

// A run of nudges to one dial is undone as one step.
var last_nudged: Int? = none

pub live can_undo = @history.can_undo()
pub live can_redo = @history.can_redo()

// Every finished change ends here.
fn settle(take board: Board, nudged: Int? = none) {
  game.set_board(board)
  @last_nudged = nudged
  hints.drop_if_outdated()
  saves.record(game.board, game.stars)
}

pub fn nudge(junction: Int, seconds: Int) {
  if drag.is_under_way or game.town.junctions[junction].is_locked { return }
  if @last_nudged != junction { @history.record(game.board) }
  var turned = game.board
  turned.turn(junction, seconds)
  settle(turned, nudged: junction)
}

// A change that leaves the board as it was is no step to undo.
pub fn add_step(take before: Board, take after: Board) {
  if after == before { return }
  @history.record(before)
  settle(after)
}

pub fn start_over() {
  drag.cancel()
  add_step(game.board, Board(game.origin))
}

pub fn undo() {
  var board = game.board
  if not drag.is_under_way and @history.undo(edit board) { settle(board) }
}

pub fn redo() {
  var board = game.board
  if not drag.is_under_way and @history.redo(edit board) { settle(board) }
}

pub fn forget() {
  @history.clear()
  @last_nudged = none
}
