// The map that's being played, and every change that a player can make to it.
import extra/undo { History }
import ./refusal
import ./rules/board { Board }
import ./rules/goals { Goals }
import ./rules/hint { Hint }
import ./rules/maps
import ./rules/town { Avenue, Town }
import ./saves

// The shared junction has a dial beside each chart, so a junction alone doesn't say which.
pub data Choice { junction: Int, avenue: Avenue }

// A dial that's being dragged. `grabbed_at` is the second on the dial or the chart that the
// pointer took hold of, and `before` is the board as it was then.
data Grip { junction: Int, pointer: Int, grabbed_at: F64?, before: Board }

var board = saves.board_of(saves.last_opened())
pub live origin = @board.origin

// This changes just when the player goes elsewhere.
pub live map_id = @origin.id()

// This is none in an own town.
pub live number = @origin.number()
pub live is_in_city = @number is some(open_number) and open_number < maps.road_start
pub live town = @board.town

pub var chosen = first_choice(@town)
pub var hint: Hint? = none
var grip: Grip? = none
var history = History<Board>.new()

// A run of nudges to one dial is undone as one step.
var last_nudged: Int? = none

pub live map = @origin.map()
pub live targets = Goals.of(@map.town)
pub live score = @town.narrowest()
pub live stars = @targets.stars_for(@score)
pub live stars_won = max(@stars, saves.stars_of(@map_id))

pub live held = @grip?.junction
pub live can_undo = @history.can_undo()
pub live can_redo = @history.can_redo()

// The keys, the buttons and the focus all go to the chosen dial, so there has to be one.
tested claim is_dial(@chosen, @town)

fn is_dial(choice: Choice, town: Town) -> Bool {
  town.junctions.get(choice.junction) is some(junction)
    and junction.place_on(choice.avenue) is not none
}

fn first_choice(town: Town) -> Choice {
  claim is_dial(result, town)

  dial_of(town, town.junctions.find_where(it => not it.is_locked) else 0)
}

// For the shared junction, this is the dial beside Grand Avenue's chart.
fn dial_of(town: Town, junction: Int) -> Choice {
  is_on_main = town.junctions[junction].place_on(:main) is not none
  Choice { junction, avenue: if is_on_main { :main } else { :crossing } }
}

// Unless this is the board that's already in play, all that was about that one is forgotten.
pub fn put_in_play(take resumed: Board) {
  if resumed == (@grip?.before else @board) { return }
  if resumed.origin.id() != @map_id { refusal.drop() }
  if resumed.origin != @origin { @chosen = first_choice(resumed.town) }
  @grip = none
  @board = resumed
  @hint = none
  @history.clear()
  @last_nudged = none
}

pub fn choose(choice: Choice) { @chosen = choice }

// Every finished change to the dials ends here.
fn settle(nudged: Int? = none) {
  @last_nudged = nudged
  if @hint is some(hint) and not hint.applies_to(@town) { @hint = none }
  saves.record(@board, @stars)
}

pub fn nudge(junction: Int, seconds: Int) {
  if @grip is not none or @town.junctions[junction].is_locked { return }
  if @last_nudged != junction { @history.record(@board) }
  @board.turn(junction, seconds)
  settle(nudged: junction)
}

pub fn start_over() {
  cancel_drag()
  if @town == @map.town { return }
  @history.record(@board)
  @board = Board(@origin)
  settle()
}

// Returns the hint's dial, or none if no hint is given.
pub fn ask_for_hint() -> Choice? {
  if @grip is not none or @stars == 3 { return none }
  @hint = Hint.find(@town, @targets, @stars_won)
  advice = try @hint
  @chosen = dial_of(@town, advice.junction)
  @chosen
}

pub fn undo() {
  if @grip is none and @history.undo(edit @board) { settle() }
}

pub fn redo() {
  if @grip is none and @history.redo(edit @board) { settle() }
}

// The second is none while the pointer is too near a dial's middle to be pointing anywhere.
pub fn grab(choice: Choice, pointer: Int, second: F64?) {
  if @grip is not none { return }
  @chosen = choice
  @grip = Grip { junction: choice.junction, pointer, grabbed_at: second, before: @board }
}

pub fn drag(pointer: Int, second: F64?) {
  now = second else return
  if edit @grip is some(grip) and grip.pointer == pointer {
    grabbed_at = grip.grabbed_at else now
    grip.grabbed_at = grabbed_at
    var turned = grip.before
    turned.turn(grip.junction, (now - grabbed_at).round().to_int_clamped())
    if turned != @board { @board = turned }
  }
}

pub fn release(pointer: Int) {
  if @grip?.pointer != pointer { return }
  ended = @grip.take() else return
  if ended.before == @board { return }
  @history.record(ended.before)
  settle()
}

// A drag that's interrupted puts its dial back.
pub fn cancel_drag() {
  if @grip.take() is some(dropped) { @board = dropped.before }
}

pub fn lose_pointer(pointer: Int) {
  if @grip?.pointer == pointer { cancel_drag() }
}

// A button that's let go in another window may never be reported.
task cancel_on_blur {
  loop {
    await Window.wait_for(["blur"])
    cancel_drag()
  }
}
