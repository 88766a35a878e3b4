// The map that's being played, and every change that a player can make to it.
import page
import storage
import extra/undo { History }
import ./refusal
import ./rules/board { Board }
import ./rules/goals { Goals }
import ./rules/hint { Hint }
import ./rules/maps
import ./rules/own_town { OwnTown }
import ./rules/plan { Plan }
import ./rules/progress { Progress }
import ./rules/shelf { Shelf }
import ./rules/town { Avenue, Town }

// The shared junction has a dial beside each chart, so a junction alone doesn't say which.
pub data Choice { junction: Int, avenue: Avenue }

// A dial that's being dragged. `grabbed_at` is the second on the dial or the chart that the
// pointer took hold of, and `before` is the board as it was then.
data Grip { junction: Int, pointer: Int, grabbed_at: F64?, before: Board }

live saved = storage.slot("green-all-the-way", Progress {}, on.outside_change: catch_up())
pub live progress = @saved.value

live saved_towns = storage.slot("green-all-the-way-towns", Shelf {}, on.outside_change: catch_up())
pub live shelf = @saved_towns.value

var board = if @shelf.last_open is some(id) { town_or_last_map(id) } else { last_map() }
pub live origin = @board.origin

// This changes just when the player goes elsewhere.
pub live map_id = @origin.id()

// This is none in an own town.
pub live number = @origin.number()
pub live is_in_city = @number is some(open_number) and open_number < maps.road_start
pub live town = @board.town

pub var chosen = first_choice(@town)
pub var hint: Hint? = none
var grip: Grip? = none
var history = History<Board>.new()

// A run of nudges to one dial is undone as one step.
var last_nudged: Int? = none

pub live map = @origin.map()
pub live targets = Goals.of(@map.town)
pub live score = @town.narrowest()
pub live stars = @targets.stars_for(@score)

pub live stars_won = max(@stars, match @origin {
  :numbered(open_number) => @progress.stars(open_number)
  :own(id, _) => @shelf.stars(id)
})

pub live held = @grip?.junction
pub live can_undo = @history.can_undo()
pub live can_redo = @history.can_redo()

// The keys, the buttons and the focus all go to the chosen dial, so there has to be one.
tested claim is_dial(@chosen, @town)

fn is_dial(choice: Choice, town: Town) -> Bool {
  town.junctions.get(choice.junction) is some(junction)
    and junction.place_on(choice.avenue) is not none
}

fn first_choice(town: Town) -> Choice {
  claim is_dial(result, town)

  dial_of(town, town.junctions.find_where(it => not it.is_locked) else 0)
}

// For the shared junction, this is the dial beside Grand Avenue's chart.
fn dial_of(town: Town, junction: Int) -> Choice {
  is_on_main = town.junctions[junction].place_on(:main) is not none
  Choice { junction, avenue: if is_on_main { :main } else { :crossing } }
}

fn last_map() -> Board { @progress.board(@progress.map_to_resume()) }

fn town_or_last_map(id: Text) -> Board { @shelf.board(id) else last_map() }

pub fn open(wanted: Int) {
  if wanted != @number { visit(wanted) }
}

// A link may be to the map that's open here. Another tab may have gone elsewhere since, so it's
// still saved as the one for a reload.
pub fn visit(wanted: Int) {
  follow(@progress.board(wanted))
  @saved.change(it => it.last_map = wanted)
  if @shelf.last_open is not none { @saved_towns.change(it => it.last_open = none) }
}

// Returns false if the town is gone, or what's stored of it isn't fit to play.
pub fn open_own(id: Text) -> Bool {
  follow(@shelf.board(id) else return false)
  @saved_towns.change(it => it.last_open = id)
  true
}

// Adds a town or replaces it, and opens it. If what's now stored is some other edit than
// `replacing`, this returns false, and `shelf` then has that edit.
pub fn save(id: Text, built: OwnTown, replacing: Plan?) -> Bool {
  if not @saved_towns.change(it => it.keep(id, built, replacing: replacing)) { return false }
  open_kept(id)
  true
}

// Opens a town that came in a link, which is added unless it's already here.
pub fn receive(built: OwnTown) {
  new_id = page.uuid()
  open_kept(@saved_towns.change(it => it.receive(new_id, built)))
}

fn open_kept(id: Text) {
  if not open_own(id) { panic("a town that's just been kept is fit to play") }
}

pub fn delete(id: Text) {
  @saved_towns.change(it => it.delete(id))
  catch_up()
}

// All of a map's dials are saved together, so a tab that kept its own would erase the other's. An
// own town may also have been edited or deleted.
fn catch_up() {
  follow(match @origin {
    :numbered(open_number) => @progress.board(open_number)
    :own(id, _) => town_or_last_map(id)
  })
}

fn follow(take latest: Board) {
  if latest != (@grip?.before else @board) { take_up(latest) }
}

// A tab that the browser has put to sleep isn't told what the others save.
task catch_up_when_shown {
  loop {
    await Window.wait_for(["visibilitychange"])
    @saved.read_again()
    @saved_towns.read_again()
  }
}

// Puts a saved board in play, and forgets all that was about the one before.
fn take_up(take resumed: Board) {
  if resumed.origin.id() != @map_id { refusal.drop() }
  if resumed.origin != @origin { @chosen = first_choice(resumed.town) }
  @grip = none
  @board = resumed
  @hint = none
  @history.clear()
  @last_nudged = none
}

pub fn choose(choice: Choice) { @chosen = choice }

// Every finished change to the dials ends here.
fn settle(nudged: Int? = none) {
  @last_nudged = nudged
  if @hint is some(hint) and not hint.applies_to(@town) { @hint = none }
  (played, won) = (@board, @stars)
  match played.origin {
    :numbered(_) => @saved.change(it => it.record(played, won))
    :own(_, _) => @saved_towns.change(it => it.record(played, won))
  }
}

pub fn nudge(junction: Int, seconds: Int) {
  if @grip is not none or @town.junctions[junction].is_locked { return }
  if @last_nudged != junction { @history.record(@board) }
  @board.turn(junction, seconds)
  settle(nudged: junction)
}

pub fn start_over() {
  cancel_drag()
  if @town == @map.town { return }
  @history.record(@board)
  @board = Board(@origin)
  settle()
}

// Returns the hint's dial, or none if no hint is given.
pub fn ask_for_hint() -> Choice? {
  if @grip is not none or @stars == 3 { return none }
  @hint = Hint.find(@town, @targets, @stars_won)
  advice = try @hint
  @chosen = dial_of(@town, advice.junction)
  @chosen
}

pub fn undo() {
  if @grip is none and @history.undo(edit @board) { settle() }
}

pub fn redo() {
  if @grip is none and @history.redo(edit @board) { settle() }
}

// The second is none while the pointer is too near a dial's middle to be pointing anywhere.
pub fn grab(choice: Choice, pointer: Int, second: F64?) {
  if @grip is not none { return }
  @chosen = choice
  @grip = Grip { junction: choice.junction, pointer, grabbed_at: second, before: @board }
}

pub fn drag(pointer: Int, second: F64?) {
  now = second else return
  if edit @grip is some(grip) and grip.pointer == pointer {
    grabbed_at = grip.grabbed_at else now
    grip.grabbed_at = grabbed_at
    var turned = grip.before
    turned.turn(grip.junction, (now - grabbed_at).round().to_int_clamped())
    if turned != @board { @board = turned }
  }
}

pub fn release(pointer: Int) {
  if @grip?.pointer != pointer { return }
  ended = @grip.take() else return
  if ended.before == @board { return }
  @history.record(ended.before)
  settle()
}

// A drag that's interrupted puts its dial back.
pub fn cancel_drag() {
  if @grip.take() is some(dropped) { @board = dropped.before }
}

pub fn lose_pointer(pointer: Int) {
  if @grip?.pointer == pointer { cancel_drag() }
}

// A button that's let go in another window may never be reported.
task cancel_on_blur {
  loop {
    await Window.wait_for(["blur"])
    cancel_drag()
  }
}
