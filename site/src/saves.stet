// What's kept in the browser, and shared by its tabs. No other file touches storage.
import page
import storage
import ./rules/board { Board, MapId }
import ./rules/goals { Stars }
import ./rules/own_town { OwnTown }
import ./rules/plan { Plan }
import ./rules/progress { Progress }
import ./rules/shelf { Shelf }
import ./travel { catch_up_with_saves }

live progress_slot =
  storage.slot("green-all-the-way", Progress {}, on.outside_change: catch_up_with_saves())

pub live progress = @progress_slot.value

live shelf_slot =
  storage.slot("green-all-the-way-towns", Shelf {}, on.outside_change: catch_up_with_saves())

pub live shelf = @shelf_slot.value

// A tab that the browser has put to sleep isn't told what the others save.
task read_again_when_shown {
  loop {
    await Window.wait_for(["visibilitychange"])
    @progress_slot.read_again()
    @shelf_slot.read_again()
  }
}

// A map or a town, with its dials as they were left. For a town that's gone, or isn't fit to play,
// this is the last numbered map.
pub fn board_of(id: MapId) -> Board {
  match id {
    :numbered(number) => @progress.board(number)
    :own(town_id) => @shelf.board(town_id) else @progress.board(@progress.map_to_resume())
  }
}

// What the page opens with.
pub fn last_opened() -> MapId {
  if @shelf.last_open is some(id) { :own(id) } else { :numbered(@progress.map_to_resume()) }
}

pub fn set_last_opened(id: MapId) {
  match id {
    :numbered(number) => {
      @progress_slot.change(it => it.last_map = number)
      if @shelf.last_open is not none { @shelf_slot.change(it => it.last_open = none) }
    }
    :own(town_id) => @shelf_slot.change(it => it.last_open = town_id)
  }
}

pub fn stars_of(id: MapId) -> Stars {
  match id {
    :numbered(number) => @progress.stars(number)
    :own(town_id) => @shelf.stars(town_id)
  }
}

pub fn record(played: Board, stars: Stars) {
  match played.origin {
    :numbered(_) => @progress_slot.change(it => it.record(played, stars))
    :own(_, _) => @shelf_slot.change(it => it.record(played, stars))
  }
}

// Adds a town or replaces it. If what's now stored is some other edit than `replacing`, this
// returns false, and `shelf` then has that edit.
pub fn keep_town(id: Text, built: OwnTown, replacing: Plan?) -> Bool {
  @shelf_slot.change(it => it.keep(id, built, replacing: replacing))
}

// Returns the id of a town that came in a link, which is added unless it's already here.
pub fn receive_town(built: OwnTown) -> Text {
  new_id = page.uuid()
  @shelf_slot.change(it => it.receive(new_id, built))
}

pub fn delete_town(id: Text) {
  @shelf_slot.change(it => it.delete(id))
  catch_up_with_saves()
}
