// The player's own towns, as they're kept between visits. They're saved apart from the numbered
// maps' progress, so that neither can spoil the other.
import json { Json }
import ./board { Board }
import ./goals { Stars }
import ./own_town { OwnTown, judge }
import ./plan { Plan }
import ./progress { Record }

// A plan is judged each time that it's opened, so one that breaks a limit costs only its own town.
// But the shelf is read as a whole, so one that can't be read at all empties My towns.
pub data Kept { plan: Plan, record: Record }
Kept is Json

// `last_open` is none if a numbered map has been opened since.
pub data Shelf { towns: Map<Text, Kept> = Map(), last_open: Text? = none }
Shelf is Json

// Whether every town but this one is as it was.
spec fn spares_others(shelf: Shelf, was: Shelf, id: Text) -> Bool {
  every other: Text {
    other == id or shelf.towns.get(other) == was.towns.get(other)
  }
}

fn unplayed(built: OwnTown) -> Kept {
  Kept {
    plan: built.plan,
    record: Record { starts: built.town.starts(), stars: built.opening_stars() },
  }
}

// Whether saving this plan would clear the town's dials and stars.
fn Shelf.would_clear(self, id: Text, plan: Plan) -> Bool {
  @towns.get(id) is some(kept) and not kept.plan.plays_like(plan)
}

// Whether the town is here, and isn't the one that was seen. Playing it makes no difference.
fn Shelf.is_edited(self, id: Text, seen: read Plan?) -> Bool {
  @towns.get(id) is some(kept) and kept.plan != seen
}

// What a save would do away with: the town's dials and stars, an edit made elsewhere, or both.
pub type Loss = progress | other_edit | both

// This is none if nothing would be lost. `seen` is the town as the player last saw it.
pub fn Shelf.loss_by_saving(self, id: Text, plan: Plan, seen: read Plan?) -> Loss? {
  match (@is_edited(id, seen), @would_clear(id, plan)) {
    (false, false) => none
    (false, true) => :progress
    (true, false) => :other_edit
    (true, true) => :both
  }
}

// Adds a town, or puts it in the place of the one with this id. It returns false if that one isn't
// the plan that the caller means to replace, so no edit is lost unseen.
pub fn Shelf.keep(edit self, id: Text, built: OwnTown, replacing: Plan? = none) -> Bool {
  claim spares_others(self, old self, id)
  claim result == (not (old @towns).has(id) or (old @towns).get(id)?.plan == replacing)
  claim if not result { identical(self, old self) }
  claim if result {
    @towns.get(id) is some(kept)
      and kept.plan == built.plan
      and if (old @towns).get(id) is some(was) and was.plan.plays_like(built.plan) {
        kept.record == was.record
      } else {
        kept.record.starts == built.town.starts() and kept.record.stars == built.opening_stars()
      }
  }

  if @is_edited(id, replacing) { return false }
  var kept = unplayed(built)
  if @towns.get(id) is some(was) and not @would_clear(id, built.plan) { kept.record = was.record }
  @towns[id] = kept
  true
}

// Returns the id of a town that came in a link. It's added unless it's already here.
pub fn Shelf.receive(edit self, new_id: Text, built: OwnTown) -> Text {
  claim @towns.get(result)?.plan == built.plan
  claim every id, kept in old @towns { @towns.get(id) == kept }
  claim if any _, kept in old @towns { kept.plan == built.plan } {
    identical(self, old self)
  } else {
    spares_others(self, old self, new_id) and @towns.get(new_id) == unplayed(built)
  }

  for id, kept in @towns {
    if kept.plan == built.plan { return id }
  }

  if @towns.has(new_id) { panic("each town has an id of its own") }
  @towns[new_id] = unplayed(built)
  new_id
}

pub fn Shelf.delete(edit self, id: Text) {
  claim not @towns.has(id) and spares_others(self, old self, id)

  @towns.retain((other, _) => other != id)
}

// Notes how a town's dials stand. A tab may not have heard yet that its town was changed or
// deleted, and what's played there counts for nothing.
pub fn Shelf.record(edit self, played: Board, stars: Stars) {
  claim if played.origin is :own(id, built)
      and (old @towns).get(id) is some(was)
      and was.plan.plays_like(built.plan) {
    spares_others(self, old self, id)
      and @towns.get(id) is some(kept)
      and kept.plan == was.plan
      and kept.record.starts == played.town.starts()
      and kept.record.stars == max(stars, was.record.stars)
  } else {
    identical(self, old self)
  }

  :own(id, built) = played.origin else return
  if edit @towns.get(id) is some(kept) and kept.plan.plays_like(built.plan) {
    kept.record = Record { starts: played.town.starts(), stars: max(stars, kept.record.stars) }
  }
}

pub fn Shelf.stars(self, id: Text) -> Stars { @towns.get(id)?.record.stars else 0 }

// A town, with its dials as they were left. It's none if it's gone, or isn't fit to play.
pub fn Shelf.board(self, id: Text) -> Board? {
  claim if result is some(board) {
    board.origin is :own(played, built)
      and played == id
      and @towns.get(id) is some(kept)
      and built.plan == kept.plan.in_order()
  }

  kept = try @towns.get(id)
  :fit(built) = judge(kept.plan) else return none
  var resumed = Board(:own(id, built))
  resumed.restore(kept.record.starts)
  resumed
}
