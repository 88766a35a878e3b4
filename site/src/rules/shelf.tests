import ./plan { Row }
import ./samples { crossed_home, fit, home, with_row }

fn opened(shelf: Shelf, id: Text) -> Board { shelf.board(id) else panic("that town is kept") }

// Home has been won, and the other town is as it opens.
fn played_shelf() -> Shelf {
  var shelf = Shelf {}
  expect shelf.keep("home", fit(home)) and shelf.keep("other", fit(crossed_home))
  var board = opened(shelf, "home")
  board.turn(1, 12)
  shelf.record(board, 3)
  shelf
}

fn standing(shelf: Shelf, id: Text) -> (List<Int>, Int) {
  (opened(shelf, id).town.starts(), shelf.stars(id))
}

test "a town keeps its own dials and stars, from the ones that it opens with" {
  var shelf = played_shelf()
  expect standing(shelf, "home") == ([0, 22, 45], 3)
    and standing(shelf, "other") == ([0, 10, 45, 0], 1)
  shelf.record(Board(:own("home", fit(home))), 1)
  expect standing(shelf, "home") == ([0, 10, 45], 3)
}

test "a new title or name keeps the dials and stars, and any other change clears them" {
  elm = home.rows[2]
  (plan, is_cleared) = each(
    (Plan { ..home, title: "Away" }, false),
    (with_row(home, 2, Row { ..elm, name: "Ash" }), false),
    (Plan { ..home, rows: home.rows.reversed() }, false),
    (Plan { ..home, cycle: 51 }, true),
    (Plan { ..home, rows: home.rows[..2] }, true),
    (with_row(home, 2, Row { ..elm, site: :on_main(55) }), true),
    (with_row(home, 2, Row { ..elm, green: 31 }), true),
    (with_row(home, 2, Row { ..elm, start: 44 }), true),
    (with_row(home, 2, Row { ..elm, is_locked: true }), true),
  )

  var shelf = played_shelf()
  built = fit(plan)
  expect shelf.would_clear("home", built.plan) == is_cleared
  expect shelf.keep("home", built, replacing: home)
  expect standing(shelf, "home")
    == if is_cleared { (built.town.starts(), 1) } else { ([0, 22, 45], 3) }
  expect shelf.towns.keys() == ["home", "other"]
}

// What saving Home with this cycle would lose, if the player last saw it with that title.
fn loss_with(cycle: Int, title_seen: Str) -> Loss? {
  played_shelf().loss_by_saving("home", Plan { ..home, cycle }, Plan { ..home, title: title_seen })
}

test loss_with {
  50, "Home" => none
  51, "Home" => :progress
  50, "Work" => :other_edit
  51, "Work" => :both
}

test "a town that's received is added unless one is the same in every respect" {
  var shelf = played_shelf()
  expect shelf.receive("new", fit(home)) == "home" and shelf == played_shelf()
  expect shelf.receive("new", fit(Plan { ..home, title: "home" })) == "new"
  expect standing(shelf, "new") == ([0, 10, 45], 1) and shelf.towns.size == 3
}

test "what's played on a town that has since been changed or deleted isn't recorded" {
  var shelf = played_shelf()
  stale = opened(shelf, "home")
  expect shelf.keep("home", fit(Plan { ..home, cycle: 51 }), replacing: home)
  shelf.record(stale, 3)
  expect standing(shelf, "home") == ([0, 10, 45], 1)
  shelf.delete("home")
  shelf.record(stale, 3)
  expect shelf.towns.keys() == ["other"] and shelf.board("home") is none
}
