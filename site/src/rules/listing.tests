import ./progress { Record }
import ./samples { Endless, home_with }
import ./shelf { Kept }

test "a stored character is shown whole up to 33 code points, and a longer one is cut to that" {
  (kind, pairs, is_title) = (each(Endless.all), each(15, 16, 17, 2000), each(false, true))
  stored = home_with("<{kind.character(pairs)}>", is_title)
  shown = home_with("<{kind.character(min(pairs, 16))}>", is_title)
  expect draft_of(stored).plan() == shown

  var shelf = Shelf {}
  shelf.towns["id"] = Kept { plan: stored, record: Record { starts: [], stars: 2 } }
  expect rows_of(shelf) == [Listed { id: "id", title: shown.title, stars: 2 }]
}
