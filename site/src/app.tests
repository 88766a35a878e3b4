import test_tabs { open_tab }
import ./helpers { drawn_greens, drawn_ribbons }

with test_tabs

test "the first map's chart shows each light's greens, and a ribbon in just one direction" {
  tab = open_tab("/")
  expect drawn_greens(tab, "main", "Mill") == [(5, 29), (45, 69)]
  expect drawn_greens(tab, "main", "Baker") == [(0, 8), (25, 48), (65, 80)]

  // Eastbound, the lights let through the departures 31 to 55, 16 to 39 and 33 to 57.
  expect drawn_ribbons(tab, "main", "east") == [(0, -47, 6), (0, -7, 6), (0, 33, 6), (0, 73, 6)]
  expect drawn_ribbons(tab, "main", "west").is_empty()
}
