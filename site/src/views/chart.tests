import test_tabs { css, open_tab }
import ../helpers/charts { drawn_bars, drawn_greens, drawn_ribbons, drawn_times }
import ../helpers/layout { clearance }
import ../helpers/play { dial, set_dial, start_of, widths }
import ../helpers/tabs { open_saved, open_towns, solved_starts }
import ../rules/maps
import ../rules/plan { Plan }
import ../rules/samples { home, market, with_wide_names }

with test_tabs

test "the first map's chart shows each light's greens, and a ribbon in just one direction" {
  tab = open_tab("/")
  expect drawn_greens(tab, "main", "Mill") == [(5, 29), (45, 69)]
  expect drawn_greens(tab, "main", "Baker") == [(0, 8), (25, 48), (65, 80)]
  expect drawn_bars(tab, "main", "Baker", "red") == [(8, 25), (48, 65)]

  // Eastbound, the lights let through the departures 31 to 55, 16 to 39 and 33 to 57.
  expect drawn_ribbons(tab, "main", "east") == [(0, -47, 6), (0, -7, 6), (0, 33, 6), (0, 73, 6)]
  expect drawn_ribbons(tab, "main", "west").is_empty()
}

test "turning a dial slides its stripes and its ring, and leaves the green as long as it was" {
  tab = open_tab("/")
  tab.press_in(dial("Mill"), "shift+up")
  tab.press("left")
  expect start_of(tab, "Mill") == 39
  expect drawn_greens(tab, "main", "Mill") == [(0, 23), (39, 63), (79, 80)]
  expect tab.attribute(css("[aria-label=Mill] .ring"), "transform") == "rotate(261)"
  expect tab.attribute(css("[aria-label=Mill] .green"), "stroke-dasharray") == "24 40"
  expect drawn_greens(tab, "main", "Baker") == [(0, 8), (25, 48), (65, 80)]
}

test "the meters and the chart agree on ribbons that cross the end of the cycle" {
  tab = open_tab("/")
  expect widths(tab) == ["6 s", "Blocked"]
  set_dial(tab, "Baker", 8)

  // Eastbound, the lights let through 31 to 55, 39 to 62 and 33 to 57. Westbound, they let through
  // 9 to 33, 17 to 40 and 19 to 43.
  expect widths(tab) == ["16 s", "14 s"]

  // A full bar is 21 seconds, which is three more than the best.
  expect tab.attribute(css(".meter.east .fill"), "style") is some(style) and style.contains("76%")
  expect tab.texts(css(".tag.east")) == ["16 s"] and tab.texts(css(".tag.west")) == ["14 s"]
  expect drawn_ribbons(tab, "main", "east").last() == (0, 79, 16)
  expect drawn_ribbons(tab, "main", "west").last() == (80, 59, 14)
}

test "the charts' times and the meters' notches are where they say they are" {
  tab = open_tab("/")
  tab.click("Map 7")
  for avenue in ["main", "crossing"] {
    expect drawn_times(tab, avenue, cycle: 56) == [20, 40, 60, 80, 100].map(at => ("{at} s", at))
  }

  // The stars are at 1, 10 and 15 seconds, and a full bar is 18.
  for i, percent in [5, 55, 83] {
    notch = css(".meter.north :nth-child({i + 1} of .notch)")
    expect tab.attribute(notch, "style") is some(style) and style.contains(" {percent}%")
  }
}

test "westbound rays run from the east end, and stop at the red that blocks them" {
  tab = open_tab("/")
  path = tab.attribute(css(".bands.west .beam"), "d") else ""

  // Each ray is "M x y l dx dy". None gets past Mill, which is at 140.
  rays = path.words().list().chunks(6).map(ray => "{ray[1]} {ray[4]}")
  expect Set.of(rays) == Set.of(["800 -310", "490 -350"])
}

// With one star, the controls have their longest sentence and Next map.
test "on a phone, every map opens showing the first cycle of its chart" {
  set_time_limit(120s)
  (is_touch, has_star) = each((false, false), (true, true))
  for number in List.filled_by(14, n => n + 1) + [maps.last_number - 1] {
    starts = if has_star { solved_starts(number, 1) } else { maps.numbered(number).town.starts() }
    tab = open_saved(number, starts, is_touch: is_touch)
    tab.resize(390, 800)
    expect clearance(tab) >= 0.0
    tab.close()
  }
}

test "on a phone, an own town opens showing its first cycle, even with the most lights and widest words" {
  set_time_limit(120s)
  (plan, is_touch) = (each(home, market, with_wide_names(market)), each(false, true))
  tab = open_towns([plan], is_touch: is_touch)
  tab.resize(390, 800)
  expect clearance(tab) >= 0.0
}

test "on a phone, the first cycle shows even if the title wraps badly beside Share this map" {
  set_time_limit(120s)
  title = each(Text("WW WWWWWWWWWWWW WWWWWWWWWWWW W"), Text("W WWWWWWWWWWWW W"), "😀".repeat(30))
  tab = open_towns([Plan { ..with_wide_names(market), title }], is_touch: true)
  tab.resize(390, 800)
  expect clearance(tab) >= 0.0
}
