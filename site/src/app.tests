import test_tabs { BrowserTab, css, open_tab, wait }
import ./helpers/charts { drawn_bars, drawn_greens, drawn_ribbons, drawn_times }
import ./helpers/layout { clearance, is_in_full_view, scroll, scrolled }
import ./helpers/play { dial, eyebrow, map_title, set_dial, start_of, widths }
import ./helpers/tabs { open_saved, progress_key, solved_starts, towns_key }
import ./rules/link
import ./rules/samples { home }

with test_tabs

test "the first map's chart shows each light's greens, and a ribbon in just one direction" {
  tab = open_tab("/")
  expect drawn_greens(tab, "main", "Mill") == [(5, 29), (45, 69)]
  expect drawn_greens(tab, "main", "Baker") == [(0, 8), (25, 48), (65, 80)]
  expect drawn_bars(tab, "main", "Baker", "red") == [(8, 25), (48, 65)]

  // Eastbound, the lights let through the departures 31 to 55, 16 to 39 and 33 to 57.
  expect drawn_ribbons(tab, "main", "east") == [(0, -47, 6), (0, -7, 6), (0, 33, 6), (0, 73, 6)]
  expect drawn_ribbons(tab, "main", "west").is_empty()
}

test "turning a dial slides its stripes and its ring, and leaves the green as long as it was" {
  tab = open_tab("/")
  tab.press_in(dial("Mill"), "shift+up")
  tab.press("left")
  expect start_of(tab, "Mill") == 39
  expect drawn_greens(tab, "main", "Mill") == [(0, 23), (39, 63), (79, 80)]
  expect tab.attribute(css("[aria-label=Mill] .ring"), "transform") == "rotate(261)"
  expect tab.attribute(css("[aria-label=Mill] .green"), "stroke-dasharray") == "24 40"
  expect drawn_greens(tab, "main", "Baker") == [(0, 8), (25, 48), (65, 80)]
}

test "the meters and the chart agree on ribbons that cross the end of the cycle" {
  tab = open_tab("/")
  expect widths(tab) == ["6 s", "Blocked"]
  set_dial(tab, "Baker", 8)

  // Eastbound, the lights let through 31 to 55, 39 to 62 and 33 to 57. Westbound, they let through
  // 9 to 33, 17 to 40 and 19 to 43.
  expect widths(tab) == ["16 s", "14 s"]

  // A full bar is 21 seconds, which is three more than the best.
  expect tab.attribute(css(".meter.east .fill"), "style") is some(style) and style.contains("76%")
  expect tab.texts(css(".tag.east")) == ["16 s"] and tab.texts(css(".tag.west")) == ["14 s"]
  expect drawn_ribbons(tab, "main", "east").last() == (0, 79, 16)
  expect drawn_ribbons(tab, "main", "west").last() == (80, 59, 14)
}

test "the charts' times and the meters' notches are where they say they are" {
  tab = open_tab("/")
  tab.click("Map 7")
  for avenue in ["main", "crossing"] {
    expect drawn_times(tab, avenue, cycle: 56) == [20, 40, 60, 80, 100].map(at => ("{at} s", at))
  }

  // The stars are at 1, 10 and 15 seconds, and a full bar is 18.
  for i, percent in [5, 55, 83] {
    notch = css(".meter.north :nth-child({i + 1} of .notch)")
    expect tab.attribute(notch, "style") is some(style) and style.contains(" {percent}%")
  }
}

test "the shortcuts do what the help says" {
  tab = open_tab("/")
  set_dial(tab, "Mill", 7)
  tab.press("ctrl+z")
  expect start_of(tab, "Mill") == 5
  tab.press("ctrl+shift+z")
  expect start_of(tab, "Mill") == 7
  tab.press("p")
  expect tab.is_visible("Drive")
  tab.press("h")
  expect tab.count(css(".dial .hinted")) == 1

  tab.press("?")
  expect tab.has_text(css("dialog"), "Pause or drive")
  tab.press("escape")
  expect tab.count(css("dialog")) == 0
  tab.click("How to play")
  tab.click("Back to the lights")
  expect tab.count(css("dialog")) == 0
}

test "the page survives someone who presses things at random" {
  set_time_limit(120s)
  tab = open_tab("/")
  tab.set_frame_rate(2)
  tab.run_random_steps(80)
}

test "no map is wider than a phone, a tablet or a small laptop" {
  set_time_limit(120s)
  tab = open_tab("/")
  tab.click("Pause")
  for (width, height) in [(340, 700), (768, 1024), (1000, 700), (1366, 650)] {
    tab.resize(width, height)
    for number in [1, 6, 10] {
      tab.click("Map {number}")
      expect not tab.overflows_horizontally(css("html"))
      expect not tab.overflows_horizontally(css(".meters"))
      expect not tab.overflows_horizontally(css(".controls"))
    }
  }
}

test "westbound rays run from the east end, and stop at the red that blocks them" {
  tab = open_tab("/")
  path = tab.attribute(css(".bands.west .beam"), "d") else ""

  // Each ray is "M x y l dx dy". None gets past Mill, which is at 140.
  rays = path.words().list().chunks(6).map(ray => "{ray[1]} {ray[4]}")
  expect Set.of(rays) == Set.of(["800 -310", "490 -350"])
}

test "in one column, Tab doesn't leave a dial hidden behind the controls" {
  tab = open_tab("/")
  tab.resize(800, 700)
  tab.click("Map 7")
  tab.focus("Pause")
  for _ in 0..6 { tab.press("tab") }
  expect tab.is_focused(dial("Dock"))
  expect not tab.bounding_box(dial("Dock")).overlaps(tab.bounding_box(css(".controls")))
}

fn expect_focus_in_sight(tab: BrowserTab, window_height: Int) {
  focused = tab.bounding_box(css(":focus"))
  expect focused.y > -1.0 and focused.y + focused.height < F64(window_height + 1)
  covers = tab.bounding_boxes(css(":is(.meters, .controls):not(:focus-within)"))
  expect not covers.any(cover => cover.overlaps(focused))
}

// The last map has the most dials, and one star gives its controls their longest sentence. They're
// taller still on the open road, and on a touch screen.
test "wherever Tab or Shift+Tab goes, in a window of any shape, the focus is in full view" {
  set_time_limit(120s)
  (number, is_touch) = each((10, false), (12, true))
  tab = open_saved(number, solved_starts(number, 1), is_touch: is_touch)
  tab.click("Pause")
  stops = tab.count(css(".stage :is(button:enabled, [tabindex='0'])"))
  for (width, height) in [
    (340, 600), (390, 700), (800, 700), (960, 1000), (900, 500), (1366, 600),
  ] {
    tab.resize(width, height)
    tab.focus("Drive")
    for key in ["tab", "shift+tab"] {
      for _ in 1..stops {
        tab.press(key)
        expect_focus_in_sight(tab, height)
      }
    }
  }
}

fn open_phone(width: Int, height: Int) -> BrowserTab {
  tab = open_saved(1, [], is_touch: true)
  tab.resize(width, height)
  tab.click("Pause")
  tab
}

fn scroll_to_bottom(tab: BrowserTab) {
  scroll(tab, 5000.0)
  expect scrolled(tab) > 100.0
}

// It looks twice, since the browser may put the page back a moment later.
fn expect_at_top(tab: BrowserTab, place: Str) {
  expect scrolled(tab) == 0.0
  wait(1s)
  expect eyebrow(tab).starts_with("{place} ·") and scrolled(tab) == 0.0
}

test "on a low phone, Next map and Previous map show the top of the page" {
  set_time_limit(120s)
  (width, height) = each((800, 390), (375, 553))
  tab = open_phone(width, height)
  set_dial(tab, "Baker", 0)
  tab.tap("Next map")
  expect_at_top(tab, "Map 2")
  tab.visit("/#map-38-bc")
  tab.tap("Previous map")
  expect_at_top(tab, "Map 37")
}

test "on a phone that's scrolled down, a link shows the top of the page" {
  set_time_limit(120s)
  tab = open_phone(390, 800)
  tab.visit("/#map-12-rc")
  scroll_to_bottom(tab)
  tab.visit("/#map-38-bc")
  expect_at_top(tab, "Map 38")
  expect is_in_full_view(tab, css(".panel h2"), 800) and clearance(tab) >= 0.0

  scroll_to_bottom(tab)
  tab.visit("/#" + link.write(home))
  expect_at_top(tab, "My town")
}

type Way =
  | next
  | previous
  | map_button
  | map_link
  | town_link
  | link_over_help
  | play
  | save
  | deletion
  | reload

test "in a narrow window of any height, every way to another map or town shows the top of the page" {
  set_time_limit(120s)
  way = each(Way.all)
  (width, height) = each((999, 300), (390, 800))
  tab = open_saved(12, [], stars: 1)
  tab.resize(width, height)
  tab.click("Pause")
  if way is :play | :deletion { tab.visit("/#" + link.write(samples.market)) }
  if way == :play { tab.click("Map 10") }
  if way is :play | :save { tab.click("My towns") }
  if way == :save { tab.click("Copy this map") }
  if way != :play { scroll_to_bottom(tab) }
  place = match way {
    :next => {
      tab.click("Next map")
      "Map 13"
    }
    :previous => {
      tab.click("Previous map")
      "Map 11"
    }
    :map_button => {
      tab.click("Map 7")
      "Map 7"
    }
    :map_link => {
      tab.visit("/#map-38-bc")
      "Map 38"
    }
    :town_link => {
      tab.visit("/#" + link.write(home))
      "My town"
    }
    :link_over_help => {
      tab.press("?")
      tab.visit("/#" + link.write(home))
      tab.click("Back to the lights")
      "My town"
    }
    :play => {
      tab.click("Play")
      "My town"
    }
    :save => {
      tab.click("Save")
      "My town"
    }

    // In these two, another tab has deleted the town, or gone to another map.
    :deletion => {
      tab.store(:local, towns_key, "\{}")
      "Map 12"
    }
    :reload => {
      tab.store(:local, progress_key, `{"last_map": 38}`)
      tab.reload()
      "Map 38"
    }
  }

  expect_at_top(tab, place)
  if height == 800 { expect clearance(tab) >= 0.0 }
}

test "the page stays where it is while the map does, and in a wide window" {
  set_time_limit(120s)
  (width, address) = each((390, "/#map-12-rc"), (390, "/#map-38-b"), (1000, "/#map-38-bc"))
  tab = open_saved(12, [])
  tab.resize(width, 400)
  tab.click("Pause")
  scroll(tab, 100.0)
  tab.visit(address)
  wait(1s)
  expect scrolled(tab) == 100.0
}

test "on a phone, going from map to map keeps the address, and adds nothing to the history" {
  tab = open_tab("/?earlier")
  tab.resize(390, 800)
  tab.visit("/?x=1")
  for number in 2..=4 { tab.click("Map {number}") }
  expect map_title(tab) == "The Tram Stop" and tab.address() == "/?x=1"
  tab.back()
  expect tab.address() == "/?earlier"
}
