import test_tabs { BrowserTab, css, open_tab }
import ../helpers/play { dial }
import ../helpers/tabs { open_saved, solved_starts }

with test_tabs

test "in one column, Tab doesn't leave a dial hidden behind the controls" {
  tab = open_tab("/")
  tab.resize(800, 700)
  tab.click("Map 7")
  tab.focus("Pause")
  for _ in 0..6 { tab.press("tab") }
  expect tab.is_focused(dial("Dock"))
  expect not tab.bounding_box(dial("Dock")).overlaps(tab.bounding_box(css(".controls")))
}

fn expect_focus_in_sight(tab: BrowserTab, window_height: Int) {
  focused = tab.bounding_box(css(":focus"))
  expect focused.y > -1.0 and focused.y + focused.height < F64(window_height + 1)
  covers = tab.bounding_boxes(css(":is(.meters, .controls):not(:focus-within)"))
  expect not covers.any(cover => cover.overlaps(focused))
}

// The last map has the most dials, and one star gives its controls their longest sentence. They're
// taller still on the open road, and on a touch screen.
test "wherever Tab or Shift+Tab goes, in a window of any shape, the focus is in full view" {
  set_time_limit(120s)
  (number, is_touch) = each((10, false), (12, true))
  tab = open_saved(number, solved_starts(number, 1), is_touch: is_touch)
  tab.click("Pause")
  stops = tab.count(css(".stage :is(button:enabled, [tabindex='0'])"))
  for (width, height) in [
    (340, 600), (390, 700), (800, 700), (960, 1000), (900, 500), (1366, 600),
  ] {
    tab.resize(width, height)
    tab.focus("Drive")
    for key in ["tab", "shift+tab"] {
      for _ in 1..stops {
        tab.press(key)
        expect_focus_in_sight(tab, height)
      }
    }
  }
}
