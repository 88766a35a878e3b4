import test_tabs { BrowserTab, css, open_tab, wait }
import ./helpers { dial, is_in_full_view, is_in_window, set_dial, start_of, verdict }

with test_tabs

// The wheel stops at either end of the page.
fn scroll(tab: BrowserTab, pixels: F64) {
  tab.scroll_by(css("html"), 0.0, pixels)
  wait(500ms)
}

fn scrolled(tab: BrowserTab) -> F64 { -tab.bounding_box(css("html")).y }

test "after H, the arrow keys turn the dial that the hint names" {
  tab = open_tab("/")
  tab.press_in(dial("Mill"), "h")
  tab.press("up")
  expect ["Mill", "Baker", "Chapel"].map(name => start_of(tab, name)) == [5, 25, 20]
  expect verdict(tab) == "Turn Chapel to 6. That opens every ribbon."
}

test "the Hint button goes to a dial that's in view, and neither scrolls nor turns it" {
  tab = open_tab("/")
  tab.resize(1366, 768)
  tab.click("Hint")
  expect tab.is_focused(dial("Chapel")) and scrolled(tab) == 0.0 and tab.is_disabled("Undo")
  for _ in 0..3 { tab.press("shift+up") }
  expect start_of(tab, "Chapel") == 6 and tab.count(css(".stars .won")) == 1
}

test "on a phone, Hint brings its dial into view each time that it's pressed" {
  tab = open_tab("/")
  tab.resize(390, 800)
  tab.click("Map 7")
  for _ in 0..2 {
    expect scrolled(tab) == 0.0 and not is_in_full_view(tab, dial("Hill"), 800)
    tab.click("Hint")
    expect tab.is_focused(dial("Hill")) and is_in_full_view(tab, dial("Hill"), 800)
    expect verdict(tab).starts_with("Turn Hill to 24.") and start_of(tab, "Hill") == 12
    expect is_in_window(tab.bounding_box(css(".verdict p")), 800)
    scroll(tab, -2000.0)
  }
}

test "a hint for the shared junction goes to its dial for Grand Avenue" {
  tab = open_tab("/")
  tab.click("Map 8")
  tab.press_in(dial("Clock, for Cross Avenue"), "h")
  expect verdict(tab).starts_with("Turn Clock to 44 on Grand Avenue.")
  expect tab.is_focused(dial("Clock, for Grand Avenue"))
  tab.press("down")
  expect start_of(tab, "Clock, for Grand Avenue") == 6
}

test "H moves nothing at three stars" {
  tab = open_tab("/")
  tab.resize(900, 500)
  set_dial(tab, "Baker", 5)
  set_dial(tab, "Chapel", 25)
  tab.focus("Start over")
  before = scrolled(tab)
  expect not is_in_full_view(tab, dial("Chapel"), 500)
  tab.press("h")
  expect verdict(tab).starts_with("Perfect!")
  expect tab.is_focused("Start over") and scrolled(tab) == before
}

test "H moves nothing during a drag, even while an earlier hint is showing" {
  tab = open_tab("/")
  tab.resize(900, 500)
  tab.press("h")
  scroll(tab, 480.0 - scrolled(tab))
  tab.point_at(css(".column[data-junction=Baker]"), 10.0, 200.0)
  tab.pointer_down()
  before = scrolled(tab)
  expect verdict(tab).starts_with("Turn Chapel") and not is_in_full_view(tab, dial("Chapel"), 500)
  tab.press("h")
  expect tab.count(css(".dial:focus")) == 0 and scrolled(tab) == before
  expect tab.texts(css(".nudger strong")) == ["Baker"]
}
