import test_tabs { BrowserTab, css, open_tab }
import ./helpers/charts { drawn_bars }
import ./helpers/layout { is_in_full_view, is_in_window, scroll, scrolled }
import ./helpers/play {
  dial, dial_settings, follow_hints, goals, set_dial, stars, start_of, total, verdict, verdict_line,
}
import ./helpers/tabs { open_saved }
import ./plain { Lamp, Plain }

with test_tabs

test "a hint says what it will gain, and how many dials that takes" {
  tab = open_tab("/")
  tab.click("Hint")
  expect verdict(tab).ends_with(". That opens every ribbon.")
  set_dial(tab, "Baker", 14)
  tab.click("Hint")
  expect verdict(tab).ends_with(". That gets every ribbon to 12 s.")
  tab.click("Map 10")
  tab.click("Hint")
  expect verdict(tab).ends_with(". With 2 more dials, that opens every ribbon.")
}

test "a hint is marked on the dial and the chart, and stays only while it's true" {
  tab = open_tab("/")
  tab.click("Hint")
  expect verdict(tab).starts_with("Turn ") and tab.count(css(".dial .hinted")) == 1
  expect tab.count(css(".chart .hinted")) >= 2

  tab.click("A second later")
  expect verdict(tab).starts_with("Turn ")
  other = if tab.texts(css(".nudger strong")) == ["Mill"] { "Baker" } else { "Mill" }
  tab.press_in(dial(other), "down")
  expect not verdict(tab).starts_with("Turn ") and tab.count(css(".hinted")) == 0
}

test "a hint outlines the reds where it wants them, and doesn't follow to another map" {
  tab = open_tab("/")
  tab.click("Hint")
  said = verdict(tab)
  ["Turn", name, "to", second, ..] = said.words().list() else panic("that isn't a hint")
  outlines = drawn_bars(tab, "main", name, "hinted")
  set_dial(tab, name, second.replace(".", "").to_int() else panic("a hint names a second"))
  expect drawn_bars(tab, "main", name, "red") == outlines and tab.count(css(".hinted")) == 0

  tab.click("Hint")
  tab.click("Map 2")
  expect tab.count(css(".hinted")) == 0 and not verdict(tab).starts_with("Turn ")
}

test "the whole game can be won by following the hints" {
  set_time_limit(240s)
  tab = open_tab("/")
  tab.click("Pause")
  for _ in 1..10 {
    follow_hints(tab)
    expect verdict(tab).starts_with("Perfect!") and tab.is_disabled("Hint")
    tab.click("Next map")
  }

  follow_hints(tab)
  expect total(tab) == "30 of 30 stars"
  expect verdict(tab).starts_with("That's every star in the city")
  tab.click("Next map")
  expect tab.is_visible("Open Road 1")
}

test "after H, the arrow keys turn the dial that the hint names" {
  tab = open_tab("/")
  tab.press_in(dial("Mill"), "h")
  tab.press("up")
  expect ["Mill", "Baker", "Chapel"].map(name => start_of(tab, name)) == [5, 25, 20]
  expect verdict(tab) == "Turn Chapel to 6. That opens every ribbon."
}

test "the Hint button goes to a dial that's in view, and neither scrolls nor turns it" {
  tab = open_tab("/")
  tab.resize(1366, 768)
  tab.click("Hint")
  expect tab.is_focused(dial("Chapel")) and scrolled(tab) == 0.0 and tab.is_disabled("Undo")
  for _ in 0..3 { tab.press("shift+up") }
  expect start_of(tab, "Chapel") == 6 and stars(tab).1 == 1
}

test "on a phone, Hint brings its dial into view each time that it's pressed" {
  tab = open_tab("/")
  tab.resize(390, 800)
  tab.click("Map 7")
  for _ in 0..2 {
    expect scrolled(tab) == 0.0 and not is_in_full_view(tab, dial("Hill"), 800)
    tab.click("Hint")
    expect tab.is_focused(dial("Hill")) and is_in_full_view(tab, dial("Hill"), 800)
    expect verdict(tab).starts_with("Turn Hill to 24.") and start_of(tab, "Hill") == 12
    expect is_in_window(tab.bounding_box(verdict_line()), 800)
    scroll(tab, -2000.0)
  }
}

test "a hint for the shared junction goes to its dial for Grand Avenue" {
  tab = open_tab("/")
  tab.click("Map 8")
  tab.press_in(dial("Clock, for Cross Avenue"), "h")
  expect verdict(tab).starts_with("Turn Clock to 44 on Grand Avenue.")
  expect tab.is_focused(dial("Clock, for Grand Avenue"))
  tab.press("down")
  expect start_of(tab, "Clock, for Grand Avenue") == 6
}

test "with Grand Avenue all locked, the buttons and the hint are for Cross Avenue's free dial" {
  tab = open_tab("/")
  for button in [
    "My towns", "New town", "Add Cross Avenue", "Lock First", "Lock Second", "Lock Third", "Save",
  ] {
    tab.click(button)
  }

  expect tab.texts(css(".nudger p > *")) == ["New 1", "30 s of green"]
  expect goals(tab) == ["1 s", "3 s", "4 s"]
  tab.press("h")
  expect verdict(tab) == "Turn New 1 to 13. That opens every ribbon."
  expect tab.is_focused(dial("New 1"))
}

test "H moves nothing at three stars" {
  tab = open_tab("/")
  tab.resize(900, 500)
  set_dial(tab, "Baker", 5)
  set_dial(tab, "Chapel", 25)
  tab.focus("Start over")
  before = scrolled(tab)
  expect not is_in_full_view(tab, dial("Chapel"), 500)
  tab.press("h")
  expect verdict(tab).starts_with("Perfect!")
  expect tab.is_focused("Start over") and scrolled(tab) == before
}

test "H moves nothing during a drag, even while an earlier hint is showing" {
  tab = open_tab("/")
  tab.resize(900, 500)
  tab.press("h")
  scroll(tab, 480.0 - scrolled(tab))
  tab.point_at(css(".column[data-junction=Baker]"), 10.0, 200.0)
  tab.pointer_down()
  before = scrolled(tab)
  expect verdict(tab).starts_with("Turn Chapel") and not is_in_full_view(tab, dial("Chapel"), 500)
  tab.press("h")
  expect tab.count(css(".dial:focus")) == 0 and scrolled(tab) == before
  expect tab.texts(css(".nudger strong")) == ["Baker"]
}

// The meters and the controls lie over the boards in the first four of these.
table Shape   | width: Int | height: Int {
  small_phone | 340        | 600
  phone       | 390        | 800
  tablet      | 800        | 700
  tall        | 960        | 1000
  sideways    | 844        | 390
  laptop      | 1000       | 600
  low         | 1366       | 400
}

type MapNumber = Int where 1 <= it <= 14
type StarsWon = Int where 0 <= it <= 2
type Gap = Int where -40 <= it <= 40

// The dial that the hint's own words name. Grand Avenue's come first.
fn named_dial(tab: BrowserTab, model: Plain) -> Lamp {
  ["Turn", name, ..] = verdict(tab).words().list() else panic("that isn't a hint")
  (model.lamps(:main) + model.lamps(:crossing)).first_where(lamp => lamp.name == name)
    else panic("the hint names no junction")
}

// Scrolls as near as it can to where the target is `gap` pixels clear of the top or the bottom of
// what can be seen of the boards.
fn scroll_to_edge(tab: BrowserTab, target: Str, shape: Shape, is_top: Bool, gap: Int) {
  box = tab.bounding_box(target)
  bar = tab.bounding_box(css(if is_top { ".meters" } else { ".controls" }))
  clearance = F64(gap) + if shape.width < 1000 and shape.height >= 600 { bar.height } else { 0.0 }
  wanted = if is_top { clearance } else { F64(shape.height) - clearance - box.height }
  scroll(tab, (box.y - wanted).round())
}

test "wherever the focus and the page were, a hint's dial is then in sight and is the one turned" (
  number: MapNumber,
  stars: StarsWon,
  shape: Shape,
  is_touch: Bool,
  nth_dial: u8,
  is_by_button: Bool,
  is_top: Bool,
  gap: Gap,
) {
  set_time_limit(120s)
  var model = Plain(number)
  tab = open_saved(number, model.starts, stars: stars, is_touch: is_touch)
  tab.click("Pause")
  tab.set_frame_rate(4)
  tab.resize(shape.width, shape.height)
  lamps = model.lamps(:main) + model.lamps(:crossing)
  elsewhere = dial(lamps[nth_dial % lamps.size].label)
  tab.focus(elsewhere)
  if is_by_button { tab.click("Hint") } else { tab.press("h") }
  named = named_dial(tab, model)
  hinted = dial(named.label)
  expect tab.is_focused(hinted) and is_in_full_view(tab, hinted, shape.height)

  // Asked again, it scrolls only if the dial is at least partly hidden.
  tab.focus(elsewhere)
  scroll_to_edge(tab, hinted, shape, is_top, gap)
  (before, was_in_view) = (scrolled(tab), is_in_full_view(tab, hinted, shape.height))
  tab.press("h")
  expect tab.is_focused(hinted) and is_in_full_view(tab, hinted, shape.height)
  expect (scrolled(tab) == before) == was_in_view
  expect dial_settings(tab) == model.dial_settings() and tab.is_disabled("Undo")

  tab.press("shift+down")
  tab.click("A second earlier")
  model.turn(named.index, 4)
  expect dial_settings(tab) == model.dial_settings()
}

// The page scrolls by whole pixels, so it has to go a little further than the dial's edge.
test "a hint's dial that's cut off by part of a pixel comes into full view" {
  tab = open_saved(7, Plain(7).starts, stars: 2)
  tab.resize(1366, 400)
  square = dial("Square, for Grand Avenue")
  scroll_to_edge(tab, square, :low, false, 0)
  box = tab.bounding_box(square)
  expect 400.0 < box.y + box.height < 400.5
  tab.press("h")
  expect tab.is_focused(square) and is_in_full_view(tab, square, 400)
}

// A touch screen has taller buttons, and the open road has two of them beside the hint.
test "a hint's dial comes clear of the controls when they're at their tallest" {
  tab = open_saved(14, Plain(14).starts, stars: 2, is_touch: true)
  tab.resize(340, 600)
  tab.tap("Hint")
  expect is_in_full_view(tab, dial("Willow, for Grand Avenue"), 600)
}
