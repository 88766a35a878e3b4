import test_tabs { css, open_tab }
import ../helpers/play { dial, dial_settings, set_dial, start_of }

with test_tabs

test "the buttons turn the chosen dial, unless it's locked" {
  tab = open_tab("/")
  tab.click("Map 4")
  expect tab.texts(css(".nudger p > *")) == ["Linden", "27 s of green"]
  tab.focus(dial("Park"))
  for _ in 0..4 { tab.click("A second earlier") }
  tab.click("A second later")
  expect tab.texts(css(".nudger p > *")) == ["Park", "30 s of green"]
  expect start_of(tab, "Park") == 49

  tab.focus(dial("Tram"))
  tab.press("down")
  expect tab.is_visible("Tram (locked)") and tab.is_disabled("A second later")
  tab.click("Undo")
  expect start_of(tab, "Park") == 2
}

test "the buttons give the shared dial's green for the avenue that it was chosen on" {
  tab = open_tab("/")
  tab.click("Map 7")
  tab.focus(dial("Square, for Cross Avenue"))
  expect tab.texts(css(".nudger p > *")) == ["Square", "25 s of green"]
  tab.focus(dial("Square, for Grand Avenue"))
  expect tab.texts(css(".nudger p > *")) == ["Square", "23 s of green"]
}

test "Undo takes back one dial's run of nudges at a time, and Start over too" {
  tab = open_tab("/")
  expect tab.is_disabled("Undo") and tab.is_disabled("Start over")
  set_dial(tab, "Mill", 8)
  set_dial(tab, "Baker", 20)
  tab.click("Start over")
  expect (start_of(tab, "Mill"), start_of(tab, "Baker")) == (5, 25)
  tab.click("Undo")
  expect (start_of(tab, "Mill"), start_of(tab, "Baker")) == (8, 20)
  tab.click("Undo")
  expect (start_of(tab, "Mill"), start_of(tab, "Baker")) == (8, 25)

  set_dial(tab, "Mill", 9)
  expect tab.is_disabled("Redo")
  tab.click("Undo")
  tab.reload()
  expect start_of(tab, "Mill") == 8
}

test "on every map, Start over puts back that map's own lights" {
  set_time_limit(120s)
  tab = open_tab("/")
  for number in 1..=11 {
    tab.click(if number <= 10 { "Map {number}" } else { "Open Road" })
    (names, settings) = (tab.texts(css(".panel h2, .post")), dial_settings(tab))
    tab.click("A second later")
    expect dial_settings(tab) != settings
    tab.click("Start over")
    expect tab.texts(css(".panel h2, .post")) == names and dial_settings(tab) == settings
    expect tab.is_disabled("Start over")
  }
}

test "nothing can be undone into another map" {
  tab = open_tab("/")
  tab.click("Map 10")
  set_dial(tab, "Wharf", 15)
  tab.click("Map 1")
  expect tab.is_disabled("Undo") and tab.texts(css(".nudger strong")) == ["Mill"]
}
