import test_tabs { css, open_tab }
import ./helpers/play {
  dial_settings, follow_hints, set_dial, stars, start_of, total, verdict, widths,
}
import ./plain { Plain }

with test_tabs

test "the open road goes on past the ten maps, and is taken up where it was left" {
  set_time_limit(120s)
  tab = open_tab("/")
  tab.click("Open Road")
  follow_hints(tab)
  expect verdict(tab).starts_with("Perfect!") and total(tab) == "0 of 30 stars"
  tab.click("Next map")
  tab.click("A second later")
  before = (tab.texts(css(".post")), widths(tab))
  expect widths(tab).size == 4

  tab.click("Map 1")
  tab.reload()
  tab.click("Open Road")
  expect tab.is_visible("Open Road 2") and (tab.texts(css(".post")), widths(tab)) == before
}

test "Previous map goes back along the open road, and each map is as it was left" {
  set_time_limit(120s)
  tab = open_tab("/")
  tab.click("Pause")
  tab.click("Open Road")
  follow_hints(tab, until_stars: 1)
  expect tab.is_visible("Open Road 1") and not tab.is_visible("Previous map")
  tab.click("Next map")
  follow_hints(tab, until_stars: 1)
  left = (dial_settings(tab), stars(tab).1)
  expect left.0 != Plain(12).dial_settings() and left.1 == 1
  tab.click("Next map")
  expect start_of(tab, "Pear") == 31
  set_dial(tab, "Pear", 32)

  tab.click("Previous map")
  expect tab.is_visible("Open Road 2") and tab.is_disabled("Undo")
  expect (dial_settings(tab), stars(tab).1) == left
  tab.reload()
  expect tab.is_visible("Open Road 2")
  tab.click("Next map")
  expect tab.is_visible("Open Road 3") and start_of(tab, "Pear") == 32
}
