import test_tabs { css, open_tab }
import ./helpers/play { set_dial, stars, start_of, total, widths }
import ./helpers/tabs { open_stored, progress_key, progress_text }

with test_tabs

test "dials, stars and the open map last through a reload, and a worse setting loses no star" {
  tab = open_tab("/")
  set_dial(tab, "Baker", 8)
  set_dial(tab, "Baker", 25)
  set_dial(tab, "Mill", 3)
  tab.click("Map 2")
  set_dial(tab, "Well", 17)
  tab.reload()
  expect start_of(tab, "Well") == 17 and total(tab) == "2 of 30 stars"
  expect tab.count(css("[aria-label='Map 1'] .pip.won")) == 2

  tab.click("Map 1")
  expect start_of(tab, "Mill") == 3
  expect stars(tab) == (0, 2)
}

test "two tabs keep each other's stars" {
  first = open_tab("/")
  second = open_tab("/")
  set_dial(first, "Baker", 8)
  set_dial(second, "Mill", 6)
  second.click("Map 2")
  set_dial(second, "Well", 15)
  set_dial(first, "Baker", 9)
  first.reload()
  expect first.count(css("[aria-label='Map 1'] .pip.won")) == 2 and start_of(first, "Well") == 15
}

test "a turn in a tab that was left open doesn't erase the dials that were set in another" {
  left_open = open_tab("/")
  played = open_tab("/")
  set_dial(played, "Baker", 5)
  set_dial(played, "Chapel", 25)
  set_dial(left_open, "Mill", 6)
  played.reload()
  expect ["Mill", "Baker", "Chapel"].map(name => start_of(played, name)) == [6, 5, 25]
}

test "a tab that slept through another's turns catches up when it's shown" {
  tab = open_tab("/")
  tab.hide()
  tab.store(:local, progress_key, progress_text(1, [(1, [5, 5, 25], 3)]), is_heard: false)
  tab.show()
  expect widths(tab) == ["18 s", "18 s"]
}

test "a tab that can't save keeps its dials until it can" {
  tab = open_tab("/")
  tab.set_storage_full(true)
  set_dial(tab, "Baker", 24)
  tab.hide()
  tab.show()
  tab.click("Map 2")
  tab.set_storage_full(false)
  tab.click("Map 1")
  tab.reload()
  expect start_of(tab, "Baker") == 24
}

test "storage that's been tampered with can't move a locked dial or open a missing map" {
  tab = open_stored(progress_key, progress_text(-99, [(4, [1, 2, 3, 4], 1), (10, [7], 0)]))
  expect tab.is_visible("First Light")
  tab.click("Map 10")
  expect start_of(tab, "Opera") == 25
  tab.click("Map 4")
  expect start_of(tab, "Tram") == 38 and start_of(tab, "Linden") == 2

  tab.store(:local, progress_key, progress_text(123_456_789_012, []))
  tab.reload()
  expect tab.is_visible("Open Road 999989")

  tab.store(:local, progress_key, "nonsense")
  tab.reload()
  expect tab.is_visible("First Light") and total(tab) == "0 of 30 stars"
}
