import test_tabs { css, open_tab }
import ./helpers {
  answer, choose, dial, heading, listed, open_towns, set_dial, stars, start_of, towns_key, widths,
}
import ./rules/plan { Plan }
import ./rules/samples { crossed_home, home, market }

with test_tabs

const away = Plan { ..crossed_home, title: "Away" }

test "a new player has no towns" {
  tab = open_tab("/")
  expect listed(tab).is_empty()
  tab.click("My towns")
  expect tab.has_text(css("dialog"), "You have no towns yet.")
}

test "each town keeps its own dials and stars, and a reload stays where the player has gone" {
  tab = open_towns([home, away, market])
  expect tab.texts(css(".eyebrow")) == ["My town · 50 s cycle"] and heading(tab) == "Home"
  set_dial(tab, "Pine", 22)
  expect listed(tab) == ["Home: 3", "Away: 1", "Market Town: 0"]
  expect tab.count(css(".verdict button")) == 0 and tab.count(css("nav [aria-current=true]")) == 0

  choose(tab, "Away", "Play")
  expect start_of(tab, "Pine, for Grand Avenue") == 10 and tab.is_disabled("Undo")
  tab.reload()
  expect heading(tab) == "Away" and stars(tab) == (1, 1)
  tab.click("Map 1")
  tab.reload()
  expect heading(tab) == "First Light" and stars(tab) == (0, 0)
  choose(tab, "Home", "Play")
  expect start_of(tab, "Pine") == 22 and stars(tab) == (3, 3)
}

test "Delete asks first, and every tab that's playing the town then opens the last numbered map" {
  tab = open_towns([market, home])
  tab.click("Map 2")
  set_dial(tab, "Well", 17)
  choose(tab, "Market Town", "Play")
  other = open_tab("/")
  other.focus(dial("Market 0"))

  choose(tab, "Market Town", "Delete")
  answer(tab, "Cancel")
  tab.click("Close")
  expect listed(tab).size == 2 and heading(other) == "Market Town"

  choose(tab, "Market Town", "Delete")
  answer(tab, "Delete")
  tab.click("Close")
  for each_tab in [tab, other, open_tab("/")] {
    expect heading(each_tab) == "Give and Take" and start_of(each_tab, "Well") == 17
    expect listed(each_tab) == ["Home: 1"]
  }
}

test "deleting another town leaves the open one as it is, with its undo" {
  tab = open_towns([home, away])
  set_dial(tab, "Pine", 12)
  choose(tab, "Away", "Delete")
  answer(tab, "Delete")
  tab.click("Close")
  expect start_of(tab, "Pine") == 12
  tab.click("Undo")
  expect start_of(tab, "Pine") == 10
}

test "two tabs share a town's dials, even if one slept through a turn" {
  tab = open_towns([home])
  other = open_tab("/")
  before = tab.stored(:local, towns_key)
  set_dial(tab, "Pine", 22)
  expect widths(other) == ["18 s", "18 s"] and other.is_disabled("Undo")

  other.hide()
  other.store(:local, towns_key, before, is_heard: false)
  other.show()
  expect widths(other) == ["16 s", "6 s"]
}

test "a stored town that's been made to break a limit can't be played, and the others can" {
  tab = open_towns([away, home])
  tab.store(
    :local,
    towns_key,
    (tab.stored(:local, towns_key) else "").replace(`"green":21`, `"green":42`),
  )
  expect heading(tab) == "First Light"
  tab.reload()
  choose(tab, "Away", "Play")
  expect heading(tab) == "First Light" and tab.has_text(css(".toast"), "can't be played")
  tab.click(test_tabs.in_row("Home", "Play"))
  expect heading(tab) == "Home"
}
