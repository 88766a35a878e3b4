// Where the page is scrolled to once the player has gone to another map or town.
import test_tabs { BrowserTab, css, open_tab, wait }
import ./helpers/layout { clearance, is_in_full_view, scroll, scrolled }
import ./helpers/play { eyebrow, map_title, set_dial }
import ./helpers/tabs { open_saved, open_towns, progress_key, towns_key }
import ./rules/link
import ./rules/samples { home }

with test_tabs

fn open_phone(width: Int, height: Int) -> BrowserTab {
  tab = open_saved(1, [], is_touch: true)
  tab.resize(width, height)
  tab.click("Pause")
  tab
}

fn scroll_to_bottom(tab: BrowserTab) {
  scroll(tab, 5000.0)
  expect scrolled(tab) > 100.0
}

// It looks twice, since the browser may put the page back a moment later.
fn expect_at_top(tab: BrowserTab, place: Str) {
  expect scrolled(tab) == 0.0
  wait(1s)
  expect eyebrow(tab).starts_with("{place} ·") and scrolled(tab) == 0.0
}

test "on a low phone, Next map and Previous map show the top of the page" {
  set_time_limit(120s)
  (width, height) = each((800, 390), (375, 553))
  tab = open_phone(width, height)
  set_dial(tab, "Baker", 0)
  tab.tap("Next map")
  expect_at_top(tab, "Map 2")
  tab.visit("/#map-38-bc")
  tab.tap("Previous map")
  expect_at_top(tab, "Map 37")
}

test "on a phone that's scrolled down, a link shows the top of the page" {
  set_time_limit(120s)
  tab = open_phone(390, 800)
  tab.visit("/#map-12-rc")
  scroll_to_bottom(tab)
  tab.visit("/#map-38-bc")
  expect_at_top(tab, "Map 38")
  expect is_in_full_view(tab, css(".panel h2"), 800) and clearance(tab) >= 0.0

  scroll_to_bottom(tab)
  tab.visit("/#" + link.write(home))
  expect_at_top(tab, "My town")
}

type Way =
  | next
  | previous
  | map_button
  | map_link
  | town_link
  | link_over_help
  | play
  | save
  | deletion
  | reload

test "in a narrow window of any height, every way to another map or town shows the top of the page" {
  set_time_limit(120s)
  way = each(Way.all)
  (width, height) = each((999, 300), (390, 800))
  tab = open_saved(12, [], stars: 1)
  tab.resize(width, height)
  tab.click("Pause")
  if way is :play | :deletion { tab.visit("/#" + link.write(samples.market)) }
  if way == :play { tab.click("Map 10") }
  if way is :play | :save { tab.click("My towns") }
  if way == :save { tab.click("Copy this map") }
  if way != :play { scroll_to_bottom(tab) }
  place = match way {
    :next => {
      tab.click("Next map")
      "Map 13"
    }
    :previous => {
      tab.click("Previous map")
      "Map 11"
    }
    :map_button => {
      tab.click("Map 7")
      "Map 7"
    }
    :map_link => {
      tab.visit("/#map-38-bc")
      "Map 38"
    }
    :town_link => {
      tab.visit("/#" + link.write(home))
      "My town"
    }
    :link_over_help => {
      tab.press("?")
      tab.visit("/#" + link.write(home))
      tab.click("Back to the lights")
      "My town"
    }
    :play => {
      tab.click("Play")
      "My town"
    }
    :save => {
      tab.click("Save")
      "My town"
    }

    // In these two, another tab has deleted the town, or gone to another map.
    :deletion => {
      tab.store(:local, towns_key, "\{}")
      "Map 12"
    }
    :reload => {
      tab.store(:local, progress_key, `{"last_map": 38}`)
      tab.reload()
      "Map 38"
    }
  }

  expect_at_top(tab, place)
  if height == 800 { expect clearance(tab) >= 0.0 }
}

test "the page stays where it is while the map does, and in a wide window" {
  set_time_limit(120s)
  (width, address) = each((390, "/#map-12-rc"), (390, "/#map-38-b"), (1000, "/#map-38-bc"))
  tab = open_saved(12, [])
  tab.resize(width, 400)
  tab.click("Pause")
  scroll(tab, 100.0)
  tab.visit(address)
  wait(1s)
  expect scrolled(tab) == 100.0
}

test "the page stays where it is when another tab only renames the open town" {
  tab = open_towns([home])
  tab.resize(390, 400)
  tab.click("Pause")
  scroll(tab, 100.0)
  tab.store(:local, towns_key, tab.stored(:local, towns_key).map(it => it.replace("Home", "Work")))
  wait(1s)
  expect map_title(tab) == "Work" and scrolled(tab) == 100.0
}

test "on a phone, going from map to map keeps the address, and adds nothing to the history" {
  tab = open_tab("/?earlier")
  tab.resize(390, 800)
  tab.visit("/?x=1")
  for number in 2..=4 { tab.click("Map {number}") }
  expect map_title(tab) == "The Tram Stop" and tab.address() == "/?x=1"
  tab.back()
  expect tab.address() == "/?earlier"
}
