import test_tabs { BrowserTab, css, open_tab }
import unicode
import ./helpers/layout { is_in_window }
import ./helpers/play {
  dial, dial_settings, eyebrow, map_title, set_dial, stars, start_of, verdict_buttons, widths,
}
import ./helpers/tabs { open_shelf, open_towns, towns_key }
import ./helpers/towns { answer, choose, listed, row_button, ruling, titles_listed }
import ./helpers/variants { Owned, Variant }
import ./plain { Plain }
import ./rules/link
import ./rules/plan { Plan }
import ./rules/progress { Record }
import ./rules/samples { Endless, crossed_home, home, home_with, market }
import ./rules/shelf { Kept, Shelf }

with test_tabs

const away = Plan { ..crossed_home, title: "Away" }

test "a new player has no towns" {
  tab = open_tab("/")
  expect listed(tab).is_empty()
  tab.click("My towns")
  expect tab.has_text(css("dialog"), "You have no towns yet.")
}

test "each town keeps its own dials and stars, and a reload stays where the player has gone" {
  tab = open_towns([home, away, market])
  expect eyebrow(tab) == "My town · 50 s cycle" and map_title(tab) == "Home"
  set_dial(tab, "Pine", 22)
  expect listed(tab) == ["Home: 3", "Away: 1", "Market Town: 0"]
  expect verdict_buttons(tab).is_empty() and tab.count(css("nav [aria-current=true]")) == 0

  choose(tab, "Away", "Play")
  expect start_of(tab, "Pine, for Grand Avenue") == 10 and tab.is_disabled("Undo")
  tab.reload()
  expect map_title(tab) == "Away" and stars(tab) == (1, 1)
  tab.click("Map 1")
  tab.reload()
  expect map_title(tab) == "First Light" and stars(tab) == (0, 0)
  choose(tab, "Home", "Play")
  expect start_of(tab, "Pine") == 22 and stars(tab) == (3, 3)
}

test "Delete asks first, and every tab that's playing the town then opens the last numbered map" {
  tab = open_towns([market, home])
  tab.click("Map 2")
  set_dial(tab, "Well", 17)
  choose(tab, "Market Town", "Play")
  other = open_tab("/")
  other.focus(dial("Market 0"))

  choose(tab, "Market Town", "Delete")
  answer(tab, "Cancel")
  tab.click("Close")
  expect listed(tab).size == 2 and map_title(other) == "Market Town"

  choose(tab, "Market Town", "Delete")
  answer(tab, "Delete")
  tab.click("Close")
  for each_tab in [tab, other, open_tab("/")] {
    expect map_title(each_tab) == "Give and Take" and start_of(each_tab, "Well") == 17
    expect listed(each_tab) == ["Home: 1"]
  }
}

test "deleting another town leaves the open one as it is, with its undo" {
  tab = open_towns([home, away])
  set_dial(tab, "Pine", 12)
  choose(tab, "Away", "Delete")
  answer(tab, "Delete")
  tab.click("Close")
  expect start_of(tab, "Pine") == 12
  tab.click("Undo")
  expect start_of(tab, "Pine") == 10
}

test "the list has 25 towns to a page, and goes back a page when its last one is emptied" {
  set_time_limit(120s)
  titles = List.filled_by(26, n => "T{n + 1}")
  tab = open_towns(titles.map(title => Plan { ..home, title }))
  tab.click("My towns")
  expect titles_listed(tab) == titles[..25]
  tab.click("Next page")
  expect titles_listed(tab) == ["T26"]

  tab.click("Delete")
  answer(tab, "Delete")
  expect titles_listed(tab) == titles[..25]
  expect not tab.is_visible("Next page") and not tab.is_visible("Previous page")
  tab.click("Close")
  expect map_title(tab) == "T1"
}

test "two tabs share a town's dials, even if one slept through a turn" {
  tab = open_towns([home])
  other = open_tab("/")
  before = tab.stored(:local, towns_key)
  set_dial(tab, "Pine", 22)
  expect widths(other) == ["18 s", "18 s"] and other.is_disabled("Undo")

  other.hide()
  other.store(:local, towns_key, before, is_heard: false)
  other.show()
  expect widths(other) == ["16 s", "6 s"]
}

test "a stored town that's been made to break a limit can't be played, and the others can" {
  tab = open_towns([away, home])
  tab.store(
    :local,
    towns_key,
    (tab.stored(:local, towns_key) else "").replace(`"green":21`, `"green":42`),
  )
  expect map_title(tab) == "First Light"
  tab.reload()
  choose(tab, "Away", "Play")
  expect map_title(tab) == "First Light" and tab.has_text(css(".toast"), "can't be played")
  tab.click(row_button(1, "Play"))
  expect map_title(tab) == "Home"
}

test "a stored town that can't be read at all empties My towns, and spares the numbered maps" {
  tab = open_towns([away, home])
  tab.click("Map 2")
  set_dial(tab, "Well", 17)
  spoiled = tab.stored(:local, towns_key).map(it => it.replace(`"green":21`, `"green":"long"`))
  tab.store(:local, towns_key, spoiled)
  tab.reload()
  expect listed(tab).is_empty() and start_of(tab, "Well") == 17
}

// The player's open town was saved before there was a limit on a character. They've also won Home.
fn open_outdated(plan: Plan) -> BrowserTab {
  var kept = Shelf { last_open: "outdated" }
  kept.towns["outdated"] = Kept { plan, record: Record { starts: [0, 10, 45], stars: 1 } }
  kept.towns["home"] = Kept { plan: home, record: Record { starts: [0, 22, 45], stars: 3 } }
  open_shelf(kept)
}

test "a saved town with an endless character isn't opened, and can be deleted" {
  tab = open_outdated(home_with(Endless.accents.character(100_000), true))
  expect eyebrow(tab) == "Map 1 · 40 s cycle"
  tab.click("My towns")
  tab.click(row_button(0, "Delete"))
  expect is_in_window(tab.bounding_box(css("dialog.confirm")), 800)
  answer(tab, "Delete")
  tab.click("Close")
  expect listed(tab) == ["Home: 3"]
  choose(tab, "Home", "Play")
  expect start_of(tab, "Pine") == 22 and stars(tab) == (3, 3)
}

// The time to draw a character grows with the square of its length. One code point past the limit
// is enough for the editor to say what's wrong.
test "whatever is done with a saved town, no character of it is drawn with more than 33 code points" {
  set_time_limit(120s)
  text = "<{each(Endless.all).character(each(16, 17, 2000))}>"
  tab = open_outdated(home_with(text, each(false, true)))
  tab.click("My towns")
  for button in ["Play", "Copy link", "Delete", "Edit"] {
    tab.click(row_button(0, button))
    expect unicode.graphemes(tab.screen()).all(it => it.char_count() <= 33)
    if button == "Delete" { answer(tab, "Cancel") }
  }

  expect ruling(tab).contains("more than 32 code points") and tab.is_disabled("Save")
}

type Move =
  | turn_pine(is_later: Bool)
  | play(nth: u8)
  | change(nth: u8, Variant, is_agreed: Bool)
  | delete(nth: u8)
  | open_link(Variant)
  | open_map
  | reload

// What two tabs share, and the id of the town that each is playing, which is none for map 1.
data Model {
  towns: List<Owned> = [],
  map: Plain = Plain(1),
  made: Int = 0,
  last_open: Int? = none,
  playing: [Int?; 2] = [none, none],
}

fn Model.go_to(edit self, active: Int, id: Int?) { (@playing[active], @last_open) = (id, id) }

fn Model.index_of(self, id: Int?) -> Int? { @towns.find_where(town => town.id == id) }

fn Model.make(edit self, move: Move, active: Int, tab: BrowserTab) {
  if move is :play(_) | :change(_, _, _) | :delete(_) {
    if @towns.is_empty() { return }
    tab.click("My towns")
  }

  match move {
    :turn_pine(is_later) => {
      index = @index_of(@playing[active])
      tab.press_in(
        dial(if index is none { "Baker" } else { "Pine" }),
        if is_later { "shift+down" } else { "shift+up" },
      )
      seconds = if is_later { 5 } else { -5 }
      edit town = @towns[index else return @map.turn(1, seconds)]
      town.starts[1] = (town.starts[1] + seconds).floor_mod(50)
      score = min(town.plain().ribbon(:east).1, town.plain().ribbon(:west).1)
      widths_asked = if town.variant.is_moved { [1, 15, 22] } else { [1, 12, 18] }
      town.won = max(town.won, widths_asked.count(width => width <= score))
    }
    :play(nth) => {
      tab.click(row_button(nth % @towns.size, "Play"))
      @go_to(active, @towns[nth % @towns.size].id)
    }
    :change(nth, variant, is_agreed) => {
      index = nth % @towns.size
      was = @towns[index]
      tab.click(row_button(index, "Edit"))
      tab.type("Title", variant.plan().title)
      tab.type("Elm's place from the west", if variant.is_moved { "55" } else { "65" })
      tab.click("Save")
      if variant.is_moved == was.variant.is_moved {
        @towns[index] = Owned { ..was, variant }
      } else if is_agreed {
        answer(tab, "Save and clear")
        @towns[index] = Owned { id: was.id, variant }
      } else {
        answer(tab, "Keep editing")
        return tab.click("Cancel")
      }

      @go_to(active, was.id)
    }
    :delete(nth) => {
      tab.click(row_button(nth % @towns.size, "Delete"))
      answer(tab, "Delete")
      tab.click("Close")
      _ = @towns.remove(nth % @towns.size)
    }
    :open_link(variant) => {
      tab.visit("/#" + link.write(variant.plan()))
      if not @towns.any(town => town.variant == variant) {
        @made += 1
        @towns.push(Owned { id: @made, variant })
      }

      @go_to(active, @towns.first_where(town => town.variant == variant)?.id)
    }
    :open_map => {
      tab.click("Map 1")
      if @index_of(@playing[active]) is not none { @go_to(active, none) }
    }
    :reload => {
      tab.reload()
      @playing[active] = @last_open
    }
  }
}

type TabIndex = Int where 0 <= it <= 1
type Moves = List<(TabIndex, Move)> where it.size <= 6

test "whatever is done to own towns in two tabs, each town has just its own dials and stars" (
  moves: Moves,
) {
  set_time_limit(120s)
  tabs = [open_towns([home]), open_tab("/")]
  first = Owned { id: 0, variant: Variant { is_retitled: false, is_moved: false } }
  var model = Model { towns: [first], last_open: 0, playing: [0, 0] }
  opening: List<(TabIndex, Move)> = [(0, :turn_pine(true))]
  for (active, move) in opening + moves {
    model.make(move, active, tabs[active])
    for i, tab in tabs {
      town = model.index_of(model.playing[i]).map(index => model.towns[index])
      shown = town?.plain() else model.map
      expect map_title(tab) == (shown.own?.title else "First Light")
      expect dial_settings(tab) == shown.dial_settings() and widths(tab) == shown.meters()
      if town is some(own) { expect stars(tab).1 == own.won }
    }
  }

  expect listed(tabs[0]) == model.towns.map(town => "{town.variant.plan().title}: {town.won}")
}
