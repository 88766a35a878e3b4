import test_tabs { BrowserTab, css, open_tab }
import ./helpers/play {
  dial, dial_settings, eyebrow, follow_hints, goals, map_title, set_dial, stars, start_of, total,
  verdict_buttons, widths,
}
import ./helpers/tabs { open_saved, open_towns, progress_key, towns_key }
import ./helpers/towns { choose, listed }
import ./rules/plan { Row }
import ./rules/samples { Endless, home, home_with, row, with_row }

const odd_title = "Zoë's <b> & #1, 50%"

// What follows the site's name.
fn path_of(address: Str) -> Text {
  (_, some(rest)) = address.cut_text("://") else panic("a link is a whole address")
  rest[rest.find('/') else panic("a link has a path")..]
}

test "a town's link gives a friend the town and none of its progress, and adds it only once"
    with test_tabs {
  tab = open_towns([Plan { ..home, title: odd_title }])
  set_dial(tab, "Pine", 22)
  choose(tab, odd_title, "Copy link")
  expect tab.has_text(css(".toast"), "is copied")
  address = path_of(tab.copied() else "")

  friend = open_tab(address, browser: "friend")
  expect map_title(friend) == odd_title
    and start_of(friend, "Pine") == 10
    and stars(friend) == (1, 1)
  set_dial(friend, "Pine", 22)
  friend.click("Map 1")
  friend.visit(address)
  expect listed(friend) == ["{odd_title}: 3"] and start_of(friend, "Pine") == 22
  friend.click("Map 3")
  friend.reload()
  expect map_title(friend) == "Market Day"

  stranger = open_tab(address[..address.size - 1], browser: "stranger")
  expect stranger.has_text(css(".toast"), "That link is cut short or damaged.")
  expect listed(stranger).is_empty() and stranger.stored_keys(:local).is_empty()
}

fn all_stored(tab: BrowserTab) -> List<Text?> {
  [progress_key, towns_key].map(key => tab.stored(:local, key))
}

test "a link that's unreadable, or holds a town that would be refused, changes nothing"
    with test_tabs {
  pair = [row("Oak", :on_main(10), 10, 0), row("Pine", :on_main(20), 10, 0)]
  (fragment, reason) = each(
    (Text("tow"), "cut short"),
    (Text("town1-%ff%.0"), "cut short"),
    (Text("map-3"), "cut short"),
    (Text("map-73-zc"), "cut short"),
    (Text("map-1000000-qj"), "cut short"),
    (link.write(with_row(home, 1, Row { ..home.rows[1], green: 50 })), "can't be played"),
    (link.write(Plan { ..home, cycle: 0, rows: [] }), "can't be played"),
    (link.write(Plan { ..home, cycle: 40, rows: pair }), "can't be played"),
    (link.write(with_row(home, 1, Row { ..home.rows[1], start: 22 })), "can't be played"),
  )

  tab = open_towns([home])
  set_dial(tab, "Pine", 12)
  before = all_stored(tab)
  tab.visit("/#{fragment}")
  expect tab.has_text(css(".toast"), reason) and all_stored(tab) == before
  expect map_title(tab) == "Home" and start_of(tab, "Pine") == 12 and tab.address() == "/"
}

test "a link opens if no character of it has more than 32 code points" with test_tabs {
  kiss = "\u{1F469}\u{1F3FD}\u{200D}\u{2764}\u{FE0F}\u{200D}\u{1F48B}\u{200D}\u{1F468}\u{1F3FF}"
  plan = each(home_with("a" + "\u{301}".repeat(31), false), Plan {
    ..home_with(kiss.repeat(8), false),
    title: kiss.repeat(30),
  })

  tab = open_tab("/#" + link.write(plan))
  expect map_title(tab) == plan.title and start_of(tab, "Pine") == 10 and stars(tab) == (1, 1)
  expect listed(tab) == ["{plan.title}: 1"]
}

test "a link with a longer character is refused, and nothing is stored" with test_tabs {
  is_title = each(false, true)
  text = if each(false, true) {
    Endless.accents.character(100_000)
  } else {
    "a" + "\u{301}".repeat(32)
  }

  tab = open_tab("/#" + link.write(home_with(text, is_title)))
  expect tab.has_text(css(".toast"), "can't be played") and map_title(tab) == "First Light"
  expect listed(tab).is_empty() and tab.stored_keys(:local).is_empty()
}

test "a link to a town that differs in any way adds another, and leaves the rest alone"
    with test_tabs {
  tab = open_towns([home])
  set_dial(tab, "Pine", 22)
  tab.click("Map 2")
  set_dial(tab, "Well", 17)
  maps_before = all_stored(tab)[0]
  tab.visit("/#" + link.write(with_row(home, 0, Row { ..home.rows[0], name: "oak" })))
  expect start_of(tab, "Pine") == 10 and listed(tab) == ["Home: 3", "Home: 1"]
  expect all_stored(tab)[0] == maps_before
}

type RefusingCopier {}

RefusingCopier is Copier {
  fn write(self, text: Str) -> Copier.write { :refused }
}

test "if the browser won't copy a town's link, it's shown"
    with test_tabs, Copier = RefusingCopier {} {
  tab = open_towns([home])
  choose(tab, "Home", "Copy link")
  expect tab.is_focused(css("textarea")) and tab.count(css(".toast")) == 0
  friend = open_tab(path_of(tab.value(css("textarea"))), browser: "friend")
  expect map_title(friend) == "Home"
  tab.click("Done")
  expect tab.count(css("textarea")) == 0
}

fn link_to(number: Int) -> Text { "/#{map_link.write(number)}" }

// Returns the link that's copied. Sharing has to say so, and to change nothing that's saved.
fn share(tab: BrowserTab) -> Text {
  before = (all_stored(tab), dial_settings(tab), stars(tab))
  tab.click("Share this map")
  expect tab.texts(css(".toast"))
    .any(it => it.contains("The link to “{map_title(tab)}” is copied."))
  expect (all_stored(tab), dial_settings(tab), stars(tab)) == before
  path_of(tab.copied() else "")
}

test "a friend who has never played gets a far-off map, and none of its progress" with test_tabs {
  tab = open_saved(37, [])
  set_dial(tab, "Flint", 13)
  expect stars(tab) == (1, 1)

  friend = open_tab(share(tab), browser: "friend")
  expect eyebrow(friend).starts_with("Map 37 ·") and map_title(friend) == "Open Road 27"
  expect start_of(friend, "Flint") == 10 and widths(friend) == ["Blocked", "3 s"]
  expect goals(friend) == ["1 s", "7 s", "10 s"] and stars(friend) == (0, 0)
  expect verdict_buttons(friend) == ["Previous map"] and listed(friend).is_empty()
  set_dial(friend, "Flint", 13)
  expect widths(friend) == ["3 s", "3 s"]
  friend.click("Next map")
  expect eyebrow(friend).starts_with("Map 38 ·")
}

test "a map's link is the same however its dials stand, and opens the friend's own" with test_tabs {
  tab = open_tab("/", browser: "sender")
  address = share(tab)
  set_dial(tab, "Baker", 5)
  set_dial(tab, "Chapel", 25)
  expect stars(tab) == (3, 3) and share(tab) == address

  friend = open_towns([home])
  friend.click("Map 1")
  set_dial(friend, "Baker", 1)
  choose(friend, "Home", "Play")
  set_dial(friend, "Pine", 22)
  friend.visit(address)
  expect start_of(friend, "Baker") == 1 and widths(friend) == ["22 s", "14 s"]
  expect stars(friend) == (2, 2) and total(friend) == "2 of 30 stars"
  expect listed(friend) == ["Home: 3"]
  choose(friend, "Home", "Play")
  expect start_of(friend, "Pine") == 22 and stars(friend) == (3, 3)
}

test "a link opens its map in a new browser, and a reload doesn't open it again" with test_tabs {
  tab = open_tab(link_to(10))
  expect start_of(tab, "Opera") == 25 and tab.address() == "/"
  for name in ["Bank", "Zoo"] { expect tab.attribute(dial(name), "aria-readonly") == "true" }
  tab.reload()
  expect map_title(tab) == "All the Way"
  tab.click("Map 3")
  tab.reload()
  expect map_title(tab) == "Market Day"
}

fn win_a_star_on_37(tab: BrowserTab) {
  tab.visit(link_to(37))
  set_dial(tab, "Flint", 13)
}

test "a visit to a far-off map doesn't cost a friend their place on the open road" with test_tabs {
  set_time_limit(120s)
  tab = open_towns([home])
  tab.click("Pause")
  tab.click("Open Road")
  follow_hints(tab, until_stars: 1)
  tab.click("Next map")
  set_dial(tab, "Ivy", 20)
  left = dial_settings(tab)

  win_a_star_on_37(tab)
  tab.click("Map 1")
  tab.click("Open Road")
  expect map_title(tab) == "Open Road 2" and dial_settings(tab) == left and stars(tab) == (0, 0)
  tab.visit(link_to(37))
  expect map_title(tab) == "Open Road 27" and start_of(tab, "Flint") == 13 and stars(tab) == (1, 1)
  tab.click("Open Road")
  expect map_title(tab) == "Open Road 27"
  choose(tab, "Home", "Play")
  tab.click("Open Road")
  expect map_title(tab) == "Open Road 2"

  newcomer = open_tab("/", browser: "newcomer")
  win_a_star_on_37(newcomer)
  newcomer.click("Map 1")
  newcomer.click("Open Road")
  expect map_title(newcomer) == "Open Road 1"
}

test "the last map's link is short, and has its number" with test_tabs {
  address = share(open_saved(999_999, []))
  expect address == "/#map-999999-ph"
  friend = open_tab(address, browser: "friend")
  expect map_title(friend) == "Open Road 999989" and start_of(friend, "Thorn") == 42
}

test "if the browser won't copy a map's link, it's shown, and Done gives the focus back"
    with test_tabs, Copier = RefusingCopier {} {
  tab = open_saved(999_999, [])
  tab.press_in("Share this map", "enter")
  expect path_of(tab.value(css("textarea"))) == "/#map-999999-ph" and tab.count(css(".toast")) == 0
  tab.click("Done")
  expect tab.count(css("textarea")) == 0 and tab.is_focused("Share this map")
}

test "in an own town, Share this map gives what Copy link does" with test_tabs {
  tab = open_towns([home])
  set_dial(tab, "Pine", 22)
  home_link = share(tab)
  choose(tab, "Home", "Copy link")
  expect path_of(tab.copied() else "") == home_link
  tab.click("Close")

  set_dial(tab, "Pine", 12)
  tab.click("My towns")
  tab.click("Copy this map")
  tab.type("Title", "Twin")
  tab.click("Save")
  expect listed(tab) == ["Home: 3", "Twin: 1"]
  twin_link = share(tab)
  choose(tab, "Twin", "Copy link")
  expect path_of(tab.copied() else "") == twin_link

  friend = open_tab(twin_link, browser: "friend")
  expect map_title(friend) == "Twin" and start_of(friend, "Pine") == 12
  expect widths(friend) == ["18 s", "8 s"]
}

test "an own town's link follows a change of title that's made in another tab" with test_tabs {
  tab = open_towns([home])
  other = open_tab("/")
  choose(other, "Home", "Edit")
  other.type("Title", "Away")
  other.click("Save")
  expect share(tab) == "/#" + link.write(Plan { ..home, title: "Away" })
}

test "a link to the open map keeps its undo, and a reload stays there wherever another tab has gone"
    with test_tabs {
  tab = open_towns([home])
  tab.click("Map 2")
  set_dial(tab, "Well", 17)
  other = open_tab("/")
  other.click("Map 3")
  choose(other, "Home", "Play")

  tab.click("My towns")
  tab.visit(link_to(2))
  expect tab.count(css("dialog")) == 0 and not tab.is_disabled("Undo")
  tab.reload()
  expect map_title(tab) == "Give and Take" and start_of(tab, "Well") == 17
  expect map_title(other) == "Home"
}
