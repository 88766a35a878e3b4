// Turning the dials, and reading what the page says of the open map.
import test_tabs { BrowserTab, css }

pub fn dial(name: Str) -> Text { css("[role=slider][aria-label='{name}']") }

pub fn start_of(tab: BrowserTab, name: Str) -> Int {
  tab.attribute(dial(name), "aria-valuenow")?.to_int() else panic("a dial stands at a whole second")
}

// Turns a dial with the keyboard, until its green starts at this second.
pub fn set_dial(tab: BrowserTab, name: Str, start: Int) {
  seconds = start - start_of(tab, name)
  for _ in 0..seconds.abs() {
    tab.press_in(dial(name), if seconds > 0 { "down" } else { "up" })
  }

  expect start_of(tab, name) == start
}

// What each dial says of itself, from the west and then from the north.
pub fn dial_settings(tab: BrowserTab) -> List<Text> {
  ["main", "crossing"].flat_map(avenue => {
    List.filled_by(tab.count(css(".dials.{avenue} .post")), n => {
      tab.attribute(css(".dials.{avenue} .post:nth-child({n + 1}) .dial"), "aria-valuetext") else ""
    })
  })
}

pub fn map_title(tab: BrowserTab) -> Text { tab.texts(css(".panel h2")).join("") }

// The line above the title, such as "Map 1 · 40 s cycle".
pub fn eyebrow(tab: BrowserTab) -> Text { tab.texts(css(".eyebrow")).join("") }

pub fn junction_names(tab: BrowserTab) -> List<Text> { tab.texts(css(".post .name")) }

pub fn widths(tab: BrowserTab) -> List<Text> { tab.texts(css(".meter .width")) }

// How many stars the dials now earn, and how many have ever been won here.
pub fn stars(tab: BrowserTab) -> (Int, Int) {
  (tab.count(css(".stars .earned")), tab.count(css(".stars .won")))
}

pub fn goals(tab: BrowserTab) -> List<Text> { tab.texts(css(".stars li")) }

pub fn total(tab: BrowserTab) -> Text { tab.texts(css(".total")).join("") }

pub fn verdict_line() -> Text { css(".verdict p") }

pub fn verdict(tab: BrowserTab) -> Text { tab.texts(verdict_line()).join("") }

// Which of Previous map and Next map are offered.
pub fn verdict_buttons(tab: BrowserTab) -> List<Text> { tab.texts(css(".verdict button")) }

// Does what each hint's own words say, with just the arrow keys, until the map has enough stars.
pub fn follow_hints(tab: BrowserTab, until_stars: Int = 3) {
  for _ in 0..30 {
    if stars(tab).0 >= until_stars { return }
    tab.click("Hint")
    said = verdict(tab)
    (name, some(rest)) =
      (said.strip_prefix("Turn ") else "").cut_text(" to ") else panic("that isn't a hint")
    (second, _) = rest.cut(' ')
    label = if tab.count(dial(name)) == 1 { Text(name) } else { "{name}, for Grand Avenue" }
    wanted = second.replace(".", "").to_int() else panic("a hint names a second")
    seconds = wanted - start_of(tab, label)
    arrow = if seconds > 0 { "down" } else { "up" }
    for _ in 0..seconds.abs() / 5 { tab.press("shift+{arrow}") }
    for _ in 0..seconds.abs() % 5 { tab.press(arrow) }
    expect start_of(tab, label) == wanted
  }
}

// A dial's face runs from -50 to 50 each way, with the cycle's start at the top.
pub fn face(name: Str) -> Text { css("[aria-label='{name}'] > svg") }

pub fn hold_at_top(tab: BrowserTab, name: Str) {
  tab.point_at(face(name), 0.0, -35.0)
  tab.pointer_down()
}
