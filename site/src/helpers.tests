// Ways for the page tests to read the drawings back.
import json
import test_tabs { BoundingBox, BrowserTab, css, in_row, open_blank_tab, wait }
import ./rules/plan { Plan }
import ./rules/samples
import ./rules/shelf { Shelf }

fn number(text: Str?) -> F64 { (text else "").to_float() else panic("that isn't a number") }

// How many of a chart's units make a second, given that it shows two cycles.
fn scale(tab: BrowserTab, avenue: Str, cycle: Int) -> F64 {
  box = tab.attribute(css(".chart.{avenue}"), "viewBox") else ""
  number(box.words().list().get(if avenue == "main" { 3 } else { 2 })) / F64(2 * cycle)
}

fn whole(seconds: F64) -> Int {
  expect seconds.is_near(seconds.round(), 0.001)
  seconds.round().to_int_clamped()
}

// The seconds at which each of a junction's green, red or hinted bars begins and ends.
pub fn drawn_bars(
  tab: BrowserTab,
  avenue: Str,
  junction: Str,
  kind: Str,
  cycle: Int = 40,
) -> List<(Int, Int)> {
  stripes = ".chart.{avenue} [data-junction={junction}]"
  units = scale(tab, avenue, cycle)
  List.filled_by(tab.count(css("{stripes} .{kind}")), n => {
    bar = css("{stripes} :nth-child({n + 1} of .{kind})")
    top = number(tab.attribute(bar, "y"))
    (whole(top / units), whole((top + number(tab.attribute(bar, "height"))) / units))
  })
}

pub fn drawn_greens(
  tab: BrowserTab,
  avenue: Str,
  junction: Str,
  cycle: Int = 40,
) -> List<(Int, Int)> {
  drawn_bars(tab, avenue, junction, "green", cycle: cycle)
}

// For each repeat of a ribbon: the place where it enters, the second that it does, and its width.
pub fn drawn_ribbons(
  tab: BrowserTab,
  avenue: Str,
  heading: Str,
  cycle: Int = 40,
) -> List<(Int, Int, Int)> {
  units = scale(tab, avenue, cycle)
  List.filled_by(tab.count(css(".bands.{heading} .ribbon")), n => {
    outline = tab.attribute(css(".bands.{heading} :nth-child({n + 1} of .ribbon)"), "d") else ""
    ["M", x, y, "v", width, "L", end_x, end_y, ..] =
      outline.words().list() else panic("not a strip")

    // A ribbon has to slant at the speed of the cars.
    seconds = whole((number(end_y) - number(width) - number(y)) / units)
    expect seconds == whole((number(end_x) - number(x)).abs() / 10.0)
    (whole(number(x) / 10.0), whole(number(y) / units), whole(number(width) / units))
  })
}

// For each ray: the places where it starts and ends, and the second in whose middle it starts.
pub fn drawn_rays(
  tab: BrowserTab,
  avenue: Str,
  heading: Str,
  cycle: Int = 40,
) -> List<(Int, Int, Int)> {
  units = scale(tab, avenue, cycle)
  path = tab.attribute(css(".bands.{heading} .beam"), "d") else ""
  path.words().list().chunks(6).map(ray => {
    ["M", x, y, "l", run, drop] = ray else panic("not a ray")
    expect whole(number(drop) / units) == whole(number(run).abs() / 10.0)
    (
      whole(number(x) / 10.0),
      whole((number(x) + number(run)) / 10.0),
      whole(number(y) / units - 0.5),
    )
  })
}

// What each label on a chart's time axis says, and the second that it's drawn at.
pub fn drawn_times(tab: BrowserTab, avenue: Str, cycle: Int = 40) -> List<(Text, Int)> {
  units = scale(tab, avenue, cycle)
  labels = tab.texts(css(".chart.{avenue} .time"))
  List.filled_by(labels.size, n => {
    transform =
      tab.attribute(css(".chart.{avenue} :nth-child({n + 1} of .time)"), "transform") else ""
    (labels[n], whole(number(transform.replace(")", "").words().list().get(1)) / units))
  })
}

pub fn dial(name: Str) -> Text { css("[role=slider][aria-label='{name}']") }

pub fn start_of(tab: BrowserTab, name: Str) -> Int {
  whole(number(tab.attribute(dial(name), "aria-valuenow")))
}

// Turns a dial with the keyboard, until its green starts at this second.
pub fn set_dial(tab: BrowserTab, name: Str, start: Int) {
  seconds = start - start_of(tab, name)
  for _ in 0..seconds.abs() {
    tab.press_in(dial(name), if seconds > 0 { "down" } else { "up" })
  }

  expect start_of(tab, name) == start
}

pub fn widths(tab: BrowserTab) -> List<Text> { tab.texts(css(".meter .width")) }

pub fn verdict(tab: BrowserTab) -> Text { tab.texts(css(".verdict p")).join("") }

// The wheel stops at either end of the page.
pub fn scroll(tab: BrowserTab, pixels: F64) {
  tab.scroll_by(css("html"), 0.0, pixels)
  wait(500ms)
}

pub fn scrolled(tab: BrowserTab) -> F64 { -tab.bounding_box(css("html")).y }

pub fn is_in_window(box: BoundingBox, window_height: Int) -> Bool {
  box.y >= 0.0 and box.y + box.height <= F64(window_height)
}

// Whether all of the target is in the window, with neither the meters nor the controls over it.
pub fn is_in_full_view(tab: BrowserTab, target: Str, window_height: Int) -> Bool {
  box = tab.bounding_box(target)
  covers = tab.bounding_boxes(css(".meters, .controls"))
  is_in_window(box, window_height) and not covers.any(cover => cover.overlaps(box))
}

// What each dial says of itself, from the west and then from the north.
pub fn dial_settings(tab: BrowserTab) -> List<Text> {
  ["main", "crossing"].flat_map(avenue => {
    List.filled_by(tab.count(css(".dials.{avenue} .post")), n => {
      tab.attribute(css(".dials.{avenue} .post:nth-child({n + 1}) .dial"), "aria-valuetext") else ""
    })
  })
}

// Opens a map as a returning player would, with its dials at these starts.
pub fn open_saved(
  map: Int,
  starts: List<Int>,
  stars: Int = 0,
  is_touch: Bool = false,
) -> BrowserTab {
  tab = open_blank_tab()
  if is_touch { tab.add_touch_screen() }
  record = `{"starts": ` + json.encode(starts) + ", \"stars\": {stars}}"
  tab.store(:local, "green-all-the-way", "\{\"last_map\": {map}, \"records\": [[{map}, {record}]]}")
  tab.visit("/")
  tab
}

pub const towns_key = "green-all-the-way-towns"

// Opens the first of these towns, as a returning player would who has built them.
pub fn open_towns(plans: [Plan], is_touch: Bool = false) -> BrowserTab {
  var kept = Shelf { last_open: "0" }
  for i, plan in plans { expect kept.keep("{i}", samples.fit(plan)) }

  open_shelf(kept, is_touch: is_touch)
}

pub fn open_shelf(kept: Shelf, is_touch: Bool = false) -> BrowserTab {
  tab = open_blank_tab()
  if is_touch { tab.add_touch_screen() }
  tab.store(:local, towns_key, json.encode(kept))
  tab.visit("/")
  tab
}

// The title and the stars of each town in the list.
pub fn listed(tab: BrowserTab) -> List<Text> {
  tab.click("My towns")
  titles = tab.texts(css(".town-list .title"))
  rows = List.filled_by(titles.size, n => {
    stars = tab.count(css(".town-list :nth-child({n + 1} of tr:has(.title)) .won"))
    "{titles[n]}: {stars}"
  })

  tab.click("Close")
  rows
}

// Presses one of a town's buttons in the list.
pub fn choose(tab: BrowserTab, title: Str, button: Str) {
  tab.click("My towns")
  tab.click(in_row(title, button))
}

pub fn answer(tab: BrowserTab, button: Str) {
  tab.click(css("dialog.confirm button", text: button))
}

// What the open question warns of: an edit that was made elsewhere, and clearing dials and stars.
pub fn warnings(tab: BrowserTab) -> (Bool, Bool) {
  said = tab.texts(css("dialog.confirm")).join("")
  (said.contains("edited elsewhere"), said.contains("dials and stars"))
}

pub fn agree(tab: BrowserTab) { tab.click(css("dialog.confirm button.danger")) }

pub fn heading(tab: BrowserTab) -> Text { tab.texts(css(".panel h2")).join("") }

// How many stars the dials now earn, and how many have ever been won here.
pub fn stars(tab: BrowserTab) -> (Int, Int) {
  (tab.count(css(".stars .earned")), tab.count(css(".stars .won")))
}

// Fills in the editor's fields for the junction that now has this name.
pub fn fill(tab: BrowserTab, name: Str, place: Int, green: Int, start: Int, end: Str = "west") {
  tab.type("{name}'s place from the {end}", "{place}")
  tab.type("{name}'s green", "{green}")
  tab.type("{name}'s dial", "{start}")
}

pub fn ruling(tab: BrowserTab) -> Text { tab.texts(css(".ruling p")).join(" ") }

pub fn goals(tab: BrowserTab) -> List<Text> { tab.texts(css(".stars li")) }

// Boxes that only touch mustn't count as an overlap by a rounding.
pub fn shrunk(box: BoundingBox) -> BoundingBox {
  BoundingBox { x: box.x + 0.1, y: box.y + 0.1, width: box.width - 0.2, height: box.height - 0.2 }
}

// Does what each hint's own words say, with just the arrow keys, until the map has enough stars.
pub fn follow_hints(tab: BrowserTab, stars: Int = 3) {
  for _ in 0..30 {
    if tab.count(css(".stars .earned")) >= stars { return }
    tab.click("Hint")
    said = verdict(tab)
    (name, some(rest)) =
      (said.strip_prefix("Turn ") else "").cut_text(" to ") else panic("that isn't a hint")
    (second, _) = rest.cut(' ')
    label = if tab.count(dial(name)) == 1 { Text(name) } else { "{name}, for Grand Avenue" }
    wanted = second.replace(".", "").to_int() else panic("a hint names a second")
    seconds = wanted - start_of(tab, label)
    arrow = if seconds > 0 { "down" } else { "up" }
    for _ in 0..seconds.abs() / 5 { tab.press("shift+{arrow}") }
    for _ in 0..seconds.abs() % 5 { tab.press(arrow) }
    expect start_of(tab, label) == wanted
  }
}

// The widest names that are allowed, on the dials that have the most marks.
pub fn with_wide_names(take plan: Plan) -> Plan {
  for i in 0..plan.rows.size { plan.rows[i].name = "WWWWWWW{i}" }

  plan.rows[3].is_locked = true
  Plan { ..plan, title: "W".repeat(30) }
}
