import test_tabs { BrowserTab, css, open_tab }
import ../helpers/charts { drawn_greens, drawn_ribbons }
import ../helpers/layout { is_in_window, shrunk }
import ../helpers/play {
  dial, dial_settings, eyebrow, follow_hints, goals, junction_names, map_title, set_dial, stars,
  start_of, total, verdict_buttons, widths,
}
import ../helpers/tabs { open_towns, progress_key, towns_key }
import ../helpers/towns {
  answer, choose, editing_home, fill, listed, open_new_town, row_button, ruling,
}
import ../rules/plan { Plan }
import ../rules/samples { home }

with test_tabs

test "a town is built in any order, and plays like a map" {
  tab = open_new_town()
  expect tab.is_enabled("Save")
  tab.type("Title", "Home")
  for (was, name, place, green, start) in [
    ("First", "Elm", 65, 30, 45), ("Second", "Oak", 10, 28, 0), ("Third", "Pine", 30, 26, 10),
  ] {
    fill(tab, was, place, green, start)
    tab.type("{was}'s name", name)
  }

  expect ruling(tab) == "Best score: 18 s. It opens at 6 s."
  tab.click("Save")
  expect junction_names(tab) == ["Oak", "Pine", "Elm"] and widths(tab) == ["16 s", "6 s"]
  expect goals(tab) == ["1 s", "12 s", "18 s"]
    and stars(tab) == (1, 1)
    and listed(tab) == ["Home: 1"]

  set_dial(tab, "Pine", 22)
  for _ in 0..2 {
    expect widths(tab) == ["18 s", "18 s"] and stars(tab) == (3, 3)
    expect total(tab) == "0 of 30 stars" and verdict_buttons(tab).is_empty()
    tab.reload()
  }

  tab.click("Start over")
  expect start_of(tab, "Pine") == 10 and stars(tab) == (1, 3)
}

test "a value that breaks a limit is named and marked, is left as typed, and can't be saved" {
  set_time_limit(120s)
  tab = editing_home()
  saved = tab.stored(:local, towns_key)
  green = "Oak's green must be a whole number from 5 to 45, so that it has at least 5 s of green and 5 s of red."
  for (field, text, said) in [
    ("Pine's place from the west", "19", "Oak and Pine must be at least 10 apart on Grand Avenue."),
    (
      "Elm's place from the west",
      "74",
      "Elm's place from the west must be a whole number from 8 to 73.",
    ),
    ("Oak's green", "46", green),
    ("Oak's green", "4", green),
    ("Oak's green", "27.5", green),
    ("Oak's green", "", green),
  ] {
    was = tab.value(field)
    tab.type(field, text)
    tab.press("enter")
    tab.press("tab")
    expect ruling(tab) == said and tab.is_disabled("Save") and tab.value(field) == text
    expect tab.attribute(field, "aria-invalid") == "true"
    tab.type(field, was)
  }

  tab.type("Elm's name", "oak")
  expect ruling(tab).starts_with("oak has the same name as Oak.") and tab.is_disabled("Save")
  tab.type("oak's name", "Elm")
  tab.type("Cycle", "45")
  expect ruling(tab) == "Elm's dial must be a whole number from 0 to 44."
    and tab.is_disabled("Save")
  expect tab.value("Elm's dial") == "45" and tab.stored(:local, towns_key) == saved
  tab.type("Cycle", "50")

  for (field, text) in [("Pine's place from the west", "20"), ("Oak's green", "45")] {
    was = tab.value(field)
    tab.type(field, text)
    expect ruling(tab).starts_with("Best score:") and tab.count(css("[aria-invalid=true]")) == 0
    tab.type(field, was)
  }
}

test "a character of more than 32 code points is named and marked, and can't be saved" {
  (field, said) =
    each((css("label input:not([inputmode])"), "The title"), (css("#name-0"), "'s name"))
  tab = editing_home()
  text = "a" + "\u{301}".repeat(32)
  tab.type(field, text)
  expect ruling(tab).contains("{said} has a character that's made of more than 32 code points")
  expect tab.attribute(field, "aria-invalid") == "true"
    and tab.count(css("[aria-invalid=true]")) == 1
  expect tab.is_disabled("Save") and tab.value(field) == text
  tab.type(field, "a" + "\u{301}".repeat(31))
  expect tab.is_enabled("Save")
}

test "a field takes the longest title, and of a huge paste just enough to be refused" {
  tab = editing_home()
  longest = ("\u{1F469}" + "\u{1F3FD}".repeat(31)).repeat(30)
  tab.type("Title", "")
  tab.paste("Title", longest)
  expect tab.value("Title") == longest and tab.is_enabled("Save")
  for field in ["Title", css("#name-0")] {
    tab.paste(field, samples.Endless.accents.character(100_000))
    expect tab.value(field).char_count() < 2000 and tab.attribute(field, "aria-invalid") == "true"
  }
}

test "a town can be given a Cross Avenue, with a shared junction and a lock" {
  tab = editing_home()
  tab.click("Add Cross Avenue")
  tab.type("Shared junction", "Oak")
  tab.type("Shared junction", "Pine")
  tab.type("From north", "20")
  tab.type("New 1's name", "Quay")
  fill(tab, "Quay", 6, 25, 0, end: "north")
  tab.click("Lock Quay")
  tab.type("Pine's green", "38")
  expect ruling(tab)
    .starts_with("Pine's green must be a whole number from 5 to 37, so that each avenue")
  expect tab.is_disabled("Save")

  tab.type("Pine's green", "21")
  tab.click("Save")
  answer(tab, "Save and clear")
  expect widths(tab) == ["11 s", "1 s", "4 s", "20 s"] and goals(tab) == ["1 s", "8 s", "12 s"]
  expect dial_settings(tab).last() == "Green for 21 seconds, from second 35"
  tab.press_in(dial("Quay"), "down")
  expect start_of(tab, "Quay") == 0
}

// What's typed for the place, the green and the dial of the junction that has this name.
fn typed(tab: BrowserTab, name: Str, end: Str = "west") -> List<Text> {
  ["place from the {end}", Text("green"), Text("dial")].map(field => tab.value("{name}'s {field}"))
}

test "a junction or a Cross Avenue that's added starts with numbers that keep the limits" {
  tab = open_new_town()
  tab.click("Add junction to Grand Avenue")
  expect typed(tab, "New 1") == ["49", "30", "0"]
  expect ruling(tab) == "Best score: 15 s. It opens at 4 s."

  tab.click("Add Cross Avenue")
  expect tab.texts(css(".names .shared")) == ["Third", "Third"] and tab.value("From north") == "20"
  expect typed(tab, "New 2", end: "north") == ["4", "30", "0"]
  expect ruling(tab) == "Best score: 13 s. It opens at 4 s."
}

test "a town that can't be unblocked, or opens at its best, is refused" {
  tab = open_new_town()
  tab.type("Cycle", "40")
  tab.click("Remove Third")
  fill(tab, "First", 10, 10, 0)
  fill(tab, "Second", 20, 10, 0)
  expect ruling(tab).contains("can't be unblocked") and tab.is_disabled("Save")
  fill(tab, "First", 10, 20, 0)
  fill(tab, "Second", 30, 20, 20)
  expect ruling(tab).contains("opens at its best score") and tab.is_disabled("Save")

  tab.type("Second's dial", "15")
  tab.click("Save")
  expect widths(tab) == ["15 s", "15 s"]
    and stars(tab) == (2, 2)
    and goals(tab) == ["1 s", "14 s", "20 s"]
}

test "a copy of a map has its dials as they stood, and never changes the map" {
  tab = open_tab("/")
  tab.click("Map 10")
  set_dial(tab, "Opera", 26)
  (settings, saved) = (dial_settings(tab), tab.stored(:local, progress_key))
  tab.click("My towns")
  tab.click("Copy this map")
  tab.click("Save")
  expect eyebrow(tab).starts_with("My town") and dial_settings(tab) == settings
  expect tab.texts(css(".post:has([aria-readonly=true]) .name")) == ["Bank", "Zoo"]
  expect goals(tab) == ["1 s", "8 s", "12 s"]

  set_dial(tab, "Opera", 30)
  tab.click("Map 10")
  expect start_of(tab, "Opera") == 26
  choose(tab, "All the Way", "Play")
  tab.click("Start over")
  expect start_of(tab, "Opera") == 26

  choose(tab, "All the Way", "Delete")
  answer(tab, "Delete")
  tab.click("Close")
  expect eyebrow(tab).starts_with("Map 10") and dial_settings(tab) == settings
  expect tab.stored(:local, progress_key) == saved
}

test "no key in the editor is a shortcut, and Cancel changes nothing" {
  tab = open_towns([home])
  set_dial(tab, "Pine", 12)
  saved = tab.stored(:local, towns_key)
  choose(tab, "Home", "Edit")
  tab.type("Title", "hp?")
  for target in ["Title", "Lock Oak", "Cancel"] {
    for key in ["h", "p", "?", "ctrl+z", "escape"] { tab.press_in(target, key) }
  }

  tab.click("Cancel")
  expect tab.is_focused("My towns") and tab.stored(:local, towns_key) == saved
  expect map_title(tab) == "Home"
    and tab.is_visible("Pause")
    and tab.count(css(".hinted, dialog")) == 0
  tab.press("ctrl+z")
  expect start_of(tab, "Pine") == 10
}

test "a town can be built with just the keyboard" {
  tab = open_tab("/")
  tab.press_in("My towns", "enter")
  for key in ["tab", "tab", "enter", "tab"] { tab.press(key) }
  expect tab.is_focused("Title")
  for _ in 0..7 { tab.press("tab") }
  expect tab.is_focused("Remove First")
  tab.press("enter")
  expect tab.is_focused("Add junction to Grand Avenue")
  tab.press("enter")
  expect tab.is_focused("New 1's name")
  for key in ["tab", "tab", "tab", "tab", "space", "shift+tab", "enter"] { tab.press(key) }
  expect junction_names(tab) == ["New 1", "Second", "Third"]
  expect tab.attribute(dial("New 1"), "aria-readonly") == "true"
}

test "the charts and the best score follow each change, while the draft keeps the limits" {
  tab = editing_home()
  expect tab.texts(css(".names span")) == ["Oak", "Pine", "Elm"]
  expect tab.texts(css(".opening")) == ["Eastbound 16 s", "Westbound 6 s"]
  expect drawn_greens(tab, "main", "Elm", cycle: 50) == [(0, 25), (45, 75), (95, 100)]

  // A town that's refused for opening at its best still keeps the limits.
  tab.type("Pine's dial", "22")
  expect drawn_greens(tab, "main", "Pine", cycle: 50) == [(22, 48), (72, 98)]
  expect drawn_ribbons(tab, "main", "east", cycle: 50).last() == (0, 92, 18)
  tab.type("Pine's dial", "10")
  tab.type("Elm's place from the west", "55")
  expect ruling(tab) == "Best score: 22 s. It opens at 6 s."

  tab.click("Add Cross Avenue")
  expect drawn_greens(tab, "crossing", "Pine", cycle: 50) == [(0, 6), (40, 56), (90, 100)]
  tab.type("Cycle", "5")
  expect tab.count(css(".chart")) == 0 and not ruling(tab).contains("Best score")
  tab.type("Cycle", "60")
  expect tab.count(css(".chart")) == 2
}

test "the fullest town is built, and following the hints wins it" {
  set_time_limit(120s)
  tab = open_new_town()
  tab.type("Cycle", "90")
  for name in ["First", "Second", "Third"] { tab.click("Remove {name}") }
  for i, start in [0, 37, 74, 21, 58, 5, 42] {
    tab.click("Add junction to Grand Avenue")
    fill(tab, "New 1", 8 + 10 * i, if i == 3 { 41 } else { 60 }, start)
    tab.type("New 1's name", "Market {i + 1}")
  }

  tab.click("Add Cross Avenue")
  tab.type("Shared junction", "Market 4")
  tab.type("From north", "24")
  for i, (place, start) in [(4, 0), (14, 45), (34, 20)] {
    if i > 0 { tab.click("Add junction to Cross Avenue") }
    fill(tab, "New 1", place, 60, start, end: "north")
    tab.type("New 1's name", "Cross {i + 1}")
  }

  tab.click("Save")
  tab.click("Pause")
  expect widths(tab) == ["Blocked", "5 s", "4 s", "20 s"] and goals(tab) == ["1 s", "14 s", "20 s"]
  follow_hints(tab)
  expect stars(tab) == (3, 3)
}

test "the editor and the list fit a phone and a laptop, with the focus in view" {
  set_time_limit(120s)
  (width, height, is_touch) = each((390, 800, true), (1366, 768, false), (340, 600, true))
  tab = open_towns([samples.market, Plan { ..home, title: "W".repeat(30) }], is_touch: is_touch)
  tab.resize(width, height)
  tab.click("Pause")
  tab.click("My towns")
  expect not tab.overflows_horizontally(css("html, dialog, .choices"))
  tab.click(row_button(0, "Edit"))
  expect not tab.overflows_horizontally(css("html, .editor, .preview, .junction"))
  names = tab.bounding_boxes(css(".names span"))
  for i, name in names {
    expect not names[..i].any(other => shrunk(other).overlaps(name))
  }

  // This puts most of the lights in the wrong, so the footer is at its tallest.
  tab.type("Cycle", "30")
  for _ in 1..tab.count(css(".fields :is(input, select, button)")) - 1 {
    tab.press("tab")
    focused = tab.bounding_box(css(":focus"))
    expect is_in_window(focused, height)
      and not focused.overlaps(tab.bounding_box(css(".editor > footer")))
  }
}
