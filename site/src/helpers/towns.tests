// Working My towns, the editor and their questions.
import test_tabs { BrowserTab, css, in_row }

// The title and the stars of each town in the list.
pub fn listed(tab: BrowserTab) -> List<Text> {
  tab.click("My towns")
  titles = tab.texts(css(".town-list .title"))
  rows = List.filled_by(titles.size, n => {
    stars = tab.count(css(".town-list :nth-child({n + 1} of tr:has(.title)) .won"))
    "{titles[n]}: {stars}"
  })

  tab.click("Close")
  rows
}

// Presses one of a town's buttons in the list.
pub fn choose(tab: BrowserTab, title: Str, button: Str) {
  tab.click("My towns")
  tab.click(in_row(title, button))
}

// Fills in the editor's fields for the junction that now has this name.
pub fn fill(tab: BrowserTab, name: Str, place: Int, green: Int, start: Int, end: Str = "west") {
  tab.type("{name}'s place from the {end}", "{place}")
  tab.type("{name}'s green", "{green}")
  tab.type("{name}'s dial", "{start}")
}

pub fn ruling(tab: BrowserTab) -> Text { tab.texts(css(".ruling p")).join(" ") }

// What the open question warns of: an edit that was made elsewhere, and clearing dials and stars.
pub fn warnings(tab: BrowserTab) -> (Bool, Bool) {
  said = tab.texts(css("dialog.confirm")).join("")
  (said.contains("edited elsewhere"), said.contains("dials and stars"))
}

pub fn answer(tab: BrowserTab, button: Str) {
  tab.click(css("dialog.confirm button", text: button))
}

pub fn agree(tab: BrowserTab) { tab.click(css("dialog.confirm button.danger")) }
