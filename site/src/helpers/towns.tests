// Working My towns, the editor and their questions.
import test_tabs { BrowserTab, css, open_tab }
import ./tabs { open_towns }
import ../rules/samples { home }

// The titles on this page of My towns, which has to be open.
pub fn titles_listed(tab: BrowserTab) -> List<Text> { tab.texts(css(".town-list .title")) }

// Titles needn't be unique, so a row goes by its place in the list.
fn row(index: Int) -> Text { ".town-list :nth-child({index + 1} of tr:has(.title))" }

pub fn row_button(index: Int, button: Str) -> Text { css("{row(index)} button", text: button) }

// The title and the stars of each town in the list.
pub fn listed(tab: BrowserTab) -> List<Text> {
  tab.click("My towns")
  titles = titles_listed(tab)
  rows = List.filled_by(titles.size, n => "{titles[n]}: {tab.count(css("{row(n)} .won"))}")
  tab.click("Close")
  rows
}

// Opens the list, and presses a button of the one town that has this title.
pub fn choose(tab: BrowserTab, title: Str, button: Str) {
  tab.click("My towns")
  titles = titles_listed(tab)
  expect titles.count(it => it == title) == 1
  tab.click(row_button(titles.find_where(it => it == title) else panic("it's there"), button))
}

// Fills in the editor's fields for the junction that now has this name.
pub fn fill(tab: BrowserTab, name: Str, place: Int, green: Int, start: Int, end: Str = "west") {
  tab.type("{name}'s place from the {end}", "{place}")
  tab.type("{name}'s green", "{green}")
  tab.type("{name}'s dial", "{start}")
}

pub fn ruling(tab: BrowserTab) -> Text { tab.texts(css(".ruling p")).join(" ") }

// What the open question warns of: an edit that was made elsewhere, and clearing dials and stars.
pub fn warnings(tab: BrowserTab) -> (Bool, Bool) {
  said = tab.texts(css("dialog.confirm")).join("")
  (said.contains("edited elsewhere"), said.contains("dials and stars"))
}

pub fn answer(tab: BrowserTab, button: Str) {
  tab.click(css("dialog.confirm button", text: button))
}

pub fn agree(tab: BrowserTab) { tab.click(css("dialog.confirm button.danger")) }

pub fn open_new_town() -> BrowserTab {
  tab = open_tab("/")
  tab.click("My towns")
  tab.click("New town")
  tab
}

pub fn editing_home() -> BrowserTab {
  tab = open_towns([home])
  choose(tab, "Home", "Edit")
  tab
}
