import test_tabs { css, open_tab }
import ./helpers/play { set_dial, start_of }

with test_tabs

test "the shortcuts do what the help says" {
  tab = open_tab("/")
  set_dial(tab, "Mill", 7)
  tab.press("ctrl+z")
  expect start_of(tab, "Mill") == 5
  tab.press("ctrl+shift+z")
  expect start_of(tab, "Mill") == 7
  tab.press("p")
  expect tab.is_visible("Drive")
  tab.press("h")
  expect tab.count(css(".dial .hinted")) == 1

  tab.press("?")
  expect tab.has_text(css("dialog"), "Pause or drive")
  tab.press("escape")
  expect tab.count(css("dialog")) == 0
  tab.click("How to play")
  tab.click("Back to the lights")
  expect tab.count(css("dialog")) == 0
}
