import test_tabs { css, open_blank_tab, open_tab }
import ./helpers/play { dial, eyebrow, face, hold_at_top, start_of }
import ./helpers/tabs { progress_key }

with test_tabs

test "a whole drag is one step to undo, and a click that turns nothing is none" {
  tab = open_tab("/")
  hold_at_top(tab, "Mill")
  tab.pointer_up()
  expect tab.is_disabled("Undo")

  hold_at_top(tab, "Mill")
  tab.point_at(face("Mill"), 35.0, 0.0)
  tab.point_at(face("Mill"), 0.0, 35.0)
  tab.pointer_up()
  tab.click("Undo")
  expect start_of(tab, "Mill") == 5 and tab.is_disabled("Undo")
  tab.click("Redo")
  tab.reload()
  expect start_of(tab, "Mill") == 25
}

test "Escape puts a dragged dial back, and other keys wait until it's let go" {
  tab = open_tab("/")
  hold_at_top(tab, "Mill")
  tab.point_at(face("Mill"), 35.0, 0.0)
  tab.press("down")
  expect start_of(tab, "Mill") == 15
  tab.press("escape")
  tab.point_at(face("Mill"), 0.0, 35.0)
  tab.pointer_up()
  expect start_of(tab, "Mill") == 5
}

test "the help, or a look at another tab, puts a dragged dial back and leaves nothing to undo" {
  is_help = each(true, false)
  tab = open_tab("/")
  hold_at_top(tab, "Mill")
  tab.point_at(face("Mill"), 35.0, 0.0)
  expect start_of(tab, "Mill") == 15
  if is_help {
    tab.press("?")
    expect tab.has_text(css("dialog"), "How to play")
  } else {
    tab.hide()
    tab.show()
  }

  expect start_of(tab, "Mill") == 5
  tab.pointer_up()
  if is_help { tab.click("Back to the lights") }
  expect start_of(tab, "Mill") == 5 and tab.is_disabled("Undo")
}

test "a link that's opened during a drag ends it, and neither map's dials are turned" {
  tab = open_tab("/")
  hold_at_top(tab, "Mill")
  tab.point_at(face("Mill"), 35.0, 0.0)
  tab.visit("/#map-37-zc")
  tab.pointer_up()
  expect eyebrow(tab).starts_with("Map 37 ·") and start_of(tab, "Flint") == 10
  tab.click("Map 1")
  expect start_of(tab, "Mill") == 5
}

test "a drag goes on through another tab's save, unless that turned this map's dials" {
  tab = open_tab("/")
  hold_at_top(tab, "Mill")
  tab.point_at(face("Mill"), 35.0, 0.0)
  tab.store(:local, progress_key, `{"last_map": 2}`)
  tab.point_at(face("Mill"), 0.0, 35.0)
  expect start_of(tab, "Mill") == 25

  tab.store(:local, progress_key, `{"records": [[1, {"starts": [5, 5, 25], "stars": 3}]]}`)
  tab.point_at(face("Mill"), -35.0, 0.0)
  tab.pointer_up()
  tab.reload()
  expect ["Mill", "Baker", "Chapel"].map(name => start_of(tab, name)) == [5, 5, 25]
}

test "a second finger is ignored, and an interrupted touch puts the dial back" {
  tab = open_blank_tab()
  tab.add_touch_screen()
  tab.visit("/")
  tab.finger_down(face("Mill"), 0.0, -35.0)
  tab.finger_down(face("Baker"), 0.0, -35.0, finger: 2)
  tab.finger_move(face("Baker"), 35.0, 0.0, finger: 2)
  tab.finger_up(finger: 2)
  tab.finger_move(face("Mill"), 35.0, 0.0)
  expect start_of(tab, "Mill") == 15 and start_of(tab, "Baker") == 25
  tab.cancel_touch()
  expect start_of(tab, "Mill") == 5

  tab.press_in(dial("Baker"), "down")
  expect start_of(tab, "Baker") == 26
}
