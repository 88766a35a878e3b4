import test_tabs { css, open_tab }
import ../helpers/charts { drawn_greens }
import ../helpers/layout { scroll }
import ../helpers/play { dial, dial_settings, face, hold_at_top, set_dial, stars, start_of, widths }
import ../helpers/tabs { open_towns }
import ../rules/own_town { judge }
import ../rules/samples { Sketch }
import ../rules/town { Avenue }

with test_tabs

test "a quarter turn of a dial moves its green by a quarter of the cycle" {
  tab = open_tab("/")
  hold_at_top(tab, "Mill")
  expect start_of(tab, "Mill") == 5
  tab.point_at(face("Mill"), 35.0, 0.0)
  expect start_of(tab, "Mill") == 15

  // The drag goes on outside the dial, and round past the bottom.
  tab.point_at(face("Mill"), -90.0, 0.0)
  tab.pointer_up()
  expect drawn_greens(tab, "main", "Mill") == [(0, 19), (35, 59), (75, 80)]

  tab.point_at(face("Mill"), 0.0, 35.0)
  expect start_of(tab, "Mill") == 35
}

test "a dial that's grabbed in the middle doesn't jump" {
  tab = open_tab("/")
  tab.point_at(face("Mill"), 1.0, 1.0)
  tab.pointer_down()
  tab.point_at(face("Mill"), -1.0, -1.0)
  tab.point_at(face("Mill"), -35.0, 0.0)
  expect start_of(tab, "Mill") == 5
  tab.point_at(face("Mill"), 0.0, -35.0)
  expect start_of(tab, "Mill") == 15
}

test "stripes follow the pointer along the chart, and turn their dial" {
  tab = open_tab("/")
  column = css(".column[data-junction=Baker]")
  second = tab.bounding_box(column).height / 80.0
  tab.point_at(column, 10.0, 30.0 * second)
  tab.pointer_down()
  tab.point_at(column, 60.0, 13.0 * second)
  tab.pointer_up()
  expect start_of(tab, "Baker") == 8 and widths(tab) == ["16 s", "14 s"]
  tab.press("up")
  expect start_of(tab, "Baker") == 7
}

test "letting go of the stripes doesn't scroll back up to their dial" {
  tab = open_tab("/")
  tab.resize(900, 500)

  // The stripes have to be in full view, or `point_at` would itself scroll to them.
  scroll(tab, 472.0)
  column = css(".column[data-junction=Baker]")
  before = tab.bounding_box(column)
  expect tab.bounding_box(dial("Baker")).y < 0.0

  tab.point_at(column, 10.0, 200.0)
  tab.pointer_down()
  tab.point_at(column, 10.0, 220.0)
  tab.pointer_up()
  expect tab.bounding_box(column) == before and tab.is_focused(dial("Baker"))
}

test "on the crossing avenue's chart, later is to the right, and the shared dial follows" {
  tab = open_tab("/")
  tab.click("Map 7")
  column = css(".column.crossing[data-junction=Square]")
  second = tab.bounding_box(column).width / 112.0
  tab.point_at(column, 30.0 * second, 10.0)
  tab.pointer_down()
  tab.point_at(column, 42.0 * second, 20.0)
  tab.pointer_up()
  expect start_of(tab, "Square, for Cross Avenue") == 47
  expect start_of(tab, "Square, for Grand Avenue") == 20
}

test "a locked dial can't be dragged" {
  tab = open_tab("/")
  tab.click("Map 4")
  hold_at_top(tab, "Tram")
  tab.point_at(face("Tram"), 35.0, 0.0)
  tab.pointer_up()
  expect start_of(tab, "Tram") == 38 and tab.is_disabled("Undo")
}

test "in a town whose Grand Avenue is all locked, a press that grabs no dial does nothing" {
  tab = open_tab("/")
  tab.resize(1366, 768)
  for button in [
    "My towns", "New town", "Add Cross Avenue", "Lock First", "Lock Second", "Lock Third", "Save",
  ] {
    tab.click(button)
  }

  expect widths(tab) == ["12 s", "4 s", "Blocked", "14 s"]
  tab.right_click(css(".column[data-junction=First]"))
  tab.reload()
  tab.hover(css(".street"))
  tab.pointer_down()
  tab.point_at(face("New 1"), 35.0, 0.0)
  tab.pointer_up()
  expect start_of(tab, "New 1") == 0
  tab.click("A second later")
  expect start_of(tab, "New 1") == 1
  set_dial(tab, "New 1", 13)
  expect stars(tab) == (3, 3)
}

type Gesture = right_click | let_go_over | click | tap | arrow | hint | button
type Gestures = List<(Gesture, u8)> where 1 <= it.size <= 4

// A panic fails the test. Locks are seldom drawn for a whole avenue, so that's a case of its own.
test "in any town, no click, touch or key ends in an error, and only a key or a button turns a dial" (
  sketch: Sketch,
  is_main_locked: Bool,
  gestures: Gestures,
) {
  set_time_limit(120s)
  var plan = sketch.plan()
  for edit row in plan.rows {
    if is_main_locked { row.is_locked = row.site is not :on_crossing(_) }
  }

  if judge(plan) is not :fit(_) { return }
  tab = open_towns([plan])
  tab.set_frame_rate(4)
  handles = plan.rows.flat_map(
    row => Avenue.all.filter(avenue => row.site.place_on(avenue) is not none).flat_map(avenue => [
      css(".dials.{avenue.name} [aria-label^={row.name}].dial"),
      css(".column.{avenue.name}[data-junction={row.name}]"),
    ])
  )

  for (gesture, nth) in gestures {
    (handle, before) = (handles[nth % handles.size], dial_settings(tab))
    match gesture {
      :right_click => tab.right_click(handle)
      :let_go_over => tab.drag(css(".street"), handle)
      :click => tab.click(handle)
      :tap => tab.tap(handle)
      :arrow => tab.press("down")
      :hint => tab.press("h")
      :button => if tab.is_enabled("A second later") { tab.click("A second later") }
    }

    expect gesture is :arrow | :button or dial_settings(tab) == before
  }
}
