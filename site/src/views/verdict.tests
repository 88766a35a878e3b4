import test_tabs { css, open_tab }
import ../helpers/layout { is_in_window }
import ../helpers/play { verdict, verdict_buttons, verdict_line }
import ../helpers/tabs { open_saved }
import ../plain { Plain }
import ../rules/maps

with test_tabs

test "maps 1 to 11 have no Previous map" {
  tab = open_tab("/")
  for number in 1..=11 {
    tab.click(if number <= 10 { "Map {number}" } else { "Open Road" })
    expect verdict_buttons(tab).is_empty()
  }
}

test "Previous map needs no star, even at the end of the road, and stops at map 11" {
  (number, title) = each((12, "Open Road 1"), (maps.last_number, "Open Road 999988"))
  tab = open_saved(number, Plain(number).starts)
  expect verdict_buttons(tab) == ["Previous map"]
  tab.click("Previous map")
  expect tab.is_visible(title) and tab.is_visible("Previous map") == (number > 12)
}

test "the controls stay put when a star puts Next map beside Previous map" {
  [without, starred] = [0, 1].map(stars => {
    tab = open_saved(12, Plain(12).starts, stars: stars)
    expect verdict_buttons(tab).size == 1 + stars
    boxes = ["Previous map", "A second later"].map(target => tab.bounding_box(target))
    tab.close()
    boxes
  }) else panic("there are two")

  expect starred == without
}

// Map 14's hint is for its shared dial, which makes for the longest sentence.
test "both buttons and the whole hint are in view, and none is over another" {
  (number, stars) = each((12, 1), (14, 2))
  (width, height, is_touch) = each((390, 800, false), (1366, 768, false), (340, 600, true))
  tab = open_saved(number, Plain(number).starts, stars: stars, is_touch: is_touch)
  tab.resize(width, height)
  tab.click("Hint")
  expect verdict(tab).starts_with("Turn ")

  boxes = ["Previous map", "Next map", verdict_line()].map(target => tab.bounding_box(target))
  for i, box in boxes {
    expect is_in_window(box, height) and box.x >= 0.0 and box.x + box.width <= F64(width)
    expect not boxes[..i].any(other => other.overlaps(box))
  }

  expect not tab.overflows_horizontally(css("html, .verdict, .verdict > *"))
}
