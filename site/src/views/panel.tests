import test_tabs { BrowserTab, css }
import ../helpers/layout { is_in_full_view }
import ../helpers/tabs { open_saved, open_towns }
import ../rules/samples { market, with_wide_names }

with test_tabs

const share = "Share this map"

fn expect_button_beside_title(tab: BrowserTab, width: Int, height: Int) {
  [button, title, stars] = [share, css(".panel h2"), css(".stars")].map(it => tab.bounding_box(it))
    else panic("there are three")

  expect is_in_full_view(tab, share, height) and button.x + button.width <= F64(width)
  expect title.x + title.width <= button.x and button.x + button.width <= stars.x
  expect button.y < title.y + title.height and title.y < button.y + button.height
  expect not tab.overflows_horizontally(css("html, .panel header, .panel h2"))
}

test "Share this map is in view as a map opens, clear of the title and the stars" {
  set_time_limit(120s)
  number = each(1, 10, 12, 999_999)
  (width, height, is_touch) = each((1366, 768, false), (1366, 768, true), (390, 800, true))
  tab = open_saved(number, [], is_touch: is_touch)
  tab.resize(width, height)
  expect_button_beside_title(tab, width, height)
  if is_touch { tab.tap(share) } else { tab.press_in(share, "space") }
  expect (tab.copied() else "").contains("#map-{number}-")
}

test "Share this map stays in view beside the widest title of an own town" {
  set_time_limit(120s)
  (width, height) = each((1366, 768), (1000, 700), (390, 800), (340, 600))
  tab = open_towns([with_wide_names(market)], is_touch: true)
  tab.resize(width, height)
  expect_button_beside_title(tab, width, height)
}
