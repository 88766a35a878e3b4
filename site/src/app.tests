import test_tabs { css, open_tab }

with test_tabs

test "the page survives someone who presses things at random" {
  set_time_limit(120s)
  tab = open_tab("/")
  tab.set_frame_rate(2)
  tab.run_random_steps(80)
}

test "no map is wider than a phone, a tablet or a small laptop" {
  set_time_limit(120s)
  tab = open_tab("/")
  tab.click("Pause")
  for (width, height) in [(340, 700), (768, 1024), (1000, 700), (1366, 650)] {
    tab.resize(width, height)
    for number in [1, 6, 10] {
      tab.click("Map {number}")
      expect not tab.overflows_horizontally(css("html"))
      expect not tab.overflows_horizontally(css(".meters"))
      expect not tab.overflows_horizontally(css(".controls"))
    }
  }
}
