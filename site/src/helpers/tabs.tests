// Opening a tab as a returning player, with something already saved.
import json
import test_tabs { BrowserTab, open_blank_tab }
import ../rules/plan { Plan }
import ../rules/samples
import ../rules/shelf { Shelf }

pub const towns_key = "green-all-the-way-towns"

// Opens a map as a returning player would, with its dials at these starts.
pub fn open_saved(
  map: Int,
  starts: List<Int>,
  stars: Int = 0,
  is_touch: Bool = false,
) -> BrowserTab {
  tab = open_blank_tab()
  if is_touch { tab.add_touch_screen() }
  record = `{"starts": ` + json.encode(starts) + ", \"stars\": {stars}}"
  tab.store(:local, "green-all-the-way", "\{\"last_map\": {map}, \"records\": [[{map}, {record}]]}")
  tab.visit("/")
  tab
}

// Opens the first of these towns, as a returning player would who has built them.
pub fn open_towns(plans: [Plan], is_touch: Bool = false) -> BrowserTab {
  var kept = Shelf { last_open: "0" }
  for i, plan in plans { expect kept.keep("{i}", samples.fit(plan)) }

  open_shelf(kept, is_touch: is_touch)
}

pub fn open_shelf(kept: Shelf, is_touch: Bool = false) -> BrowserTab {
  tab = open_blank_tab()
  if is_touch { tab.add_touch_screen() }
  tab.store(:local, towns_key, json.encode(kept))
  tab.visit("/")
  tab
}
