// Opening a tab as a returning player, with something already saved.
import json
import test_tabs { BrowserTab, open_blank_tab }
import ../rules/maps
import ../rules/plan { Plan }
import ../rules/samples
import ../rules/shelf { Shelf }
import ../rules/solver

// Players have things saved under these keys and in this form, so they're written out here, apart
// from the code.
pub const progress_key = "green-all-the-way"
pub const towns_key = "green-all-the-way-towns"

// Each record has a map's number, the starts of its dials and its stars.
pub fn progress_text(last_map: Int, records: [(Int, List<Int>, Int)]) -> Text {
  entries = records.map(((map, starts, stars)) => {
    "[{map}, \{\"starts\": {json.encode(starts)}, \"stars\": {stars}}]"
  })

  "\{\"last_map\": {last_map}, \"records\": [{entries.join(", ")}]}"
}

pub fn open_stored(key: Str, text: Str, is_touch: Bool = false) -> BrowserTab {
  tab = open_blank_tab()
  if is_touch { tab.add_touch_screen() }
  tab.store(:local, key, text)
  tab.visit("/")
  tab
}

// The starts of a map's dials once the solver has made every ribbon this wide.
pub fn solved_starts(map: Int, width: Int) -> List<Int> {
  town = maps.numbered(map).town
  turns = solver.fewest_turns(town, width) else panic("that map allows no such width")
  solver.with_turns(town, turns).starts()
}

// Opens a map as a returning player would, with its dials at these starts.
pub fn open_saved(
  map: Int,
  starts: List<Int>,
  stars: Int = 0,
  is_touch: Bool = false,
) -> BrowserTab {
  open_stored(progress_key, progress_text(map, [(map, starts, stars)]), is_touch: is_touch)
}

// Opens the first of these towns, as a returning player would who has built them.
pub fn open_towns(plans: [Plan], is_touch: Bool = false) -> BrowserTab {
  var kept = Shelf { last_open: "0" }
  for i, plan in plans { expect kept.keep("{i}", samples.fit(plan)) }

  open_shelf(kept, is_touch: is_touch)
}

pub fn open_shelf(kept: Shelf, is_touch: Bool = false) -> BrowserTab {
  open_stored(towns_key, json.encode(kept), is_touch: is_touch)
}
