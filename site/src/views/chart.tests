import test_tabs
import ../helpers/layout { clearance }
import ../helpers/tabs { open_saved, open_towns, solved_starts }
import ../rules/maps
import ../rules/plan { Plan }
import ../rules/samples { home, market, with_wide_names }

with test_tabs

// With one star, the controls have their longest sentence and Next map.
test "on a phone, every map opens showing the first cycle of its chart" {
  set_time_limit(120s)
  (is_touch, has_star) = each((false, false), (true, true))
  for number in List.filled_by(14, n => n + 1) + [maps.last_number - 1] {
    starts = if has_star { solved_starts(number, 1) } else { maps.numbered(number).town.starts() }
    tab = open_saved(number, starts, is_touch: is_touch)
    tab.resize(390, 800)
    expect clearance(tab) >= 0.0
    tab.close()
  }
}

test "on a phone, an own town opens showing its first cycle, even with the most lights and widest words" {
  set_time_limit(120s)
  (plan, is_touch) = (each(home, market, with_wide_names(market)), each(false, true))
  tab = open_towns([plan], is_touch: is_touch)
  tab.resize(390, 800)
  expect clearance(tab) >= 0.0
}

test "on a phone, the first cycle shows even if the title wraps badly beside Share this map" {
  set_time_limit(120s)
  title = each(Text("WW WWWWWWWWWWWW WWWWWWWWWWWW W"), Text("W WWWWWWWWWWWW W"), "😀".repeat(30))
  tab = open_towns([Plan { ..with_wide_names(market), title }], is_touch: true)
  tab.resize(390, 800)
  expect clearance(tab) >= 0.0
}
