import test_tabs { BrowserTab, css, wait }
import ../helpers/charts { drawn_bars, drawn_rays, drawn_ribbons }
import ../helpers/layout { shrunk }
import ../helpers/play { dial_settings, verdict, widths }
import ../helpers/tabs { open_saved, open_towns, solved_starts }
import ../plain { Lamp, Plain, driven }
import ../rules/own_town { judge }
import ../rules/samples { Sketch, with_wide_names }
import ../rules/town { Heading }

with test_tabs

fn expect_face(tab: BrowserTab, lamp: Lamp, second: Int) {
  face = "[aria-label='{lamp.label}']"
  expect tab.texts(css("{face} .reading")) == ["{lamp.start}"]
  expect (tab.count(css("{face} .lamp.go")) == 1) == lamp.is_green(second)
  expect tab.attribute(css("{face} .green"), "pathLength") == "{lamp.cycle}"
  expect tab.attribute(css("{face} .green"), "stroke-dasharray") == "{lamp.green} {lamp.cycle}"
  expect tab.attribute(css("{face} .red"), "pathLength") == "{lamp.cycle}"
  expect tab.attribute(css("{face} .red"), "stroke-dasharray")
    == "0 {lamp.green} {lamp.cycle - lamp.green} 0"
  expect pointed_at(tab, "{face} .ring", lamp.cycle, 90.0).is_near(F64(lamp.start), 0.01)
  expect pointed_at(tab, "{face} .hand", lamp.cycle, 0.0)
    .is_near(F64(second % lamp.cycle) + 0.5, 0.02)
}

// The second that a part of a face is turned to, if it's drawn this many degrees from the top.
fn pointed_at(tab: BrowserTab, part: Str, cycle: Int, drawn_at: F64) -> F64 {
  transform = tab.attribute(css(part), "transform") else ""
  degrees =
    transform.replace("rotate(", "").replace(")", "").to_float() else panic("not a rotation")
  (degrees + drawn_at) / 360.0 * F64(cycle)
}

fn expect_stripes(tab: BrowserTab, avenue: Avenue, lamp: Lamp) {
  greens = drawn_bars(tab, avenue.name, lamp.name, "green", cycle: lamp.cycle)
  reds = drawn_bars(tab, avenue.name, lamp.name, "red", cycle: lamp.cycle)
  for second in 0..2 * lamp.cycle {
    expect greens.any(((from, to)) => from <= second < to) == lamp.is_green(second)
    expect reds.any(((from, to)) => from <= second < to) != lamp.is_green(second)
  }
}

fn expect_street_lamps(tab: BrowserTab, model: Plain, heading: Heading, second: Int) {
  met = model.lamps(heading.avenue).sorted_by(lamp => driven(heading, lamp.place))
  for i, lamp in met {
    expect (tab.count(css(".stream.{heading.name} .signal.go:nth-child({i + 1})")) == 1)
      == lamp.is_green(second)
  }
}

// The chart's ribbon, its tag and its cars' dots are all of the model's band.
fn expect_ribbon(tab: BrowserTab, model: Plain, heading: Heading, second: Int) {
  (start, width) = model.ribbon(heading)
  cycle = model.lamps(:main)[0].cycle
  strips = drawn_ribbons(tab, heading.avenue.name, heading.name, cycle: cycle)
  expect strips.is_empty() == (width == 0)
  expect strips.all(
    strip => (strip.0, strip.1.floor_mod(cycle), strip.2) == (driven(heading, 0), start, width)
  )
  expect tab.texts(css(".tag.{heading.name}")) == if width == 0 { [] } else { ["{width} s"] }

  // A car is in sight until it's four seconds past the end.
  var cars = List<Text>()
  for distance in 0..heading.avenue.length + 4 {
    late = (second - distance - start).floor_mod(cycle)
    if late < width and late % 2 == 0 { cars.push("{10 * driven(heading, distance)}.0") }
  }

  dots = List.filled_by(tab.count(css(".dot.{heading.name}")), n => {
    tab.attribute(css(":nth-child({n + 1} of .dot.{heading.name})"), "cx") else ""
  })

  expect dots.sorted() == cars.sorted()
  expect tab.count(css(".stream.{heading.name} .rider")) == cars.size
}

// Each drive that has found only greens so far has a ray on to the next light, and no other does.
fn expect_rays(tab: BrowserTab, model: Plain, heading: Heading) {
  met = model.lamps(heading.avenue).sorted_by(lamp => driven(heading, lamp.place))
  cycle = met[0].cycle
  var rays = Set<(Int, Int, Int)>()
  for departure in 0..cycle {
    for i, lamp in met {
      if not lamp.is_green(departure + driven(heading, lamp.place)) { break }
      from = if i == 0 { driven(heading, 0) } else { lamp.place }
      to = met.get(i + 1)?.place else driven(heading, heading.avenue.length)
      rays.add((from, to, (departure + driven(heading, from)) % cycle))
    }
  }

  drawn = drawn_rays(tab, heading.avenue.name, heading.name, cycle: cycle)
  expect Set.of(drawn.map(((from, to, second)) => (from, to, second.floor_mod(cycle)))) == rays
}

// Looks at the page in the middle of a second, when every car is at a whole place.
fn expect_page(model: Plain, second: Int) {
  tab = if model.own is some(plan) {
    open_towns([plan])
  } else {
    open_saved(model.number, model.starts)
  }

  tab.set_frame_rate(10)
  wait(100ms)
  tab.set_frame_rate(5)
  wait(200ms * second)
  expect dial_settings(tab) == model.dial_settings() and widths(tab) == model.meters()
  for avenue in Avenue.all {
    for lamp in model.lamps(avenue) {
      expect_face(tab, lamp, second)
      expect_stripes(tab, avenue, lamp)
    }
  }

  for heading in model.headings() {
    expect_street_lamps(tab, model, heading, second)
    expect_ribbon(tab, model, heading, second)
    expect_rays(tab, model, heading)
  }

  tab.close()
}

// The shared light is green for Grand Avenue from 8 to 31, and for Cross Avenue from 35 to 60.
test "each side of the shared light shows its own avenue's green, to the second" {
  set_time_limit(120s)
  for second in [3, 4, 7, 8, 30, 31, 34, 35] { expect_page(Plain(7), second) }
}

// Eastbound, the lights let through 12 to 15 and 33 to 36.
test "when two bands are as wide as each other, the chart and the cars take the same one" {
  tied = Plain { number: 1, starts: [5, 2, 0] }
  expect tied.ribbon(:east) == (12, 3)
  expect_page(tied, 0)
}

test "a hint for the shared dial is marked on each side where that side's green should go" {
  var model = Plain { number: 9, starts: solved_starts(9, 13) }
  model.turn(2, 20)

  tab = open_saved(9, model.starts)
  tab.click("Hint")
  said = verdict(tab)
  ["Turn", "Court", "to", wanted, "on", "Grand", ..] =
    said.words().list() else panic("the hint is for another dial")
  model.starts[2] = wanted.to_int() else panic("a hint names a second")
  expect said.ends_with("That opens every ribbon.") and not model.meters().has("Blocked")
  for avenue in Avenue.all {
    court = model.lamps(avenue).first_where(lamp => lamp.name == "Court") else panic("it's on both")
    expect pointed_at(tab, "[aria-label='{court.label}'] .hinted", 54, 90.0)
      .is_near(F64(court.start), 0.01)
    outlines = drawn_bars(tab, avenue.name, "Court", "hinted", cycle: 54)
    for second in 0..108 {
      expect outlines.any(((from, to)) => from <= second < to) != court.is_green(second)
    }
  }
}

type MapNumber = Int where 1 <= it <= 14
type Second = Int where 0 <= it < 60
type Nudge = Int where -3 <= it <= 3

// Dials that are set at random are nearly always blocked, so these are near their best.
test "the dials, stripes, lamps, rays, ribbons and meters all show what a plain model says" (
  number: MapNumber,
  nudges: List<Nudge>,
  second: Second,
) {
  set_time_limit(120s)
  var model = Plain { number, starts: solved_starts(number, 10) }
  for i, seconds in nudges { model.turn(i % model.starts.size, seconds) }

  expect_page(model, second)
}

test "an own town's dials, stripes, lamps, rays, ribbons and meters show what a plain model says" (
  sketch: Sketch,
) {
  set_time_limit(120s)
  if judge(sketch.plan()) is :fit(_) { expect_page(Plain.of(sketch.plan()), 1) }
}

test "in the fullest town, no dials or names overlap, and nothing is cut off" {
  set_time_limit(120s)
  plan = each(samples.market, with_wide_names(samples.market))
  tab = open_towns([plan])
  tab.click("Pause")
  for (width, height) in [(390, 800), (1366, 768), (340, 700), (1000, 700)] {
    tab.resize(width, height)
    expect not tab.overflows_horizontally(css("html, .board, .name, .panel header, .controls"))
    for avenue in ["main", "crossing"] {
      board = tab.bounding_box(css(".board.{avenue}"))
      boxes = tab.bounding_boxes(css(".dials.{avenue} :is(.dial, .name)"))
      for i, box in boxes {
        expect not boxes[..i].any(other => shrunk(other).overlaps(box))
        expect box.x >= board.x and box.y + box.height <= board.y + board.height
      }
    }
  }
}
