import test_tabs { BrowserTab, css, open_blank_tab, open_tab, wait }
import ../helpers/play { dial, set_dial, widths }
import ../helpers/tabs { open_saved, solved_starts }
import ../rules/maps
import ../rules/solver

with test_tabs

// How far each of these cars has come, in seconds of driving.
fn places(tab: BrowserTab, cars: Str) -> List<F64> {
  List.filled_by(tab.count(css(cars)), n => {
    transform = tab.attribute(css(":nth-child({n + 1} of {cars})"), "transform") else ""
    (x, _) = (transform.strip_prefix("translate(") else "").cut(' ')
    ((x.to_float() else panic("a car's transform has another form")) + 22.0) / 10.0
  })
}

fn is_green(tab: BrowserTab, heading: Str, nth: Int) -> Bool {
  tab.count(css(".stream.{heading} .signal.go:nth-child({nth})")) == 1
}

test "with reduced motion the town starts paused, with its cars where the ribbon puts them" {
  tab = open_blank_tab()
  tab.set_reduced_motion(true)
  tab.visit("/")
  wait(1s)

  // The ribbon's cars set off at 33, 35 and 37, half a second late, and now it's 40.
  expect places(tab, ".east .car.rider").sorted() == [2.5, 4.5, 6.5, 42.5, 44.5, 46.5, 82.5]
  expect tab.count(css(".west .car.rider")) == 0
  expect [1, 2, 3].map(nth => is_green(tab, "east", nth)) == [false, true, true]
  expect [1, 2, 3].map(nth => is_green(tab, "west", nth)) == [true, true, false]
  expect tab.attribute(css(":nth-child(1 of .dot.east)"), "cx") == "65.0"

  // Two real seconds are ten of the town's.
  tab.click("Drive")
  wait(2s)
  tab.click("Pause")
  stopped = places(tab, ".east .car.rider")
  expect stopped.count(place => place.is_near(56.5, 0.3)) == 1
  expect is_green(tab, "east", 1) and not is_green(tab, "east", 2)
  wait(1s)
  expect places(tab, ".east .car.rider") == stopped
}

// The number that comes after this text in an element's transform.
fn transform_after(tab: BrowserTab, selector: Str, text: Str) -> F64 {
  transform = tab.attribute(css(selector), "transform") else ""
  (_, rest) = transform.cut_text(text)
  (rest else "").replace(")", "").to_float() else panic("the transform has another form")
}

test "the dials' hands and lamps, and the chart's line and dots, keep the street's time" {
  tab = open_tab("/")
  set_dial(tab, "Baker", 8)
  wait(2s)
  tab.click("Pause")

  // Ten seconds are a quarter of the way round a dial, and an eighth of the chart's 420 units.
  expect transform_after(tab, "[aria-label=Mill] .hand", "rotate(").is_near(90.0, 2.0)
  expect transform_after(tab, ".present > g", "translate(0 ").is_near(52.5, 1.5)
  expect ["Mill", "Baker", "Chapel"].map(name => tab.count(css("[aria-label={name}] .lamp.go")))
    == [1, 1, 0]

  riders = places(tab, ".west .car.rider")
  expect riders.size >= 7 and tab.count(css(".dot.west")) == riders.size
  for n, place in riders {
    x = tab.attribute(css(":nth-child({n + 1} of .dot.west)"), "cx") else ""
    expect (x.to_float() else 0.0).is_near(800.0 - 10.0 * place, 0.2)
  }
}

test "through a whole cycle, the ribbons' cars only ever cross a green line, while others wait" {
  set_time_limit(120s)
  tab = open_tab("/")
  tab.set_frame_rate(10)
  set_dial(tab, "Baker", 8)

  // Cars cross in the middle of a second, so that's when to look.
  wait(100ms)
  var crossings = 0, waits = 0
  for _ in 0..40 {
    wait(200ms)
    expect tab.count(css(".car.rider.waiting")) == 0
    waits += tab.count(css(".car.straggler.waiting"))
    for (heading, lines) in [("east", [14.0, 49.0, 68.0]), ("west", [12.0, 31.0, 66.0])] {
      riders = places(tab, ".{heading} .car.rider")
      for index, line in lines {
        if not riders.any(place => line - 0.45 < place < line + 0.45) { continue }
        expect is_green(tab, heading, index + 1)
        crossings += 1
      }
    }
  }

  // Ribbons of 16 and 14 seconds carry 8 and 7 cars, and each meets three lights.
  expect crossings == 45 and waits > 0
}

fn middle(tab: BrowserTab, target: Str) -> (F64, F64) {
  box = tab.bounding_box(target)
  (box.x + box.width / 2.0, box.y + box.height / 2.0)
}

// Where on the screen a direction's nth light is.
fn lamp(tab: BrowserTab, heading: Str, nth: Int) -> (F64, F64) {
  middle(tab, css(".stream.{heading} .signal:nth-child({nth}) .lamp"))
}

test "each junction's two lamps, its dial and its stripes line up, on both avenues" {
  tab = open_tab("/")
  tab.click("Map 7")
  for i, name in ["Castle", "Square", "Bridge"] {
    (x, _) = middle(tab, css(".chart.main [data-junction={name}]"))
    label = if name == "Square" { "Square, for Grand Avenue" } else { name }
    (east, west) = (lamp(tab, "east", i + 1), lamp(tab, "west", 3 - i))
    expect east.0 < x and x.is_near((east.0 + west.0) / 2.0, 1.0)
    expect x.is_near(middle(tab, dial(label)).0, 1.0)
  }

  for i, name in ["Hill", "Square", "Dock"] {
    (_, y) = middle(tab, css(".chart.crossing [data-junction={name}]"))
    label = if name == "Square" { "Square, for Cross Avenue" } else { name }
    (south, north) = (lamp(tab, "south", i + 1), lamp(tab, "north", 3 - i))
    expect south.1 < y and y.is_near((south.1 + north.1) / 2.0, 1.0)
    expect y.is_near(middle(tab, dial(label)).1, 1.0)
  }
}

// How far along a direction the back and the front of each match are, as measured on the screen.
// That's in seconds of driving, from the edge of the picture where its cars come in.
fn extents(tab: BrowserTab, heading: Heading, selector: Str) -> List<(F64, F64)> {
  // The picture comes first in the page, so one question to the browser finds it and the rest.
  boxes = tab.bounding_boxes(css(".scenery, {selector}"))
  picture = boxes[0]
  pixels = picture.width / 80.0
  boxes[1..].map(box => {
    (back, length) = match heading {
      :east => (box.x - picture.x, box.width)
      :west => (picture.x + picture.width - box.x - box.width, box.width)
      :south => (box.y - picture.y, box.height)
      :north => (picture.y + picture.height - box.y - box.height, box.height)
    }

    (back / pixels, (back + length) / pixels)
  })
}

fn noses(tab: BrowserTab, heading: Heading, kind: Str) -> List<F64> {
  extents(tab, heading, ".stream.{heading.name} .car{kind} .paint").map(((_, front)) => front)
}

fn stop_lines(tab: BrowserTab, heading: Heading, kind: Str) -> List<F64> {
  extents(tab, heading, ".stream.{heading.name} .signal{kind} .line")
    .map(((back, front)) => (back + front) / 2.0)
}

// This watches the last map for a whole cycle, going only by what's on the screen.
test "on both avenues, the drawn cars cross only green lines, and wait just short of red ones" {
  set_time_limit(180s)
  town = maps.numbered(10).town
  lights = [6, 6, 4, 4]
  tab = open_saved(10, solved_starts(10, solver.best_width(town)))

  // A car crosses a line 0.7 of the way through a second, so look just after that in each.
  tab.set_frame_rate(25)
  wait(160ms)
  tab.set_frame_rate(5)
  var riders_through = lights.map(_ => 0), waits = lights.map(_ => 0)
  for _ in 0..town.cycle {
    wait(200ms)
    expect tab.count(css(".rider.waiting")) == 0
    for i, heading in Heading.all {
      (greens, reds) = (stop_lines(tab, heading, ".go"), stop_lines(tab, heading, ":not(.go)"))
      (riders, gray) = (noses(tab, heading, ".rider"), noses(tab, heading, ".straggler"))
      expect greens.size + reds.size == lights[i]
      expect not (riders + gray).any(nose => reds.any(line => line < nose <= line + 1.0))
      riders_through[i] += riders.count(nose => greens.any(line => line < nose <= line + 1.0))

      // A car only waits with its nose at a red line, or in the queue behind one.
      waiting = noses(tab, heading, ".waiting")
      expect waiting.all(nose => {
        nose < 0.0
          or reds.any(line => line - 0.4 < nose < line)
          or waiting.any(ahead => ahead.is_near(nose + 2.0, 0.1))
      })

      waits[i] += waiting.size
    }
  }

  // Each ribbon has a car for every two seconds on its meter, and each car meets every light.
  for i, meter in widths(tab) {
    width = meter.replace(" s", "").to_int() else panic("that direction is blocked")
    expect riders_through[i] == width.ceil_div(2) * lights[i] and waits[i] > 0
  }
}

test "each stop line is at the near edge of its junction, in every direction" {
  tab = open_tab("/")
  tab.click("Map 7")

  // A junction is four seconds across, and these are where their middles come.
  for (heading, middles) in [
    (Heading.east, [15.0, 47.0, 66.0]),
    (:west, [14.0, 33.0, 65.0]),
    (:south, [7.0, 18.0, 35.0]),
    (:north, [7.0, 24.0, 35.0]),
  ] {
    lines = stop_lines(tab, heading, "")
    lamps = extents(tab, heading, ".stream.{heading.name} .lamp")
    roads = extents(
      tab,
      heading,
      ".scenery > g:nth-of-type({if heading.avenue == :main { 2 } else { 1 }}) > .road",
    )
    expect lines.size == 3
    for i, middle in middles {
      expect lines[i].is_near(middle - 2.0, 0.1) and lamps[i].0 < lines[i] < lamps[i].1
      expect roads.any(((near, far)) => ((near + far) / 2.0).is_near(middle, 0.1))
    }
  }
}
