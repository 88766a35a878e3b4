// Reading the charts back, in seconds and places.
import test_tabs { BrowserTab, css }

fn number(text: Str?) -> F64 { (text else "").to_float() else panic("that isn't a number") }

// How many of a chart's units make a second, given that it shows two cycles.
fn scale(tab: BrowserTab, avenue: Str, cycle: Int) -> F64 {
  box = tab.attribute(css(".chart.{avenue}"), "viewBox") else ""
  number(box.words().list().get(if avenue == "main" { 3 } else { 2 })) / F64(2 * cycle)
}

fn whole(seconds: F64) -> Int {
  expect seconds.is_near(seconds.round(), 0.001)
  seconds.round().to_int_clamped()
}

// The seconds at which each of a junction's green, red or hinted bars begins and ends.
pub fn drawn_bars(
  tab: BrowserTab,
  avenue: Str,
  junction: Str,
  kind: Str,
  cycle: Int = 40,
) -> List<(Int, Int)> {
  stripes = ".chart.{avenue} [data-junction={junction}]"
  units = scale(tab, avenue, cycle)
  List.filled_by(tab.count(css("{stripes} .{kind}")), n => {
    bar = css("{stripes} :nth-child({n + 1} of .{kind})")
    top = number(tab.attribute(bar, "y"))
    (whole(top / units), whole((top + number(tab.attribute(bar, "height"))) / units))
  })
}

pub fn drawn_greens(
  tab: BrowserTab,
  avenue: Str,
  junction: Str,
  cycle: Int = 40,
) -> List<(Int, Int)> {
  drawn_bars(tab, avenue, junction, "green", cycle: cycle)
}

// For each repeat of a ribbon: the place where it enters, the second that it does, and its width.
pub fn drawn_ribbons(
  tab: BrowserTab,
  avenue: Str,
  heading: Str,
  cycle: Int = 40,
) -> List<(Int, Int, Int)> {
  units = scale(tab, avenue, cycle)
  List.filled_by(tab.count(css(".bands.{heading} .ribbon")), n => {
    outline = tab.attribute(css(".bands.{heading} :nth-child({n + 1} of .ribbon)"), "d") else ""
    ["M", x, y, "v", width, "L", end_x, end_y, ..] =
      outline.words().list() else panic("not a strip")

    // A ribbon has to slant at the speed of the cars.
    seconds = whole((number(end_y) - number(width) - number(y)) / units)
    expect seconds == whole((number(end_x) - number(x)).abs() / 10.0)
    (whole(number(x) / 10.0), whole(number(y) / units), whole(number(width) / units))
  })
}

// For each ray: the places where it starts and ends, and the second in whose middle it starts.
pub fn drawn_rays(
  tab: BrowserTab,
  avenue: Str,
  heading: Str,
  cycle: Int = 40,
) -> List<(Int, Int, Int)> {
  units = scale(tab, avenue, cycle)
  path = tab.attribute(css(".bands.{heading} .beam"), "d") else ""
  path.words().list().chunks(6).map(ray => {
    ["M", x, y, "l", run, drop] = ray else panic("not a ray")
    expect whole(number(drop) / units) == whole(number(run).abs() / 10.0)
    (
      whole(number(x) / 10.0),
      whole((number(x) + number(run)) / 10.0),
      whole(number(y) / units - 0.5),
    )
  })
}

// What each label on a chart's time axis says, and the second that it's drawn at.
pub fn drawn_times(tab: BrowserTab, avenue: Str, cycle: Int = 40) -> List<(Text, Int)> {
  units = scale(tab, avenue, cycle)
  labels = tab.texts(css(".chart.{avenue} .time"))
  List.filled_by(labels.size, n => {
    transform =
      tab.attribute(css(".chart.{avenue} :nth-child({n + 1} of .time)"), "transform") else ""
    (labels[n], whole(number(transform.replace(")", "").words().list().get(1)) / units))
  })
}
