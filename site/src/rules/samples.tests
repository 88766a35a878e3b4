// Own towns for the tests to use, and a way to draw others at random.
import ./own_town { OwnTown, judge }
import ./plan { Plan, Row }
import ./town { Site }

pub fn row(name: Str, site: Site, green: Int, start: Int, is_locked: Bool = false) -> Row {
  Row { name, site, green, start, is_locked }
}

pub const home = Plan {
  title: "Home",
  cycle: 50,
  rows: [
    row("Oak", :on_main(10), 28, 0), row("Pine", :on_main(30), 26, 10),
    row("Elm", :on_main(65), 30, 45),
  ],
}

pub const crossed_home = Plan {
  ..home,
  rows: [
    home.rows[0],
    row("Pine", :on_both(30, 20), 21, 10),
    home.rows[2],
    row("Quay", :on_crossing(6), 25, 0, is_locked: true),
  ],
}

// It has the longest cycle, the most junctions and the shortest blocks.
pub const market = Plan {
  title: "Market Town",
  cycle: 90,
  rows: [
    row("Market 1", :on_main(8), 60, 0),
    row("Market 2", :on_main(18), 60, 37),
    row("Market 3", :on_main(28), 60, 74),
    row("Market 4", :on_both(38, 24), 41, 21),
    row("Market 5", :on_main(48), 60, 58),
    row("Market 6", :on_main(58), 60, 5),
    row("Market 7", :on_main(68), 60, 42),
    row("Market 8", :on_crossing(4), 60, 0),
    row("Market 9", :on_crossing(14), 60, 45),
    row("Market 0", :on_crossing(34), 60, 20),
  ],
}

pub fn with_row(take plan: Plan, index: Int, changed: Row) -> Plan {
  plan.rows[index] = changed
  plan
}

// The widest names that are allowed, on the dials that have the most marks.
pub fn with_wide_names(take plan: Plan) -> Plan {
  for i in 0..plan.rows.size { plan.rows[i].name = "WWWWWWW{i}" }

  plan.rows[3].is_locked = true
  Plan { ..plan, title: "W".repeat(30) }
}

// Home with this text for its title, or else for Oak's name.
pub fn home_with(text: Str, is_title: Bool) -> Plan {
  if is_title {
    Plan { ..home, title: text }
  } else {
    with_row(home, 0, Row { ..home.rows[0], name: text })
  }
}

// The ways in which one character can go on for ever. A browser takes minutes to draw 100,000 pairs
// of accents.
pub table Endless | first: Str  | next: Str {
  accents         | "a"         | "\u{301}\u{316}"
  joined_emoji    | "\u{1F469}" | "\u{200D}\u{1F469}"
  hangul          | "\u{1100}"  | "\u{1161}\u{1161}"
}

// It has one code point more than twice the pairs.
pub fn Endless.character(self, pairs: Int) -> Text { @first + @next.repeat(pairs) }

pub fn fit(plan: Plan) -> OwnTown {
  :fit(own) = judge(plan) else panic("that town would be refused")
  own
}

type Percent = Int where 0 <= it <= 100

data Sketched { room: Percent, green: Percent, start: Percent, is_locked: Bool }

// Any plan that keeps the limits, with each number given as how far it is from its least to its
// most.
pub data Sketch {
  cycle: Percent,
  main: (Sketched, Sketched),
  more_main: [Sketched?; 5],
  crossing: [Sketched?; 3],
  shared: u8,
  shared_north: u8,
}

fn between(least: Int, most: Int, percent: Int) -> Int { least + (most - least) * percent / 100 }

fn spread(rooms: [Int], first: Int, last: Int) -> List<Int> {
  shifts = rooms.map(room => between(0, last - first - 10 * (rooms.size - 1), room)).sorted()
  List.filled_by(rooms.size, i => first + 10 * i + shifts[i])
}

pub fn Sketch.plan(self) -> Plan {
  cycle = between(30, 90, @cycle)
  main = [@main.0, @main.1] + @more_main.filter_map(it => it)
  crossing = @crossing.filter_map(it => it)
  shared = @shared % main.size
  var sites = spread(main.map(it => Int(it.room)), 8, 73).map(at => Site.on_main(at))
  if not crossing.is_empty() {
    var across = spread((crossing + [main[shared]]).map(it => Int(it.room)), 4, 36)
    from_west = sites[shared].place_on(:main) else panic("it's on Grand Avenue")
    sites[shared] = :on_both(from_west, across.remove(@shared_north % across.size))
    sites.append(across.map(at => Site.on_crossing(at)))
  }

  var rows = List<Row>()
  for i, it in main + crossing {
    green = between(5, if sites[i] is :on_both(_, _) { cycle - 13 } else { cycle - 5 }, it.green)
    rows.push(
      row("J{i}", sites[i], green, between(0, cycle - 1, it.start), is_locked: it.is_locked)
    )
  }

  Plan { title: "Sketch", cycle, rows }
}
