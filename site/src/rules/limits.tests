import ./maps
import ./samples { Endless, Sketch, crossed_home, home, home_with, market, row, with_row }

test "the sample towns keep the limits, and so does a copy of any map" {
  for plan in [home, crossed_home, market] { expect problems(plan).is_empty() }
  for number in List.filled_by(60, n => n + 1) + [maps.last_number] {
    map = maps.numbered(number)
    expect problems(Plan.of(map.title, map.town)).is_empty()
  }
}

test "a sketch keeps the limits, in either order" (sketch: Sketch) {
  plan = sketch.plan()
  expect problems(plan).is_empty()
    and problems(Plan { ..plan, rows: plan.rows.reversed() }).is_empty()
}

// What's wrong with Home once Pine is like this.
fn with_pine(name: Str, place: Int, green: Int, start: Int) -> List<Problem> {
  problems(with_row(home, 1, row(name, :on_main(place), green, start)))
}

test with_pine {
  "Pine", 20, 45, 49              => []
  "Pine", 55, 5, 0                => []
  "Pine", 19, 26, 10              => [:too_close(1, 0, :main)]
  "Pine", 56, 26, 10              => [:too_close(2, 1, :main)]
  "Pine", 10, 26, 10              => [:too_close(1, 0, :main)]
  "Pine", 7, 26, 10               => [:place(1, :main)]
  "Pine", 74, 26, 10              => [:place(1, :main)]
  "Pine", Int.min_value(), Int.max_value(), Int.min_value() => [:place(1, :main), :green(1), :start(1)]
  "Pine", 30, 46, 50              => [:green(1), :start(1)]
  "Pine", 30, 4, -1               => [:green(1), :start(1)]
  "oAK", 30, 26, 10               => [:same_name(1, 0)]
  "", 30, 26, 10                  => [:name(1)]
  "  ", 30, 26, 10                => [:name(1)]
  "Pinewoods", 30, 26, 10         => [:name(1)]
  "Zoe\u{308}'s 🌲🌲", 30, 26, 10 => []
}

test "names are compared without case in any alphabet" {
  plan = with_row(home, 0, Row { ..home.rows[0], name: "ÉCOLE" })
  expect problems(with_row(plan, 2, Row { ..home.rows[2], name: "école" })) == [:same_name(2, 0)]
}

test "a title and a cycle have limits of their own" {
  expect problems(Plan { ..home, title: "é".repeat(30), cycle: 90 }).is_empty()
  expect problems(Plan { ..home, title: "é".repeat(31), cycle: 91 }) == [:title, :cycle]
  expect problems(Plan { ..home, title: "", cycle: 29 }) == [:title, :cycle]
  expect problems(Plan { ..home, cycle: 45 }) == [:start(2)]
}

test "a character of any kind has at most 32 code points, wherever it is in a title or a name" {
  (kind, pairs, is_title) = (each(Endless.all), each(15, 16), each(false, true))
  character = kind.character(pairs)
  text = each(character, "<{character}", "{character}>", character + " " + kind.character(15))
  broken: Problem = if is_title { :title } else { :name(0) }
  expect problems(home_with(text, is_title)) == if pairs == 15 { [] } else { [broken] }
}

test "each avenue has a least and a most of junctions, and they share just one" {
  expect problems(Plan { ..home, rows: [] }) == [:count(:main)]
  expect problems(Plan { ..home, rows: home.rows[..1] }) == [:count(:main)]
  expect problems(Plan { ..market, rows: market.rows + [row("A", :on_both(78, 44), 20, 0)] })[..3]
    == [:count(:main), :count(:crossing), :sharing]
  expect problems(Plan { ..home, rows: crossed_home.rows[..3] }) == [:count(:crossing)]
  expect problems(Plan {
    ..home,
    rows: home.rows + market.rows[8..].map(it => Row { ..it, green: 20 }),
  }) == [:sharing]
}

test "the shared junction has to leave Cross Avenue five seconds, and room for its neighbors" {
  pine = crossed_home.rows[1]
  expect problems(with_row(crossed_home, 1, Row { ..pine, green: 37, site: :on_both(30, 16) }))
    .is_empty()
  expect problems(with_row(crossed_home, 1, Row { ..pine, green: 38 })) == [:green(1)]
  expect problems(with_row(crossed_home, 1, Row { ..pine, site: :on_both(30, 15) }))
    == [:too_close(3, 1, :crossing)]
  expect problems(with_row(crossed_home, 1, Row { ..pine, site: :on_both(30, 37) }))
    == [:place(1, :crossing)]
}
