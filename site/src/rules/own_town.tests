import ./hint { Hint }
import ./samples { Endless, Sketch, crossed_home, fit, home, home_with, market, row, with_row }

fn widths(own: OwnTown) -> List<Int> {
  own.town.headings().map(heading => own.town.ribbon(heading).width)
}

test "the sample towns open with the ribbons and the stars that the owner worked out" {
  expect widths(fit(home)) == [16, 6] and fit(home).goals.widths == [1, 12, 18]
  expect widths(fit(crossed_home)) == [11, 1, 4, 20]
    and fit(crossed_home).goals.widths == [1, 8, 12]
  expect widths(fit(market)) == [0, 5, 4, 20] and fit(market).goals.widths == [1, 14, 20]
  expect [home, crossed_home, market].map(plan => fit(plan).opening_stars()) == [1, 1, 0]
}

test "a town is the same in whatever order it was entered" {
  for plan in [home, crossed_home, market] {
    expect fit(Plan { ..plan, rows: plan.rows.reversed() }).plan == plan
  }
}

fn pair(place: Int, green: Int, start: Int, is_locked: Bool = false) -> Ruling {
  rows = [
    row("Oak", :on_main(10), green, 0, is_locked: is_locked),
    row("Pine", :on_main(place), green, start, is_locked: is_locked),
  ]
  judge(Plan { title: "Pair", cycle: 40, rows })
}

test "a town is refused if it breaks a limit, can't be unblocked, or leaves nothing to do" {
  expect pair(19, 20, 15) == :breaks_limits
  expect pair(20, 10, 0) == :stays_blocked
  expect pair(30, 20, 20) == :opens_at_best(20)
  expect pair(30, 20, 15) is :fit(own) and own.opening_stars() == 2

  // With every dial locked, a town is as good as it will ever be.
  expect pair(30, 20, 15, is_locked: true) == :opens_at_best(15)
  expect pair(30, 20, 0, is_locked: true) == :stays_blocked
}

// A browser opens a link of up to 2 MB. Work that grows with the square of that would take minutes,
// and so would pass the test's time limit.
test "the largest link is judged in good time, whatever fills it" {
  long = each(Endless.all).character(200_000)
  crowd = List.filled_by(40_000, n => row("{n}", :on_main(10), 28, 0))
  for plan in [
    Plan { ..home, rows: crowd },
    home_with(long, false),
    home_with(long, true),
    home_with("\u{1F1E6}".repeat(300_000), false),
  ] {
    expect judge(plan) == :breaks_limits
  }
}

test "in any town that's fit to play, following the hints wins the third star" (sketch: Sketch) {
  set_time_limit(120s)
  :fit(own) = judge(sketch.plan()) else return
  var town = own.town, won = own.opening_stars()
  expect won < 3
  for _ in 0..3 * town.junctions.size {
    hint = Hint.find(town, own.goals, won) else break
    town = hint.after
    won = max(won, own.goals.stars_for(town.narrowest()))
  }

  expect won == 3
}
