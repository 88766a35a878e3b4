import test_tabs { BrowserTab, css, open_tab }
import ./helpers/charts { drawn_bars, drawn_greens, drawn_ribbons }
import ./helpers/play {
  dial, dial_settings, eyebrow, follow_hints, goals, set_dial, stars, start_of, total, verdict,
  widths,
}
import ./helpers/tabs { open_stored, progress_key, progress_text }
import ./plain { Plain }
import ./rules/map_link

with test_tabs

test "the stars come one at a time, by the narrower ribbon" {
  tab = open_tab("/")
  expect goals(tab) == ["1 s", "12 s", "18 s"]
  expect verdict(tab) == "Open a ribbon in every direction for the first star."
  expect not tab.is_visible("Next map")

  set_dial(tab, "Baker", 14)
  expect widths(tab) == ["10 s", "10 s"] and stars(tab).0 == 1
  expect verdict(tab) == "Green all the way! Widen every ribbon to 12 s for the next star."

  set_dial(tab, "Baker", 5)
  set_dial(tab, "Chapel", 25)
  expect widths(tab) == ["18 s", "18 s"] and stars(tab).0 == 3
  expect verdict(tab) == "Perfect! No setting of the dials gives every ribbon more than 18 s."
  expect total(tab) == "3 of 30 stars"

  tab.click("Next map")
  expect tab.is_visible("Give and Take") and widths(tab) == ["9 s", "Blocked"]
}

test "dials, stars and the open map last through a reload, and a worse setting loses no star" {
  tab = open_tab("/")
  set_dial(tab, "Baker", 8)
  set_dial(tab, "Baker", 25)
  set_dial(tab, "Mill", 3)
  tab.click("Map 2")
  set_dial(tab, "Well", 17)
  tab.reload()
  expect start_of(tab, "Well") == 17 and total(tab) == "2 of 30 stars"
  expect tab.count(css("[aria-label='Map 1'] .pip.won")) == 2

  tab.click("Map 1")
  expect start_of(tab, "Mill") == 3
  expect stars(tab) == (0, 2)
}

test "two tabs keep each other's stars" {
  first = open_tab("/")
  second = open_tab("/")
  set_dial(first, "Baker", 8)
  set_dial(second, "Mill", 6)
  second.click("Map 2")
  set_dial(second, "Well", 15)
  set_dial(first, "Baker", 9)
  first.reload()
  expect first.count(css("[aria-label='Map 1'] .pip.won")) == 2 and start_of(first, "Well") == 15
}

test "a turn in a tab that was left open doesn't erase the dials that were set in another" {
  left_open = open_tab("/")
  played = open_tab("/")
  set_dial(played, "Baker", 5)
  set_dial(played, "Chapel", 25)
  set_dial(left_open, "Mill", 6)
  played.reload()
  expect ["Mill", "Baker", "Chapel"].map(name => start_of(played, name)) == [6, 5, 25]
}

test "a tab that slept through another's turns catches up when it's shown" {
  tab = open_tab("/")
  tab.hide()
  tab.store(:local, progress_key, progress_text(1, [(1, [5, 5, 25], 3)]), is_heard: false)
  tab.show()
  expect widths(tab) == ["18 s", "18 s"]
}

test "a tab that can't save keeps its dials until it can" {
  tab = open_tab("/")
  tab.set_storage_full(true)
  set_dial(tab, "Baker", 24)
  tab.hide()
  tab.show()
  tab.click("Map 2")
  tab.set_storage_full(false)
  tab.click("Map 1")
  tab.reload()
  expect start_of(tab, "Baker") == 24
}

test "storage that's been tampered with can't move a locked dial or open a missing map" {
  tab = open_stored(progress_key, progress_text(-99, [(4, [1, 2, 3, 4], 1), (10, [7], 0)]))
  expect tab.is_visible("First Light")
  tab.click("Map 10")
  expect start_of(tab, "Opera") == 25
  tab.click("Map 4")
  expect start_of(tab, "Tram") == 38 and start_of(tab, "Linden") == 2

  tab.store(:local, progress_key, progress_text(123_456_789_012, []))
  tab.reload()
  expect tab.is_visible("Open Road 999989")

  tab.store(:local, progress_key, "nonsense")
  tab.reload()
  expect tab.is_visible("First Light") and total(tab) == "0 of 30 stars"
}

test "a hint says what it will gain, and how many dials that takes" {
  tab = open_tab("/")
  tab.click("Hint")
  expect verdict(tab).ends_with(". That opens every ribbon.")
  set_dial(tab, "Baker", 14)
  tab.click("Hint")
  expect verdict(tab).ends_with(". That gets every ribbon to 12 s.")
  tab.click("Map 10")
  tab.click("Hint")
  expect verdict(tab).ends_with(". With 2 more dials, that opens every ribbon.")
}

test "a hint is marked on the dial and the chart, and stays only while it's true" {
  tab = open_tab("/")
  tab.click("Hint")
  expect verdict(tab).starts_with("Turn ") and tab.count(css(".dial .hinted")) == 1
  expect tab.count(css(".chart .hinted")) >= 2

  tab.click("A second later")
  expect verdict(tab).starts_with("Turn ")
  other = if tab.texts(css(".nudger strong")) == ["Mill"] { "Baker" } else { "Mill" }
  tab.press_in(dial(other), "down")
  expect not verdict(tab).starts_with("Turn ") and tab.count(css(".hinted")) == 0
}

test "a hint outlines the reds where it wants them, and doesn't follow to another map" {
  tab = open_tab("/")
  tab.click("Hint")
  said = verdict(tab)
  ["Turn", name, "to", second, ..] = said.words().list() else panic("that isn't a hint")
  outlines = drawn_bars(tab, "main", name, "hinted")
  set_dial(tab, name, second.replace(".", "").to_int() else panic("a hint names a second"))
  expect drawn_bars(tab, "main", name, "red") == outlines and tab.count(css(".hinted")) == 0

  tab.click("Hint")
  tab.click("Map 2")
  expect tab.count(css(".hinted")) == 0 and not verdict(tab).starts_with("Turn ")
}

test "the whole game can be won by following the hints" {
  set_time_limit(240s)
  tab = open_tab("/")
  tab.click("Pause")
  for _ in 1..10 {
    follow_hints(tab)
    expect verdict(tab).starts_with("Perfect!") and tab.is_disabled("Hint")
    tab.click("Next map")
  }

  follow_hints(tab)
  expect total(tab) == "30 of 30 stars"
  expect verdict(tab).starts_with("That's every star in the city")
  tab.click("Next map")
  expect tab.is_visible("Open Road 1")
}

test "the open road goes on past the ten maps, and is taken up where it was left" {
  set_time_limit(120s)
  tab = open_tab("/")
  tab.click("Open Road")
  follow_hints(tab)
  expect verdict(tab).starts_with("Perfect!") and total(tab) == "0 of 30 stars"
  tab.click("Next map")
  tab.click("A second later")
  before = (tab.texts(css(".post")), widths(tab))
  expect widths(tab).size == 4

  tab.click("Map 1")
  tab.reload()
  tab.click("Open Road")
  expect tab.is_visible("Open Road 2") and (tab.texts(css(".post")), widths(tab)) == before
}

test "Previous map goes back along the open road, and each map is as it was left" {
  set_time_limit(120s)
  tab = open_tab("/")
  tab.click("Pause")
  tab.click("Open Road")
  follow_hints(tab, until_stars: 1)
  expect tab.is_visible("Open Road 1") and not tab.is_visible("Previous map")
  tab.click("Next map")
  follow_hints(tab, until_stars: 1)
  left = (dial_settings(tab), stars(tab).1)
  expect left.0 != Plain(12).dial_settings() and left.1 == 1
  tab.click("Next map")
  expect start_of(tab, "Pear") == 31
  set_dial(tab, "Pear", 32)

  tab.click("Previous map")
  expect tab.is_visible("Open Road 2") and tab.is_disabled("Undo")
  expect (dial_settings(tab), stars(tab).1) == left
  tab.reload()
  expect tab.is_visible("Open Road 2")
  tab.click("Next map")
  expect tab.is_visible("Open Road 3") and start_of(tab, "Pear") == 32
}

test "a locked dial doesn't turn" {
  tab = open_tab("/")
  tab.click("Map 4")
  tab.press_in(dial("Tram"), "down")
  expect drawn_greens(tab, "main", "Tram", cycle: 50) == [(0, 15), (38, 65), (88, 100)]
}

test "the shared dial turns for both avenues, from either of them" {
  tab = open_tab("/")
  tab.click("Map 7")
  expect widths(tab) == ["17 s", "11 s", "17 s", "Blocked"]
  expect start_of(tab, "Square, for Cross Avenue") == 35

  set_dial(tab, "Square, for Cross Avenue", 45)
  expect drawn_greens(tab, "main", "Square", cycle: 56) == [(18, 41), (74, 97)]
  expect drawn_greens(tab, "crossing", "Square", cycle: 56) == [(0, 14), (45, 70), (101, 112)]

  // Southbound, the lights let through 5 to 34, 27 to 52 and 11 to 41.
  expect widths(tab)[2] == "7 s"
  expect drawn_ribbons(tab, "crossing", "south", cycle: 56).last() == (0, 83, 7)

  set_dial(tab, "Square, for Grand Avenue", 20)
  expect start_of(tab, "Square, for Cross Avenue") == 47
}

// These have one avenue, a lock, a crossing with locks, and a made-up town.
table Visited | number: Int | button: Str {
  first       | 1           | "Map 1"
  tram        | 4           | "Map 4"
  masters     | 9           | "Map 9"
  road        | 11          | "Open Road"
}

// A link can skip part of the open road.
table Linked | number: Int {
  first      | 1
  road       | 11
  further    | 12
  furthest   | 13
}

// These were worked out apart from the solver.
table best_score(number: Int) -> Int? {
  1    => 18
  4    => 16
  9    => 13
  11   => 11
  12   => 13
  13   => 10
  else => none
}

type Move =
  | turn(dial: u8, is_later: Bool, is_long: Bool)
  | undo
  | redo
  | start_over
  | open(Visited)
  | open_link(Linked)
  | reload

type Moves = List<Move> where it.size <= 12

// What a player would expect of the page, with an Undo made of two lists.
data Player {
  last_opened: Int = 1,
  now: Plain = Plain(1),
  left: Map<Int, Plain> = Map(),
  won: Map<Int, Int> = Map(),
  past: List<Plain> = [],
  undone: List<Plain> = [],
  last_turned: Int? = none,
}

fn Player.change(edit self, take next: Plain, turned: Int? = none) {
  if turned is none or turned != @last_turned {
    @past.push(@now)
    @undone.clear()
  }

  @settle(next, turned)
}

fn Player.settle(edit self, take next: Plain, turned: Int?) {
  @now = next
  @last_turned = turned
  @left[@now.number] = @now
  @won[@now.number] = max(@won.get(@now.number) else 0, @stars())
}

fn Player.stars(self) -> Int {
  narrowest = @now.headings().map(heading => @now.ribbon(heading).1).min() else 0
  best = best_score(@now.number) else panic("the model doesn't go to that map")
  [narrowest > 0, 3 * narrowest >= 2 * best, narrowest == best].count(is_met => is_met)
}

fn Player.arrive(edit self, number: Int) {
  now = @left.get(number) else Plain(number)
  self = Player { last_opened: @last_opened, now, left: @left, won: @won }
}

fn Player.open(edit self, number: Int) {
  if number == @now.number { return }
  @last_opened = number
  @arrive(number)
}

// The Open Road button stays on the open map if that's one of its own, or else goes to the furthest
// that's been played for which every earlier one has a star.
fn Player.road(self) -> Int {
  if @now.number >= 11 { return @now.number }
  reached = @left.keys().filter(number => {
    number >= 11 and List.filled_by(number - 11, n => 11 + n).all(it => (@won.get(it) else 0) > 0)
  })

  reached.max() else 11
}

fn Player.has_previous(self) -> Bool { @now.number >= 12 }

fn Player.has_next(self) -> Bool { (@won.get(@now.number) else 0) > 0 }

// Tabs share what's saved. If the other has turned this map's dials, there's nothing left to undo
// here, since that would take back its work.
fn Player.hear(edit self, other: Player) {
  (@left, @won, @last_opened) = (other.left, other.won, other.last_opened)
  if @left.get(@now.number) is some(saved) and saved != @now { @arrive(@now.number) }
}

fn Player.make(edit self, move: Move, tab: BrowserTab) {
  match move {
    :turn(nth, is_later, is_long) => {
      lamps = @now.lamps(:main) + @now.lamps(:crossing)
      lamp = lamps[nth % lamps.size]
      tab.press_in(
        dial(lamp.label),
        (if is_long { "shift+" } else { "" }) + (if is_later { "down" } else { "up" }),
      )
      var next = @now
      next.turn(lamp.index, (if is_later { 1 } else { -1 }) * (if is_long { 5 } else { 1 }))
      if next != @now { @change(next, turned: lamp.index) }
    }
    :undo => if @past.pop() is some(earlier) {
      tab.click("Undo")
      @undone.push(@now)
      @settle(earlier, none)
    }
    :redo => if @undone.pop() is some(later) {
      tab.click("Redo")
      @past.push(@now)
      @settle(later, none)
    }
    :start_over => if @now != Plain(@now.number) {
      tab.click("Start over")
      @change(Plain(@now.number))
    }
    :open(visited) => {
      tab.click(visited.button)
      @open(if visited == :road { @road() } else { visited.number })
    }
    :open_link(linked) => {
      tab.visit("/#" + map_link.write(linked.number))
      @open(linked.number)
      @last_opened = linked.number
    }
    :reload => {
      tab.reload()
      @arrive(@last_opened)
    }
  }
}

fn expect_shown(tab: BrowserTab, player: Player) {
  expect eyebrow(tab).starts_with("Map {player.now.number} ·")
  expect dial_settings(tab) == player.now.dial_settings() and widths(tab) == player.now.meters()
  expect stars(tab) == (player.stars(), player.won.get(player.now.number) else 0)
  expect tab.is_disabled("Undo") == player.past.is_empty()
  expect tab.is_disabled("Redo") == player.undone.is_empty()
  expect tab.is_disabled("Start over") == (player.now == Plain(player.now.number))
  expect tab.is_visible("Previous map") == player.has_previous()
  expect tab.is_visible("Next map") == player.has_next()
}

test "whatever a player does, each map keeps its own lights, dials and stars" (
  first: Visited,
  moves: Moves,
) {
  set_time_limit(120s)
  tab = open_tab("/")
  var player = Player {}
  for move in [Move.open(first)] + moves {
    player.make(move, tab)
    expect_shown(tab, player)
  }
}

type RoadMove = previous | next | other(Move)
type RoadMoves = List<RoadMove> where it.size <= 8

// The player has come to map 13, with one star on map 11 and two on map 12.
test "going back and forth along the open road changes no map's dials or stars" (moves: RoadMoves) {
  set_time_limit(120s)
  var player = Player { last_opened: 13, now: Plain(13) }
  records = [(11, Plain(11).starts, 1), (12, Plain(12).starts, 2)]
  for (number, _, won) in records {
    player.left[number] = Plain(number)
    player.won[number] = won
  }

  tab = open_stored(progress_key, progress_text(13, records))
  for move in moves {
    match move {
      :previous => if player.has_previous() {
        tab.click("Previous map")
        player.open(player.now.number - 1)
      }
      :next => if player.now.number is 11 | 12 {
        tab.click("Next map")
        player.open(player.now.number + 1)
      }
      :other(usual) => player.make(usual, tab)
    }

    expect_shown(tab, player)
  }
}

type TabIndex = Int where 0 <= it <= 1
type SharedMoves = List<(TabIndex, Move)> where it.size <= 8

test "whatever is done in two tabs, both show each map as it was last left in either" (
  first: Visited,
  moves: SharedMoves,
) {
  set_time_limit(120s)
  tabs = [open_tab("/"), open_tab("/")]
  var players = [Player {}, Player {}]
  opening: List<(TabIndex, Move)> = [(0, :open(first)), (1, :open(first))]
  for (active, move) in opening + moves {
    players[active].make(move, tabs[active])
    players[1 - active].hear(copy players[active])
    for i, tab in tabs { expect_shown(tab, players[i]) }
  }
}
