import test_tabs { BrowserTab, open_tab }
import ./helpers/charts { drawn_greens, drawn_ribbons }
import ./helpers/play {
  dial, dial_settings, eyebrow, goals, map_title, set_dial, stars, start_of, total, verdict,
  verdict_buttons, widths,
}
import ./helpers/tabs { open_stored, progress_key, progress_text }
import ./plain { Plain }
import ./rules/map_link

with test_tabs

test "the stars come one at a time, by the narrower ribbon" {
  tab = open_tab("/")
  expect goals(tab) == ["1 s", "12 s", "18 s"]
  expect verdict(tab) == "Open a ribbon in every direction for the first star."
  expect not tab.is_visible("Next map")

  set_dial(tab, "Baker", 14)
  expect widths(tab) == ["10 s", "10 s"] and stars(tab).0 == 1
  expect verdict(tab) == "Green all the way! Widen every ribbon to 12 s for the next star."

  set_dial(tab, "Baker", 5)
  set_dial(tab, "Chapel", 25)
  expect widths(tab) == ["18 s", "18 s"] and stars(tab).0 == 3
  expect verdict(tab) == "Perfect! No setting of the dials gives every ribbon more than 18 s."
  expect total(tab) == "3 of 30 stars"

  tab.click("Next map")
  expect tab.is_visible("Give and Take") and widths(tab) == ["9 s", "Blocked"]
}

test "the README's example wins the first map" {
  tab = open_tab("/")
  expect ["Mill", "Baker", "Chapel"].map(name => start_of(tab, name)) == [5, 25, 21]
  expect map_title(tab) == "First Light" and widths(tab) == ["6 s", "Blocked"]

  tab.click(dial("Baker"))
  for _ in 0..4 { tab.press("shift+up") }
  expect start_of(tab, "Baker") == 5 and widths(tab) == ["19 s", "14 s"] and stars(tab) == (2, 2)

  tab.click(dial("Chapel"))
  for _ in 0..4 { tab.press("down") }
  expect start_of(tab, "Chapel") == 25 and widths(tab) == ["18 s", "18 s"] and stars(tab) == (3, 3)
  expect verdict(tab).starts_with("Perfect!") and verdict_buttons(tab) == ["Next map"]
}

test "a locked dial doesn't turn" {
  tab = open_tab("/")
  tab.click("Map 4")
  tab.press_in(dial("Tram"), "down")
  expect drawn_greens(tab, "main", "Tram", cycle: 50) == [(0, 15), (38, 65), (88, 100)]
}

test "the shared dial turns for both avenues, from either of them" {
  tab = open_tab("/")
  tab.click("Map 7")
  expect widths(tab) == ["17 s", "11 s", "17 s", "Blocked"]
  expect start_of(tab, "Square, for Cross Avenue") == 35

  set_dial(tab, "Square, for Cross Avenue", 45)
  expect drawn_greens(tab, "main", "Square", cycle: 56) == [(18, 41), (74, 97)]
  expect drawn_greens(tab, "crossing", "Square", cycle: 56) == [(0, 14), (45, 70), (101, 112)]

  // Southbound, the lights let through 5 to 34, 27 to 52 and 11 to 41.
  expect widths(tab)[2] == "7 s"
  expect drawn_ribbons(tab, "crossing", "south", cycle: 56).last() == (0, 83, 7)

  set_dial(tab, "Square, for Grand Avenue", 20)
  expect start_of(tab, "Square, for Cross Avenue") == 47
}

// These have one avenue, a lock, a crossing with locks, and a made-up town.
table Visited | number: Int | button: Str {
  first       | 1           | "Map 1"
  tram        | 4           | "Map 4"
  masters     | 9           | "Map 9"
  road        | 11          | "Open Road"
}

// A link can skip part of the open road.
table Linked | number: Int {
  first      | 1
  road       | 11
  further    | 12
  furthest   | 13
}

// These were worked out apart from the solver.
table best_score(number: Int) -> Int? {
  1    => 18
  4    => 16
  9    => 13
  11   => 11
  12   => 13
  13   => 10
  else => none
}

type Move =
  | turn(dial: u8, is_later: Bool, is_long: Bool)
  | undo
  | redo
  | start_over
  | open(Visited)
  | open_link(Linked)
  | reload

type Moves = List<Move> where it.size <= 12

// What a player would expect of the page, with an Undo made of two lists.
data Player {
  last_opened: Int = 1,
  now: Plain = Plain(1),
  left: Map<Int, Plain> = Map(),
  won: Map<Int, Int> = Map(),
  past: List<Plain> = [],
  undone: List<Plain> = [],
  last_turned: Int? = none,
}

fn Player.change(edit self, take next: Plain, turned: Int? = none) {
  if turned is none or turned != @last_turned {
    @past.push(@now)
    @undone.clear()
  }

  @settle(next, turned)
}

fn Player.settle(edit self, take next: Plain, turned: Int?) {
  @now = next
  @last_turned = turned
  @left[@now.number] = @now
  @won[@now.number] = max(@won.get(@now.number) else 0, @stars())
}

fn Player.stars(self) -> Int {
  narrowest = @now.headings().map(heading => @now.ribbon(heading).1).min() else 0
  best = best_score(@now.number) else panic("the model doesn't go to that map")
  [narrowest > 0, 3 * narrowest >= 2 * best, narrowest == best].count(is_met => is_met)
}

fn Player.arrive(edit self, number: Int) {
  now = @left.get(number) else Plain(number)
  self = Player { last_opened: @last_opened, now, left: @left, won: @won }
}

fn Player.open(edit self, number: Int) {
  if number == @now.number { return }
  @last_opened = number
  @arrive(number)
}

// The Open Road button stays on the open map if that's one of its own, or else goes to the furthest
// that's been played for which every earlier one has a star.
fn Player.road(self) -> Int {
  if @now.number >= 11 { return @now.number }
  reached = @left.keys().filter(number => {
    number >= 11 and List.filled_by(number - 11, n => 11 + n).all(it => (@won.get(it) else 0) > 0)
  })

  reached.max() else 11
}

fn Player.has_previous(self) -> Bool { @now.number >= 12 }

fn Player.has_next(self) -> Bool { (@won.get(@now.number) else 0) > 0 }

// Tabs share what's saved. If the other has turned this map's dials, there's nothing left to undo
// here, since that would take back its work.
fn Player.hear(edit self, other: Player) {
  (@left, @won, @last_opened) = (other.left, other.won, other.last_opened)
  if @left.get(@now.number) is some(saved) and saved != @now { @arrive(@now.number) }
}

fn Player.make(edit self, move: Move, tab: BrowserTab) {
  match move {
    :turn(nth, is_later, is_long) => {
      lamps = @now.lamps(:main) + @now.lamps(:crossing)
      lamp = lamps[nth % lamps.size]
      tab.press_in(
        dial(lamp.label),
        (if is_long { "shift+" } else { "" }) + (if is_later { "down" } else { "up" }),
      )
      var next = @now
      next.turn(lamp.index, (if is_later { 1 } else { -1 }) * (if is_long { 5 } else { 1 }))
      if next != @now { @change(next, turned: lamp.index) }
    }
    :undo => if @past.pop() is some(earlier) {
      tab.click("Undo")
      @undone.push(@now)
      @settle(earlier, none)
    }
    :redo => if @undone.pop() is some(later) {
      tab.click("Redo")
      @past.push(@now)
      @settle(later, none)
    }
    :start_over => if @now != Plain(@now.number) {
      tab.click("Start over")
      @change(Plain(@now.number))
    }
    :open(visited) => {
      tab.click(visited.button)
      @open(if visited == :road { @road() } else { visited.number })
    }
    :open_link(linked) => {
      tab.visit("/#" + map_link.write(linked.number))
      @open(linked.number)
      @last_opened = linked.number
    }
    :reload => {
      tab.reload()
      @arrive(@last_opened)
    }
  }
}

fn expect_shown(tab: BrowserTab, player: Player) {
  expect eyebrow(tab).starts_with("Map {player.now.number} ·")
  expect dial_settings(tab) == player.now.dial_settings() and widths(tab) == player.now.meters()
  expect stars(tab) == (player.stars(), player.won.get(player.now.number) else 0)
  expect tab.is_disabled("Undo") == player.past.is_empty()
  expect tab.is_disabled("Redo") == player.undone.is_empty()
  expect tab.is_disabled("Start over") == (player.now == Plain(player.now.number))
  expect tab.is_visible("Previous map") == player.has_previous()
  expect tab.is_visible("Next map") == player.has_next()
}

test "whatever a player does, each map keeps its own lights, dials and stars" (
  first: Visited,
  moves: Moves,
) {
  set_time_limit(120s)
  tab = open_tab("/")
  var player = Player {}
  for move in [Move.open(first)] + moves {
    player.make(move, tab)
    expect_shown(tab, player)
  }
}

type RoadMove = previous | next | other(Move)
type RoadMoves = List<RoadMove> where it.size <= 8

// The player has come to map 13, with one star on map 11 and two on map 12.
test "going back and forth along the open road changes no map's dials or stars" (moves: RoadMoves) {
  set_time_limit(120s)
  var player = Player { last_opened: 13, now: Plain(13) }
  records = [(11, Plain(11).starts, 1), (12, Plain(12).starts, 2)]
  for (number, _, won) in records {
    player.left[number] = Plain(number)
    player.won[number] = won
  }

  tab = open_stored(progress_key, progress_text(13, records))
  for move in moves {
    match move {
      :previous => if player.has_previous() {
        tab.click("Previous map")
        player.open(player.now.number - 1)
      }
      :next => if player.now.number is 11 | 12 {
        tab.click("Next map")
        player.open(player.now.number + 1)
      }
      :other(usual) => player.make(usual, tab)
    }

    expect_shown(tab, player)
  }
}

type TabIndex = Int where 0 <= it <= 1
type SharedMoves = List<(TabIndex, Move)> where it.size <= 8

test "whatever is done in two tabs, both show each map as it was last left in either" (
  first: Visited,
  moves: SharedMoves,
) {
  set_time_limit(120s)
  tabs = [open_tab("/"), open_tab("/")]
  var players = [Player {}, Player {}]
  opening: List<(TabIndex, Move)> = [(0, :open(first)), (1, :open(first))]
  for (active, move) in opening + moves {
    players[active].make(move, tabs[active])
    players[1 - active].hear(copy players[active])
    for i, tab in tabs { expect_shown(tab, players[i]) }
  }
}
