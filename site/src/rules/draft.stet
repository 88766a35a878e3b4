// A town as it's been typed into the editor. Its numbers are kept as text, so nothing is corrected.
import unicode
import ./limits { Problem }
import ./own_town { Ruling, judge }
import ./plan { Plan, Row }
import ./town { Avenue, Site }

// The shared junction's entry is on Grand Avenue.
pub data Entry {
  key id: Int,
  avenue: Avenue,
  name: Text,
  place: Text,
  green: Text,
  start: Text = "0",
  is_locked: Bool = false,
}

// The id of the shared junction, which is none once that's been removed, and its place from the
// north.
pub data Crossing { shared: Int?, place: Text }

pub data Draft { title: Text, cycle: Text, entries: List<Entry>, crossing: Crossing? = none }

pub const starter = Plan {
  title: "My Town",
  cycle: 50,
  rows: [
    Row { name: "First", site: :on_main(12), green: 28, start: 0, is_locked: false },
    Row { name: "Second", site: :on_main(35), green: 28, start: 15, is_locked: false },
    Row { name: "Third", site: :on_main(64), green: 28, start: 10, is_locked: false },
  ],
}

pub fn Draft.of(plan: Plan) -> Draft {
  var draft = Draft { title: plan.title, cycle: "{plan.cycle}", entries: [] }
  for id, row in plan.rows {
    (avenue, place) = match row.site {
      :on_main(at) | :on_both(at, _) => (Avenue.main, at)
      :on_crossing(at) => (Avenue.crossing, at)
    }

    draft.entries.push(Entry {
      id,
      avenue,
      name: row.name,
      place: "{place}",
      green: "{row.green}",
      start: "{row.start}",
      is_locked: row.is_locked,
    })

    if row.site is :on_both(_, from_north) {
      draft.crossing = Crossing { shared: id, place: "{from_north}" }
    } else if avenue == :crossing and draft.crossing is none {
      draft.crossing = Crossing { shared: none, place: "" }
    }
  }

  draft
}

// No limit allows -1, so text that isn't a whole number is reported as any other wrong number is.
fn seconds_in(text: Str) -> Int { text.trim().to_int() else -1 }

// Its rows are in the order of the entries, so a problem's index suits either.
pub fn Draft.plan(self) -> Plan {
  rows = @entries.map(entry => Row {
    name: entry.name,
    site: @site_of(entry),
    green: seconds_in(entry.green),
    start: seconds_in(entry.start),
    is_locked: entry.is_locked,
  })

  Plan { title: @title, cycle: seconds_in(@cycle), rows }
}

fn Draft.site_of(self, entry: Entry) -> Site {
  place = seconds_in(entry.place)
  if entry.avenue == :crossing { return :on_crossing(place) }
  if @crossing is some(crossing) and crossing.shared == entry.id {
    :on_both(place, seconds_in(crossing.place))
  } else {
    :on_main(place)
  }
}

pub fn Draft.problems(self) -> List<Problem> {
  plan = @plan()
  var found = limits.problems(plan)

  // A plan can't tell a Cross Avenue that has no junctions from none at all.
  if @crossing is not none and limits.count_on(plan, :crossing) == 0 {
    found.append([:count(:crossing), :sharing])
  }

  found
}

pub fn Draft.ruling(self) -> Ruling {
  if @problems().is_empty() { judge(@plan()) } else { :breaks_limits }
}

// Returns the new junction's id. It's put where there's most room, or has no place if there's none.
pub fn Draft.add(edit self, avenue: Avenue) -> Int {
  plan = @plan()
  id = (@entries.map(entry => entry.id).max() else 0) + 1
  place = roomiest_place(plan, avenue).map(at => "{at}") else ""
  green = if limits.cycles.has(plan.cycle) { "{plan.cycle * 3 / 5}" } else { "" }
  @entries.push(Entry { id, avenue, name: unused_name(plan), place, green })
  id
}

fn roomiest_place(plan: Plan, avenue: Avenue) -> Int? {
  bounds = limits.places(avenue)
  taken = plan.rows.filter_map(row => row.site.place_on(avenue)).filter(at => bounds.has(at))
  rooms = List.filled_by(bounds.most - bounds.least + 1, n => {
    place = bounds.least + n
    (place, taken.map(at => (at - place).abs()).min() else avenue.length)
  })

  (place, room) = try rooms.max_by(((_, room)) => room)
  if room >= limits.shortest_block { place } else { none }
}

fn unused_name(plan: Plan) -> Text {
  var number = 1
  while plan.rows.any(row => unicode.name_key(row.name) == "new {number}") { number += 1 }

  "New {number}"
}

pub fn Draft.remove(edit self, id: Int) {
  @entries.retain(entry => entry.id != id)
  if edit @crossing is some(crossing) and crossing.shared == id { crossing.shared = none }
}

// Cross Avenue starts with the middle junction shared, and one of its own.
pub fn Draft.add_crossing(edit self) {
  @crossing = Crossing { shared: @entries.get(@entries.size / 2)?.id, place: "20" }
  _ = @add(:crossing)
}

pub fn Draft.remove_crossing(edit self) {
  @crossing = none
  @entries.retain(entry => entry.avenue == :main)
}

// What to call a junction, even while it has no name.
pub fn Draft.label(self, index: Int) -> Text {
  entry = @entries[index]
  if not unicode.trim(entry.name).is_empty() { return entry.name }
  "{entry.avenue.title}'s junction {@entries[..=index].count(other => other.avenue == entry.avenue)}"
}
