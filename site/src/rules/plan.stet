// A town as its builder gives it. Nothing here has been held to the limits yet.
import json { Json }
import ./light { Light }
import ./town { Junction, Site, Town }

// One junction, before it's given its town's cycle. `start` is where its dial stands at first.
pub data Row { name: Text, site: Site, green: Int, start: Int, is_locked: Bool }
Row is Json

pub data Plan { title: Text, cycle: Int, rows: List<Row> }
Plan is Json

// Whether this is the town that the rows describe, with its dials as they stand at first.
pub spec fn is_town_of(town: Town, cycle: Int, rows: [Row]) -> Bool {
  town.cycle == cycle and town.junctions.size == rows.size and every i, junction in town.junctions {
    rows[i] == Row {
      name: junction.name,
      site: junction.site,
      green: junction.light.green,
      start: junction.light.start,
      is_locked: junction.is_locked,
    }
  }
}

pub fn town_of(cycle: Int, rows: [Row]) -> Town {
  claim is_town_of(result, cycle, rows)

  Town(cycle, rows.map(row => Junction {
    name: row.name,
    site: row.site,
    light: Light { cycle, green: row.green, start: row.start },
    is_locked: row.is_locked,
  }))
}

// The plan of a town that opens with its dials as they now stand.
pub fn Plan.of(title: Str, town: Town) -> Plan {
  rows = town.junctions.map(junction => Row {
    name: junction.name,
    site: junction.site,
    green: junction.light.green,
    start: junction.light.start,
    is_locked: junction.is_locked,
  })

  Plan { title, cycle: town.cycle, rows }
}

// Junctions are kept from the west, and then the rest from the north. So two plans of one town are
// equal, in whatever order their junctions were entered.
pub fn Plan.in_order(self) -> Plan {
  claim result.title == @title and result.cycle == @cycle and is_permutation(result.rows, @rows)

  Plan {
    ..self,
    rows: @rows.sorted_by(row => match row.site {
      :on_main(at) | :on_both(at, _) => (0, at)
      :on_crossing(at) => (1, at)
    }),
  }
}

// Whether the two are the same but for their titles and names.
pub fn Plan.plays_like(self, other: Plan) -> Bool {
  claim result
    == (@cycle == other.cycle
      and @rows.size == other.rows.size
      and every i, row in @rows { other.rows[i] == Row { ..row, name: other.rows[i].name } })

  @cycle == other.cycle and @rows.map(unnamed) == other.rows.map(unnamed)
}

fn unnamed(row: Row) -> Row { Row { ..row, name: "" } }
