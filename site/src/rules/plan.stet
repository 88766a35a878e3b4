// A town as its builder gives it. Nothing here has been held to the limits yet.
import ./light { Light }
import ./town { Junction, Site, Town }

// One junction, before it's given its town's cycle. `start` is where its dial stands at first.
pub data Row { name: Text, site: Site, green: Int, start: Int, is_locked: Bool }

pub data Plan { title: Text, cycle: Int, rows: List<Row> }

pub fn town_of(cycle: Int, rows: [Row]) -> Town {
  Town(cycle, rows.map(row => Junction {
    name: row.name,
    site: row.site,
    light: Light { cycle, green: row.green, start: row.start },
    is_locked: row.is_locked,
  }))
}

// The plan of a town that opens with its dials as they now stand.
pub fn Plan.of(title: Str, town: Town) -> Plan {
  rows = town.junctions.map(junction => Row {
    name: junction.name,
    site: junction.site,
    green: junction.light.green,
    start: junction.light.start,
    is_locked: junction.is_locked,
  })

  Plan { title, cycle: town.cycle, rows }
}
