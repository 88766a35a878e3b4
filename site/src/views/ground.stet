// Where a town's roads lie in its picture.
import ../rules/town { Avenue, Heading, Town }
import ../rules/traffic { junction_size }
import ./frame { along }

pub const avenue_half = along(junction_size) / 2
const side_street_half = 10

// A straight road across the whole picture. `at` is where its middle is.
pub data Road { at: Int, is_avenue: Bool }

pub fn Road.half(self) -> Int {
  if @is_avenue { avenue_half } else { side_street_half }
}

// The columns run from north to south, and the rows from west to east.
pub data Ground { width: Int, height: Int, columns: List<Road>, rows: List<Road> }

pub fn Ground.of(town: Town) -> Ground {
  width = along(Avenue.main.length)
  columns = roads_across(town, :main)
  if not town.has_crossing() {
    return Ground { width, height: 200, columns, rows: [Road { at: 112, is_avenue: true }] }
  }

  Ground {
    width,
    height: along(Avenue.crossing.length),
    columns,
    rows: roads_across(town, :crossing),
  }
}

fn roads_across(town: Town, avenue: Avenue) -> List<Road> {
  town.places_on(avenue).map(((index, place)) => Road {
    at: along(place),
    is_avenue: town.junctions[index].is_shared(),
  })
}

pub fn Ground.view_box(self) -> Text { "0 0 {@width} {@height}" }

// A transform under which this direction's cars start at the origin, and drive to the right.
pub fn Ground.facing(self, heading: Heading) -> Text {
  roads = if heading.avenue == :main { @rows } else { @columns }
  middle = roads.first_where(road => road.is_avenue)?.at else panic("traffic has an avenue")
  match heading {
    :east => "translate(0 {middle})"
    :west => "translate({@width} {middle}) rotate(180)"
    :south => "translate({middle} 0) rotate(90)"
    :north => "translate({middle} {@height}) rotate(270)"
  }
}
