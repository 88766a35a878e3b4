// What the page shows of the saved towns, in My towns and in the editor. They haven't been judged,
// and a browser takes minutes to draw an endless character, so their words reach it only from here.
import fields
import unicode
import ./draft { Draft }
import ./limits { longest_character }
import ./plan { Plan, Row }
import ./shelf { Shelf }

pub data Listed { id: Text, title: Text, stars: Int }
Listed is fields.Fields

pub fn rows_of(shelf: Shelf) -> List<Listed> {
  shelf.towns.map((id, kept) => Listed {
    id,
    title: abridged(kept.plan.title),
    stars: kept.record.stars,
  })
}

pub fn draft_of(stored: Plan) -> Draft {
  rows = stored.rows.map(row => Row { ..row, name: abridged(row.name) })
  Draft.of(Plan { title: abridged(stored.title), cycle: stored.cycle, rows })
}

// A character that's too long is cut to one code point past the limit, so it's quick to draw and
// still wrong.
fn abridged(text: Str) -> Text {
  var shown = ""
  for character in unicode.graphemes(text) {
    for i, point in character.chars.list() {
      if i <= longest_character { shown.push_char(point) }
    }
  }

  shown
}
