// A plan as the text that follows the # in a link.
//
// Links that have been sent have to go on working. So this format is kept apart from the types that
// are saved, and must never change. A new one needs another prefix, beside this.
import codec
import crc
import json
import ./plan { Plan, Row }
import ./town { Site }

const prefix = "town1-"

// The name, the places from the west and from the north, the green, the dial and the lock.
type SentRow = (Text, Int?, Int?, Int, Int, Bool)

// The title, the cycle and the junctions.
type Sent = (Text, Int, List<SentRow>)

pub fn write(plan: Plan) -> Text {
  body = json.encode(pack(plan))

  // The checksum is in hex, since a chat may take a last - or _ for punctuation.
  "{prefix}{codec.base64_url(body)}.{crc.crc32(0, body).hex(8)}"
}

pub fn read(text: Str) -> Plan? {
  // A text is taken for a plan only if it's that plan's link, to the letter.
  claim if result is some(plan) { write(plan) == text }

  (packed, _) = (try text.strip_prefix(prefix)).cut('.')
  body = try codec.from_base64_exact(packed, codec.base64_url_safe)
  plan = try unpack(try json.try_decode<Sent>(try body.utf8()))
  if write(plan) == text { plan } else { none }
}

fn pack(plan: Plan) -> Sent { (plan.title, plan.cycle, plan.rows.map(pack_row)) }

fn pack_row(row: Row) -> SentRow {
  (
    row.name,
    row.site.place_on(:main),
    row.site.place_on(:crossing),
    row.green,
    row.start,
    row.is_locked,
  )
}

fn unpack(sent: Sent) -> Plan? {
  claim every plan: Plan {
    if sent.0 == plan.title and sent.1 == plan.cycle and sent.2 == plan.rows.map(pack_row) {
      result == plan
    }
  }

  (title, cycle, sent_rows) = sent
  var rows = List<Row>()
  for (name, from_west, from_north, green, start, is_locked) in sent_rows {
    rows.push(Row { name, site: try site_at(from_west, from_north), green, start, is_locked })
  }

  Plan { title, cycle, rows }
}

fn site_at(from_west: Int?, from_north: Int?) -> Site? {
  match (from_west, from_north) {
    (some(main), some(crossing)) => :on_both(main, crossing)
    (some(main), none) => :on_main(main)
    (none, some(crossing)) => :on_crossing(crossing)
    (none, none) => none
  }
}

// Nothing of a plan is lost in the JSON that a link holds.
pub proof fn reads_back(plan: Plan) {
  claim json.try_decode<Sent>(json.encode(pack(plan))) is some(sent) and unpack(sent) == plan
}
