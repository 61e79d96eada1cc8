// The format of decisions.csv, which is the program's record of what the curator has decided.
//
// It isn't searched for ditto marks, since an older one may have a venue that looks like them.
import csv
import time { Date }
import ./booking { Booking }
import ./collection { DarkDays, Id, Object }
import ./csv_rows {
  BadRow, BookingRow, decisions_file, each_row, mistake_at, read_booking, read_day, reserve_id,
}
import ./days { Day }
import ./decision { Decision, Outcome }
import ./hours { Hours }
import ./ledger
import ./rotation
import ./showing { Lux }

data DecisionRow is csv.Csv { request: Id, outcome: Outcome, decided_on: Date }

// What a decision's request asked for. Older files lack these columns, and their decisions are
// saved again with the cells blank.
data AskedRow is csv.Csv {
  asked_object: Id,
  asked_venue: Text,
  asked_opens: Date,
  asked_closes: Date,
  asked_lux: Lux,
  asked_hours: Hours,
  asked_travel_days: DarkDays,
}

// A rotation has a row for each turn, and each says how many there are, so that none can go missing
// unnoticed. These cells are blank in other rows, and older files lack the columns.
data TurnRow is csv.Csv { turn: Int? = none, turns: Int? = none }

// One row of decisions.csv.
data SavedRow {
  line: Int,
  made: DecisionRow,
  decided_on: Day,
  booking: Booking,
  asked: Booking?,
  place: TurnRow,
}

// `encode` marks the cells that a spreadsheet would run as formulas.
const saved_cells = csv.RecordOptions { trim_cells: true, unescape_formulas: true }

fn required_columns() -> List<Text> {
  csv.column_names<DecisionRow>() + csv.column_names<BookingRow>()
}

fn all_columns() -> List<Text> {
  required_columns() + csv.column_names<AskedRow>() + csv.column_names<TurnRow>()
}

pub fn decode(text: Str, objects: Map<Text, Object>) -> List<Decision> {
  claim if succeeds { ledger.is_one_per_request(result) }

  var decisions = List<Decision>()
  by_request = read_saved_rows(text, objects)
  for request, rows in by_request {
    invariant ledger.is_one_per_request(decisions)
    invariant every each in decisions { not _rest.has(each.request) }

    decisions.push(join_rows(request, rows.sorted_by(row => row.place.turn else 0)))
  }

  decisions
}

// Returns the rows of each request. A spreadsheet may have sorted a rotation's apart.
fn read_saved_rows(text: Str, objects: Map<Text, Object>) -> Map<Text, List<SavedRow>> {
  var by_request = Map<Text, List<SavedRow>>(), ids = Set<Text>()
  columns = all_columns()
  each_row(decisions_file, text, required_columns(), reader => {
    for at, name in reader.names {
      if not columns.has(name) and not reader.row[at].is_blank() {
        fail BadRow {
          message: "column {at + 1} isn't this program's, and would be lost at the next save",
        }
      }
    }

    made = reader.decode<DecisionRow>(saved_cells)
    is_another_turn = made.outcome is :rotation and by_request.has(made.request)
    if not is_another_turn { reserve_id(edit ids, made.request) }
    row = SavedRow {
      line: reader.line,
      made,
      decided_on: read_day("decided_on", made.decided_on),
      booking: read_booking(reader, saved_cells, objects),
      asked: read_asked(reader),
      place: if is_blank(reader, csv.column_names<TurnRow>()) {
        TurnRow {}
      } else {
        reader.decode<TurnRow>(saved_cells)
      },
    }

    by_request.get_or_insert(row.made.request, []).push(row)
  })

  by_request
}

// This holds no light, so its object may have left the collection since.
fn read_asked(reader: csv.Reader) -> Booking? {
  if is_blank(reader, csv.column_names<AskedRow>()) { return none }

  row = reader.decode<AskedRow>(saved_cells)
  cells = BookingRow {
    object: row.asked_object,
    venue: row.asked_venue,
    opens: row.asked_opens,
    closes: row.asked_closes,
    lux: row.asked_lux,
    hours: row.asked_hours,
    travel_days: row.asked_travel_days,
  }

  cells.booking(prefix: "asked_")
}

// Whether the row has nothing in these columns, which the file may lack.
fn is_blank(reader: csv.Reader, columns: [Text]) -> Bool {
  columns.all(name => (reader.get(name) else "").is_blank())
}

// `rows` are in the order of their turns.
fn join_rows(request: Str, rows: [SavedRow]) -> Decision {
  claim if succeeds { result.request == request }

  first = rows[0]
  bookings = rows.map(row => row.booking)
  is_plain = rows.size == 1 and first.made.outcome is not :rotation and first.place == TurnRow {}
  if not is_plain and rotation_flaw(rows, bookings) is some(flaw) {
    fail mistake_at(decisions_file, first.line, "{request}'s rotation {flaw}")
  }

  Decision {
    request,
    outcome: first.made.outcome,
    decided_on: first.decided_on,
    bookings,
    asked: first.asked,
  }
}

fn rotation_flaw(rows: [SavedRow], turns: [Booking]) -> Text? {
  for at, row in rows {
    if row.place.turns is some(count) and count > rows.size {
      return "has only {rows.size} of its {count} turns"
    }

    if row.place != TurnRow { turn: at + 1, turns: rows.size } {
      return "doesn't have each of its turns once"
    }

    if row.made.outcome is not :rotation or row.made != rows[0].made or row.asked != rows[0].asked {
      return "has rows that aren't of one decision"
    }
  }

  for at in 1..turns.size {
    days_between = turns[at].showing.first - turns[at - 1].showing.last - 1
    if days_between > 0 { return "has a gap between turns {at} and {at + 1}" }
    if days_between < 0 { return "has an overlap between turns {at} and {at + 1}" }
  }

  if rotation.is_rotation(turns) { return none }
  "needs two to four objects on the same terms, for a week or more each, and for whole weeks before the last"
}

pub fn encode(decisions: [Decision]) -> Text {
  var writer = csv.Writer.for_people(',')
  writer.write_row(all_columns())
  for decision in decisions {
    made: List<Text> = [decision.request, decision.outcome.name, "{days.date(decision.decided_on)}"]
    asked: List<Text> = decision.asked.map(booking => booking_cells(booking))
      else List.filled(csv.column_names<AskedRow>().size, "")
    for at, booking in decision.bookings {
      place: List<Text> = if decision.outcome is :rotation {
        ["{at + 1}", "{decision.bookings.size}"]
      } else {
        ["", ""]
      }

      writer.write_row((copy made) + booking_cells(booking) + (copy asked) + place)
    }
  }

  // Without this mark, Excel gets accented letters wrong.
  "\u{feff}{writer.take_text()}"
}

fn booking_cells(booking: Booking) -> List<Text> {
  terms = booking.showing
  [
    booking.object,
    booking.venue,
    "{days.date(terms.first)}",
    "{days.date(terms.last)}",
    "{terms.lux}",
    "{terms.hours}",
    "{terms.travel_days}",
  ]
}
